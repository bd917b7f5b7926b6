fn from_sheet(written: Str) -> Target { Base.of_file("css/main.css").resolve(written) }

test from_sheet {
  "a.png"                    => :file("css/a.png")
  " ./a.png?v=2#top\n"       => :file("css/a.png")
  "..\\img\\a.png"           => :file("img/a.png")
  "x/%2E%2e/a%20b.png"       => :file("css/a b.png")
  "100%.png"                 => :file("css/100%.png")
  "50%%20off.png"            => :file("css/50% off.png")
  "now%2070%.png"            => :file("css/now 70%.png")
  "%2%41%g0%25%2541%"        => :file("css/%2A%g0%%41%")
  "%ff.png"                  => :file("css/%ff.png")
  "..%2F..%2F100%"           => :invalid("..%2F..%2F100%")
  ""                         => :nothing
  "#clip"                    => :nothing
  "about:blank"              => :nothing
  "DATA:image/png;base64,A"  => :embedded
  "Java\nScript:go()"        => :script("go()")
  `javascript:go(%27#a\/b')` => :script(`go('#a\/b')`)
  "img/"                     => :invalid("img/")
  "..%2F..%2Fsecret"         => :invalid("..%2F..%2Fsecret")
  "a%00.png"                 => :invalid("a%00.png")
  "ftp://a.test/a.png"       => :invalid("ftp://a.test/a.png")
  "https://"                 => :invalid("https://")
}

test "a path that leaves the folder is caught, however it's spelled" {
  written = each(
    "../../a.png",
    "../../banner/a.png",
    "%2e%2e/.%2E/a.png",
    "..\\..\\a.png",
    ".\t./../a.png",
    "/etc/passwd",
    "\\a.png",
    "file:///etc/passwd",
    "C:\\art\\a.png",
  )
  expect from_sheet(written) == :escapes(written)
}

test "an outside address has one spelling" {
  written = each(
    "https://cdn.test/a.png",
    "//cdn.test/a.png#top",
    "HTTPS://CDN.test.:443/x/../a.png",
    "\\\\cdn.test\\a.png",
    "https:///cdn.test/a.png",
    "https://good.test@cdn.test/a.png",
  )
  expect from_sheet(written)
    == :outside(Outside { host: "cdn.test", address: "https://cdn.test/a.png" })
}

fn host_of(written: Str) -> Text? {
  if from_sheet(written) is :outside(outside) { outside.host } else { none }
}

test host_of {
  "https://evil.test\\@good.test/"                   => "evil.test"
  "https://evil.test?@good.test/"                    => "evil.test"
  "http://fonts.test:8080/css?family=A B|C:wght@400" => "fonts.test"
  "https://t.test/p;ord=[timestamp]?n=%%CACHE%%&[a]" => "t.test"
}

fn with_base(href: Str, written: Str) -> Target {
  Base.of_file("index.html").moved_to(href).resolve(written)
}

test with_base {
  "img/", "a.png"              => :file("img/a.png")
  "5%%20off/", "a.png"         => :file("5% off/a.png")
  "img/x/..", "a.png"          => :file("img/a.png")
  "img/page.html", "../a.png"  => :file("a.png")
  "", "a.png"                  => :file("a.png")
  "data:,", "a.png"            => :file("a.png")
  "..", "a.png"                => :escapes("a.png")
  "/ads/", "a.png"             => :escapes("a.png")
  "//cdn.test/ads/", "a b.png" => :outside(Outside { host: "cdn.test", address: "https://cdn.test/ads/a%20b.png" })
}

table Step   | spelling: Str {
  down       | "a"
  stay       | "."
  up         | ".."
  encoded_up | "%2e%2E"
}

test "a path escapes exactly when it climbs above where it started" (steps: List<Step>) {
  var depth = 1, has_left = false
  for step in steps {
    if step is :down { depth += 1 }
    if step is :up | :encoded_up { depth -= 1 }
    if depth < 0 { has_left = true }
  }

  written = steps.map(step => "{step.spelling}/").join("") + "x.png"
  match from_sheet(written) {
    :file(path) => expect not has_left and path.count("/") == depth
    else => expect has_left and from_sheet(written) == :escapes(written)
  }
}

test extension {
  "a/b.PNG" => "png"
  "a.b/c"   => ""
  "c"       => ""
}
