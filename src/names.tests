import ./contents
import ./samples { banner_of, loaded, unsized_at, weights_of }

fn with_script(page: Str, source: Str) -> Text {
  sample = banner_of(
    [("index.html", page), ("js/1.js", source)],
    [("a.png", 1), ("js/a.png", 1), ("js/b.png", 1), ("c.json", 1), ("d.svg", 1), ("é.png", 1)],
    weights_of([("x/a.png", 1, ""), ("x/lib.js", 1, "x/a.png")]),
  )
  expect not contents.has_faults(sample)
  expect contents.gaps(sample) == [("index.html", :script)]
  loaded(sample)
}

const tag = "<script src=js/1.js></script>"

test with_script {
  tag, `"a.png", './%61.png?v=2#b'`                         => "a.png js/1.js"
  tag, `"b.png", "../c.json", "d.svg"`                      => "c.json d.svg js/1.js js/b.png"
  tag, `"gone", "", "js", "/a.png", "../../a.png", "A.png", "see a.png", "javascript:'a.png'"` => "js/1.js"
  tag, `"//X/lib.js#b", "//x/other.js"`                     => "js/1.js x/a.png x/lib.js"
  tag, `"<meta charset=koi8-r>", "é.png"`                   => "js/1.js é.png"
  "{tag}<base href=js/>", `"a.png"`                         => "js/1.js js/a.png"
  "{tag}<base href=//x/>", `"a.png"`                        => "js/1.js js/a.png"
  `<p onclick="f('b.png')">`, `"a.png"`                     => ""
  `<p onclick="f('js/1.js')">`, `"a.png", "1.js"`           => "a.png js/1.js"
  `<link rel=modulepreload href=js/1.js>`, `"a.png"`        => "a.png js/1.js"
  `<iframe srcdoc="<script>'a.png'</script>"></iframe>`, "" => "a.png"
}

test "a script's names are resolved for each of its pages, and charged where that one is shown" {
  shared = "<script src=../1.js></script>"
  sample = banner_of(
    [
      ("index.html", "<iframe src=in/1.html></iframe><a href=terms/1.html></a>"),
      ("in/1.html", shared),
      ("terms/1.html", shared),
      ("1.js", `"a.png"`),
    ],
    [("a.png", 1), ("in/a.png", 1), ("terms/a.png", 1)],
  )
  expect loaded(sample) == "1.js in/1.html in/a.png"
  expect contents.unused_files(sample).keys() == ["a.png"]
}

test "a named page is a link, so it's judged and in use, but isn't charged" {
  sample = banner_of(
    [
      ("index.html", `<script>"1.html"</script>`),
      ("1.html", `<img src=//x/a><script>"index.html", "2.htm"</script>`),
      ("2.htm", `<script>"a.mp3"</script>`),
    ],
    [("a.mp3", 1)],
  )
  expect loaded(sample) == "" and contents.unused_files(sample).is_empty()
  expect Kind.all.filter(kind => contents.has_kind(sample, kind)) == [:script, :picture, :audio]
  expect contents.outside_hosts(sample).keys() == ["x"]
}

test "a named, listed address that ends in .html is charged, and judged as a frame" {
  page = `<script>"//x/1.html"</script>`
  sample = banner_of([("index.html", page)], [], weights_of([("x/1.html", 1, "")]))
  expect loaded(sample) == "x/1.html" and contents.has_kind(sample, :frame)
}

// Returns what loads at 1x, 1.5x and 3x, where a script names these files or listed addresses.
fn by_density(named: Str, markup: Str) -> Text {
  words = named.words().list()
  source = words.map(word => "'{word}'").join(", ")
  sample = banner_of(
    [("index.html", "<script>{source}</script>{markup}"), ("1.css", `p { mask: url(a@2x.png) }`)],
    words.filter(word => not word.starts_with("//")).map(word => (word, 1)),
    weights_of(words.filter_map(word => (try word.strip_prefix("//"), 1, ""))),
  )
  [unsized_at(1), unsized_at(1.5), unsized_at(3)].map(screen => loaded(sample, screen)).join(" | ")
}

const pair = "a.png a@2x.png"

test by_density {
  "a@2x.png a@1.5x.png a.png", ""                      => "a.png | a@1.5x.png | a@2x.png"
  "a@3x.png a@2x.png", ""                              => "a@2x.png | a@2x.png | a@3x.png"
  "a@1x.png a.png", ""                                 => "a@1x.png | a@1x.png | a@1x.png"
  "//x/a.png?v=1.0 //x/a@2x.png?v=1.0", ""             => "x/a.png?v=1.0 | x/a@2x.png?v=1.0 | x/a@2x.png?v=1.0"
  pair, "<img src=a.png>"                              => "a.png | a.png a@2x.png | a.png a@2x.png"
  pair, "<link rel=stylesheet href=1.css media=print>" => "1.css a.png | 1.css | 1.css"
  pair, "<link rel=icon href=a.png><a href=a@2x.png>"  => "a.png | a@2x.png | a@2x.png"
  "a b", "<img src=a srcset='b 2x'>"                   => "a | b | b"
  "a.png b.png", `<iframe srcdoc="<img src=a.png srcset='b.png 2x'>">` => "a.png b.png | a.png b.png | a.png b.png"
  "a.mp4", "<video src=data:,><source src=a.mp4>"      => "a.mp4 | a.mp4 | a.mp4"
}

test "names that differ in anything else aren't alternatives" {
  named = each(
    "a.png a@2x.jpg",
    "a.png in/a@2x.png",
    "a/b.png a@2x/b.png",
    "a.png a@2.png",
    "a.png a@x.png",
    "a.png a@2e0x.png",
    "a.json a@2x.json",
    "//x/a.png?1 //x/a@2x.png?2",
  )
  both = named.replace("//", "")
  expect by_density(named, "") == "{both} | {both} | {both}"
}

// The page has the first styles, and its script names two sheets with the others.
fn styled(own: Str, first: Str, second: Str) -> Banner {
  banner_of(
    [
      ("index.html", "<style>{own}</style><p class=x></p><script>'css/1.css', '2.css'</script>"),
      ("css/1.css", first),
      ("2.css", second),
      ("3.css", `p { mask: url(b) }`),
    ],
    [("a", 100), ("b", 200), ("css/a", 1)],
  )
}

fn with_sheets(own: Str, first: Str, second: Str) -> Text {
  sample = styled(own, first, second)
  expect not contents.has_faults(sample)
  loaded(sample).words().filter(name => name is not "css/1.css" | "2.css").join(" ")
}

test with_sheets {
  `p{mask:url(a)}`, "", `p{mask:none}`               => "a"
  `p{mask:url(a)!important}`, "", `@import "3.css";` => "3.css a b"
  "", `p{mask:url(a)}`, `p{mask:url(b)}`             => "b css/a"
  "", "", `.x{mask:url(a)} p{mask:url(b)}`           => "a"
  "", "", `.later{mask:url(a)}`                      => "a"
}

test "a named sheet doesn't decide where a named picture loads" {
  sample = banner_of(
    [
      ("index.html", `<p></p><script>"1.css", "a.png"</script>`),
      ("1.css", `@media print { p { mask: url(a.png) } }`),
    ],
    [("a.png", 1)],
  )
  expect loaded(sample) == "1.css a.png"
}

test "a named sheet is checked like any other" {
  sample = styled("", `@import "//x/a";`, `p { mask: url(gone) }`)
  expect contents.has_faults(sample)
  expect contents.gaps(sample) == [("index.html", :script), ("css/1.css", :outside("https://x/a"))]
}

test "a named sheet's use of a variable adds its picture, and takes none away" {
  (sets, uses) = (`p{--a:url(a)}`, `p{mask:var(--a)}`)
  expect with_sheets(sets, uses, "") == "a css/a"
  expect with_sheets(`p{--a:url(../b)}`, uses, "") == "b"
  expect with_sheets(uses, sets, "") == "a"
}

test "a named page's use of a variable takes no picture away" {
  link = "<link rel=stylesheet href=css/1.css>"
  sample = banner_of(
    [
      ("index.html", "{link}<script>'1.html'</script>"),
      ("1.html", "{link}<p style='mask: var(--a)'>"),
      ("css/1.css", `html { --a: url(a) }`),
    ],
    [("a", 1), ("css/a", 100)],
  )
  expect loaded(sample) == "a css/1.css css/a"
}
