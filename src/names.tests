import ./contents
import ./samples { banner_of, weights_of }
import ./screen { Density, Screen }
import ./trace

// Names what loads, apart from the first page.
fn loaded(sample: Banner, density: Density = 1) -> Text {
  load = trace.load_on(sample, Screen { viewport: none, density })
  load.requests[1..].map(request => request.name().trim_prefix("https://")).sorted().join(" ")
}

fn with_script(page: Str, source: Str) -> Text {
  sample = banner_of(
    [("index.html", page), ("js/1.js", source)],
    [("a.png", 1), ("js/a.png", 1), ("js/b.png", 1), ("c.json", 1), ("d.svg", 1), ("é.png", 1)],
    weights_of([("x/a.png", 1, ""), ("x/lib.js", 1, "x/a.png")]),
  )
  expect not contents.has_faults(sample)
  expect contents.gaps(sample) == [("index.html", :script)]
  loaded(sample)
}

const tag = "<script src=js/1.js></script>"

test with_script {
  tag, `"a.png", './%61.png?v=2#b'`                         => "a.png js/1.js"
  tag, `"b.png", "../c.json", "d.svg"`                      => "c.json d.svg js/1.js js/b.png"
  tag, `"gone", "", "js", "/a.png", "../../a.png", "A.png", "see a.png", "javascript:'a.png'"` => "js/1.js"
  tag, `"//X/lib.js#b", "//x/other.js"`                     => "js/1.js x/a.png x/lib.js"
  tag, `"<meta charset=koi8-r>", "é.png"`                   => "js/1.js é.png"
  "{tag}<base href=js/>", `"a.png"`                         => "js/1.js js/a.png"
  "{tag}<base href=//x/>", `"a.png"`                        => "js/1.js js/a.png"
  `<p onclick="f('b.png')">`, `"a.png"`                     => ""
  `<p onclick="f('js/1.js')">`, `"a.png", "1.js"`           => "a.png js/1.js"
  `<link rel=modulepreload href=js/1.js>`, `"a.png"`        => "a.png js/1.js"
  `<iframe srcdoc="<script>'a.png'</script>"></iframe>`, "" => "a.png"
}

test "a script's names are resolved for each of its pages, and charged where that one is shown" {
  shared = "<script src=../1.js></script>"
  sample = banner_of(
    [
      ("index.html", "<iframe src=in/1.html></iframe><a href=terms/1.html></a>"),
      ("in/1.html", shared),
      ("terms/1.html", shared),
      ("1.js", `"a.png"`),
    ],
    [("a.png", 1), ("in/a.png", 1), ("terms/a.png", 1)],
  )
  expect loaded(sample) == "1.js in/1.html in/a.png"
  expect contents.unused_files(sample).keys() == ["a.png"]
}

test "a named page is a link, so it's judged and in use, but isn't charged" {
  sample = banner_of(
    [
      ("index.html", `<script>"1.html"</script>`),
      ("1.html", `<img src=//x/a><script>"index.html", "2.htm"</script>`),
      ("2.htm", `<script>"a.mp3"</script>`),
    ],
    [("a.mp3", 1)],
  )
  expect loaded(sample) == "" and contents.unused_files(sample).is_empty()
  expect Kind.all.filter(kind => contents.has_kind(sample, kind)) == [:script, :picture, :audio]
  expect contents.outside_hosts(sample).keys() == ["x"]
}
