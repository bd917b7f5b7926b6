import ./banner { Banner }
import ./contents
import ./samples { banner_of }
import ./screen { Screen }
import ./trace

fn pictures_on(sample: Banner, density: screen.Density = 1) -> List<Text> {
  load = trace.load_on(sample, Screen { viewport: none, density })
  load.requests.map(request => Text(request.name())).filter(name => name.ends_with(".png")).sorted()
}

// Where styles are written, and what a.png and ../a.png mean there.
table Home | beside: Str     | above: Str? {
  page     | "a.png"         | none
  sheet    | "css/a.png"     | "a.png"
  imported | "css/sub/a.png" | "css/a.png"
}

data Usage { home: Home, passed_on_in: List<Home> }

test "a variable's picture is charged from each folder that uses it, or else from its own" (
  set_in: Home,
  usages: List<Usage>,
  climbs: Bool,
  has_picture: [Bool; 3],
) {
  var css = List.filled(3, Text(""))
  css[Int(set_in)].add("html \{ --a: url({if climbs { "../" } else { "" }}a.png) }")
  for id, usage in usages {
    var name = Text("--a")
    for home in usage.passed_on_in {
      css[Int(home)].add("html \{ {name}-{id}: var({name}) }")
      name.add("-{id}")
    }

    css[Int(usage.home)].add("p \{ background: var({name}) }")
  }

  pictures = Home.all.filter(home => has_picture[Int(home)]).map(home => home.beside)
  sample = banner_of(
    [
      ("index.html", "<link rel=stylesheet href=css/1.css><style>{css[0]}</style><p>"),
      ("css/1.css", "@import 'sub/2.css'; {css[1]}"),
      ("css/sub/2.css", css[2]),
    ],
    pictures.map(path => (path, 1)),
  )

  found = Home.all.map(home => {
    path = if climbs { try home.above } else { home.beside }
    if pictures.has(path) { Text(path) } else { none }
  })

  var expected = Set.of(usages.filter_map(usage => found[Int(usage.home)]))
  if expected.is_empty() and found[Int(set_in)] is some(path) { expected.add(path) }
  expect pictures_on(sample) == expected.keys().sorted()
  expect contents.has_faults(sample) == expected.is_empty()
  expect contents.unused_files(sample).size == pictures.size - expected.size
  expect contents.is_fully_checked(sample)
    == usages.all(usage => usage.home == set_in and usage.passed_on_in.is_empty())
}

test "each of a variable's alternatives is looked for by itself, and a screen takes just one" {
  sample = banner_of(
    [
      (
        "index.html",
        `<link rel=stylesheet href=css/1.css><p style='--a: image-set("a.png" 1x, "b.png" 2x)'>`,
      ),
      ("css/1.css", `p { background: var(--a) }`),
    ],
    [("a.png", 1), ("b.png", 1), ("css/b.png", 1)],
  )
  expect pictures_on(sample, 1) == ["a.png"] and pictures_on(sample, 2) == ["css/b.png"]
}

test "another page's variable of the same name is another variable" {
  own = `<p style="--a: url(a.png); background: var(--a)">`
  sample = banner_of(
    [("index.html", "<a href=terms/1.html></a>{own}"), ("terms/1.html", own)],
    [("a.png", 1), ("terms/a.png", 1)],
  )
  expect pictures_on(sample) == ["a.png"]
}

test "a sheet's variable isn't broken by a page that doesn't use it" {
  link = `<link rel=stylesheet href=css/1.css>`
  sample = banner_of(
    [
      ("index.html", "{link}<iframe src=1.html></iframe><p style='mask: var(--a)'>"),
      ("1.html", link),
      ("css/1.css", `html { --a: url(a.png); --b: var(--a); --a: var(--b) }`),
    ],
    [("a.png", 1)],
  )
  expect pictures_on(sample) == ["a.png"] and not contents.has_faults(sample)
}
