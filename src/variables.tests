// Tests where variables' pictures are looked for and charged, through all the modules on variables.
import ./banner { Banner }
import ./contents
import ./samples { banner_of, loaded, stop_matching, unsized_at }
import ./screen { Density }

fn pictures_on(sample: Banner, density: Density = 1) -> List<Text> {
  loaded(sample, unsized_at(density))
    .words()
    .filter(name => name.ends_with(".png"))
    .map(name => Text(name))
}

// Where styles are written, and what a.png and ../a.png mean there.
table Home | beside: Str     | above: Str? {
  page     | "a.png"         | none
  sheet    | "css/a.png"     | "a.png"
  imported | "css/sub/a.png" | "css/a.png"
}

// Takes the styles of each Home.
fn styled_in_homes(css: [Text; 3], body: Str, pictures: [Str]) -> Banner {
  banner_of(
    [
      ("index.html", "<link rel=stylesheet href=css/1.css><style>{css[0]}</style>{body}"),
      ("css/1.css", "@import 'sub/2.css'; {css[1]}"),
      ("css/sub/2.css", css[2]),
    ],
    pictures.map(path => (path, 1)),
  )
}

data Usage { home: Home, passed_on_in: List<Home> }

test "a variable's picture is charged from each folder that uses it, or else from its own" (
  set_in: Home,
  usages: List<Usage>,
  climbs: Bool,
  has_picture: [Bool; 3],
) {
  set_time_limit(120s)

  var css: [Text; 3] = ["", "", ""], elements = ""
  css[Int(set_in)].add("html \{ --a: url({if climbs { "../" } else { "" }}a.png) }")
  for id, usage in usages {
    var name = Text("--a")
    for home in usage.passed_on_in {
      css[Int(home)].add("html \{ {name}-{id}: var({name}) }")
      name.add("-{id}")
    }

    css[Int(usage.home)].add("#p{id} \{ background: var({name}) }")
    elements.add("<p id=p{id}></p>")
  }

  pictures = Home.all.filter(home => has_picture[Int(home)]).map(home => home.beside)
  sample = styled_in_homes(css, elements, pictures)
  found = Home.all.map(home => {
    path = if climbs { try home.above } else { home.beside }
    if pictures.has(path) { Text(path) } else { none }
  })

  var expected = Set.of(usages.filter_map(usage => found[Int(usage.home)]))
  if expected.is_empty() and found[Int(set_in)] is some(path) { expected.add(path) }
  expect pictures_on(sample) == if usages.is_empty() { [] } else { expected.keys().sorted() }
  expect contents.has_faults(sample) == expected.is_empty()
  expect contents.unused_files(sample).size == pictures.size - expected.size
  expect contents.is_fully_checked(sample)
    == usages.all(usage => usage.home == set_in and usage.passed_on_in.is_empty())
}

test "wherever a variable is set and used, its file is found or the banner is partly checked" {
  (set_in, used_in) = (each(Home.all), each(Home.all))
  passed_on_in = each(none, some(Home.page), some(Home.sheet))
  value = each("url(a.png)", `image-set("a.png" 1x)`)
  var css: [Text; 3] = ["", "", ""]
  css[Int(set_in)].add("html \{ --a: {value} }")
  if passed_on_in is some(home) { css[Int(home)].add("body \{ --b: var(--a) }") }
  css[Int(used_in)].add(
    "p \{ background: red var({if passed_on_in is none { "--a" } else { "--b" }}) }"
  )

  sample = styled_in_homes(css, "", Home.all.map(home => home.beside))
  is_unused = contents.unused_files(sample).any(path => path == used_in.beside)
  expect not contents.is_fully_checked(sample) or not is_unused
  if set_in == used_in and passed_on_in is none { expect contents.is_fully_checked(sample) }
}

fn with_sheet(body: Str, css: Str) -> Banner {
  styled_in_homes(["", css, ""], body, ["a.png", "css/a.png"])
}

test "a banner isn't passed as whole if a picture's address depends on a variable" {
  expect not contents.is_fully_checked(
    with_sheet("", `p { --a: "a.png"; mask: image-set(var(--a) 1x) }`)
  )
  expect not contents.is_fully_checked(
    with_sheet(`<p style="--a:url(a.png)">`, `p { mask: var(--a) }`)
  )
}

test "a variable's picture is looked for where the variable is used" {
  sample = with_sheet(`<p style="--hero: url(../a.png)">`, `p { background: var(--hero) }`)
  expect not contents.has_faults(sample) and contents.unused_files(sample).keys() == ["css/a.png"]
  expect contents.gaps(sample) == [("css/1.css", :unknown_address)]
}

test "a variable without a relative address leaves no doubt" {
  value = each("red", "none", "url(data:,)", "url(#glow)")
  sample = with_sheet("<p style='--a:{value}'>", `p { background: var(--a) }`)
  expect contents.is_fully_checked(sample)
}

test "each of a variable's alternatives is looked for by itself, and a screen takes just one" {
  sample = banner_of(
    [
      (
        "index.html",
        `<link rel=stylesheet href=css/1.css><p style='--a: image-set("a.png" 1x, "b.png" 2x)'>`,
      ),
      ("css/1.css", `p { background: var(--a) }`),
    ],
    [("a.png", 1), ("b.png", 1), ("css/b.png", 1)],
  )
  expect pictures_on(sample, 1) == ["a.png"] and pictures_on(sample, 2) == ["css/b.png"]
}

test "another page's variable of the same name is another variable" {
  own = `<p style="--a: url(a.png); background: var(--a)">`
  sample = banner_of(
    [("index.html", "<a href=terms/1.html></a>{own}"), ("terms/1.html", own)],
    [("a.png", 1), ("terms/a.png", 1)],
  )
  expect pictures_on(sample) == ["a.png"]
}

test "a sheet's variable isn't broken by a page that doesn't use it" {
  link = `<link rel=stylesheet href=css/1.css>`
  sample = banner_of(
    [
      ("index.html", "{link}<iframe src=1.html></iframe><p style='mask: var(--a)'>"),
      ("1.html", link),
      ("css/1.css", `html { --a: url(a.png); --b: var(--a); --a: var(--b) }`),
    ],
    [("a.png", 1)],
  )
  expect pictures_on(sample) == ["a.png"] and not contents.has_faults(sample)
}

// Names the pictures that are charged at 1x and at 2x. Each is heavier than the one before.
fn charged(css: Str, body: Str = "<p></p>") -> Text {
  sample = banner_of(
    [
      (
        "index.html",
        "<!doctype html><style>{css.replace("$", ".png")}</style>{body.replace("$", ".png")}",
      ),
      ("uses.css", `p { mask: var(--a) }`),
      ("sets.css", `p { --a: url(c.png); --c: url(d.png) }`),
      (
        "uses.svg",
        `<svg><style>:root { --b: none } g { mask: var(--a), var(--b, url(d.png)) }</style><g id="g"/></svg>`,
      ),
    ],
    [("a.png", 1), ("b.png", 2), ("c.png", 4), ("d.png", 8)],
  )
  "{pictures_on(sample, 1).join("")} {pictures_on(sample, 2).join("")}".replace(".png", "")
}

const pair = `:root{--a:url(a$); --b:url(b$)}`
const by_density = `p{mask:var(--a)} @media (min-resolution:2x){p{mask:var(--b)}}`
const script = "<script></script>"

test "a screen takes one of the alternatives in variables, wherever they're set" {
  holder = each(":root", "html", "body", "*", "p", "html, body")
  body = each(Text("<p>"), "<p>{script}")
  expect charged(pair.replace(":root", holder) + by_density, body) == "a b"
}

test "variables on the root don't depend on matching their users" {
  expect charged(pair + by_density, "<li><li><p></ul>") == "a b"
  expect charged(pair + by_density.replace("p\{", "p:hover\{")) == "a b"
}

fn with_pair(css: Str) -> Text { charged(pair + css) }

test with_pair {
  `p{mask:var(--a, url(c$))}`                          => "a a"
  `p{mask:var(--c, var(--a, url(c$)))}`                => "a a"
  `p{mask:url(c$)} p{mask:var(--a) 0 0 / 2ch}`         => "a a"
  `p{mask:url(c$); --c:none} p{mask:var(--c)}`         => " "
  `p{mask:url(c$); --c:red} p{mask:var(--c, url(d$))}` => "c c"
  `p{mask:var(--b)} p{mask:url(a$)}`                   => "a a"
  `p{mask:var(--a), var(--b)}`                         => "ab ab"
  `p{cursor:var(--a), var(--b), auto}`                 => "a a"
  `p{cursor:var(--c, url(c$)), auto}`                  => "c c"
  `p{mask:image-set(var(--a) 1x, var(--b) 2x)}`        => "a b"
  `p{--c:var(--a); mask:var(--c); color:var(--b)}`     => "ab ab"
  `p::before{--a:url(c$)} p::after, p{mask:var(--a)}`  => "a a"
  `p{--x\2d y:url(c$); mask:var(--x-y)}`               => "c c"
  `@keyframes k{to{mask:var(--b)}}`                    => "b b"
  `.gone{mask:var(--a)}`                               => " "
}

test "a variable that depends on the visitor is one choice, however many rules use it" {
  theme = `:root{--a:url(a$)} @media (prefers-color-scheme:dark){:root{--a:url(b$)}}`
  second = each(`q{mask:var(--a)}`, `@media (hover){q{mask:var(--a)}}`, `@layer{q{mask:var(--a)}}`)
  css = each(Text(theme), "@layer\{{theme}}") + `p{background:var(--a) no-repeat}` + second
  expect charged(css, "<p></p><q></q>") == "b b"
}

test "a picture that nothing uses is only charged if the banner is partly checked" {
  (css, body) = each(
    (`:root{--a:url(a$)}`, "<p>"),
    (`:root{--a:url(a$)} .gone{mask:var(--a)}`, "<p>"),
    (`p{mask:var(--a)}`, `<p></p><q style="--a:url(a$)">`),
  )
  expect charged(css, body) == " " and charged(css, "{body}{script}") == "a a"
}

test "where an element's value can't be told, the variable is charged where it's set" {
  (more, body) = each(
    (`p:hover{--a:url(b$)}`, Text("<p>")),
    (`@keyframes k{to{--a:url(b$)}}`, Text("<p>")),
    (`.later{--a:url(b$)}`, "<p>{script}"),
    (`body{--a:url(b$)}`, "<p>{stop_matching}"),
    (`q{--a:url(b$)} @property --a{syntax:"*"; inherits:false}`, Text("<q><p>")),
    ("", Text(`<svg><g id=g><a/></g><use href=#g style="--a:url(b$)"/></svg>`)),
    (
      "",
      Text(`<div><template shadowrootmode=open><slot style="--a:url(b$)"></slot></template><p>`),
    ),
  )
  expect charged(`:root{--a:url(a$)} p,a{mask:var(--a, url(c$))}` + more, body) == "abc abc"
}

test "a variable is charged for the styles of a shadow tree, a named sheet or a used file" {
  expect charged(pair, `<div><template shadowrootmode=open><link rel=stylesheet href=uses.css>`)
    == "a a"
  expect charged(pair + by_density, `<p><script>"uses.css"</script>`) == "a ab"
  expect charged(pair + by_density, `<p><script>"sets.css"</script>`) == "acd bcd"
  expect charged(`svg{--a:url(a$)}`, `<svg><use href="uses.svg#g"/></svg>`) == "ad ad"
}
