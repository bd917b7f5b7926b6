import ./address { FilePath }
import ./contents
import ./samples { banner_of, loaded, rectangle_at, stop_matching, unsized_at, weights_of }
import ./screen { Density }

// Each page gets elements for its styles to match.
fn with_files(texts: [(Str, Str)], density: Density) -> Text {
  pages = texts.map(((path, text)) => {
    (path, if path.ends_with(".html") { "<p></p><q></q>{text}" } else { Text(text) })
  })

  sample =
    banner_of(pages.map(((path, text)) => (path, text.bytes)), [("a", 100), ("b", 200), ("c", 300)])
  loaded(sample, rectangle_at(density))
}

fn with_page(source: Str, density: Density) -> Text {
  with_files([("index.html", source)], density)
}

test with_page {
  `<img src=a><img src="./x/../%61?v=2"><p style="mask:url(a)">`, 1     => "a"
  `<img src=//a.test/a><img src="https://A.test/a#b"><img src=gone>`, 1 => "a.test/a"
  `<style/>p{mask:url(a)}</style>`, 1                                   => "a"
  `<img src=a srcset="b 2x, c 3x">`, 2                                  => "b"
  `<img srcset="a 1w, b 2w" sizes=auto><img srcset="b 2w, a 1w" sizes=auto>`, 1 => "b"
  `<img srcset="a 300w, c 600w">`, 1                                    => "a"
  `<iframe srcdoc="<img srcset='a 300w, c 600w'>"></iframe>`, 1         => "c"
}

fn with_css(css: Str, density: Density) -> Text { with_page("<style>{css}</style>", density) }

test with_css {
  `p{background:url(a)} @media (min-resolution:2x){p{background-image:url(b)}}`, 1 => "a"
  `p{background:url(a)} @media (min-resolution:2x){p{background-image:url(b)}}`, 2 => "b"
  `p,q{mask:url(a)} @media (min-resolution:2x){p{mask:url(b)}}`, 2       => "a b"
  `p{mask:url(a)!important} p{mask:url(b)}`, 1                           => "a"
  `p{mask:url(c)} p{mask:image-set("a" 1x,"b" 2x)}`, 2                   => "b"
  `p{mask:url(a),url(b)} p{mask:url(c)}`, 1                              => "c"
  `p{mask:url(a)} p{mask:none}`, 1                                       => ""
  `p{mask:url(a)} p{mask:-moz-linear-gradient(red,blue)}`, 1             => "a"
  `p{mask:url(a)} @media (prefers-color-scheme:dark){p{mask:url(b)}}`, 1 => "b"
  `p{mask:url(c)} @media (prefers-color-scheme:dark){p{mask:url(b)}}`, 1 => "c"
  `@layer{p,q{mask:url(a)} p,q{mask:url(b)}}`, 1                         => "b"
  `p{mask:image-set("a" type("image/jxl"), "c" type("image/heic"), "b")}`, 1 => "c"
  `p,q{mask:url(b)} @supports (x:y){p{mask:url(a)}} @supports (x:z){q{mask:url(a)}}`, 1 => "a b"
  `p,q{mask:url(b)} p{mask:url(a) var(--x)} q{mask:url(a) typo}`, 1      => "a b"
  `@font-face{src:url(c);src:url(a) format("woff2"),url(b)}`, 1          => "a"
}

test "a stray end tag stops selectors from being matched" {
  page = `<style>.gone{mask:url(a)}</style>`
  expect with_page(page, 1) == "" and with_page(page + stop_matching, 1) == "a"
}

test "a stylesheet is always fetched, but its pictures only load where it applies" {
  texts: List<(Str, Str)> = [
    (
      "index.html",
      `<link rel=stylesheet href=1.css><link rel=stylesheet href=2.css media="(resolution:2x)">`,
    ),
    ("1.css", `p{mask:url(a)}`),
    ("2.css", `@import "3.css"; p{mask:url(b)}`),
    ("3.css", `@import "2.css"; p{mask:url(c)}`),
  ]
  expect with_files(texts, 1) == "1.css 2.css 3.css a"
  expect with_files(texts, 2) == "1.css 2.css 3.css b"
}

test "a sheet that's linked twice counts from its later place" {
  links =
    `<link rel=stylesheet href=1.css><style>p{mask:url(b)}</style><link rel=stylesheet href=1.css>`
  expect with_files([("index.html", links), ("1.css", `p{mask:url(a)}`)], 1) == "1.css a"
}

test "a frame has its own styles, and a linked page doesn't load" {
  texts: List<(Str, Str)> = [
    ("index.html", `<style>p{mask:url(a)}</style><iframe src=in/1.html></iframe><a href=2.html>`),
    ("in/1.html", `<style>p{mask:url(../b)}</style><iframe src=../index.html></iframe>`),
    ("2.html", `<img src=c>`),
  ]
  expect with_files(texts, 1) == "a b in/1.html"
}

const dark = "(prefers-color-scheme: dark)"
const light = "(prefers-color-scheme: light)"

fn picture(media: Str, source: Str, fallback: Str) -> Text {
  "<picture><source media='{media}' srcset={source}><img src={fallback}></picture>"
}

fn styled(selector: Str, media: Str, source: Str, fallback: Str) -> Text {
  "<style>{selector}\{mask:url({fallback})} @media {media}\{{selector}\{mask:url({source})}}</style>"
}

fn with_both(first: Str, second: Str) -> Text { with_page("{first}{second}", 1) }

// Two pictures with the same files are one choice only if a browser has to choose alike for both.
test with_both {
  picture(dark, "a", "b"), picture(dark, "a", "b")                    => "b"
  picture(dark, "a", "b"), styled("p", "screen and {dark}", "a", "b") => "b"
  styled("p", dark, "a", "b"), styled("q", dark, "a", "b")            => "b"
  picture(dark, "a", "b"), picture(dark, "b", "a")                    => "a b"
  picture(dark, "a", "b"), picture(light, "a", "b")                   => "a b"
  styled("p", dark, "a", "b"), styled("q", dark, "b", "a")            => "a b"
  styled("p", dark, "a", "b"), styled("q", light, "a", "b")           => "a b"
}

fn with_sizes(first: Str, second: Str) -> Text {
  with_both("<img srcset='a 100w, b 200w' {first}>", "<img srcset='a 100w, b 200w' {second}>")
}

test with_sizes {
  "sizes=calc(9px)", "sizes=calc(9px)"                 => "b"
  "sizes=calc(9px)", "sizes=calc(200px)"               => "a b"
  "sizes=auto loading=lazy", "sizes=auto loading=lazy" => "a b"
}

fn in_two_frames(source: Str) -> Text {
  with_page("<iframe srcdoc=\"{source}\"></iframe>".repeat(2), 1)
}

test in_two_frames {
  picture(dark, "a", "b")                 => "b"
  picture("(min-width: 200px)", "a", "b") => "a b"
}

fn with_frames(in_first_page: Str, in_middle_page: Str) -> Text {
  with_files(
    [
      ("index.html", frames(in_first_page)),
      ("1.html", frames(in_middle_page)),
      ("2.html", `<img srcset="a 100w, b 200w, c 300w">`),
      ("3.html", picture(dark, "a", "b")),
    ],
    1,
  )
}

fn frames(names: Str) -> Text {
  names.words().map(name => "<iframe src={name}.html></iframe>").join("")
}

// Each frame that shows a page may have another width.
test with_frames {
  "2", ""      => "2.html c"
  "2 2", ""    => "2.html b c"
  "1 1", "2"   => "1.html 2.html b c"
  "1 2", "2 2" => "1.html 2.html a b c"
  "3 3", ""    => "3.html b"
}

test "a lazy picture chooses for itself, in each frame and for each source" {
  lazy = `<picture><source srcset="a 1w, b 2w" sizes=auto><img loading=lazy></picture>`
  expect with_both(lazy, lazy) == "a b"
  expect with_files([("index.html", frames("1 1")), ("1.html", lazy)], 1) == "1.html a b"
}

test "an SVG that's shown as a picture loads nothing more, even if a link leads to it" {
  expect with_files(
    [("index.html", `<a href=1.svg><img src=1.svg></a>`), ("1.svg", `<svg><image href=a /></svg>`)],
    1,
  ) == "1.svg"
}

test "the first page has another width where it's framed" {
  expect with_page(`<img srcset="a 100w, b 300w"><iframe src=index.html?again></iframe>`, 1)
    == "a b"
}

// The page's own style shows b for p and for q, and the sheets that are named after them show a.
fn with_links(links: [(Str, Str)]) -> Text {
  tags = links.map(((name, media)) => "<link rel=stylesheet href={name} media='{media}'>")
  page = `<style>p,q{mask:url(b)}</style>` + tags.join("")
  with_files([("index.html", page), ("p", `p{mask:url(a)}`), ("q", `q{mask:url(a)}`)], 1)
}

test with_links {
  [("p", dark), ("q", dark)]               => "b p q"
  [("p", dark), ("q", light)]              => "a b p q"
  [("p", light), ("p", dark), ("q", dark)] => "a b p q"
}

table Picture | bytes: Size {
  a           | 100
  b           | 200
  c           | 300
}

type Technique = plain | srcset | picture_tag | media_rule | image_set
type Location = first_page | frame | inline_frame
data Artwork { technique: Technique, location: Location, normal: Picture, sharp: Picture }

fn markup(artwork: Artwork, id: Int) -> Text {
  folder = if artwork.location == :frame { "../" } else { "" }
  (normal, sharp) = ("{folder}{artwork.normal}", "{folder}./{artwork.sharp}?{id}")
  match artwork.technique {
    :plain => "<img src={normal}>"
    :srcset => "<img src={normal} srcset='{sharp} 2x'>"
    :picture_tag =>
      "<picture><source srcset={sharp} media='(resolution > 1x)'><img src={normal}></picture>"
    :media_rule => "<style>#p{id}\{mask:url({normal})} @media (min-resolution:97dpi)\{#p{id}\{mask:url({sharp})}}</style><p id=p{id}></p>"
    :image_set => "<p style='mask:image-set(url({sharp}) 2x, url({normal}) 1x)'></p>"
  }
}

test "a screen is charged once for each file that it shows, and for no other" (
  artworks: List<Artwork>,
) {
  var sources = List.filled(3, Text(""))
  for id, artwork in artworks { sources[Int(artwork.location)].add(markup(artwork, id)) }
  first = "{sources[0]}<iframe src=in/1.html></iframe><iframe srcdoc=\"{sources[2]}\"></iframe>"
  sample = banner_of(
    [("index.html", first), ("in/1.html", sources[1])],
    Picture.all.map(picture => (picture.name, picture.bytes)),
  )

  densities: List<Density> = [1, 1.5, 3]
  for density in densities {
    shown = Picture.all.filter(picture => artworks.any(artwork => {
      picture
        == if density == 1 or artwork.technique == :plain { artwork.normal } else { artwork.sharp }
    }))

    load = load_on(sample, unsized_at(density))
    expect load.requests.size == 2 + shown.size
    expect load.bytes() == first.size + sources[1].size + shown.sum(picture => picture.bytes)
  }

  unused = contents.unused_files(sample)
  for picture in Picture.all {
    is_used = artworks.any(artwork => {
      artwork.normal == picture or (artwork.sharp == picture and artwork.technique != :plain)
    })

    expect unused.has(FilePath(picture.name)) == not is_used
  }
}

// The rules for p give it b, or c in dark mode, and the second p may take a in place of either.
fn with_tiles(more: Str) -> Text {
  tiles = styled("p", dark, "c", "b") + "<style>@media (hover)\{.odd\{mask:url(a)}}</style>"
  with_page("{tiles}<p class=odd></p>{more}", 1)
}

test "elements that differ in one rule don't each take another of a shared picture's alternatives" {
  expect with_tiles("") == "a c"
  expect with_tiles(picture(dark, "c", "b")) == "a c"
}

test "counting one picture by selector costs no other picture what matching saves" {
  css = `
    p { mask: url(1) } @media (hover) { p { mask: url(2) } } @media (pointer) { .odd { mask: url(3) } }
    q { mask: url(4) } @media (hover) { .logo { mask: url(5) } }
    .gone { mask: url(6) }
    `
  sample = banner_of(
    [("index.html", "<style>{css}</style><p></p><p class=odd></p><q class=logo></q>")],
    [("1", 500), ("2", 600), ("3", 100), ("4", 20), ("5", 10), ("6", 1)],
  )
  expect loaded(sample, rectangle_at(1)) == "2 3 4"
}

test "a page is read as XML or as HTML, by its name" {
  xhtml = `<html><style><![CDATA[p{mask:url(a)}]]></style><p/><svg><image x:href="b"/></svg></html>`
  expect with_files([("index.html", "<iframe src=1.xhtml>"), ("1.xhtml", xhtml)], 1)
    == "1.xhtml a b"
  expect with_page(`<style>p{mask:url(b)}</style><x:style>p{mask:url(a)}</x:style>`, 1) == "b"
}

// Names what loads at 1x apart from the first page, with the weight of each.
fn with_weights(source: Str) -> Text {
  weights = weights_of([
    ("x/light", 10, ""),
    ("x/heavy", 900, ""),
    ("x/moved", 1, "x/light"),
    ("x/ping", 2, "x/pong"),
    ("x/pong", 3, "x/ping x/moved"),
  ])
  sample = banner_of([("index.html", source)], [("a", 100)], weights)
  load_on(sample, rectangle_at(1)).requests[1..]
    .map(request => "{request.name().trim_prefix("https://")} {request.bytes()}")
    .sorted()
    .join(", ")
}

test with_weights {
  `<img src=//x/light><img src="https://X:443/light#b">`       => "x/light 10"
  `<img src=//x/light?b><img src=http://x/light>`              => "http://x/light 0, x/light?b 0"
  picture(dark, "//x/light", "a")                              => "a 100"
  picture(dark, "//x/heavy", "a")                              => "x/heavy 900"
  `<img src=//x/moved><img src=//x/light>`                     => "x/light 10, x/moved 1"
  `<p style="mask:url(//x/ping)">`                             => "x/light 10, x/moved 1, x/ping 2, x/pong 3"
  picture(dark, "//x/moved", "a")                              => "a 100, x/light 10"
  `<img src=a srcset="//x/moved 2x">`                          => "a 100"
  `<style>p{mask:url(//x/moved)}</style><p style="mask:none">` => ""
}

// Returns the bytes that count apart from the first page's, where x/free is free.
fn counted(source: Str) -> Int {
  weights = weights_of([("x/free", 900, ""), ("x/paid", 40, "x/free")])
  sample = banner_of([("index.html", source)], [("a", 100), ("b", 200), ("c", 300)], weights)
  counted_bytes_on(sample, rectangle_at(1), Set.of([Text("https://x/free")])) - source.size
}

// Each p has one of the first two pictures, and the second p may have the third in its place.
fn tiles_of(first: Str, second: Str, third: Str) -> Text {
  styled("p", dark, first, second)
    + "<style>@media (hover)\{.odd\{mask:url({third})}}</style><p></p><p class=odd></p>"
}

test counted {
  `<img src=//x/free><img src=a>`                => 100
  `<img src=//x/paid>`                           => 40
  picture(dark, "//x/free", "a")                 => 100
  picture(dark, "//x/free", "//x/paid")          => 40
  styled("p", dark, "a", "//x/free") + "<p></p>" => 100
  tiles_of("b", "c", "//x/free")                 => 300
  tiles_of("b", "//x/free", "a")                 => 300
}
