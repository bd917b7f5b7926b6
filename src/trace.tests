import ./browser { Visit }
import ./contents
import ./design { Art, Design, Item, Link, Query, Sheet, Style }
import ./layout { Layout }
import ./samples { banner_of, loaded, rectangle_at, stop_matching, unsized_at, weights_of }
import ./screen { Density }
import ./theme { Theme }
import ./address { FilePath }
import ./weights { Weight, Weights }

// Each page gets elements for its styles to match.
fn with_files(texts: [(Str, Str)], density: Density) -> Text {
  pages = texts.map(((path, text)) => {
    (path, if path.ends_with(".html") { "<p></p><q></q>{text}" } else { Text(text) })
  })

  sample =
    banner_of(pages.map(((path, text)) => (path, text.bytes)), [("a", 100), ("b", 200), ("c", 300)])
  loaded(sample, rectangle_at(density))
}

fn with_page(source: Str, density: Density) -> Text {
  with_files([("index.html", source)], density)
}

test with_page {
  `<img src=a><img src="./x/../%61?v=2"><p style="mask:url(a)">`, 1     => "a"
  `<img src=//a.test/a><img src="https://A.test/a#b"><img src=gone>`, 1 => "a.test/a"
  `<style/>p{mask:url(a)}</style>`, 1                                   => "a"
  `<img src=a srcset="b 2x, c 3x">`, 2                                  => "b"
  `<img srcset="a 1w, b 2w" sizes=auto><img srcset="b 2w, a 1w" sizes=auto>`, 1 => "b"
  `<img srcset="a 300w, c 600w">`, 1                                    => "a"
  `<iframe srcdoc="<img srcset='a 300w, c 600w'>"></iframe>`, 1         => "c"
}

fn with_css(css: Str, density: Density) -> Text { with_page("<style>{css}</style>", density) }

test with_css {
  `p{background:url(a)} @media (min-resolution:2x){p{background-image:url(b)}}`, 1 => "a"
  `p{background:url(a)} @media (min-resolution:2x){p{background-image:url(b)}}`, 2 => "b"
  `p,q{mask:url(a)} @media (min-resolution:2x){p{mask:url(b)}}`, 2       => "a b"
  `p{mask:url(a)!important} p{mask:url(b)}`, 1                           => "a"
  `p{mask:url(c)} p{mask:image-set("a" 1x,"b" 2x)}`, 2                   => "b"
  `p{mask:url(a),url(b)} p{mask:url(c)}`, 1                              => "c"
  `p{mask:url(a)} p{mask:none}`, 1                                       => ""
  `p{mask:url(a)} p{mask:-moz-linear-gradient(red,blue)}`, 1             => "a"
  `p{mask:url(a)} @media (prefers-color-scheme:dark){p{mask:url(b)}}`, 1 => "b"
  `p{mask:url(c)} @media (prefers-color-scheme:dark){p{mask:url(b)}}`, 1 => "c"
  `@layer{p,q{mask:url(a)} p,q{mask:url(b)}}`, 1                         => "b"
  `p{mask:image-set("a" type("image/jxl"), "c" type("image/heic"), "b")}`, 1 => "c"
  `p,q{mask:url(b)} @supports (x:y){p{mask:url(a)}} @supports (x:z){q{mask:url(a)}}`, 1 => "a b"
  `p,q{mask:url(b)} p{mask:url(a) var(--x)} q{mask:url(a) typo}`, 1      => "a b"
  `@font-face{src:url(c);src:url(a) format("woff2"),url(b)}`, 1          => "a"
}

test "a stray end tag stops selectors from being matched" {
  page = `<style>.gone{mask:url(a)}</style>`
  expect with_page(page, 1) == "" and with_page(page + stop_matching, 1) == "a"
}

test "a stylesheet is always fetched, but its pictures only load where it applies" {
  texts: List<(Str, Str)> = [
    (
      "index.html",
      `<link rel=stylesheet href=1.css><link rel=stylesheet href=2.css media="(resolution:2x)">`,
    ),
    ("1.css", `p{mask:url(a)}`),
    ("2.css", `@import "3.css"; p{mask:url(b)}`),
    ("3.css", `@import "2.css"; p{mask:url(c)}`),
  ]
  expect with_files(texts, 1) == "1.css 2.css 3.css a"
  expect with_files(texts, 2) == "1.css 2.css 3.css b"
}

test "a sheet that's linked twice counts from its later place" {
  links =
    `<link rel=stylesheet href=1.css><style>p{mask:url(b)}</style><link rel=stylesheet href=1.css>`
  expect with_files([("index.html", links), ("1.css", `p{mask:url(a)}`)], 1) == "1.css a"
}

test "a frame has its own styles, and a linked page doesn't load" {
  texts: List<(Str, Str)> = [
    ("index.html", `<style>p{mask:url(a)}</style><iframe src=in/1.html></iframe><a href=2.html>`),
    ("in/1.html", `<style>p{mask:url(../b)}</style><iframe src=../index.html></iframe>`),
    ("2.html", `<img src=c>`),
  ]
  expect with_files(texts, 1) == "a b in/1.html"
}

const dark = "(prefers-color-scheme: dark)"
const light = "(prefers-color-scheme: light)"

fn picture(media: Str, source: Str, fallback: Str) -> Text {
  "<picture><source media='{media}' srcset={source}><img src={fallback}></picture>"
}

fn styled(selector: Str, media: Str, source: Str, fallback: Str) -> Text {
  "<style>{selector}\{mask:url({fallback})} @media {media}\{{selector}\{mask:url({source})}}</style>"
}

fn with_both(first: Str, second: Str) -> Text { with_page("{first}{second}", 1) }

// Two pictures with the same files are one choice only if a browser has to choose alike for both.
test with_both {
  picture(dark, "a", "b"), picture(dark, "a", "b")                    => "b"
  picture(dark, "a", "b"), styled("p", "screen and {dark}", "a", "b") => "b"
  styled("p", dark, "a", "b"), styled("q", dark, "a", "b")            => "b"
  picture(dark, "a", "b"), picture(dark, "b", "a")                    => "a b"
  picture(dark, "a", "b"), picture(light, "a", "b")                   => "a b"
  styled("p", dark, "a", "b"), styled("q", dark, "b", "a")            => "a b"
  styled("p", dark, "a", "b"), styled("q", light, "a", "b")           => "a b"
}

fn with_sizes(first: Str, second: Str) -> Text {
  with_both("<img srcset='a 100w, b 200w' {first}>", "<img srcset='a 100w, b 200w' {second}>")
}

test with_sizes {
  "sizes=calc(9px)", "sizes=calc(9px)"                 => "b"
  "sizes=calc(9px)", "sizes=calc(200px)"               => "a b"
  "sizes=auto loading=lazy", "sizes=auto loading=lazy" => "a b"
}

fn in_two_frames(source: Str) -> Text {
  with_page("<iframe srcdoc=\"{source}\"></iframe>".repeat(2), 1)
}

test in_two_frames {
  picture(dark, "a", "b")                 => "b"
  picture("(min-width: 200px)", "a", "b") => "a b"
}

fn with_frames(in_first_page: Str, in_middle_page: Str) -> Text {
  with_files(
    [
      ("index.html", frames(in_first_page)),
      ("1.html", frames(in_middle_page)),
      ("2.html", `<img srcset="a 100w, b 200w, c 300w">`),
      ("3.html", picture(dark, "a", "b")),
    ],
    1,
  )
}

fn frames(names: Str) -> Text {
  names.words().map(name => "<iframe src={name}.html></iframe>").join("")
}

// Each frame that shows a page may have another width.
test with_frames {
  "2", ""      => "2.html c"
  "2 2", ""    => "2.html b c"
  "1 1", "2"   => "1.html 2.html b c"
  "1 2", "2 2" => "1.html 2.html a b c"
  "3 3", ""    => "3.html b"
}

test "a lazy picture chooses for itself, in each frame and for each source" {
  lazy = `<picture><source srcset="a 1w, b 2w" sizes=auto><img loading=lazy></picture>`
  expect with_both(lazy, lazy) == "a b"
  expect with_files([("index.html", frames("1 1")), ("1.html", lazy)], 1) == "1.html a b"
}

test "an SVG that's shown as a picture loads nothing more, even if a link leads to it" {
  expect with_files(
    [("index.html", `<a href=1.svg><img src=1.svg></a>`), ("1.svg", `<svg><image href=a /></svg>`)],
    1,
  ) == "1.svg"
}

test "the first page has another width where it's framed" {
  expect with_page(`<img srcset="a 100w, b 300w"><iframe src=index.html?again></iframe>`, 1)
    == "a b"
}

// The page's own style shows b for p and for q, and the sheets that are named after them show a.
fn with_links(links: [(Str, Str)]) -> Text {
  tags = links.map(((name, media)) => "<link rel=stylesheet href={name} media='{media}'>")
  page = `<style>p,q{mask:url(b)}</style>` + tags.join("")
  with_files([("index.html", page), ("p", `p{mask:url(a)}`), ("q", `q{mask:url(a)}`)], 1)
}

test with_links {
  [("p", dark), ("q", dark)]               => "b p q"
  [("p", dark), ("q", light)]              => "a b p q"
  [("p", light), ("p", dark), ("q", dark)] => "a b p q"
}

table Picture | bytes: Size {
  a           | 100
  b           | 200
  c           | 300
}

type Technique = plain | srcset | picture_tag | media_rule | image_set
type Location = first_page | frame | inline_frame
data Artwork { technique: Technique, location: Location, normal: Picture, sharp: Picture }

fn markup(artwork: Artwork, id: Int) -> Text {
  folder = if artwork.location == :frame { "../" } else { "" }
  (normal, sharp) = ("{folder}{artwork.normal}", "{folder}./{artwork.sharp}?{id}")
  match artwork.technique {
    :plain => "<img src={normal}>"
    :srcset => "<img src={normal} srcset='{sharp} 2x'>"
    :picture_tag =>
      "<picture><source srcset={sharp} media='(resolution > 1x)'><img src={normal}></picture>"
    :media_rule => "<style>#p{id}\{mask:url({normal})} @media (min-resolution:97dpi)\{#p{id}\{mask:url({sharp})}}</style><p id=p{id}></p>"
    :image_set => "<p style='mask:image-set(url({sharp}) 2x, url({normal}) 1x)'></p>"
  }
}

test "a screen is charged once for each file that it shows, and for no other" (
  artworks: List<Artwork>,
) {
  var sources = List.filled(3, Text(""))
  for id, artwork in artworks { sources[Int(artwork.location)].add(markup(artwork, id)) }
  first = "{sources[0]}<iframe src=in/1.html></iframe><iframe srcdoc=\"{sources[2]}\"></iframe>"
  sample = banner_of(
    [("index.html", first), ("in/1.html", sources[1])],
    Picture.all.map(picture => (picture.name, picture.bytes)),
  )

  densities: List<Density> = [1, 1.5, 3]
  for density in densities {
    shown = Picture.all.filter(picture => artworks.any(artwork => {
      picture
        == if density == 1 or artwork.technique == :plain { artwork.normal } else { artwork.sharp }
    }))

    load = load_on(sample, unsized_at(density))
    expect load.requests.size == 2 + shown.size
    expect load.bytes() == first.size + sources[1].size + shown.sum(picture => picture.bytes)
  }

  unused = contents.unused_files(sample)
  for picture in Picture.all {
    is_used = artworks.any(artwork => {
      artwork.normal == picture or (artwork.sharp == picture and artwork.technique != :plain)
    })

    expect unused.has(FilePath(picture.name)) == not is_used
  }
}

// The models take a density of 1 or 2 as an Int.
fn screen_at(density: Int) -> Screen {
  rectangle_at(if density == 1 { 1 } else { 2 })
}

fn expect_no_visit_exceeds_the_charge(drawn: Design) {
  sample = drawn.banner()
  for density in 1..=2 {
    load = load_on(sample, screen_at(density))
    (bytes, requests) = browser.worst_visit(drawn, density)
    expect load.bytes() >= bytes and load.requests.size >= requests
  }
}

test "no visit loads more than its screen is charged for" (drawn: Design) {
  expect_no_visit_exceeds_the_charge(drawn)
}

fn choice_between(
  is_styled: Bool,
  selectors: design.Selectors,
  query: Query,
  source: Art,
) -> List<Item> {
  fallback: Art = if source == :a { :b } else { :a }
  if not is_styled { return [:picture(query, source, fallback)] }
  [
    :style(Style { selectors, query: :everywhere, layers: [fallback] }),
    :style(Style { selectors, query, layers: [source] }),
  ]
}

// Generated designs seldom have two such pictures with nothing else that loads their files.
test "no visit loads more than is charged, for any two pictures that have the same files" {
  first = choice_between(each(false, true), :p, each(Query.dark, :wide), :a)
  second = choice_between(each(false, true), :q, each(Query.all), each(Art.a, :b))
  page = design.Page { items: first + second }
  expect_no_visit_exceeds_the_charge(Design { first: page })
  expect_no_visit_exceeds_the_charge(Design { inner: page, frames: [:narrow] })
  expect_no_visit_exceeds_the_charge(Design { inner: page, frames: [:narrow, :wide] })
}

test "no visit loads more than is charged, for any conditions on a link and its import" {
  (outer, inner) = (each(Query.all), each(Query.all))
  (plain, imported) = each((Art.a, Art.b), (Art.b, Art.a))
  first = Sheet { imports: [Link { sheet: :two, query: inner }] }
  second = Sheet { styles: [Style { selectors: :p, query: :everywhere, layers: [imported] }] }

  // q has the same files as p, under just the inner condition.
  page = design.Page {
    items: [
      :style(Style { selectors: :both, query: :everywhere, layers: [plain] }),
      :style(Style { selectors: :q, query: inner, layers: [imported] }),
      :link(Link { sheet: :one, query: outer }),
    ],
  }

  expect_no_visit_exceeds_the_charge(Design {
    inner: page,
    frames: [:narrow],
    sheets: [first, second],
  })
}

test "where the screen settles everything, it's charged for exactly what a visit loads" (
  drawn: Design,
) {
  settled = drawn.settled()
  sample = settled.banner()
  for density in 1..=2 {
    load = load_on(sample, screen_at(density))
    fetched = browser.requests(settled, Visit { density, is_dark: false })
    expect load.requests.map(request => Text(request.name())).sorted() == fetched.keys().sorted()
    expect load.bytes() == browser.weight(settled, fetched)
  }
}

fn expect_each_request_is_for_some_visitor(drawn: Design) {
  fetched = browser.requests(drawn, Visit { density: 1, is_dark: true })
    .union(browser.requests(drawn, Visit { density: 1, is_dark: false }))
  expect load_on(drawn.banner(), rectangle_at(1)).requests
    .all(request => fetched.has(request.name()))
  expect_no_visit_exceeds_the_charge(drawn)
}

test "however its sheets are linked, a screen is only charged for what some visitor loads" (
  drawn: Design,
) {
  expect_each_request_is_for_some_visitor(drawn.only_dark())
}

// Generated designs seldom have two rules that compete behind several conditions.
test "only what some visitor loads is charged, for any conditions on links, imports and rules" {
  queries = [Query.everywhere, :print, :dark]
  styles: design.Styles = [
    Style { selectors: :p, query: each(queries), layers: [:c] },
    Style { selectors: :p, query: each(queries), layers: [:a] },
  ]
  page = design.Page {
    items: [
      :link(Link { sheet: :one, query: each(queries) }),
      :link(Link { sheet: each(design.SheetName.all), query: each(queries) }),
    ],
  }

  expect_each_request_is_for_some_visitor(Design {
    inner: page,
    frames: [:wide, :wide],
    sheets: [Sheet { imports: [Link { sheet: :two, query: each(queries) }] }, Sheet { styles }],
  })
}

fn pictures_charged(sample: Banner, density: Int) -> Set<layout.Picture> {
  load = load_on(sample, screen_at(density))
  Set.of(load.requests.filter_map(request => layout.Picture.from_name(request.name())))
}

fn is_within(pictures: Set<layout.Picture>, limit: Set<layout.Picture>) -> Bool {
  pictures.size <= limit.size
    and pictures.keys().sum(each => each.bytes) <= limit.keys().sum(each => each.bytes)
}

test "where the screen settles the styles, just the pictures that win are charged" (drawn: Layout) {
  settled = drawn.settled()
  sample = settled.banner()
  for density in 1..=2 {
    expect pictures_charged(sample, density) == settled.visits(density)[0]
  }
}

test "a picture that wins for no visitor isn't charged" (drawn: Layout) {
  plain = drawn.plain()
  visits = plain.visits(2)
  expect pictures_charged(plain.banner(), 2).all(picture => visits.any(shown => shown.has(picture)))
}

test "whatever the selectors, no visit loads more than its screen is charged for" (drawn: Layout) {
  for last_tag in ["", "<script></script>"] {
    charged = pictures_charged(drawn.banner(last_tag), 2)
    expect drawn.visits(2).all(shown => is_within(shown, charged))
  }
}

fn expect_rolling_back_is_covered(drawn: Layout) {
  charged = pictures_charged(drawn.banner("", :reverted), 2)
  expect drawn.visits(2, :reverted).all(shown => is_within(shown, charged))
  expect is_within(charged, pictures_charged(drawn.banner(stop_matching, :reverted), 2))
}

test "no visit loads more than is charged where values roll the cascade back" (drawn: Layout) {
  expect_rolling_back_is_covered(drawn)
  expect_rolling_back_is_covered(drawn.crowded())
}

// Generated layouts seldom have a layer, a rule above it and a rollback on the same element.
test "no visit loads more than is charged, for any rollback of a rule above a layer" {
  expect_rolling_back_is_covered(layout.any_rollback())
}

test "matching selectors never makes a load heavier" (drawn: Layout) {
  (matched, unmatched) = (drawn.banner(), drawn.banner(stop_matching))
  for density in 1..=2 {
    expect is_within(pictures_charged(matched, density), pictures_charged(unmatched, density))
  }
}

test "where the screen settles the variables, just the pictures that are shown are charged" (
  drawn: Theme,
) {
  settled = drawn.settled()
  sample = settled.banner()
  for density in 1..=2 {
    expect pictures_charged(sample, density) == settled.visits(density)[0]
  }
}

test "whatever the variables, no visit loads more than is charged, and matching adds nothing" (
  drawn: Theme,
) {
  for script in ["", "<b onclick=go()>"] {
    (matched, unmatched) = (drawn.banner(script), drawn.banner("{script}{stop_matching}"))
    for density in 1..=2 {
      charged = pictures_charged(matched, density)
      expect drawn.visits(density).all(shown => is_within(shown, charged))
      expect is_within(charged, pictures_charged(unmatched, density))
    }
  }
}

// The rules for p give it b, or c in dark mode, and the second p may take a in place of either.
fn with_tiles(more: Str) -> Text {
  tiles = styled("p", dark, "c", "b") + "<style>@media (hover)\{.odd\{mask:url(a)}}</style>"
  with_page("{tiles}<p class=odd></p>{more}", 1)
}

test "elements that differ in one rule don't each take another of a shared picture's alternatives" {
  expect with_tiles("") == "a c"
  expect with_tiles(picture(dark, "c", "b")) == "a c"
}

test "counting one picture by selector costs no other picture what matching saves" {
  css = `
    p { mask: url(1) } @media (hover) { p { mask: url(2) } } @media (pointer) { .odd { mask: url(3) } }
    q { mask: url(4) } @media (hover) { .logo { mask: url(5) } }
    .gone { mask: url(6) }
    `
  sample = banner_of(
    [("index.html", "<style>{css}</style><p></p><p class=odd></p><q class=logo></q>")],
    [("1", 500), ("2", 600), ("3", 100), ("4", 20), ("5", 10), ("6", 1)],
  )
  expect loaded(sample, rectangle_at(1)) == "2 3 4"
}

test "a page is read as XML or as HTML, by its name" {
  xhtml = `<html><style><![CDATA[p{mask:url(a)}]]></style><p/><svg><image x:href="b"/></svg></html>`
  expect with_files([("index.html", "<iframe src=1.xhtml>"), ("1.xhtml", xhtml)], 1)
    == "1.xhtml a b"
  expect with_page(`<style>p{mask:url(b)}</style><x:style>p{mask:url(a)}</x:style>`, 1) == "b"
}

// Puts the light file, under this name and with this detail, ahead of the heavy one.
table Fallback | markup: Str {
  picture      | `<picture><source srcset=NAME DETAIL><img src=heavy></picture>`
  video        | `<video><source src=NAME DETAIL><source src=heavy></video>`
  audio        | `<audio><source src=NAME DETAIL><source src=heavy></audio>`
  srcset       | `<img srcset="NAME DETAIL" src=heavy>`
  image_set    | `<p style='mask:image-set("NAME" DETAIL, "heavy")'>`
  font         | `<style>@font-face{src:url(NAME) DETAIL, url(heavy)}</style>`
  preload      | `<link imagesrcset=NAME DETAIL href=heavy>`
}

fn reaches_heavy(source: Str, name: Str) -> Bool {
  sample = banner_of([("index.html", source)], [(name, 1), ("heavy", 9)])
  loaded(sample, rectangle_at(1)).words().has("heavy")
}

fn Fallback.is_charged(self, detail: Str, name: Str = "light") -> Bool {
  reaches_heavy(@markup.replace("NAME", name).replace("DETAIL", detail), name)
}

// What every current browser takes it as.
table Format | label: Str                                | taken_as: Fallback? {
  webp       | "image/webp"                              | :picture
  jxl        | "image/jxl"                               | none
  mp4        | "video/mp4"                               | :video
  h264       | "video/mp4; codecs=avc1.42E01E,mp4a.40.2" | :video
  hevc       | "video/mp4; codecs=hvc1"                  | none
  dolby      | "video/mp4; codecs=avc1.42E01E,ec-3"      | none
  mp3        | "audio/mpeg"                              | :video
  woff2      | "woff2"                                   | :font
  svg_font   | "svg"                                     | none
}

test "a fallback is charged unless every browser takes the format before it, in that place" {
  format = each(Format.all)
  (attribute, quoted) = ("type='{format.label}'", "\"{format.label}\"")
  expect Fallback.picture.is_charged(attribute) == (format.taken_as != :picture)
  expect Fallback.image_set.is_charged("type({quoted})") == (format.taken_as != :picture)
  expect Fallback.video.is_charged(attribute) == (format.taken_as != :video)
  expect Fallback.audio.is_charged(attribute) == (format.taken_as != :video)
  expect Fallback.font.is_charged("format({quoted})") == (format.taken_as != :font)
}

test "without a format, a video or a font goes by its name" {
  expect Fallback.video.is_charged("", "a.wmv") and not Fallback.video.is_charged("", "a.MP4")
  expect Fallback.font.is_charged("", "a.eot") and not Fallback.font.is_charged("", "a.ttf")
}

test "a fallback is charged if what's before it has a mistake" {
  expect Fallback.srcset.is_charged(
    each("1X", "+1x", "1x high", "1x 9h", "9h", "9w 0h", "9w 9h 9h")
  )
  expect Fallback.font.is_charged(
    each("typo", "format(woff2) tech(incremental)", "format(woff2, x)")
  )
  expect Fallback.preload.is_charged(
    each("rel=preload as=font", "rel=prefetch as=image media=print")
  )
  source = each(
    `<video><source src=""><source src=heavy>`,
    `<video><p><source src=light></p><source src=heavy>`,
    `<div><picture><source srcset=light></div><img src=heavy>`,
  )
  expect reaches_heavy(source, "light")
}

// Names what loads at 1x apart from the first page, with the weight of each.
fn with_weights(source: Str) -> Text {
  weights = weights_of([
    ("x/light", 10, ""),
    ("x/heavy", 900, ""),
    ("x/moved", 1, "x/light"),
    ("x/ping", 2, "x/pong"),
    ("x/pong", 3, "x/ping x/moved"),
  ])
  sample = banner_of([("index.html", source)], [("a", 100)], weights)
  load_on(sample, rectangle_at(1)).requests[1..]
    .map(request => "{request.name().trim_prefix("https://")} {request.bytes()}")
    .sorted()
    .join(", ")
}

test with_weights {
  `<img src=//x/light><img src="https://X:443/light#b">`       => "x/light 10"
  `<img src=//x/light?b><img src=http://x/light>`              => "http://x/light 0, x/light?b 0"
  picture(dark, "//x/light", "a")                              => "a 100"
  picture(dark, "//x/heavy", "a")                              => "x/heavy 900"
  `<img src=//x/moved><img src=//x/light>`                     => "x/light 10, x/moved 1"
  `<p style="mask:url(//x/ping)">`                             => "x/light 10, x/moved 1, x/ping 2, x/pong 3"
  picture(dark, "//x/moved", "a")                              => "a 100, x/light 10"
  `<img src=a srcset="//x/moved 2x">`                          => "a 100"
  `<style>p{mask:url(//x/moved)}</style><p style="mask:none">` => ""
}

// Checks a page with and without its script's names, its weights, and matching its selectors. The
// script is in a frame, since naming one of its own page's pictures would add nothing.
fn expect_only_additions(page: Str, sizes: [(Str, Size)], named: [Text], weights: Weights) {
  script = named.map(name => "'{name}'").join(",")
  var loads = List<Load>()
  for source in [" ".repeat(script.size), script] {
    for listed in [Weights(), weights] {
      pair = [" ".repeat(stop_matching.size), Text(stop_matching)].map(last_tag => {
        framing = "{page}<iframe srcdoc=\"<script>{source}</script>\"></iframe>{last_tag}"
        load_on(banner_of([("index.html", framing)], sizes, listed), rectangle_at(2))
      })

      expect is_at_most(pair[0], pair[1])
      loads.push(pair[0])
    }
  }

  [plain, weighed, with_names, with_both] = loads else panic("there are four loads")
  expect is_at_most(plain, weighed) and is_at_most(weighed, with_both)
  expect is_at_most(plain, with_names) and is_at_most(with_names, with_both)
  expect Set.of(with_both.requests.map(request => request.name())).size == with_both.requests.size
}

fn is_at_most(first: Load, second: Load) -> Bool {
  first.bytes() <= second.bytes() and first.requests.size <= second.requests.size
}

type Hosting = in_folder | unlisted | listed | loads_another
data Role { hosting: Hosting, is_named: Bool }

test "names and weights only ever add, and matching selectors still never does" (
  drawn: Layout,
  roles: [Role; 5],
) {
  var page = drawn.page(), named = List<Text>(), entries = List<(Text, Size, Text)>()
  for at, picture in layout.Picture.all {
    Role { hosting, is_named } = roles[at]
    address = if hosting == :in_folder { Text(picture.name) } else { "//x/{picture}" }
    page = page.replace("url({picture})", "url({address})")
    if is_named { named.push(address) }
    if hosting is :listed | :loads_another {
      onward = if hosting == :loads_another { entries.last()?.0 else "" } else { "" }
      entries.push(("x/{picture}", picture.bytes, onward))
    }
  }

  sizes = layout.Picture.all.map(picture => (picture.name, picture.bytes))
  weights = weights_of(entries.map(((name, bytes, onward)) => (name[..], bytes, onward[..])))
  expect_only_additions(page, sizes, named, weights)
}

// By element these styles take 1, 2 and 3. By selector they take all but 2, which is lighter but
// has more requests. Naming 2, or weighing 4 and 5, makes the count by element the lighter.
test "an addition that changes which count is lighter takes no request away" {
  css = `
    p { mask: url(2) } @media (hover) { p { mask: url(1) } } @media (pointer) { .odd { mask: url(3) } }
    q { mask: url(3) } @media (hover) { .a { mask: url(//x/4) } }
    @media (pointer) { .b { mask: url(//x/5) } } @media (color) { .c { mask: url(//x/6) } }
    `
  expect_only_additions(
    "<style>{css}</style><p></p><p class=odd></p><q class='a b c'></q>",
    [("1", 600), ("2", 500), ("3", 20)],
    [each("", "2")],
    weights_of([("x/4", each(0, 9000), ""), ("x/5", each(0, 9000), "")]),
  )
}

fn free_of(names: [Str]) -> Free { Set.of(names.map(name => "https://x/{name}")) }

// Returns the bytes that count apart from the first page's, where x/free is free.
fn counted(source: Str) -> Int {
  weights = weights_of([("x/free", 900, ""), ("x/paid", 40, "x/free")])
  sample = banner_of([("index.html", source)], [("a", 100), ("b", 200), ("c", 300)], weights)
  counted_bytes_on(sample, rectangle_at(1), free_of(["free"])) - source.size
}

// Each p has one of the first two pictures, and the second p may have the third in its place.
fn tiles_of(first: Str, second: Str, third: Str) -> Text {
  styled("p", dark, first, second)
    + "<style>@media (hover)\{.odd\{mask:url({third})}}</style><p></p><p class=odd></p>"
}

test counted {
  `<img src=//x/free><img src=a>`                => 100
  `<img src=//x/paid>`                           => 40
  picture(dark, "//x/free", "a")                 => 100
  picture(dark, "//x/free", "//x/paid")          => 40
  styled("p", dark, "a", "//x/free") + "<p></p>" => 100
  tiles_of("b", "c", "//x/free")                 => 300
  tiles_of("b", "//x/free", "a")                 => 300
}

table Heft | bytes: Size {
  light    | 1
  medium   | 30
  heavy    | 1000
  huge     | 9000
}

type Home = folder | paid_host | free_host
data Part { heft: Heft, home: Home = :folder, is_named: Bool = false }
type Cast = [Part; 7]  // for the pictures a to g

// Returns the bytes that count apart from the first page's.
fn counted_with(page: Str, cast: Cast, has_weights: Bool = true) -> Int {
  var source = Text(page), script = "", free = List<Str>()
  var sizes = List<(Str, Size)>(), weights = Weights()
  for at, name in "a b c d e f g".words().list() {
    Part { heft, home, is_named } = cast[at]
    address = if home == :folder { Text(name) } else { "https://x/{name}" }
    source = source.replace("url({name})", "url({address})")
    if is_named { script.add("'{address}',") }
    if home == :free_host { free.push(name) }
    if home == :folder {
      sizes.push((name, heft.bytes))
    } else if has_weights {
      weights[address] = Weight { bytes: heft.bytes }
    }
  }

  source.add("<iframe srcdoc=\"<script>{script}</script>\"></iframe>")
  sample = banner_of([("index.html", source)], sizes, weights)
  counted_bytes_on(sample, rectangle_at(2), free_of(free)) - source.size
}

// By element, the four p take a picture each, and q takes one of f and g. By selector, the p share
// one of a to d, and q takes both. So either count may be the lighter.
const tangle = `
  <style>
  p { mask: url(a) } @media (hover) { p { mask: url(b) } }
  @media (color) { p { mask: url(c) } } @media (grid) { p { mask: url(d) } }
  @media (pointer) { .one { mask: url(e) } } @media (monochrome) { .two { mask: url(e) } }
  @media (any-hover) { .three { mask: url(e) } }
  q { mask: url(e) } @media (hover) { .f { mask: url(f) } } @media (color) { .g { mask: url(g) } }
  </style><p></p><p class=one></p><p class=two></p><p class=three></p><q class="f g"></q>
  `

test "naming free addresses doesn't lower what counts, though it changes which count is taken" {
  library = Part { heft: :huge, home: :free_host, is_named: each(false, true) }
  (small, large) = (Part { heft: :light }, Part { heft: :heavy })
  expect counted_with(tangle, [library, library, small, small, small, large, large]) == 2002
}

test "freeing an element's heaviest picture doesn't get both of its others counted" {
  page = tangle.replace("<p class=one></p><p class=two></p><p class=three></p>", "")
  (small, large) = (Part { heft: :light }, Part { heft: :heavy })
  (named, library) = (Part { ..small, is_named: true }, Part { heft: :huge, home: :free_host })
  expect counted_with(page, [named, small, small, small, library, large, large]) == 1002
}

fn expect_rules_hold_for_what_counts(page: Str, cast: Cast) {
  bytes = counted_with(page, cast)
  for at, part in cast {
    if part.home != :paid_host { continue }
    var freer = copy cast
    freer[at].home = :free_host
    expect counted_with(page, freer) <= bytes
  }

  var unnamed = copy cast
  for edit part in unnamed { part.is_named = false }
  expect counted_with(page, unnamed) <= bytes
  expect counted_with(page, cast, has_weights: false) <= bytes

  expect bytes <= counted_with("{page}{stop_matching}", cast)
}

test "freeing and matching never add to what counts, and names and weights never take from it" (
  drawn: Layout,
  cast: Cast,
) {
  expect_rules_hold_for_what_counts(drawn.page(), cast)
  expect_rules_hold_for_what_counts(tangle, cast)
}

test "with variables, freeing and matching never add, and names and weights never take away" (
  drawn: Theme,
  cast: Cast,
) {
  expect_rules_hold_for_what_counts(drawn.page(), cast)
}
