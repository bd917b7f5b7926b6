// Describes a banner in few enough terms to be generated, and writes its files.
import ./banner { Banner }
import ./samples { banner_of, weights_of }

// With so few pictures, several references often share one.
pub type Art = a | b | c | extra

// Where Art.extra is. A design has just one, so that most designs have no broken reference.
pub table Extra | address: Str               | host: Str? {
  file          | "d"                        | none
  embedded      | "data:image/png;base64,AA" | none
  cdn           | "https://cdn.test/d"       | "cdn.test"
  below_cdn     | "https://img.cdn.test/d"   | "img.cdn.test"
  lookalike     | "https://evilcdn.test/d"   | "evilcdn.test"
  missing       | "gone"                     | none
  escaping      | "../d"                     | none
}

const pictures: List<(Str, Size)> = [("a", 10_000), ("b", 20_000), ("c", 40_000), ("d", 80_000)]

pub table Query | text: Str {
  everywhere    | "all"
  print         | "print"
  sharp         | "(min-resolution: 2x)"
  dark          | "(prefers-color-scheme: dark)"
  light         | "(prefers-color-scheme: light)"
  wide          | "(min-width: 200px)"
  narrow        | "(max-width: 199px)"
}

pub table Selectors | text: Str {
  p                 | "p"
  q                 | "q"
  both              | "p, q"
}

pub type Form = plain | layered | mistyped
pub type Layers = List<Art> where it.size <= 2  // With no layers, the value is `none`.

pub data Style {
  selectors: Selectors,
  query: Query,
  layers: Layers,
  is_important: Bool = false,
  form: Form = :plain,
}

pub table SheetName | path: Str {
  one               | "in/1.css"
  two               | "in/2.css"
}

pub data Link { sheet: SheetName, query: Query }
pub type Links = List<Link> where it.size <= 2
pub type Styles = List<Style> where it.size <= 4
pub data Sheet { imports: Links = [], styles: Styles = [], late_import: Link? = none }

pub type Item =
  | img(Art)
  | srcset(normal: Art, sharp: Art)
  | picture(Query, source: Art, fallback: Art)
  | style(Style)
  | link(Link)

pub type Items = List<Item> where it.size <= 6

pub table Script | markup: Str {
  element        | "<script>go()</script>"
  handler        | "<p onclick=go()>"
  address        | "<a href=javascript:go()></a>"
}

pub type Name = art(Art) | sheet(SheetName)
pub type Names = List<Name> where it.size <= 2

// The names are in the script, if there is one.
pub data Page { items: Items = [], script: Script? = none, names: Names = [] }

pub type Width = wide | narrow
pub type Frames = List<Width> where it.size <= 3

// Each of the first page's frames shows the inner page.
pub data Design {
  first: Page = Page {},
  inner: Page = Page {},
  frames: Frames = [],
  sheets: [Sheet; 2] = [Sheet {}, Sheet {}],
  extra: Extra = :file,
  has_weights: Bool = false,
}

// The weights list an outside extra, and a font beside it that it loads.
pub const extra_bytes = 30_000
pub const font_bytes = 5000

pub fn Design.lists_extra(self) -> Bool { @has_weights and @extra.host is not none }

pub fn Design.banner(self) -> Banner {
  texts = @texts()
  listed = @extra.address.trim_prefix("https://")
  font = "{listed}.woff2"
  entries: List<(Str, Size, Str)> = if @lists_extra() {
    [(listed, extra_bytes, font), (font, font_bytes, "")]
  } else {
    []
  }

  banner_of(texts.map(((path, text)) => (path[..], text[..])), pictures, weights_of(entries))
}

pub fn Design.file_sizes(self) -> Map<Text, Int> {
  var sizes = Map<Text, Int>()
  for (path, text) in @texts() { sizes[path] = text.size }
  for (path, size) in pictures { sizes[path] = size }
  sizes
}

fn Design.texts(self) -> List<(Text, Text)> {
  frames = @frames.map(width => "<iframe class={width} src=in/frame.html></iframe>").join("")
  [
    ("index.html", @html(@first, "") + frames),
    ("in/frame.html", @html(@inner, "../")),
    ("in/1.css", @css(@sheets[0])),
    ("in/2.css", @css(@sheets[1])),
  ]
}

// `top` leads from the file that's being written to the top of the banner's folder.
fn Design.address(self, art: Art, top: Str) -> Text {
  if art != :extra { return "{top}{art}" }
  if @extra.address.has(':') { @extra.address } else { "{top}{@extra.address}" }
}

fn Design.html(self, page: Page, top: Str) -> Text {
  tags = page.items.map(item => match item {
    :img(art) => "<img src='{@address(art, top)}'>"
    :srcset(normal, sharp) =>
      "<img src='{@address(normal, top)}' srcset='{@address(sharp, top)} 2x'>"
    :picture(query, source, fallback) =>
      "<picture><source media='{query.text}' srcset='{@address(source, top)}'>"
        + "<img src='{@address(fallback, top)}'></picture>"
    :style(style) => "<style>{@rule(style, top)}</style>"
    :link(link) => "<link rel=stylesheet href={top}{link.sheet.path} media='{link.query.text}'>"
  })

  strings = page.names.map(name => match name {
    :art(art) => "'{@address(art, top)}'"
    :sheet(sheet) => "'{top}{sheet.path}'"
  })

  script = (page.script?.markup else "").replace("()", "({strings.join(",")})")
  "<!doctype html><p></p><q></q>" + tags.join("") + script
}

fn Design.css(self, sheet: Sheet) -> Text {
  late = if sheet.late_import is some(link) { "b \{ color: red } {import_line(link)}" } else { "" }
  sheet.imports.map(import_line).join("")
    + sheet.styles.map(style => @rule(style, "../")).join("")
    + late
}

fn import_line(link: Link) -> Text { "@import '../{link.sheet.path}' {link.query.text};" }

fn Design.rule(self, style: Style, top: Str) -> Text {
  var value = style.layers.map(art => "url({@address(art, top)})").join(", ")
  if style.layers.is_empty() { value.add("none") }
  if style.form == :mistyped { value.add(" norepeat") }
  if style.is_important { value.add(" !important") }

  rule = "@media {style.query.text} \{ {style.selectors.text} \{ background: {value} } }"
  if style.form == :layered { "@layer base \{ {rule} }" } else { rule }
}

// Returns the design without the parts that a screen's size and density don't settle.
pub fn Design.settled(self) -> Design {
  Design {
    ..self,
    first: settled_page(@first, false),
    inner: settled_page(@inner, true),
    sheets: [settled_sheet(@sheets[0]), settled_sheet(@sheets[1])],
  }
}

// Returns it with only styles that a browser is sure to accept, and dark mode as all that's
// unsettled.
pub fn Design.only_dark(self) -> Design {
  var design = @settled()
  for edit sheet in design.sheets {
    for edit link in sheet.imports { link.query = darkened(link.query) }
    for edit style in sheet.styles { style.query = darkened(style.query) }
  }

  darken(edit design.first)
  darken(edit design.inner)
  design
}

fn darkened(query: Query) -> Query {
  if query == :sharp { :dark } else { query }
}

fn darken(edit page: Page) {
  for edit item in page.items {
    if edit item is :style(style) { style.query = darkened(style.query) }
    if edit item is :link(link) { link.query = darkened(link.query) }
  }
}

table settled_query(query: Query, may_be_framed: Bool) -> Query {
  :dark            | _    => :sharp
  :light           | _    => :everywhere
  :wide or :narrow | true => :everywhere
  _                | _    => query
}

fn settled_style(style: Style, may_be_framed: Bool) -> Style {
  Style { ..style, query: settled_query(style.query, may_be_framed), form: :plain }
}

fn settled_page(page: Page, is_framed: Bool) -> Page {
  items: List<Item> = page.items.map(item => match item {
    :img(_) | :srcset(_, _) => item
    :picture(query, source, fallback) => :picture(settled_query(query, is_framed), source, fallback)
    :style(style) => :style(settled_style(style, is_framed))
    :link(link) => :link(Link { ..link, query: settled_query(link.query, is_framed) })
  })

  Page { ..page, items }
}

fn settled_sheet(sheet: Sheet) -> Sheet {
  Sheet {
    imports: sheet.imports.map(link => Link { ..link, query: settled_query(link.query, true) }),
    styles: sheet.styles.map(style => settled_style(style, true)),
  }
}

// All that the first page leads to, whether or not any screen takes it.
pub data Reach {
  art: Set<Art> = Set(),
  sheets: Set<SheetName> = Set(),
  has_script: Bool = false,
  named: Set<Art> = Set(),
}

pub fn Design.reach(self) -> Reach {
  var reach = Reach {}
  reach.add_page(self, @first)
  if not @frames.is_empty() { reach.add_page(self, @inner) }
  reach
}

fn Reach.add_page(edit self, design: Design, page: Page) {
  if page.script is not none { @has_script = true }
  @add_items(design, page)
  @named.extend(design.named_art(page))
  for sheet in page.named_sheets() { @add_sheet(design, sheet) }
}

pub fn Page.named_sheets(self) -> List<SheetName> {
  if @script is none { return [] }
  @names.filter_map(name => if name is :sheet(sheet) { sheet } else { none })
}

// Leaves out what isn't a file or a listed address, and the page's own pictures.
pub fn Design.named_art(self, page: Page) -> List<Art> {
  if page.script is none { return [] }
  var own = Reach {}
  own.add_items(self, page)
  page.names
    .filter_map(name => if name is :art(art) { art } else { none })
    .filter(art => not own.art.has(art) and (art != :extra or @extra == :file or @lists_extra()))
}

fn Reach.add_items(edit self, design: Design, page: Page) {
  for item in page.items {
    match item {
      :img(art) => @art.add(art)
      :srcset(first, second) | :picture(_, first, second) => @art.extend([first, second])
      :style(style) => @art.extend(style.layers)
      :link(link) => @add_sheet(design, link.sheet)
    }
  }
}

fn Reach.add_sheet(edit self, design: Design, name: SheetName) {
  if not @sheets.add(name) { return }

  sheet = design.sheets[Int(name)]
  for style in sheet.styles { @art.extend(style.layers) }
  for link in sheet.imports { @add_sheet(design, link.sheet) }
  if sheet.late_import is some(link) { @add_sheet(design, link.sheet) }
}
