// A model of what a browser loads for a design. It knows the answer to every condition, reads no
// HTML or CSS, and shares no code with the inspector.
import ./design { Art, Design, Link, Page, Query, SheetName, Style, Width, extra_bytes, font_bytes }

pub data Visit { density: Int, is_dark: Bool, width: Width = :wide }

// Returns the paths and the outside addresses that are requested.
pub fn requests(design: Design, visit: Visit) -> Set<Text> {
  var fetched = Set.of([Text("index.html")])
  show(design, design.first, visit, edit fetched)
  for width in design.frames {
    fetched.add("in/frame.html")
    show(design, design.inner, Visit { ..visit, width }, edit fetched)
  }

  fetched
}

fn holds(query: Query, visit: Visit) -> Bool {
  match query {
    :everywhere => true
    :print => false
    :sharp => visit.density >= 2
    :dark => visit.is_dark
    :light => not visit.is_dark
    :wide => visit.width == :wide
    :narrow => visit.width == :narrow
  }
}

fn show(design: Design, page: Page, visit: Visit, edit fetched: Set<Text>) {
  var shown = List<Art>(), styles = List<Style>()
  for item in page.items {
    match item {
      :img(art) => shown.push(art)
      :srcset(normal, sharp) => shown.push(if visit.density > 1 { sharp } else { normal })
      :picture(query, source, fallback) =>
        shown.push(if holds(query, visit) { source } else { fallback })
      :style(style) => styles.push(style)
      :link(link) => styles.append(linked_styles(design, link, [], visit, edit fetched))
    }
  }

  shown.extend(winning_art(styles, visit) + design.named_art(page))
  for sheet in page.named_sheets() {
    named = linked_styles(design, Link { sheet, query: :everywhere }, [], visit, edit fetched)
    shown.extend(winning_art(named, visit))
  }

  for art in shown {
    if art != :extra {
      fetched.add(art.name)
    } else if design.extra is not :embedded | :missing | :escaping {
      fetched.add(design.extra.address)
      if design.lists_extra() { fetched.add("{design.extra.address}.woff2") }
    }
  }
}

fn winning_art(styles: [Style], visit: Visit) -> List<Art> {
  var shown = List<Art>()
  for element in ["p", "q"] {
    applied = styles.filter(
      style => style.selectors.text.contains(element)
        and holds(style.query, visit)
        and style.form != :mistyped
    )
    if applied.sorted_by(style => strength(style.is_important, style.form == :layered)).last()
        is some(winner) {
      shown.extend(winner.layers)
    }
  }

  shown
}

table strength(is_important: Bool, is_layered: Bool) -> Int {
  false | true  => 1
  false | false => 2
  true  | false => 3
  true  | true  => 4
}

// A sheet is applied anew each time that it's imported, except inside itself.
fn linked_styles(
  design: Design,
  link: Link,
  importers: [SheetName],
  visit: Visit,
  edit fetched: Set<Text>,
) -> List<Style> {
  if importers.has(link.sheet) { return [] }

  fetched.add(link.sheet.path)
  sheet = design.sheets[Int(link.sheet)]
  var styles = List<Style>()
  for inner in sheet.imports {
    styles.append(linked_styles(design, inner, importers + [link.sheet], visit, edit fetched))
  }

  if holds(link.query, visit) { styles + sheet.styles } else { [] }
}

// The weight of something on another server is only known if it's listed.
pub fn weight(design: Design, fetched: Set<Text>, free_host: Str? = none) -> Int {
  sizes = design.file_sizes()
  fetched.keys().sum(name => {
    if not name.starts_with("https:") { return sizes[name] }
    if not design.has_weights { return 0 }
    if free_host is some(host) and name.starts_with("https://{host}/") { return 0 }
    if name.ends_with(".woff2") { font_bytes } else { extra_bytes }
  })
}

// Returns the most bytes and the most requests that any visit at this density comes to.
pub fn worst_visit(design: Design, density: Int, free_host: Str? = none) -> (Int, Int) {
  dark = requests(design, Visit { density, is_dark: true })
  light = requests(design, Visit { density, is_dark: false })
  bytes = max(weight(design, dark, free_host), weight(design, light, free_host))
  (bytes, max(dark.size, light.size))
}
