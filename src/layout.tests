// Describes one page's elements and styles in few enough terms to be generated, and models what a
// browser shows on them. It reads no HTML or CSS, and shares no code with the inspector.
import ./banner { Banner }
import ./samples { banner_of }

pub table Picture | bytes: Size {
  a               | 10_000
  b               | 20_000
  c               | 40_000
  d               | 80_000
  e               | 160_000
}

// What a value with no layers is.
pub table Blank | keyword: Str {
  empty         | "none"
  reverted      | "revert-layer"
}

pub type Layers = List<Picture> where it.size <= 2
pub data Value { layers: Layers, is_important: Bool = false }

table Name | text: Str | specificity: Int {
  class    | ".x"      | 100
  div      | "div"     | 1
  other    | ".y"      | 100
  id       | "#z"      | 10_000
  anything | "*"       | 0
  body     | "body"    | 1
}

table Markup | tag: Str | attributes: Str | names: [Name] {
  div        | "div"    | "class=x"       | [:div, :class]
  span       | "span"   | "class='x y'"   | [:class, :other]
  special    | "div"    | "class=x id=z"  | [:div, :class, :id]
  plain      | "div"    | "class=y"       | [:div, :other]
}

// It's inside the element before it, or else beside that one.
data Element { markup: Markup, is_inside: Bool, style: Value? }

type Ending = plain | before | hover
type Outer = ancestor(Name) | parent(Name)
data Selector { outer: Outer?, name: Name, ending: Ending }
type Selectors = List<Selector> where 1 <= it.size <= 2

table Query  | text: Str {
  everywhere | "all"
  dark       | "(prefers-color-scheme: dark)"
  sharp      | "(min-resolution: 2x)"
  touch      | "(pointer: coarse)"
}

type Form = plain | first_layer | second_layer | mistyped
data Style { selectors: Selectors, query: Query, value: Value, form: Form }

type Elements = List<Element> where it.size <= 4
type Styles = List<Style> where 2 <= it.size <= 6
pub data Layout { elements: Elements, styles: Styles }

// Returns it with only the rules that are matched, and that a browser is sure to accept.
pub fn Layout.plain(self) -> Layout {
  var layout = self
  for edit style in layout.styles {
    style.form = :plain
    for edit each in style.selectors {
      if each.ending == :hover { each.ending = :plain }
    }
  }

  layout
}

// Returns it without anything that a screen's density doesn't settle.
pub fn Layout.settled(self) -> Layout {
  var layout = @plain()
  for edit style in layout.styles {
    if style.query is :dark | :touch { style.query = :everywhere }
  }

  layout
}

// Returns it with two of its selectors shared among all its rules, so that these often compete.
pub fn Layout.crowded(self) -> Layout {
  var layout = self
  for at, edit style in layout.styles {
    style.selectors = if at % 3 == 2 { @styles[1].selectors } else { @styles[0].selectors }
    for edit each in style.selectors { each.outer = none }
  }

  layout
}

// Two rules give .x a picture, on an element that's also #z and perhaps on another. A third has
// none.
pub fn any_rollback() -> Layout {
  special = Element { markup: :special, is_inside: false, style: none }
  elements: Elements = each([special], [special, Element { ..special, markup: :div }])
  forms = [Form.plain, :first_layer, :second_layer]
  Layout {
    elements,
    styles: [
      style_for(:class, [each(Picture.a, :c)], :first_layer, false),
      style_for(:class, [:b], each(forms), each(false, true)),
      style_for(each(Name.class, :id, :other), [], each(forms), each(false, true)),
    ],
  }
}

fn style_for(name: Name, layers: Layers, form: Form, is_important: Bool) -> Style {
  selectors: Selectors = [Selector { outer: none, name, ending: :plain }]
  Style { selectors, query: :everywhere, value: Value { layers, is_important }, form }
}

// The page weighs the same whatever its last tag is.
pub fn Layout.banner(self, last_tag: Str = "", blank: Blank = :empty) -> Banner {
  banner_of(
    [("index.html", @page().replace("none", blank.keyword) + last_tag.pad_end(20))],
    Picture.all.map(picture => (picture.name, picture.bytes)),
  )
}

pub fn Layout.page(self) -> Text {
  css = @styles.map(rule_text).join("\n")
  var page = "<!doctype html><style>@layer first_layer, second_layer; {css}</style>"
  for at, element in @elements {
    if at > 0 and not element.is_inside { page.add("</{@elements[at - 1].markup.tag}>") }
    style = if element.style is some(value) { " style='{declaration_text(value)}'" } else { "" }
    page.add("<{element.markup.tag} {element.markup.attributes}{style}>")
  }

  page
}

fn declaration_text(value: Value, mistake: Str = "") -> Text {
  images = value.layers.map(picture => "url({picture})").join(", ")
  importance = if value.is_important { " !important" } else { "" }
  "background: {if images.is_empty() { "none" } else { images }}{mistake}{importance}"
}

fn rule_text(style: Style) -> Text {
  selectors = style.selectors.map(each => {
    outer = match each.outer {
      some(:ancestor(name)) => "{name.text} "
      some(:parent(name)) => "{name.text} > "
      none => ""
    }

    ending = match each.ending {
      :plain => ""
      :before => "::before"
      :hover => ":hover"
    }

    "{outer}{each.name.text}{ending}"
  })

  declaration = declaration_text(style.value, if style.form == :mistyped { " typo" } else { "" })
  rule = "@media {style.query.text} \{ {selectors.join(", ")} \{ {declaration} } }"
  if style.form is :first_layer | :second_layer { "@layer {style.form} \{ {rule} }" } else { rule }
}

data Visit { density: Int, is_dark: Bool, has_touch: Bool, is_hovering: Bool, blank: Blank }

// Returns the pictures that are shown, for each kind of visitor with this density.
pub fn Layout.visits(self, density: Int, blank: Blank = :empty) -> List<Set<Picture>> {
  var shown = List<Set<Picture>>()
  for is_dark in [false, true] {
    for has_touch in [false, true] {
      for is_hovering in [false, true] {
        shown.push(@shown_to(Visit { density, is_dark, has_touch, is_hovering, blank }))
      }
    }
  }

  shown
}

// The names of an element's ancestors, and then its own.
type Path = List<List<Name>>

fn Layout.shown_to(self, visit: Visit) -> Set<Picture> {
  // The browser supplies the html, the head and the body.
  var path: Path = [[], [:body]]
  var elements: List<(Path, Value?)> = [([[]], none), ([[], []], none), (path, none)]
  for at, element in @elements {
    if at > 0 and not element.is_inside { _ = path.pop() }
    path.push(element.markup.names)
    elements.push((path, element.style))
  }

  var shown = Set<Picture>()
  for (names, style) in elements {
    shown.extend(@winner(names, style, false, visit))
    shown.extend(@winner(names, none, true, visit))
  }

  shown
}

fn Layout.winner(self, path: Path, own: Value?, is_before: Bool, visit: Visit) -> List<Picture> {
  var rivals = List<((Int, Int), Value)>()
  for style in @styles {
    if style.form == :mistyped or not holds(style.query, visit) { continue }
    for each in style.selectors {
      if (each.ending == :before) == is_before and is_match(each, path, visit) {
        rivals.push(((strength(style.value.is_important, style.form), weight(each)), style.value))
      }
    }
  }

  if own is some(value) {
    rivals.push(((if value.is_important { 8 } else { 4 }, 0), value))
  }

  rivals.sort_by(rival => rival.0)
  while rivals.pop() is some(((top, _), value)) {
    if visit.blank == :empty or not value.layers.is_empty() { return value.layers }
    rivals.retain(rival => not is_reverted(rival.0.0, top))
  }

  []
}

// A layer is reverted from its normal declarations up to its important ones.
fn is_reverted(strength: Int, reverter: Int) -> Bool {
  if reverter is 4 | 8 { strength is 4 | 8 } else { strength >= min(reverter, 8 - reverter) }
}

// A style attribute has 4, or 8 if it's important.
table strength(is_important: Bool, form: Form) -> Int {
  false | :first_layer  => 1
  false | :second_layer => 2
  false | _             => 3
  true  | :second_layer => 6
  true  | :first_layer  => 7
  true  | _             => 5
}

fn holds(query: Query, visit: Visit) -> Bool {
  match query {
    :everywhere => true
    :dark => visit.is_dark
    :sharp => visit.density >= 2
    :touch => visit.has_touch
  }
}

fn weight(selector: Selector) -> Int {
  outer = if selector.outer is some(:ancestor(name) | :parent(name)) { name.specificity } else { 0 }
  outer + selector.name.specificity + if selector.ending == :hover { 100 } else { 0 }
}

fn has_name(names: [Name], name: Name) -> Bool { name == :anything or names.has(name) }

fn is_match(selector: Selector, path: Path, visit: Visit) -> Bool {
  ancestors = path[..path.size - 1]
  is_placed = match selector.outer {
    some(:ancestor(name)) => ancestors.any(names => has_name(names, name))
    some(:parent(name)) => ancestors.last() is some(names) and has_name(names, name)
    none => true
  }

  is_placed
    and has_name(path[path.size - 1], selector.name)
    and (selector.ending != :hover or visit.is_hovering)
}
