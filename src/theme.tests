// Describes a page whose styles set and use variables, and models what a browser shows on it. It
// reads no HTML or CSS, and shares no code with the inspector.
import ./banner { Banner }
import ./layout { Picture }
import ./samples { banner_of }

type Variable = x | y
type Keyword = blank | red | initial | inherit
type Value = picture(Picture) | keyword(Keyword) | variable(Variable, fallback: Picture?)

// With no variable, it sets the background.
data Declaration { variable: Variable?, value: Value, is_important: Bool }

table Selector | text: Str   | specificity: Int {
  root         | ":root"     | 10
  paragraph    | "q"         | 1
  class        | ".a"        | 10
  html         | "html"      | 1
  before       | "q::before" | 2
  hovered      | ".a:hover"  | 20
}

table Query  | text: Str {
  everywhere | "all"
  sharp      | "(min-resolution: 2x)"
  dark       | "(prefers-color-scheme: dark)"
}

data Style { selector: Selector, query: Query, is_layered: Bool, declaration: Declaration }

// Each is a <q>, inside the one before it or else beside that one.
data Element { has_class: Bool, is_inside: Bool, own: (Variable, Value)? }

type Elements = List<Element> where 1 <= it.size <= 3
type Styles = List<Style> where 3 <= it.size <= 7
pub data Theme { elements: Elements, styles: Styles }

// Returns it with only what's matched and settled, and a picture or `none` for every background.
pub fn Theme.settled(self) -> Theme {
  var theme = self
  for edit style in theme.styles {
    style.is_layered = false
    if style.query == :dark { style.query = :everywhere }
    is_background = style.declaration.variable is none
    if style.selector == :hovered or (is_background and style.selector == :root) {
      style.selector = :class
    }

    style.declaration.value = plain(style.declaration.value, is_background)
  }

  for edit element in theme.elements {
    if edit element.own is some(own) { own.1 = plain(own.1, false) }
  }

  theme
}

fn plain(value: Value, is_background: Bool) -> Value {
  match value {
    :variable(name, fallback) if is_background => :variable(name, fallback else Picture.e)
    :variable(_, fallback) => :picture(fallback else Picture.d)
    :keyword(keyword) if is_background or keyword == :red => :keyword(:blank)
    else => value
  }
}

// The page weighs the same whatever its last tag is.
pub fn Theme.banner(self, last_tag: Str = "") -> Banner {
  banner_of(
    [("index.html", @page() + last_tag.pad_end(20))],
    Picture.all.map(picture => (picture.name, picture.bytes)),
  )
}

pub fn Theme.page(self) -> Text {
  css = @styles.map(style => {
    Declaration { variable, value, is_important } = style.declaration
    property = if variable is some(name) { "--{name}" } else { "background" }
    declaration = "{property}: {text_of(value)}{if is_important { "!important" } else { "" }}"
    rule = "@media {style.query.text} \{ {style.selector.text} \{ {declaration} } }"
    if style.is_layered { "@layer base \{ {rule} }" } else { rule }
  })

  var page = "<!doctype html><style>{css.join("\n")}</style>"
  for at, element in @elements {
    if at > 0 and not element.is_inside { page.add("</q>") }
    style = if element.own is some((name, value)) { "--{name}: {text_of(value)}" } else { "" }
    page.add("<q class='{if element.has_class { "a" } else { "" }}' style='{style}'>")
  }

  page
}

fn text_of(value: Value) -> Text {
  match value {
    :picture(picture) => "url({picture})"
    :keyword(:blank) => "none"
    :keyword(keyword) => "{keyword}"
    :variable(name, some(fallback)) => "var(--{name}, url({fallback}))"
    :variable(name, none) => "var(--{name})"
  }
}

data Visit { density: Int, is_dark: Bool, is_hovering: Bool }

// Returns the pictures that are shown, for each kind of visitor with this density.
pub fn Theme.visits(self, density: Int) -> List<Set<Picture>> {
  [false, true].flat_map(is_dark => {
    [false, true].map(is_hovering => @shown_to(Visit { density, is_dark, is_hovering }))
  })
}

// What each variable comes to on an element, unless it's invalid there.
type Computed = Map<Variable, Value>

fn Theme.shown_to(self, visit: Visit) -> Set<Picture> {
  var shown = Set<Picture>()
  var open: List<Computed> = [@compute([:root, :html], none, Map(), visit, edit shown)]
  for at, element in @elements {
    if at > 0 and not element.is_inside { _ = open.pop() }
    var selectors: List<Selector> = [:paragraph]
    if element.has_class { selectors.push(:class) }
    if element.has_class and visit.is_hovering { selectors.push(:hovered) }
    computed = @compute(selectors, element.own, open[open.size - 1], visit, edit shown)
    _ = @compute([:before], none, computed, visit, edit shown)
    open.push(computed)
  }

  shown
}

fn Theme.compute(
  self,
  selectors: [Selector],
  own: (Variable, Value)?,
  inherited: Computed,
  visit: Visit,
  edit shown: Set<Picture>,
) -> Computed {
  var rivals = List<((Int, Int), Variable?, Value)>()
  for style in @styles {
    holds = style.query == :everywhere
      or if style.query == :dark { visit.is_dark } else { visit.density >= 2 }
    if not holds or not selectors.has(style.selector) { continue }
    Declaration { variable, value, is_important } = style.declaration
    rank = (strength(is_important, style.is_layered), style.selector.specificity)
    rivals.push((rank, variable, value))
  }

  if own is some((name, value)) { rivals.push(((3, 0), name, value)) }

  var winners = Map<Variable?, Value>()
  for (_, variable, value) in rivals.sorted_by(rival => rival.0) { winners[variable] = value }
  if winners.get(none) is some(value)
      and evaluate(value, winners, inherited) is some(:picture(picture)) {
    shown.add(picture)
  }

  Map.of_pairs(Variable.all.filter_map(name => (name, try look_up(name, winners, inherited))))
}

// A style attribute has 3.
table strength(is_important: Bool, is_layered: Bool) -> Int {
  false | true  => 1
  false | false => 2
  true  | false => 4
  true  | true  => 5
}

fn look_up(name: Variable, winners: Map<Variable?, Value>, inherited: Computed) -> Value? {
  is_in_cycle = winners.get(name) is some(:variable(next, _))
    and (next == name or (winners.get(next) is some(:variable(last, _)) and last == name))
  match winners.get(name) {
    none | some(:keyword(:inherit)) => inherited.get(name)
    some(:keyword(:initial)) => none
    some(value) => if is_in_cycle { none } else { evaluate(value, winners, inherited) }
  }
}

fn evaluate(value: Value, winners: Map<Variable?, Value>, inherited: Computed) -> Value? {
  :variable(name, fallback) = value else return value
  look_up(name, winners, inherited) else Value.picture(try fallback)
}
