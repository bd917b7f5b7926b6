// Compares selectors, recognizes those that every browser accepts, and reads the simple ones.
import ./css_syntax { Node }

// Spells a selector the same way whether or not it has been minified.
pub fn spelling(selector: [Node]) -> Text { css_syntax.spelling(minified(selector)) }

fn minified(selector: [Node]) -> List<Node> {
  var nodes = List<Node>()
  for at, node in selector {
    match node {
      :space if is_combinator(selector.get(at - 1)) or is_combinator(selector.get(at + 1)) => {}
      :call(name, inner) => nodes.push(:call(name, minified(inner)))
      else => nodes.push(node)
    }
  }

  nodes
}

fn is_combinator(node: read Node?) -> Bool { node is some(:mark('>' | '+' | '~')) }

// This knows only the common forms, so false doesn't mean that the selector is wrong.
pub fn is_surely_valid(selector: [Node]) -> Bool {
  end = selector.size - part_at_end(selector).0
  selector[..end].split_where(node => node is :mark('>' | '+' | '~')).all(side => {
    css_syntax.trim(side).split_where(node => node is :space).all(is_compound)
  })
}

// A compound tests one element, as a#next.big:hover does. A word includes the classes after it.
fn is_compound(nodes: [Node]) -> Bool {
  first = nodes.first() else return false
  has_type = first is :mark('*' | '&') or (first is :word(word) and are_names(word))
  var rest = if has_type { nodes[1..] } else { nodes }
  while not rest.is_empty() {
    length = match rest {
      [:word(classes), ..] if classes.starts_with(".") and are_names(classes[1..]) => 1
      [:mark('#'), :word(names), ..] if are_names(names) => 2
      [:mark(':'), :word(name), ..] if plain_pseudo_classes.has(name) => 2
      [:mark(':'), :call("not", inner), ..] if is_compound(inner) => 2
      [:mark(':'), :call("nth-child" | "nth-of-type", [:word(place)]), ..]
        if place is "even" | "odd" or place.to_int() is not none => 2
      [:brackets([:word(name)] | [:word(name), :mark('='), :string(_)]), ..] if is_name(name) => 1
      else => return false
    }

    rest = rest[length..]
  }

  true
}

const plain_pseudo_classes: List<Text> = [
  "active", "checked", "first-child", "focus", "hover", "last-child", "link", "root", "visited",
]

fn are_names(text: Str) -> Bool { text.split('.').all(is_name) }

fn is_name(text: Str) -> Bool {
  first = text.trim_prefix("-").get(0) else return false
  (first.is_letter() or first == '_' or first >= 0x80) and not text.has('.') and not text.has('\\')
}

// A selector of the kinds that are matched against a page.
pub data Selector { steps: List<Step>, part: Part = :element, is_style_attribute: Bool = false }

// Stands for the elements that have one style attribute, which the page's tree knows by this name.
pub fn Selector.for_attribute(name: Str) -> Selector {
  Selector { steps: [Step { combinator: :descendant, names: [name] }], is_style_attribute: true }
}

// The names that one element has to have, such as div, .hero and #top, and where it has to be from
// the element of the step before.
pub data Step { combinator: Combinator, names: List<Text> }
pub type Combinator = descendant | child
pub type Part = element | before | after

// Returns none for any other kind, and for one that a browser may not accept.
pub fn read(selector: [Node]) -> Selector? {
  (length, part) = part_at_end(selector)
  var nodes = minified(selector[..selector.size - length])
  if part != :element and nodes.last() is none | some(:space | :mark('>')) {
    nodes.push(:mark('*'))
  }

  var steps = List<Step>(), combinator = Combinator.descendant
  for side in nodes.split_where(node => node is :mark('>')) {
    for compound in side.split_where(node => node is :space) {
      steps.push(Step { combinator, names: try names_in(compound) })
      combinator = :descendant
    }

    combinator = :child
  }

  Selector { steps, part }
}

// Also returns how many nodes it takes.
fn part_at_end(selector: [Node]) -> (Size, Part) {
  [.., :mark(':'), :word(name)] = selector else return (0, :element)
  length = if selector is [.., :mark(':'), _, _] { 3 } else { 2 }
  match name {
    "before" => (length, :before)
    "after" => (length, :after)
    else => (0, :element)
  }
}

fn names_in(compound: [Node]) -> List<Text>? {
  if not is_compound(compound) { return none }

  var names = List<Text>()
  for at, node in compound {
    if node is :mark('*' | '#' | ':') { continue }
    :word(word) = node else return none
    if compound.get(at - 1) is some(:mark(':')) {
      if word != "root" { return none }
      names.push(root)
      continue
    }

    parts = word.split('.').list()
    if compound.get(at - 1) is some(:mark('#')) {
      names.push("#{parts[0]}")
    } else if not parts[0].is_empty() {
      names.push(parts[0])
    }

    for class in parts[1..] { names.push(".{class}") }
  }

  names
}

pub const root = ":root"

pub fn is_element_name(name: Str) -> Bool { name.get(0) is not some('#' | '.' | ':' | '[') }

pub fn Selector.has_root(self) -> Bool { @steps.any(step => step.names.has(root)) }

// Whether it's for an HTML page's outermost element, whatever else the page holds.
pub fn Selector.is_for_root(self) -> Bool {
  @part == :element
    and @steps is [step]
    and step.names is [name]
    and (name == root or name == "html")
}

// Counts the ids, the classes and the element names.
pub fn Selector.specificity(self) -> (Int, Int, Int) {
  names = @steps.flat_map(step => step.names)
  (
    names.count(name => name.starts_with("#")),
    names.count(name => name.starts_with(".") or name == root),
    names.count(is_element_name),
  )
}
