// Compares selectors, and recognizes those that every browser accepts.
import ./css_syntax { Node }

// Spells a selector the same way whether or not it has been minified.
pub fn spelling(selector: [Node]) -> Text { css_syntax.spelling(minified(selector)) }

fn minified(selector: [Node]) -> List<Node> {
  var nodes = List<Node>()
  for at, node in selector {
    match node {
      :space if is_combinator(selector.get(at - 1)) or is_combinator(selector.get(at + 1)) => {}
      :call(name, inner) => nodes.push(:call(name, minified(inner)))
      else => nodes.push(node)
    }
  }

  nodes
}

fn is_combinator(node: read Node?) -> Bool { node is some(:mark('>' | '+' | '~')) }

// This knows only the common forms, so false doesn't mean that the selector is wrong.
pub fn is_surely_valid(selector: [Node]) -> Bool {
  end = match selector {
    [.., :mark(':'), :mark(':'), :word("after" | "before")] => selector.size - 3
    [.., :mark(':'), :word("after" | "before")] => selector.size - 2
    else => selector.size
  }

  selector[..end].split_where(node => node is :mark('>' | '+' | '~')).all(side => {
    css_syntax.trim(side).split_where(node => node is :space).all(is_compound)
  })
}

// A compound tests one element, as a#next.big:hover does. A word includes the classes after it.
fn is_compound(nodes: [Node]) -> Bool {
  first = nodes.first() else return false
  has_type = first is :mark('*' | '&') or (first is :word(word) and are_names(word))
  var rest = if has_type { nodes[1..] } else { nodes }
  while not rest.is_empty() {
    length = match rest {
      [:word(classes), ..] if classes.starts_with(".") and are_names(classes[1..]) => 1
      [:mark('#'), :word(names), ..] if are_names(names) => 2
      [:mark(':'), :word(name), ..] if plain_pseudo_classes.has(name) => 2
      [:mark(':'), :call("not", inner), ..] if is_compound(inner) => 2
      [:mark(':'), :call("nth-child" | "nth-of-type", [:word(place)]), ..]
        if place is "even" | "odd" or place.to_int() is not none => 2
      [:brackets([:word(name)] | [:word(name), :mark('='), :string(_)]), ..] if is_name(name) => 1
      else => return false
    }

    rest = rest[length..]
  }

  true
}

const plain_pseudo_classes: List<Text> = [
  "active", "checked", "first-child", "focus", "hover", "last-child", "link", "root", "visited",
]

fn are_names(text: Str) -> Bool { text.split('.').all(is_name) }

fn is_name(text: Str) -> Bool {
  first = text.trim_prefix("-").get(0) else return false
  (first.is_letter() or first == '_' or first >= 0x80) and not text.has('.') and not text.has('\\')
}
