// Recognizes the keywords and variables in a CSS value, and the declarations of pictures and fonts
// that every current browser accepts. It knows only their common forms, so a declaration that it
// doesn't recognize may still be right.
import ./condition { Condition }
import ./css_syntax { Node }

pub fn is_none(value: [Node]) -> Bool { value is [only] and only.is_keyword("none") }

pub fn is_variable(property: Str) -> Bool { property.starts_with("--") }

pub fn variables_in(nodes: [Node]) -> List<Text> {
  var names = List<Text>()
  for node in nodes {
    :call(function, arguments) = node else continue
    if function is "var" | "inherit" and css_syntax.trim(arguments) is [:word(name), ..] {
      names.push(longhand(name))
    }

    names.append(variables_in(arguments))
  }

  names
}

pub fn rolls_back(nodes: [Node]) -> Bool {
  css_syntax.has_keyword(nodes, "revert-layer") or css_syntax.has_keyword(nodes, "revert-rule")
}

// What a browser may drop is still charged, but only as an alternative to what it would replace.
pub fn acceptance_of(nodes: [Node]) -> Condition {
  :question(:browser, "accepts {css_syntax.spelling(nodes)}")
}

// Returns the one name that stands for all the properties that set the same picture.
pub fn longhand(property: Str) -> Text {
  if is_variable(property) { return property.replace("\\", "") }

  match property.lower_ascii() {
    "background" => "background-image"
    "border-image" => "border-image-source"
    "list-style" => "list-style-image"
    "mask" | "-webkit-mask" | "-webkit-mask-image" => "mask-image"
    name => name
  }
}

// What one part of a value is.
type Term =
  | url
  | image_set
  | none_keyword
  | keyword(Text)
  | number(is_zero: Bool)
  | length(is_negative: Bool)
  | color
  | other

// `value` comes with its spaces, and without any !important.
pub fn is_surely_valid(property: Str, value: [Node]) -> Bool {
  if not is_well_formed(value) { return false }
  if is_variable(property) { return true }

  layers = css_syntax.items(value).map(terms_in)
  (earlier, last) = (layers[..layers.size - 1], layers[layers.size - 1])
  match property.lower_ascii() {
    "background" => layers.all(is_background_layer) and not earlier.any(layer => layer.has(:color))
    "mask" | "-webkit-mask" => layers.all(is_mask_layer)
    "background-image" | "mask-image" | "-webkit-mask-image" => layers.all(is_one_image)
    "cursor" => earlier.all(layer => layer is [:url] | [:url, :number(_), :number(_)])
      and last is [:none_keyword | :keyword("auto" | "default" | "pointer")]
    name => earlier.is_empty() and is_single_value(name, last)
  }
}

// Functions that a browser fills in later, such as var(), have rules of their own.
fn is_well_formed(nodes: [Node]) -> Bool {
  nodes.all(node => match node {
    :flaw | :mark('!' | ')' | ']' | '}') | :call("attr" | "env" | "var", _) => false
    :call(_, inner) | :brackets(inner) | :block(inner) => is_well_formed(inner)
    else => true
  })
}

// A browser accepts such a value for any property, and only judges it once it's filled in.
pub fn has_only_sound_variables(value: [Node]) -> Bool {
  value.all(node => match node {
    :call("var", arguments) => css_syntax.items(arguments)[0] is [:word(name)]
      and is_variable(name)
      and name.size > 2
      and not name.has('.')
      and has_only_sound_variables(arguments)
    :call(name, inner) => not is_filled_in(name) and has_only_sound_variables(inner)
    :block(_) | :mark(';') => false
    else => is_well_formed([node])
  })
}

// Whether a browser replaces this function with something from elsewhere.
pub fn is_filled_in(function: Str) -> Bool {
  function is "attr" | "env" | "if" | "inherit" | "var" or function.starts_with("--")
}

fn is_single_value(property: Str, terms: [Term]) -> Bool {
  match property {
    "border-image" => is_one_image(terms)
      or terms is [:url | :image_set, :number(_)]
        | [:url | :image_set, :number(_), :keyword("fill" | "repeat" | "round" | "stretch")]
    "border-image-source" | "content" | "list-style" | "list-style-image" | "shape-outside" =>
      is_one_image(terms)
    "clip-path" | "fill" | "filter" | "stroke" => terms is [:url | :none_keyword]
    else => false
  }
}

fn is_image(term: Term) -> Bool { term is :url | :image_set | :none_keyword }
fn is_one_image(terms: [Term]) -> Bool { terms is [term] and is_image(term) }

// The parts of a shorthand's layer, which come in any order, at most once each.
type Part = image | repeat | attachment | box | color | placing

fn part_of(term: Term) -> Part {
  match term {
    :url | :image_set | :none_keyword => :image
    :keyword("no-repeat" | "repeat" | "repeat-x" | "repeat-y" | "round" | "space") => :repeat
    :keyword("fixed" | "local" | "scroll") => :attachment
    :keyword("border-box" | "content-box" | "padding-box") => :box
    :color => :color
    else => :placing
  }
}

fn is_background_layer(terms: [Term]) -> Bool {
  var seen = Set<Part>()
  for run in terms.chunks_by(part_of) {
    kind = part_of(run[0])
    is_right = if kind == :placing { is_placing(run) } else { run.size == 1 }
    if not is_right or not seen.add(kind) { return false }
  }

  not terms.is_empty()
}

fn is_mask_layer(terms: [Term]) -> Bool {
  is_background_layer(terms) and not terms.any(term => part_of(term) is :attachment | :color)
}

// A position, and perhaps a size after a slash.
fn is_placing(terms: [Term]) -> Bool {
  slash = terms.find(:keyword("/")) else return is_position(terms)
  size = terms[slash + 1..]
  is_size = size is [:keyword("contain" | "cover")]
    or (1 <= size.size <= 2
      and size.all(term => term is :keyword("auto") | :length(false) | :number(true)))
  is_position(terms[..slash]) and is_size
}

fn is_position(terms: [Term]) -> Bool {
  match terms {
    [only] => is_across(only) or is_down(only)
    [:keyword("bottom" | "center" | "top"), :keyword("center" | "left" | "right")] => true
    [across, down] => is_across(across) and is_down(down)
    else => false
  }
}

fn is_offset(term: Term) -> Bool { term is :keyword("center") | :length(_) | :number(true) }
fn is_across(term: Term) -> Bool { is_offset(term) or term is :keyword("left" | "right") }
fn is_down(term: Term) -> Bool { is_offset(term) or term is :keyword("bottom" | "top") }

fn terms_in(nodes: [Node]) -> List<Term> {
  var terms = List<Term>(), rest = nodes
  while rest.first() is some(first) {
    if rest is [_, second, ..] and term_for_pair(first, second) is some(term) {
      terms.push(term)
      rest = rest[2..]
    } else {
      if first is not :space { terms.push(term_for(first)) }
      rest = rest[1..]
    }
  }

  terms
}

// Reads a percentage, or a color such as #fff.
fn term_for_pair(first: Node, second: Node) -> Term? {
  if first is :word(amount) and second is :mark('%') { return length_in(amount, "") }
  if first is :mark('#')
      and second is :word(digits)
      and digits.size is 3 | 4 | 6 | 8
      and digits.parse_digits(16) is not none {
    return :color
  }

  none
}

fn term_for(node: Node) -> Term {
  match node {
    :url(_) => :url
    :call("image-set" | "-webkit-image-set", options)
      if css_syntax.items(options).all(is_image_option) => :image_set
    :call("rgb" | "rgba", inner) if are_channels(css_syntax.items(inner)) => :color
    :mark('/') => :keyword("/")
    :word(word) => term_for_word(word.lower_ascii())
    else => :other
  }
}

fn term_for_word(word: Str) -> Term {
  if word == "none" { return :none_keyword }
  if word is "black" | "blue" | "gray" | "green" | "red" | "transparent" | "white" { return :color }
  if css_syntax.is_amount(word, "") { return :number(word == "0") }
  ["em", "px", "rem", "vh", "vw"].filter_map(unit => length_in(word, unit)).first()
    else :keyword(word)
}

fn length_in(word: Str, unit: Str) -> Term? {
  if css_syntax.is_amount(word.trim_prefix("-"), unit) {
    :length(word.starts_with("-"))
  } else {
    none
  }
}

fn are_channels(items: [[Node]]) -> Bool {
  items.size is 3 | 4
    and items.all(item => item is [:word(word)] and css_syntax.is_amount(word, ""))
}

fn is_image_option(option: [Node]) -> Bool {
  nodes = css_syntax.without_spaces(option)
  has_type = nodes is [_, .., :call("type", [:string(_)])]
  match nodes[..nodes.size - if has_type { 1 } else { 0 }] {
    [:url(_) | :string(_)] => true
    [:url(_) | :string(_), :word(density)] =>
      ["dpi", "dppx", "x"].any(unit => css_syntax.is_amount(density, unit))
    else => false
  }
}

// For a declaration in @font-face.
pub fn is_surely_font_source(descriptor: Str, value: [Node]) -> Bool {
  descriptor.equals_no_case_ascii("src")
    and is_well_formed(value)
    and css_syntax.items(value).any(source => {
      // A browser skips the sources that it can't use, and drops the declaration if that's all of
      // them.
      match css_syntax.without_spaces(source) {
        [:url(_)] => true
        [:url(_), :call("format", [:string(format) | :word(format)])] =>
          format is "opentype" | "truetype" | "woff" | "woff2"
        else => false
      }
    })
}
