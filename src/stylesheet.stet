// Finds what a stylesheet imports, and which of its declarations load pictures or fonts.
import ./address { Base, Target }
import ./condition { Amount, Condition }
import ./css_syntax { Node }
import ./kind { Kind }
import ./offer { Candidate, Offer }

// A browser fetches an imported sheet on every screen, but only applies it if the condition holds.
pub data Import { target: Target, condition: Condition, is_layered: Bool = false }

pub data Declaration {
  kind: Kind,
  subjects: List<Text>,  // a selector and a property each: declarations that share one compete
  is_important: Bool,
  is_layered: Bool,  // whether it's in an @layer
  condition: Condition,
  layers: List<List<Offer>>,  // each is loaded, as in `background: url(a), url(b)`
}

pub type Rule = imports(Import) | declares(Declaration)

// Where a block is: the selectors or the at-rule that it belongs to, and when it applies.
data Context {
  base: Base,
  selectors: List<Text>,
  condition: Condition,
  is_font_face: Bool = false,
  is_layered: Bool = false,
}

// Returns the rules in the order that they're written.
pub fn read_sheet(source: Str, base: Base, when: Condition = condition.always) -> List<Rule> {
  read_block(css_syntax.parse(source), Context { base, selectors: [""], condition: when })
}

// Reads a style attribute. Nothing else competes with it, since selectors aren't matched.
pub fn read_inline(source: Str, base: Base) -> List<Rule> {
  nodes = css_syntax.parse(source)
  read_block(nodes, Context {
    base,
    selectors: [own_selector(nodes, base)],
    condition: condition.always,
  })
}

// Returns a selector that only a block with the same effect can have.
fn own_selector(block: [Node], base: Base) -> Text { "{base} {css_syntax.spelling(block)}" }

fn read_block(nodes: [Node], context: Context) -> List<Rule> {
  var rules = List<Rule>(), start = 0
  for at, node in nodes {
    if node is not :block(_) | :mark(';') { continue }
    before = css_syntax.trim(nodes[start..at])
    start = at + 1
    if node is :block(inner) {
      rules.append(read_block(inner, context.entered(before, inner)))
    } else if read_statement(before, context) is some(rule) {
      rules.push(rule)
    }
  }

  if read_statement(css_syntax.trim(nodes[start..]), context) is some(rule) { rules.push(rule) }
  rules
}

fn Context.entered(self, prelude: [Node], block: [Node]) -> Context {
  outer = @selectors.join(",")
  [:at_word(name), ..] = prelude else {
    // Splitting nested lists too would multiply them at each level.
    items = css_syntax.items(prelude).map(item => selector_text(item))
    if outer.is_empty() { return Context { ..self, selectors: items } }
    return Context { ..self, selectors: ["{outer}\{{items.join(",")}"] }
  }

  match name {
    "media" => @only_if(condition.read_media(prelude[1..]))
    // The layers' order isn't worked out, so a rule in one never hides another rule.
    "layer" => Context { ..@only_if(condition.unknown), is_layered: true }
    "supports" => @only_if(:question(:browser, css_syntax.spelling(prelude)))
    "font-face" => Context { ..self, selectors: [own_selector(block, @base)], is_font_face: true }
    // Such as @container, which may hold for some of a selector's elements and not for others.
    else => Context { ..self, selectors: ["{outer}\{{selector_text(prelude)}"] }
  }
}

fn Context.only_if(self, take inner: Condition) -> Context {
  Context { ..self, condition: :all_of([@condition, inner]) }
}

// Spells a selector the same way whether or not it has been minified.
fn selector_text(selector: [Node]) -> Text {
  var text = css_syntax.spelling(selector)
  for combinator in [">", "+", "~"] {
    text = text.replace(" {combinator}", combinator).replace("{combinator} ", combinator)
  }

  text
}

fn read_statement(nodes: [Node], context: Context) -> Rule? {
  if nodes is [:at_word("import"), ..] {
    return :imports(try read_import(css_syntax.trim(nodes[1..]), context))
  }

  tokens = css_syntax.without_spaces(nodes)
  [:word(property), :mark(':'), ..] = tokens else return none
  is_important =
    tokens.last_items(2) is [:mark('!'), :word(word)] and word.equals_no_case_ascii("important")
  value = tokens[2..tokens.size - if is_important { 2 } else { 0 }]
  name = longhand(property)

  var layers = List<List<Offer>>()
  if context.is_font_face or name == "cursor" {
    offers = read_fallbacks(value, context.base)
    if not offers.is_empty() { layers.push(offers) }
  } else {
    add_layers(value, context.base, edit layers)
  }

  // Browsers drop a value that they don't know, so only `none` is trusted to remove a picture.
  is_none = value is [:word(word)] and word.equals_no_case_ascii("none")
  if layers.is_empty() and not is_none { return none }

  :declares(Declaration {
    kind: if context.is_font_face { :font } else { :picture },
    subjects: context.selectors.map(selector => "{selector}\{{name}"),
    is_important,
    is_layered: context.is_layered,
    condition: context.condition,
    layers,
  })
}

// Returns the one name that stands for all the properties that set the same picture.
fn longhand(property: Str) -> Text {
  if property.starts_with("--") { return property }

  match property.lower_ascii() {
    "background" => "background-image"
    "border-image" => "border-image-source"
    "list-style" => "list-style-image"
    "mask" | "-webkit-mask" | "-webkit-mask-image" => "mask-image"
    name => name
  }
}

fn read_import(nodes: [Node], context: Context) -> Import? {
  [:url(written) | :string(written), ..] = nodes else return none
  var conditions: List<Condition> = [context.condition], media = css_syntax.trim(nodes[1..])
  has_layer =
    media is [:call("layer", _), ..] or (media is [first, ..] and first.is_keyword("layer"))
  if has_layer {
    conditions.push(condition.unknown)
    media = css_syntax.trim(media[1..])
  }

  if media is [:call("supports", feature), ..] {
    conditions.push(:question(:browser, "@supports ({css_syntax.spelling(feature)})"))
    media = css_syntax.trim(media[1..])
  }

  conditions.push(condition.read_media(media))
  Import {
    target: context.base.resolve(written),
    condition: :all_of(conditions),
    is_layered: has_layer,
  }
}

// Reads a list of which only the first usable address loads, as a font's `src` is.
fn read_fallbacks(value: [Node], base: Base) -> List<Offer> {
  var offers = List<Offer>()
  for item in css_syntax.items(value) {
    match item {
      [:url(written), ..] => offers.push(Offer.only(base.resolve(written), support_in(item)))
      [:call("image-set" | "-webkit-image-set", set), ..] =>
        offers.append(read_image_set(set, base))
      else => {}
    }
  }

  offers
}

// Looks for the format("woff2") or type("image/avif") that may follow an address.
fn support_in(item: [Node]) -> Condition {
  for node in item {
    if node is :call("format" | "type", arguments)
        and css_syntax.trim(arguments) is [:string(format) | :word(format), ..] {
      return offer.support_for(format)
    }
  }

  condition.always
}

fn add_layers(value: [Node], base: Base, edit layers: List<List<Offer>>) {
  for node in value {
    match node {
      :url(written) => layers.push([Offer.only(base.resolve(written))])
      :call("image-set" | "-webkit-image-set", set) => layers.push(read_image_set(set, base))
      :call(_, arguments) => add_layers(arguments, base, edit layers)
      else => {}
    }
  }
}

// A browser chooses among the formats that it knows, which may be only the common ones.
fn read_image_set(set: [Node], base: Base) -> List<Offer> {
  var all = List<Candidate>(), common = List<Candidate>(), rare = List<Offer>()
  for item in css_syntax.items(set) {
    [:url(written) | :string(written), ..] = item else continue
    densities = item.filter_map(node => if node is :word(word) {
      condition.read_resolution(word)
    } else {
      none
    })

    sharpness = offer.Sharpness.density(Amount(densities.first() else 1.0))
    candidate = Candidate { target: base.resolve(written), sharpness }
    all.push(candidate)
    support = support_in(item)
    if support == condition.always {
      common.push(candidate)
    } else {
      rare.push(Offer.only(candidate.target, support))
    }
  }

  fallback = Offer { condition: condition.always, candidates: common }
  if Set.of(rare.map(each => each.condition)).keys() is [support] {
    return [Offer { condition: support, candidates: all }, fallback]
  }

  rare + [fallback]  // With several rare formats, any one may be the best that a browser knows.
}
