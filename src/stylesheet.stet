// Finds what a stylesheet imports, and which of its declarations load pictures or fonts.
import codec
import sha256
import ./address { Base, Target }
import ./condition { Condition }
import ./css_offers
import ./css_syntax { Node }
import ./css_value
import ./encoding { Encoding }
import ./kind { Kind }
import ./offer { Offer }
import ./selector { Selector }

// A browser fetches an imported sheet on every screen, but only applies it if the condition holds.
pub data Import {
  target: Target,
  condition: Condition,
  is_layered: Bool = false,
  encoding: Encoding = :unstated,  // for a sheet that declares none
}

// What a declaration is for, which is usually one of its rule's selectors. Declarations of one
// property compete if they have a subject with the same spelling.
pub data Subject {
  spelling: Text,
  selector: Selector? = none,  // if all of the rule's selectors can be matched against a page
}

pub data Declaration {
  kind: Kind,
  subjects: List<Subject>,
  property: Text,
  is_important: Bool,
  is_layered: Bool,     // whether it's in an @layer
  reverts_layer: Bool,  // its value may be revert-layer
  condition: Condition,
  layers: List<List<Offer>>,  // each is loaded, as in `background: url(a), url(b)`
  variable: Variable?,        // if it sets one
  formula: Formula?,          // if it uses any
}

// A value with var() in it. Unless a browser may drop it, it applies under this condition, and not
// only under its declaration's, which doubts any value that can't be verified as it's written.
pub data Formula { value: List<Node>, base: Base, condition: Condition? }

pub fn Formula.names(self) -> List<Text> { css_value.variables_in(@value) }

// Returns an empty list if its rule can't be matched.
pub fn Declaration.selectors(self) -> List<read Selector> {
  var selectors = List<read Selector>()
  for subject in @subjects {
    if subject.selector is some(each) { selectors.push(each) }
  }

  selectors
}

pub fn Declaration.has_variables(self) -> Bool { @variable is not none or @formula is not none }

pub fn Declaration.names_used(self) -> List<Text> {
  if @formula is some(formula) { formula.names() } else { [] }
}

pub fn Declaration.targets(self) -> List<Target> { @layers.flat_map(offer.all_targets) }

// A variable's other values only matter to those that use it.
pub fn Declaration.competes(self) -> Bool {
  variable = @variable else return true
  not @layers.is_empty() or @reverts_layer or css_value.is_none(variable.value)
}

// A custom property, with what addresses start from where it's set.
pub data Variable { name: Text, base: Base, value: List<Node> }

// A var() either has its addresses resolved where it stands, or passes them on to another variable.
// Every var() has one, even in a statement that can't be read as a declaration.
pub data Use { name: Text, effect: Effect }
pub type Effect = resolved_from(Base) | passed_to(Text)

pub type Rule =
  | imports(Import)
  | declares(Declaration)
  | uses(Use)
  | registers(Text, Condition)  // @property, which may give a variable values that no rule sets
  | rolls_back  // a value such as revert-layer, which lets a weaker declaration win after all

// Returns the variable that it sets or registers.
pub fn Rule.defined_variable(self) -> Str? {
  match self {
    :declares(declaration) => declaration.variable?.name
    :registers(name, _) => name
    :imports(_) | :uses(_) | :rolls_back => none
  }
}

// Only a style rule's properties can have more rules among them.
type Contents = rules | nested_properties | properties | font_face

// Where a block is: the selectors or the at-rule that it belongs to, and when it applies.
data Context {
  base: Base,
  subjects: List<Subject>,
  condition: Condition,
  holds: Contents = :rules,
  is_in_keyframes: Bool = false,
  is_layered: Bool = false,
}

// Returns the rules in the order that they're written.
pub fn read_sheet(source: Str, base: Base, when: Condition = condition.always) -> List<Rule> {
  nodes = css_syntax.parse(source)

  // With a namespace, a selector may mean other elements than it does in another sheet.
  outer = if nodes.has(:at_word("namespace")) { own_selector(nodes, base) } else { "" }
  context = Context { base, subjects: [Subject { spelling: outer }], condition: when }
  read_block(nodes, context, takes_imports: true)
}

// Gives the sheets that these rules import the encoding of the file that the rules are in.
pub fn pass_on(encoding: Encoding, edit rules: [Rule]) {
  for edit rule in rules {
    if edit rule is :imports(sheet) { sheet.encoding = sheet.encoding.or_else(encoding) }
  }
}

// Also returns a name for the elements that have this style, which its declarations select.
pub fn read_style_attribute(source: Str, base: Base) -> (Text, List<Rule>) {
  nodes = css_syntax.parse(source)
  name = "[style={own_selector(nodes, base)}]"
  rules = read_block(nodes, Context {
    base,
    subjects: [Subject { spelling: name, selector: Selector.for_attribute(name) }],
    condition: condition.always,
    holds: :properties,
  })

  (name, rules)
}

// Reads declarations from another attribute, such as SVG's fill. Nothing competes with them.
pub fn read_inline(source: Str, base: Base) -> List<Rule> {
  nodes = css_syntax.parse(source)
  read_block(nodes, Context {
    base,
    subjects: [Subject { spelling: own_selector(nodes, base) }],
    condition: condition.always,
    holds: :properties,
  })
}

// Returns a selector that only a block with the same effect can have. It's a digest, since each of
// the block's declarations keeps a copy.
fn own_selector(block: [Node], base: Base) -> Text {
  codec.hex(sha256.sha256("{base} {css_syntax.spelling(block)}"))
}

fn read_block(nodes: [Node], context: Context, takes_imports: Bool = false) -> List<Rule> {
  var rules = List<Rule>(), start = 0
  var stage: Stage = if takes_imports { :top } else { :body }
  for at in 0..=nodes.size {
    if at < nodes.size and nodes[at] is not :block(_) | :mark(';') { continue }
    before = css_syntax.trim(nodes[start..at])
    if nodes.get(at) is some(:block(_)) and context.holds != :rules and is_custom_property(before) {
      continue
    }

    start = at + 1
    if nodes.get(at) is some(:block(inner)) {
      inside = context.entered(before, inner)
      is_dropped = stage == :spoiled or context.holds is :properties | :font_face
      is_doubtful = is_dropped or css_syntax.has_keyword(inner, "revert-rule")
      rules.append(
        read_block(inner, if is_doubtful { inside.only_if(condition.unknown) } else { inside })
      )

      if registered_by(before) is some(name) { rules.push(:registers(name, context.condition)) }
      stage = :body
      continue
    }

    rule = if before is [:at_word("import"), ..] {
      read_import(css_syntax.trim(before[1..]), context, is_in_place: stage is :top | :imports)
    } else {
      read_declaration(before, context)
    }

    if rule is some(found) { rules.push(found) }
    if css_value.rolls_back(before) { rules.push(:rolls_back) }
    for name in css_value.variables_in(before) {
      effect: Effect = if is_custom_property(before) and before is [:word(other), ..] {
        :passed_to(css_value.longhand(other))
      } else {
        :resolved_from(context.base)
      }

      rules.push(:uses(Use { name, effect }))
    }

    if context.holds == :rules { stage = stage.after(before) }
  }

  rules
}

fn registered_by(prelude: [Node]) -> Text? {
  [:at_word("property"), ..] = prelude else return none
  [:word(name)] = css_syntax.trim(prelude[1..]) else return none
  if css_value.is_variable(name) { css_value.longhand(name) } else { none }
}

// Its value may have braces in it.
fn is_custom_property(nodes: [Node]) -> Bool {
  nodes is [:word(name), :mark(':'), ..] | [:word(name), :space, :mark(':'), ..]
    and css_value.is_variable(name)
}

// How far a list of rules has come. A browser drops an @import in the body. It reads a stray
// semicolon as part of the next selector, which spoils everything to the end of that rule.
type Stage = top | imports | body | spoiled

fn Stage.after(self, statement: [Node]) -> Stage {
  [:at_word(name), ..] = statement else return :spoiled
  match (self, name) {
    (:spoiled, _) => :spoiled
    (:top, "charset" | "layer") => :top
    (:top | :imports, "import") => :imports
    else => :body
  }
}

fn Context.in_style_rule(self, prelude: [Node]) -> Context {
  items = css_syntax.items(prelude)
  inside = Context {
    ..self,
    subjects: @subjects_for(items),
    holds: if @is_in_keyframes { :properties } else { :nested_properties },
  }

  // One bad selector drops its whole list. By itself, it only competes with others just as bad.
  is_alone = items is [only] and not only.is_empty()
  if is_alone or items.all(selector.is_surely_valid) {
    inside
  } else {
    inside.only_if(css_value.acceptance_of(prelude))
  }
}

// Takes the selectors of a rule that's in this context.
fn Context.subjects_for(self, items: [[Node]]) -> List<Subject> {
  outer = @spelling()

  // Splitting nested lists too would multiply them at each level.
  if not outer.is_empty() {
    return [Subject { spelling: "{outer}\{{items.map(selector.spelling).join(",")}" }]
  }

  var subjects =
    items.map(item => Subject { spelling: selector.spelling(item), selector: selector.read(item) })
  if subjects.any(each => each.selector is none) {
    for edit each in subjects { each.selector = none }
  }

  subjects
}

fn Context.entered(self, prelude: [Node], block: [Node]) -> Context {
  [:at_word(name), ..] = prelude else return @in_style_rule(prelude)
  match name {
    "media" => @only_if(condition.read_media(prelude[1..]))
    // The layers' order isn't worked out, so a rule in one never hides another rule.
    "layer" => Context { ..@only_if(condition.unknown), is_layered: true }
    "supports" => @only_if(:question(:browser, css_syntax.spelling(prelude)))
    "font-face" => Context {
      ..self,
      subjects: [Subject { spelling: own_selector(block, @base) }],
      holds: :font_face,
    }
    // Without a selector, it's for whichever element the sheet is in.
    "scope" if css_syntax.without_spaces(prelude) is not [_, :call("", _), ..] =>
      @within(own_selector(block, @base))
    // Such as @container, which may hold for some of a selector's elements and not for others.
    else => Context {
      ..@within(selector.spelling(prelude)),
      is_in_keyframes: name.ends_with("keyframes"),
    }
  }
}

// Declarations in the new context only compete with others that are within the same thing.
fn Context.within(self, name: Str) -> Context {
  Context { ..self, subjects: [Subject { spelling: "{@spelling()}\{{name}" }] }
}

fn Context.spelling(self) -> Text { @subjects.map(each => each.spelling[..]).join(",") }

fn Context.only_if(self, inner: Condition) -> Context {
  Context { ..self, condition: :all_of([@condition, inner]) }
}

fn read_declaration(nodes: [Node], context: Context) -> Rule? {
  tokens = css_syntax.without_spaces(nodes)
  [:word(property), :mark(':'), ..] = tokens else return none
  is_important =
    tokens.last_items(2) is [:mark('!'), :word(word)] and word.equals_no_case_ascii("important")
  value = tokens[2..tokens.size - if is_important { 2 } else { 0 }]
  name = css_value.longhand(property)

  layers = if context.holds == :font_face and name != "cursor" {
    css_offers.read_font_sources(value, context.base)
  } else {
    css_offers.read_pictures(name, value, written => context.base.resolve(written))
  }

  // Browsers drop a value that they don't know, so only `none` is trusted to remove a picture.
  (reverts_layer, used) =
    (css_syntax.has_keyword(value, "revert-layer"), css_value.variables_in(value))
  has_variables = name.starts_with("--") or not used.is_empty()
  if layers.is_empty() and not (css_value.is_none(value) or reverts_layer or has_variables) {
    return none
  }

  when = if not reverts_layer and is_surely_accepted(nodes, property, is_important, context) {
    context.condition
  } else {
    Condition.all_of([context.condition, css_value.acceptance_of(nodes)])
  }

  is_sound = context.holds is :properties | :nested_properties
    and not (is_important and context.is_in_keyframes)
    and not reverts_layer
    and css_value.has_only_sound_variables(value)
  is_matchable =
    name.starts_with("--") or not context.subjects.any(each => each.selector?.has_root() == true)
  :declares(Declaration {
    kind: if context.holds == :font_face { :font } else { :picture },
    subjects: if is_matchable {
      context.subjects
    } else {
      context.subjects.map(each => Subject { spelling: each.spelling })
    },
    property: name,
    is_important,
    is_layered: context.is_layered,
    reverts_layer,
    condition: when,
    layers,
    variable: if name.starts_with("--") {
      Variable { name, base: context.base, value }
    } else {
      none
    },
    formula: if used.is_empty() {
      none
    } else {
      Formula {
        value,
        base: context.base,
        condition: if is_sound { context.condition } else { none },
      }
    },
  })
}

fn is_surely_accepted(
  declaration: [Node],
  property: Str,
  is_important: Bool,
  context: Context,
) -> Bool {
  colon = declaration.find(:mark(':')) else return false
  bang = if is_important { declaration.find_last_where(node => node is :mark('!')) } else { none }
  value = declaration[colon + 1..(bang else declaration.size)]
  if context.holds == :font_face {
    return not is_important and css_value.is_surely_font_source(property, value)
  }

  not (is_important and context.is_in_keyframes) and css_value.is_surely_valid(property, value)
}

fn read_import(nodes: [Node], context: Context, is_in_place: Bool) -> Rule? {
  [:url(written) | :string(written), ..] = nodes else return none
  var conditions: List<Condition> = [context.condition], media = css_syntax.trim(nodes[1..])
  has_layer =
    media is [:call("layer", _), ..] or (media is [first, ..] and first.is_keyword("layer"))
  if has_layer {
    conditions.push(condition.unknown)
    media = css_syntax.trim(media[1..])
  }

  if media is [:call("supports", feature), ..] {
    conditions.push(:question(:browser, "@supports ({css_syntax.spelling(feature)})"))
    media = css_syntax.trim(media[1..])
  }

  conditions.push(condition.read_media(media))

  // A late one still counts if the browser has dropped all that came before it.
  if not is_in_place { conditions.push(condition.unknown) }
  :imports(Import {
    target: context.base.resolve(written),
    condition: :all_of(conditions),
    is_layered: has_layer,
  })
}
