// Reads one CSS declaration, if it may load a picture or a font, or affect which one does.
import ./address { Base, Target }
import ./condition { Condition }
import ./css_offers
import ./css_syntax { Node }
import ./css_value
import ./kind { Kind }
import ./offer { Offer }
import ./selector { Selector }
import ./stylesheet { Context }

// What a declaration is for, which is usually one of its rule's selectors. Declarations of one
// property compete if they have a subject with the same spelling.
pub data Subject {
  spelling: Text,
  selector: Selector? = none,  // if all of the rule's selectors can be matched against a page
}

pub data Declaration {
  kind: Kind,
  subjects: List<Subject>,
  property: Text,
  is_important: Bool,
  is_layered: Bool,     // whether it's in an @layer
  reverts_layer: Bool,  // its value may be revert-layer, which may uncover a layer's picture
  condition: Condition,
  layers: List<List<Offer>>,  // each is loaded, as in `background: url(a), url(b)`
  variable: Variable?,        // if it sets one
  formula: Formula?,          // if it uses any
}

// A value with var() in it. Unless a browser may drop it, it applies under this condition, and not
// only under its declaration's, which doubts any value that can't be verified as it's written.
pub data Formula { value: List<Node>, base: Base, condition: Condition? }

pub fn Formula.names(self) -> List<Text> { css_value.variables_in(@value) }

// Returns an empty list if its rule can't be matched.
pub fn Declaration.selectors(self) -> List<read Selector> {
  var selectors = List<read Selector>()
  for subject in @subjects {
    if subject.selector is some(each) { selectors.push(each) }
  }

  selectors
}

pub fn Declaration.has_variables(self) -> Bool { @variable is not none or @formula is not none }

pub fn Declaration.names_used(self) -> List<Text> {
  if @formula is some(formula) { formula.names() } else { [] }
}

pub fn Declaration.targets(self) -> List<Target> { @layers.flat_map(offer.all_targets) }

// A variable's other values only matter to those that use it.
pub fn Declaration.competes(self) -> Bool {
  variable = @variable else return true
  not @layers.is_empty() or @reverts_layer or css_value.is_none(variable.value)
}

// A custom property, with what addresses start from where it's set.
pub data Variable { name: Text, base: Base, value: List<Node> }

// Returns none if it isn't a declaration, or is one that can't affect what loads.
pub fn Declaration.of(statement: [Node], context: Context) -> Declaration? {
  written = try Written.of(statement)
  property = css_value.longhand(written.property)
  value = css_syntax.without_spaces(written.value)
  layers = if context.holds == :font_face and property != "cursor" {
    css_offers.read_font_sources(value, context.base)
  } else {
    css_offers.read_pictures(property, value, each => context.base.resolve(each))
  }

  if layers.is_empty() and not written.affects_others() { return none }
  Declaration {
    kind: if context.holds == :font_face { :font } else { :picture },
    subjects: written.subjects_in(context),
    property,
    is_important: written.is_important,
    is_layered: context.is_layered,
    reverts_layer: written.reverts_layer,
    condition: if written.is_accepted_as_it_stands(context) {
      context.condition
    } else {
      :all_of([context.condition, css_value.acceptance_of(statement)])
    },
    layers,
    variable: if written.sets_variable {
      Variable { name: property, base: context.base, value }
    } else {
      none
    },
    formula: if written.uses_variables { written.formula_in(context, value) } else { none },
  }
}

// A declaration's parts. The value has its inner spaces, and no !important.
data Written {
  property: Str,
  value: [Node],
  is_important: Bool,
  sets_variable: Bool,
  uses_variables: Bool,
  reverts_layer: Bool,
}

fn Written.of(statement: [Node]) -> Written? {
  colon = try statement.find_where(node => node is :mark(':'))
  [:word(property)] = css_syntax.trim(statement[..colon]) else return none
  rest = statement[colon + 1..]
  bang = find_important(rest)
  value = css_syntax.trim(rest[..(bang else rest.size)])
  Written {
    property,
    value,
    is_important: bang is not none,
    sets_variable: css_value.is_variable(property),
    uses_variables: not css_value.variables_in(value).is_empty(),
    reverts_layer: css_syntax.has_keyword(value, "revert-layer"),
  }
}

// Returns where a final !important begins.
fn find_important(nodes: [Node]) -> Size? {
  bang = try nodes.find_last_where(node => node is :mark('!'))
  [word] = css_syntax.trim(nodes[bang + 1..]) else return none
  if word.is_keyword("important") { bang } else { none }
}

// Whether it matters without a picture of its own. Browsers drop a value that they don't know, so
// only `none` is trusted to remove one.
fn Written.affects_others(self) -> Bool {
  css_value.is_none(@value) or @reverts_layer or @sets_variable or @uses_variables
}

// :root isn't among the selectors that pictures compete by, so their rules are counted by selector.
// But most variables are set there, and no element's value could be told without matching it.
fn Written.subjects_in(self, context: Context) -> List<Subject> {
  has_root = context.subjects.any(each => each.selector?.has_root() == true)
  if @sets_variable or not has_root { return context.subjects }
  context.subjects.map(each => Subject { spelling: each.spelling })
}

fn Written.formula_in(self, context: Context, take value: List<Node>) -> Formula {
  is_accepted = @is_accepted_for_its_variables(context)
  Formula {
    value,
    base: context.base,
    condition: if is_accepted { context.condition } else { none },
  }
}

// Whether every browser accepts this very value for the property, so that it can replace another.
// That's never known of a value with var() in it.
fn Written.is_accepted_as_it_stands(self, context: Context) -> Bool {
  if @may_give_way(context) { return false }
  if context.holds == :font_face {
    return not @is_important and css_value.is_surely_font_source(@property, @value)
  }

  css_value.is_surely_valid(@property, @value)
}

// A browser accepts a well-formed var() for any property, without judging the rest of the value.
// That only lets it replace another once it's been filled in, and is known to be a picture or
// `none`.
fn Written.is_accepted_for_its_variables(self, context: Context) -> Bool {
  not @may_give_way(context)
    and context.holds is :properties | :nested_properties
    and css_value.has_only_sound_variables(@value)
}

// revert-layer gives way to a weaker declaration, and an important one is ignored in a keyframe.
fn Written.may_give_way(self, context: Context) -> Bool {
  @reverts_layer or (@is_important and context.is_in_keyframes)
}
