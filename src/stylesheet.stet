// Reads a stylesheet's blocks, to find its imports and declarations, and where each applies.
import codec
import sha256
import ./address { Base, Target }
import ./condition { Condition }
import ./css_syntax { Node }
import ./css_value
import ./declaration { Declaration, Subject }
import ./encoding { Encoding }
import ./selector { Selector }

// A browser fetches an imported sheet on every screen, but only applies it if the condition holds.
pub data Import {
  target: Target,
  condition: Condition,
  is_layered: Bool = false,
  encoding: Encoding = :unstated,  // for a sheet that declares none
}

// A var() either has its addresses resolved where it stands, or passes them on to another variable.
// Every var() has one, even in a statement that can't be read as a declaration.
pub data Use { name: Text, effect: Effect }
pub type Effect = resolved_from(Base) | passed_to(Text)

// `rolls_back` and a declaration's `reverts_layer` do different jobs. The first stops a whole
// cascade's selectors from being matched, on every screen. It also stands for revert-rule, and for
// statements that aren't kept as declarations. The second tells rollback.stet which property may be
// uncovered, on which elements and when.
pub type Rule =
  | imports(Import)
  | declares(Declaration)
  | uses(Use)
  | registers(Text, Condition)  // @property, which may give a variable values that no rule sets
  | rolls_back                  // a value that lets a weaker declaration win after all

// Returns the variable that it sets or registers.
pub fn Rule.defined_variable(self) -> Str? {
  match self {
    :declares(declaration) => declaration.variable?.name
    :registers(name, _) => name
    :imports(_) | :uses(_) | :rolls_back => none
  }
}

// Only a style rule's properties can have more rules among them.
pub type Contents = rules | nested_properties | properties | font_face

// Where a block is: the selectors or the at-rule that it belongs to, and when it applies.
pub data Context {
  base: Base,
  subjects: List<Subject>,
  condition: Condition,
  holds: Contents = :rules,
  is_in_keyframes: Bool = false,
  is_layered: Bool = false,
}

// Returns the rules in the order that they're written.
pub fn read_sheet(source: Str, base: Base, when: Condition = condition.always) -> List<Rule> {
  nodes = css_syntax.parse(source)

  // With a namespace, a selector may mean other elements than it does in another sheet.
  outer = if nodes.has(:at_word("namespace")) { own_selector(nodes, base) } else { "" }
  context = Context { base, subjects: [Subject { spelling: outer }], condition: when }
  read_block(nodes, context, takes_imports: true)
}

// Gives the sheets that these rules import the encoding of the file that the rules are in.
pub fn pass_on(encoding: Encoding, edit rules: [Rule]) {
  for edit rule in rules {
    if edit rule is :imports(sheet) { sheet.encoding = sheet.encoding.or_else(encoding) }
  }
}

// Also returns a name for the elements that have this style, which its declarations select.
pub fn read_style_attribute(source: Str, base: Base) -> (Text, List<Rule>) {
  nodes = css_syntax.parse(source)
  name = "[style={own_selector(nodes, base)}]"
  rules = read_block(nodes, Context {
    base,
    subjects: [Subject { spelling: name, selector: Selector.for_attribute(name) }],
    condition: condition.always,
    holds: :properties,
  })

  (name, rules)
}

// Reads declarations from another attribute, such as SVG's fill. Nothing competes with them.
pub fn read_inline(source: Str, base: Base) -> List<Rule> {
  nodes = css_syntax.parse(source)
  read_block(nodes, Context {
    base,
    subjects: [Subject { spelling: own_selector(nodes, base) }],
    condition: condition.always,
    holds: :properties,
  })
}

// Returns a selector that only a block with the same effect can have. It's a digest, since each of
// the block's declarations keeps a copy.
fn own_selector(block: [Node], base: Base) -> Text {
  codec.hex(sha256.sha256("{base} {css_syntax.spelling(block)}"))
}

fn read_block(nodes: [Node], context: Context, takes_imports: Bool = false) -> List<Rule> {
  var rules = List<Rule>(), start = 0
  var stage: Stage = if takes_imports { :top } else { :body }
  for at in 0..=nodes.size {
    if at < nodes.size and nodes[at] is not :block(_) | :mark(';') { continue }
    before = css_syntax.trim(nodes[start..at])

    // A variable's value may have braces in it.
    if nodes.get(at) is some(:block(_))
        and context.holds != :rules
        and variable_set_by(before) is not none {
      continue
    }

    start = at + 1
    if nodes.get(at) is some(:block(inner)) {
      inside = context.entered(before, inner)
      is_dropped = stage == :spoiled or context.holds is :properties | :font_face
      is_doubtful = is_dropped or css_syntax.has_keyword(inner, "revert-rule")
      rules.append(
        read_block(inner, if is_doubtful { inside.only_if(condition.unknown) } else { inside })
      )

      if registered_by(before) is some(name) { rules.push(:registers(name, context.condition)) }
      stage = :body
      continue
    }

    add_statement(edit rules, before, context, stage)
    if context.holds == :rules { stage = stage.after(before) }
  }

  rules
}

// Adds the rules for something that ends at a semicolon, and has no block.
fn add_statement(edit rules: List<Rule>, statement: [Node], context: Context, stage: Stage) {
  if statement is [:at_word("import"), ..] {
    sheet =
      read_import(css_syntax.trim(statement[1..]), context, is_in_place: stage is :top | :imports)
    if sheet is some(found) { rules.push(found) }
  } else if Declaration.of(statement, context) is some(found) {
    rules.push(:declares(found))
  }

  if css_value.rolls_back(statement) { rules.push(:rolls_back) }
  for name in css_value.variables_in(statement) {
    effect: Effect = if variable_set_by(statement) is some(other) {
      :passed_to(css_value.longhand(other))
    } else {
      :resolved_from(context.base)
    }

    rules.push(:uses(Use { name, effect }))
  }
}

fn registered_by(prelude: [Node]) -> Text? {
  [:at_word("property"), ..] = prelude else return none
  [:word(name)] = css_syntax.trim(prelude[1..]) else return none
  if css_value.is_variable(name) { css_value.longhand(name) } else { none }
}

fn variable_set_by(statement: [Node]) -> Str? {
  [:word(name), :mark(':'), ..] | [:word(name), :space, :mark(':'), ..] = statement else return none
  if css_value.is_variable(name) { name } else { none }
}

// How far a list of rules has come. A browser drops an @import in the body. It reads a stray
// semicolon as part of the next selector, which spoils everything to the end of that rule.
type Stage = top | imports | body | spoiled

fn Stage.after(self, statement: [Node]) -> Stage {
  [:at_word(name), ..] = statement else return :spoiled
  match (self, name) {
    (:spoiled, _) => :spoiled
    (:top, "charset" | "layer") => :top
    (:top | :imports, "import") => :imports
    else => :body
  }
}

fn Context.in_style_rule(self, prelude: [Node]) -> Context {
  items = css_syntax.items(prelude)
  inside = Context {
    ..self,
    subjects: @subjects_for(items),
    holds: if @is_in_keyframes { :properties } else { :nested_properties },
  }

  // One bad selector drops its whole list. By itself, it only competes with others just as bad.
  is_alone = items is [only] and not only.is_empty()
  if is_alone or items.all(selector.is_surely_valid) {
    inside
  } else {
    inside.only_if(css_value.acceptance_of(prelude))
  }
}

// Takes the selectors of a rule that's in this context.
fn Context.subjects_for(self, items: [[Node]]) -> List<Subject> {
  outer = @spelling()

  // Splitting nested lists too would multiply them at each level.
  if not outer.is_empty() {
    return [Subject { spelling: "{outer}\{{items.map(selector.spelling).join(",")}" }]
  }

  var subjects =
    items.map(item => Subject { spelling: selector.spelling(item), selector: selector.read(item) })
  if subjects.any(each => each.selector is none) {
    for edit each in subjects { each.selector = none }
  }

  subjects
}

fn Context.entered(self, prelude: [Node], block: [Node]) -> Context {
  [:at_word(name), ..] = prelude else return @in_style_rule(prelude)
  match name {
    "media" => @only_if(condition.read_media(prelude[1..]))
    // The layers' order isn't worked out, so a rule in one never hides another rule.
    "layer" => Context { ..@only_if(condition.unknown), is_layered: true }
    "supports" => @only_if(:question(:browser, css_syntax.spelling(prelude)))
    "font-face" => Context {
      ..self,
      subjects: [Subject { spelling: own_selector(block, @base) }],
      holds: :font_face,
    }
    // Without a selector, it's for whichever element the sheet is in.
    "scope" if css_syntax.without_spaces(prelude) is not [_, :call("", _), ..] =>
      @within(own_selector(block, @base))
    // Such as @container, which may hold for some of a selector's elements and not for others.
    else => Context {
      ..@within(selector.spelling(prelude)),
      is_in_keyframes: name.ends_with("keyframes"),
    }
  }
}

// Declarations in the new context only compete with others that are within the same thing.
fn Context.within(self, name: Str) -> Context {
  Context { ..self, subjects: [Subject { spelling: "{@spelling()}\{{name}" }] }
}

fn Context.spelling(self) -> Text { @subjects.map(each => each.spelling[..]).join(",") }

fn Context.only_if(self, inner: Condition) -> Context {
  Context { ..self, condition: :all_of([@condition, inner]) }
}

fn read_import(nodes: [Node], context: Context, is_in_place: Bool) -> Rule? {
  [:url(written) | :string(written), ..] = nodes else return none
  var conditions: List<Condition> = [context.condition], media = css_syntax.trim(nodes[1..])
  has_layer =
    media is [:call("layer", _), ..] or (media is [first, ..] and first.is_keyword("layer"))
  if has_layer {
    conditions.push(condition.unknown)
    media = css_syntax.trim(media[1..])
  }

  if media is [:call("supports", feature), ..] {
    conditions.push(:question(:browser, "@supports ({css_syntax.spelling(feature)})"))
    media = css_syntax.trim(media[1..])
  }

  conditions.push(condition.read_media(media))

  // A late one still counts if the browser has dropped all that came before it.
  if not is_in_place { conditions.push(condition.unknown) }
  :imports(Import {
    target: context.base.resolve(written),
    condition: :all_of(conditions),
    is_layered: has_layer,
  })
}
