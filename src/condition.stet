// Media queries, and the other conditions that decide whether something loads on a screen.
import ./css_syntax { Node }
import ./screen { Screen }

// `maybe` is for what a screen's size and density don't settle, such as a preference for dark
// colors.
pub type Truth = no | maybe | yes

pub fn both(a: Truth, b: Truth) -> Truth {
  if Int(a) < Int(b) { a } else { b }
}

fn either(a: Truth, b: Truth) -> Truth {
  if Int(a) > Int(b) { a } else { b }
}

table opposite(truth: Truth) -> Truth {
  :no    => :yes
  :maybe => :maybe
  :yes   => :no
}

pub type Feature = width | height | aspect_ratio | resolution

pub table Comparison | symbol: Str {
  below              | "<"
  at_most            | "<="
  equal              | "="
  at_least           | ">="
  above              | ">"
}

// A float that's kept as its bits, so that what holds it can be in a Set.
pub type Amount { bits: u64 }

pub fn Amount.new(value: F64) -> Amount { Amount { bits: value.bits() } }
pub fn Amount.value(self) -> F64 { F64.from_bits(@bits) }

// How far one answer to a question holds: throughout the browser, as for dark mode, in one page, as
// for a frame's width, or only for the element that asks.
pub type Scope = browser | page | element

pub fn narrowest(scopes: [Scope]) -> Scope { scopes.max_by(scope => Int(scope)) else :browser }

pub type Condition =
  | fixed(Truth)
  | question(Scope, Text)  // the screen doesn't answer it, but the same text gets the same answer
  | compare(Feature, Comparison, Amount)
  | all_of(List<Condition>)
  | any_of(List<Condition>)
  | none_of(List<Condition>)

pub const always: Condition = :fixed(:yes)
pub const unknown: Condition = :fixed(:maybe)

// One visitor's browser, by the questions that it answers with yes.
pub type Answers = List<Condition>

// Whether a condition holds for one visitor, for whom nothing is left open.
pub spec fn is_true(condition: Condition, screen: Screen, answers: Answers) -> Bool {
  match condition {
    :fixed(truth) => truth == :yes or (truth == :maybe and answers.has(condition))
    :question(_, _) => answers.has(condition)
    :compare(feature, comparison, amount) => match measure(feature, screen) {
      some(actual) => holds(actual, comparison, amount.value())
      none => answers.has(condition)
    }
    :all_of(parts) => every part in parts { is_true(part, screen, answers) }
    :any_of(parts) => any part in parts { is_true(part, screen, answers) }
    :none_of(parts) => every part in parts { not is_true(part, screen, answers) }
  }
}

spec fn allows(truth: Truth, fact: Bool) -> Bool { truth == :maybe or (truth == :yes) == fact }

pub fn Condition.on(self, screen: Screen) -> Truth {
  // A yes or a no is right for every visitor.
  claim every answers: Answers { allows(result, is_true(self, screen, answers)) }

  match self {
    :fixed(truth) => truth
    :question(_, _) => :maybe
    :compare(feature, comparison, amount) => {
      actual = measure(feature, screen) else return :maybe
      if holds(actual, comparison, amount.value()) { :yes } else { :no }
    }
    :all_of(parts) => all_on(parts, screen)
    :any_of(parts) => any_on(parts, screen)
    :none_of(parts) => opposite(any_on(parts, screen))
  }
}

fn all_on(conditions: [Condition], screen: Screen) -> Truth {
  claim every answers: Answers {
    allows(result, every each in conditions { is_true(each, screen, answers) })
  }

  claim if result != :no {
    every each in conditions { each.on(screen) != :no }
  }

  var truth = Truth.yes
  for condition in conditions { truth = both(truth, condition.on(screen)) }
  truth
}

fn any_on(conditions: [Condition], screen: Screen) -> Truth {
  claim every answers: Answers {
    allows(result, any each in conditions { is_true(each, screen, answers) })
  }

  claim if result != :yes {
    every each in conditions { each.on(screen) != :yes }
  }

  var truth = Truth.no
  for condition in conditions { truth = either(truth, condition.on(screen)) }
  truth
}

// Returns the condition without the parts that the screen settles.
pub fn Condition.left_open(self, screen: Screen) -> Condition {
  claim every answers: Answers {
    is_true(result, screen, answers) == is_true(self, screen, answers)
  }

  truth = @on(screen)
  if truth != :maybe { return :fixed(truth) }

  open: Condition = match self {
    :all_of(parts) => :all_of(open_parts(parts, screen))
    :any_of(parts) => :any_of(open_parts(parts, screen))
    :none_of(parts) => :none_of(open_parts(parts, screen))
    :fixed(_) | :question(_, _) | :compare(_, _, _) => self
  }

  if open is :all_of([only]) | :any_of([only]) { only } else { open }
}

fn open_parts(parts: [Condition], screen: Screen) -> List<Condition> {
  claim every answers: Answers {
    every part in parts {
      if part.on(screen) == :maybe {
        any open in result {
          is_true(open, screen, answers) == is_true(part, screen, answers)
        }
      }
    }
  }

  claim every answers: Answers {
    every open in result {
      any part in parts {
        is_true(open, screen, answers) == is_true(part, screen, answers)
      }
    }
  }

  parts.filter_map(part => if part.on(screen) == :maybe { part.left_open(screen) } else { none })
}

spec fn all_true(conditions: [Condition], screen: Screen, answers: Answers) -> Bool {
  every each in conditions { is_true(each, screen, answers) }
}

// Returns the conditions that all have to hold for this one to.
pub fn Condition.terms(self) -> List<Condition> {
  claim every screen: Screen {
    every answers: Answers {
      is_true(self, screen, answers) == all_true(result, screen, answers)
    }
  }

  :all_of(parts) = self else return if self == always { [] } else { [self] }
  var terms = List<Condition>()
  for done, part in parts {
    invariant every screen: Screen {
      every answers: Answers {
        all_true(parts[..done], screen, answers) == all_true(terms, screen, answers)
      }
    }

    terms.append(part.terms())
  }

  terms
}

// Returns what the screen leaves open of two conditions that both have to hold, with no term twice.
pub fn Condition.along_with(self, other: Condition, screen: Screen) -> Condition {
  open = Condition.all_of([self, other]).left_open(screen)
  if open is not :all_of(_) { return open }
  terms = Set.of(open.terms()).into_list()
  if terms is [only] { only } else { :all_of(terms) }
}

pub fn Condition.has_terms_of(self, other: Condition) -> Bool {
  // Then whoever meets this one meets the other.
  claim every screen: Screen {
    every answers: Answers {
      if result and is_true(self, screen, answers) { is_true(other, screen, answers) }
    }
  }

  own = @terms()
  other.terms().all(term => own.has(term))
}

// Takes the conditions of things of which the first that holds is used. Returns the positions of
// all but those that only hold when an earlier one does.
pub fn may_come_first(conditions: [Condition]) -> List<Size> {
  claim every at in 0..conditions.size {
    result.has(at) or any earlier in 0..at {
      conditions[earlier] == always or conditions[at].has_terms_of(conditions[earlier])
    }
  }

  var kept = List<Size>(), by_rare_term = Map<Condition, List<Size>>()
  for at, each in conditions {
    terms = each.terms()
    suspects = terms.flat_map(term => copy by_rare_term.get(term) else [])
    if suspects.any(earlier => earlier < at and each.has_terms_of(conditions[earlier])) { continue }
    kept.push(at)
    if each == always { break }

    // Nothing says that two unknown conditions are the same.
    if terms.has(unknown) { continue }
    rarest = terms.min_by(term => by_rare_term.get(term)?.size else 0) else continue
    by_rare_term.get_or_insert(rarest, []).push(at)
  }

  kept
}

pub fn Condition.scope(self) -> Scope {
  match self {
    :fixed(:maybe) => :element  // Nothing says that two of these ask the same thing.
    :fixed(_) | :compare(:resolution, _, _) => :browser
    :compare(_, _, _) => :page
    :question(scope, _) => scope
    :all_of(parts) | :any_of(parts) | :none_of(parts) => narrowest(parts.map(part => part.scope()))
  }
}

fn measure(feature: Feature, screen: Screen) -> F64? {
  match feature {
    :resolution => screen.pixel_ratio()
    :width => F64(try screen.viewport?.width)
    :height => F64(try screen.viewport?.height)
    :aspect_ratio => F64(try screen.viewport?.width) / F64(try screen.viewport?.height)
  }
}

fn holds(actual: F64, comparison: Comparison, value: F64) -> Bool {
  match comparison {
    :below => actual < value
    :at_most => actual <= value
    :equal => actual == value
    :at_least => actual >= value
    :above => actual > value
  }
}

// Reads a list of media queries. Whatever isn't understood may or may not hold.
pub fn read_media(nodes: [Node]) -> Condition {
  if css_syntax.trim(nodes).is_empty() { return always }
  :any_of(css_syntax.items(nodes).map(item => {
    query = css_syntax.without_spaces(item)
    if has_old_dialect(query) {
      :all_of([question_in(query), read_query(query)])
    } else {
      read_query(query)
    }
  }))
}

fn question_in(nodes: [Node]) -> Condition {
  text = nodes.map(node => css_syntax.spelling([node])).join(" ").lower_ascii()
  is_about_size =
    ["width", "height", "aspect-ratio", "orientation"].any(name => text.contains(name))
  :question(if is_about_size { :page } else { :browser }, text)
}

// It isn't the question that the same words would ask if they were written properly.
fn mistake_in(nodes: [Node]) -> Condition { question_in([Node.flaw] + nodes) }

// A medium, such as screen, can only come first, and only `and` can follow it.
fn read_query(nodes: [Node]) -> Condition {
  first = nodes.first() else return question_in(nodes)
  rest = if first.is_keyword("not") or first.is_keyword("only") { nodes[1..] } else { nodes }
  [:word(name), ..] = rest else return read_condition(nodes)
  medium = read_medium(name) else return mistake_in(nodes)
  if not is_joined_by(rest, "and") { return mistake_in(nodes) }

  whole = Condition.all_of([medium] + read_groups(rest))
  if first.is_keyword("not") { :none_of([whole]) } else { whole }
}

pub fn is_medium(node: Node) -> Bool { node is :word(name) and read_medium(name) is not none }

fn read_medium(name: Str) -> Condition? {
  match name.lower_ascii() {
    "all" | "screen" => always
    "and" | "layer" | "not" | "only" | "or" => none
    else => if name.has('.') or name.trim_prefix("-").get(0)?.is_digit() != false {
      none
    } else {
      :fixed(:no)
    }
  }
}

fn read_condition(nodes: [Node]) -> Condition {
  if nodes is [first, :call(_, _)] and first.is_keyword("not") {
    return :none_of(read_groups(nodes[1..]))
  }

  if nodes is not [:call(_, _), ..] { return question_in(nodes) }
  if is_joined_by(nodes, "and") { return :all_of(read_groups(nodes)) }
  if is_joined_by(nodes, "or") { :any_of(read_groups(nodes)) } else { question_in(nodes) }
}

// Whether all that follows the first node is groups in parentheses, with this word before each.
fn is_joined_by(nodes: [Node], word: Str) -> Bool {
  nodes[1..].chunks(2).all(pair => pair is [join, :call(_, _)] and join.is_keyword(word))
}

fn read_groups(nodes: [Node]) -> List<Condition> {
  nodes.filter_map(node => match node {
    :call("", inner) => read_group(inner)
    :call(_, _) => question_in([node])
    else => none
  })
}

fn read_group(inner: [Node]) -> Condition {
  nodes = css_syntax.without_spaces(inner)
  if nodes.any(each => each is :call("", _)) { return read_condition(nodes) }
  if has_split_sign(inner) { return mistake_in(nodes) }

  text = css_syntax.spelling(nodes).lower_ascii()
  match text.cut(':') {
    (name, some(value)) => read_plain_test(name, value) else question_in(nodes)
    (_, none) => read_range(text) else question_in(nodes)
  }
}

// As in `> =` or `+ 1px`.
fn has_split_sign(nodes: [Node]) -> Bool {
  for at in 0..nodes.size {
    if nodes[at..] is [:mark(_), :space, :mark('='), ..] | [:mark('+'), :space, ..] { return true }
  }

  false
}

// Reads a test such as (min-width: 300px).
fn read_plain_test(name: Str, value: Str) -> Condition? {
  if name == "orientation" and value == "portrait" {
    return :compare(:aspect_ratio, :at_most, Amount(1.0))
  }

  if name == "orientation" and value == "landscape" {
    return :compare(:aspect_ratio, :above, Amount(1.0))
  }

  standard = if name.ends_with("device-pixel-ratio") {
    name.trim_prefix("-webkit-").trim_prefix("-o-").replace("-moz-", "")
  } else {
    Text(name)
  }

  if standard.strip_prefix("min-") is some(feature) { return read_test(feature, :at_least, value) }
  if standard.strip_prefix("max-") is some(feature) { return read_test(feature, :at_most, value) }
  read_test(standard, :equal, value)
}

// Of the old ways to ask for the pixel ratio, all browsers know only -webkit- with a plain number.
fn has_old_dialect(nodes: [Node]) -> Bool {
  nodes.any(node => match node {
    :word(word) => word.lower_ascii().ends_with("device-pixel-ratio")
      and (not word.lower_ascii().starts_with("-webkit-") or nodes.has(:mark('/')))
    :call(_, inner) => has_old_dialect(inner)
    else => false
  })
}

const comparison_signs = ascii_set("<=>")

// Reads a test such as (width>=300px) or (1x<resolution<=2x).
fn read_range(text: Str) -> Condition? {
  (left, comparison, rest) = try cut_at_comparison(text)
  (middle, second, right) = cut_at_comparison(rest) else {
    return read_test(left, comparison, rest) else read_test(rest, mirrored(comparison), left)
  }

  points_one_way = comparison != :equal and comparison.symbol[0] == second.symbol[0]
  if not points_one_way { return none }
  :all_of([try read_test(middle, mirrored(comparison), left), try read_test(middle, second, right)])
}

fn cut_at_comparison(text: Str) -> (Str, Comparison, Str)? {
  start = try text.find_in(comparison_signs)
  end = text.skip(start, comparison_signs)
  comparison = try Comparison.all.first_where(each => each.symbol == text[start..end])
  (text[..start], comparison, text[end..])
}

table mirrored(comparison: Comparison) -> Comparison {
  :below    => :above
  :at_most  => :at_least
  :equal    => :equal
  :at_least => :at_most
  :above    => :below
}

fn read_test(feature: Str, comparison: Comparison, value: Str) -> Condition? {
  match feature {
    "width" => :compare(:width, comparison, Amount(try read_pixels(value)))
    "height" => :compare(:height, comparison, Amount(try read_pixels(value)))
    "aspect-ratio" => :compare(:aspect_ratio, comparison, Amount(try read_ratio(value)))
    "device-pixel-ratio" => :compare(:resolution, comparison, Amount(try read_ratio(value)))
    "resolution" => :compare(:resolution, comparison, Amount(try read_resolution(value)))
    else => none
  }
}

// Reads a number that has this unit and isn't negative.
pub fn read_amount(text: Str, unit: Str) -> F64? {
  lower = text.lower_ascii()
  digits = try lower.strip_suffix(unit)
  number = try digits.to_float()
  if 0.0 <= number < F64.infinity() and not digits.ends_with(".") { number } else { none }
}

pub fn read_pixels(text: Str) -> F64? {
  if text == "0" { return 0.0 }
  if (read_amount(text, "rem") else read_amount(text, "em")) is some(ems) { return ems * 16.0 }
  read_amount(text, "px")
}

pub fn read_resolution(text: Str) -> F64? {
  if read_amount(text, "dpi") is some(dots) { return dots / 96.0 }
  if read_amount(text, "dpcm") is some(dots) { return dots * 2.54 / 96.0 }
  read_amount(text, "dppx") else read_amount(text, "x")
}

fn read_ratio(text: Str) -> F64? {
  (over, under) = text.cut('/')
  divisor = try read_amount(under else "1", "")
  if divisor == 0.0 { none } else { (try read_amount(over, "")) / divisor }
}
