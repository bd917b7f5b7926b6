// Works out what a value with var() in it may come to on an element.
import ./condition { Condition }
import ./css_syntax { Node, has_keyword }
import ./css_value
import ./screen { Screen }
import ./selector { Part }
import ./tree { Tree }

// An element, or its ::before or ::after.
pub data Place { element: Size, part: Part = :element }

pub const root = Place { element: 0 }

// Of a list of these, the first whose condition holds is taken. With no nodes, the value is
// invalid.
pub data Outcome { condition: Condition = condition.always, nodes: List<Node>? }

// What a variable may be set to at each place, strongest first.
pub type Settings = Map<Place, List<(Condition, [Node])>>

pub type Values {
  settings: Map<Text, Settings>,
  unsure: Set<Text>,  // variables that may have other settings than those
  tree: read Tree?,
  pub readonly screen: Screen,
  known: Map<(Text, Place), List<Outcome>?> = Map(),
}

pub fn Values.new(
  take settings: Map<Text, Settings>,
  take unsure: Set<Text>,
  tree: read Tree?,
  screen: Screen,
) -> Values {
  Values { settings, unsure, tree, screen }
}

// Variables can double a value's length or its outcomes at each step. Past these, it isn't told.
const most_steps = 64
const most_outcomes = 64
const most_bytes = 10_000

// Returns each variable's origin, which is the place that its value is inherited from, or none if
// that can't be told. Without a place, it has to be the same for every element.
pub fn Values.origins_of(self, names: [Text], place: Place?) -> List<Place>? {
  var origins = List<Place>()
  for name in names { origins.push(try @origin_of(name, place)) }
  origins
}

fn Values.origin_of(self, name: Str, place: Place?) -> Place? {
  if @unsure.has(name) { return none }
  settings = @settings.get(name) else return root
  if settings.size == 1 and settings.has(root) { return root }

  var origin = try place
  while not settings.has(origin) and @parent_of(origin) is some(parent) { origin = parent }
  origin
}

fn Values.parent_of(self, place: Place) -> Place? {
  if place.part != :element { return Place { element: place.element } }
  tree = try @tree
  Place { element: try tree.elements[place.element].parent }
}

// Returns none if it can't be told.
pub fn Values.fill_in(edit self, value: [Node], place: Place?, steps: Int = 0) -> List<Outcome>? {
  var outcomes: List<Outcome> = [Outcome { nodes: some([]) }]
  for node in value {
    endings = try @fill_in_node(node, place, steps)
    outcomes =
      try within_limits(outcomes.flat_map(start => endings.map(end => @joined(start, end))))
  }

  outcomes
}

fn Values.joined(self, start: Outcome, end: Outcome) -> Outcome {
  Outcome {
    condition: start.condition.along_with(end.condition, @screen),
    nodes: if (start.nodes, end.nodes) is (some(first), some(last)) { first + last } else { none },
  }
}

fn within_limits(outcomes: [Outcome]) -> List<Outcome>? {
  kept = condition.may_come_first(outcomes.map(each => each.condition)).map(at => outcomes[at])
  is_long =
    kept.any(each => each.nodes is some(nodes) and css_syntax.spelling(nodes).size > most_bytes)
  if is_long or kept.size > most_outcomes { none } else { kept }
}

fn Values.fill_in_node(edit self, node: Node, place: Place?, steps: Int) -> List<Outcome>? {
  match node {
    :call("var", arguments) => @fill_in_var(arguments, place, steps)
    :call(name, _) if css_value.is_filled_in(name) => none
    :call(name, arguments) => (try @fill_in(arguments, place, steps + 1)).map(each => {
      Outcome { ..each, nodes: each.nodes.map(inner => List.filled(1, Node.call(name, inner))) }
    })
    // It may be long, and all that matters is that it makes no request.
    :url(address) if address.starts_with("data:") => [Outcome { nodes: some([:url("data:")]) }]
    else => [Outcome { nodes: some([node]) }]
  }
}

fn Values.fill_in_var(edit self, arguments: [Node], place: Place?, steps: Int) -> List<Outcome>? {
  [:word(name)] = css_syntax.items(arguments)[0] else return none
  values = try @value_of(css_value.longhand(name), place, steps + 1)
  comma = arguments.find(:mark(',')) else return values

  // Even a fallback that isn't taken may close a cycle.
  fallbacks = try @fill_in(css_syntax.trim(arguments[comma + 1..]), place, steps + 1)
  within_limits(values.flat_map(value => {
    if value.nodes is none { @only_if(value.condition, fallbacks) } else { [copy value] }
  }))
}

fn Values.only_if(self, when: Condition, outcomes: [Outcome]) -> List<Outcome> {
  outcomes.map(each => Outcome { ..each, condition: when.along_with(each.condition, @screen) })
}

fn Values.value_of(edit self, name: Str, place: Place?, steps: Int) -> List<Outcome>? {
  origin = try @origin_of(name, place)
  if @known.get((name, origin)) is some(outcomes) { return outcomes }
  if steps > most_steps { return none }

  @known[(name, origin)] = none  // A cycle finds this.
  var outcomes = List<Outcome>()
  for (when, value) in copy @settings.get(name)?.get(origin) else [] {
    outcomes.append(@only_if(when, try @value_set_to(value, name, origin, steps)))
  }

  if not outcomes.any(each => each.condition == condition.always) {
    outcomes.append(try @inherited(name, origin, steps))
  }

  kept = within_limits(outcomes)
  @known[(name, origin)] = kept
  kept
}

fn Values.value_set_to(
  edit self,
  value: [Node],
  name: Str,
  origin: Place,
  steps: Int,
) -> List<Outcome>? {
  if value is [only] and only.is_keyword("initial") { return [Outcome { nodes: none }] }
  if value is [only] and inheriting.any(keyword => only.is_keyword(keyword)) {
    return @inherited(name, origin, steps)
  }

  // In a fallback, such a keyword may or may not be for the variable itself.
  if inheriting.any(keyword => has_keyword(value, keyword)) or has_keyword(value, "initial") {
    return none
  }

  if css_value.rolls_back(value) { none } else { @fill_in(value, origin, steps) }
}

const inheriting: List<Str> = ["inherit", "revert", "unset"]

fn Values.inherited(edit self, name: Str, origin: Place, steps: Int) -> List<Outcome>? {
  parent = @parent_of(origin) else return [Outcome { nodes: none }]
  @value_of(name, parent, steps + 1)
}
