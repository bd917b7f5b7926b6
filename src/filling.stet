// Puts variables' values in the declarations that use them, so that a picture competes where it's
// used. Where that can't be done, it's charged where it's set.
import ./address { Target }
import ./cascade { Contender, Contest }
import ./condition { Condition }
import ./css_offers
import ./css_syntax
import ./css_value
import ./declaration { Declaration, Formula }
import ./matching { Matches }
import ./offer { Offer }
import ./screen { Screen }
import ./selector { Selector }
import ./substitution { Place, Settings, Values }
import ./tree { Tree }
import ./variable_sharing { Sharing }
import ./variables { Flow }

// One value that a declaration may come to, and when it does if the declaration applies.
pub data Variant { condition: Condition, layers: List<List<Offer>> }

pub type Filling =
  | as_written
  | by_element                           // it stands for other variants on different elements
  | variant(declared_at: Size, Variant)  // with its declaration's position among the contenders

pub type Filled {
  pub readonly contenders: List<Contender> = [],
  listed_count: Size = 0,
  on_element: Map<(Size, Place), Contest> = Map(),
}

// Leaves out the variants that are only reached through `contest_on`.
pub fn Filled.listed(self) -> [Contender] { @contenders[..@listed_count] }

pub fn fill_in(
  contenders: [Contender],
  registered: Set<Text>,
  matches: Matches,
  sharing: Sharing,
  screen: Screen,
) -> Filled {
  from contenders

  var values = values_in(contenders, registered, matches, sharing, screen), filled = Filled {}
  var waiting = List<(Size, Size, Groups)>()
  targets = Set.of(contenders.flat_map(each => {
    if each.declaration.variable is none { [] } else { each.declaration.targets() }
  }))

  for declared_at, contender in contenders {
    if not contender.declaration.competes() { continue }
    told = if sharing.is_open { none } else { groups_for(contender, matches, targets, edit values) }
    match take told {
      none => filled.contenders.push(contender)
      some(groups) if groups.size == 1 =>
        filled.contenders.append(contenders_for(contender, declared_at, groups.key_at(0), screen))
      some(groups) => {
        // It mustn't replace anything by itself, since some of its variants may not.
        waiting.push((filled.contenders.size, declared_at, groups))
        when = contender.condition.along_with(condition.unknown, screen)
        filled.contenders.push(Contender { ..contender, condition: when, filling: :by_element })
      }
    }
  }

  filled.listed_count = filled.contenders.size
  for (at, declared_at, groups) in waiting {
    for variants, places in groups {
      first = filled.contenders.size
      filled.contenders.append(
        contenders_for(contenders[declared_at], declared_at, variants, screen)
      )
      contest = List.filled_by(filled.contenders.size - first, offset => Size(first + offset))
      for place in places { filled.on_element[(at, place)] = contest }
    }
  }

  filled
}

// Returns a contest with each declaration's variants for this place.
pub fn Filled.contest_on(self, contest: Contest, place: Place) -> Contest {
  contest.flat_map(at => {
    if @contenders[at].filling is :by_element { @on_element[(at, place)] } else { [at] }
  })
}

fn contenders_for(
  user: Contender,
  declared_at: Size,
  variants: [Variant],
  screen: Screen,
) -> List<Contender> {
  from user

  variants.map(variant => Contender {
    ..user,
    condition: filled_in_when(user, screen).along_with(variant.condition, screen),
    filling: :variant(declared_at, variant),
  })
}

// Its condition, without any doubt about a value that has var() in it.
fn filled_in_when(contender: Contender, screen: Screen) -> Condition {
  own = contender.declaration.formula?.condition else return contender.condition
  contender.route.along_with(own, screen)
}

fn values_in(
  contenders: [Contender],
  registered: Set<Text>,
  matches: Matches,
  sharing: Sharing,
  screen: Screen,
) -> Values {
  from contenders, matches

  var unsure = sharing.unsure.union(registered)
  var rivals = Map<(Text, Place), List<(cascade.Weakness, Size)>>()
  for at, contender in contenders {
    variable = contender.declaration.variable else continue
    selectors = contender.declaration.selectors()
    is_matched = matches.is_matched(contender.declaration)
    if not is_matched and (selectors.is_empty() or not selectors.all(each => each.is_for_root())) {
      unsure.add(variable.name)
      continue
    }

    for each in selectors {
      for place in if is_matched { places_of(each, matches) } else { [substitution.root] } {
        rivals.get_or_insert((variable.name, place), []).push((contender.weakness(each), at))
      }
    }
  }

  var settings = Map<Text, Settings>()
  for (name, place), ranks in rivals {
    ranked = Set.of(ranks.sorted().map(rank => rank.1)).keys()
    conditions = ranked.map(at => filled_in_when(contenders[at], screen))
    edit setting = settings.get_or_insert(name, Map()).get_or_insert(place, [])
    for position in condition.may_come_first(conditions) {
      at = ranked[position]
      variable = contenders[at].declaration.variable else panic("it sets a variable")
      setting.push(
        (named(conditions[position], "{name} is set by {at} on {place}"), variable.value[..])
      )
    }
  }

  Values(settings, unsure, matches.tree, screen)
}

// Whatever is unknown about a setting, such as its layer's order, is the same for all its users.
fn named(when: Condition, name: Str) -> Condition {
  if when.scope() != :element { return when }
  :all_of(when.terms().filter(term => term.scope() != :element) + [:question(:page, name)])
}

fn places_of(selector: Selector, matches: Matches) -> List<Place> {
  matches.elements_of(selector).map(element => Place { element, part: selector.part })
}

// The places that a declaration is for, by the variants that it has there.
type Groups = Map<List<Variant>, List<Place>>

// Returns none unless it's a use of variables whose values can be told. `targets` are the pictures
// that were found in variables.
fn groups_for(
  user: Contender,
  matches: Matches,
  targets: Set<Target>,
  edit values: Values,
) -> Groups? {
  formula = try user.declaration.formula
  if user.declaration.variable is not none or formula.condition is none { return none }

  places = if matches.is_matched(user.declaration) {
    user.declaration.selectors().flat_map(each => places_of(each, matches))
  } else {
    []
  }

  // A copy that a <use> shows inherits from other elements than the original does.
  if places.is_empty() or places.any(place => matches.may_be_copied(place.element)) {
    return Map.of_pairs([(try variants_on(none, user, formula, targets, edit values), places)])
  }

  names = formula.names()
  var by_origins = Map<List<Place>, List<Place>>(), groups = Groups()
  for place in places {
    by_origins.get_or_insert(try values.origins_of(names, place), []).push(place)
  }

  for _, alike in by_origins {
    variants = try variants_on(alike[0], user, formula, targets, edit values)
    groups.get_or_insert(variants, []).extend(alike)
  }

  groups
}

// Returns none if the value can't be told, or has an address that wasn't found, as when it's meant
// for another folder.
fn variants_on(
  place: Place?,
  user: Contender,
  formula: Formula,
  targets: Set<Target>,
  edit values: Values,
) -> List<Variant>? {
  outcomes = try values.fill_in(formula.value, place)
  (own, applies) = (user.declaration.targets(), filled_in_when(user, values.screen))
  conditions = outcomes.map(each => applies.along_with(each.condition, values.screen))
  var variants = List<Variant>()
  for at in condition.may_come_first(conditions) {
    // A script may yet set the variable that's missing, and so show the value's other pictures.
    if outcomes[at].nodes is none and (formula.names().size > 1 or not own.is_empty()) {
      return none
    }

    value = css_syntax.without_spaces(outcomes[at].nodes else continue)
    layers = css_offers.read_pictures(
      user.declaration.property,
      value,
      written => formula.base.resolve(written),
    )
    found = layers.flat_map(offer.all_targets)
    if not found.all(target => targets.has(target) or own.has(target)) { return none }
    if not layers.is_empty() or css_value.is_none(value) {
      variants.push(Variant { condition: outcomes[at].condition, layers })
    }
  }

  variants
}

// Drops the contests for variables whose pictures are only charged where they're used. `everywhere`
// has the declarations that set or use a variable on any screen.
pub fn Filled.charged(
  self,
  contests: List<Contest>,
  everywhere: [read Declaration],
  flow: Flow,
  matches: Matches,
  sharing: Sharing,
) -> List<Contest> {
  if sharing.is_open or everywhere.is_empty() { return contests }

  var unfilled = sharing.kept.keys()
  for at in Set.of(contests.flat_map(contest => contest)) {
    Contender { declaration, filling, .. } = @contenders[at]
    if filling is :as_written and declaration.variable is none {
      unfilled.extend(declaration.names_used())
    }
  }

  needed = flow.upstream_of(unfilled)
  in_use = if matches.is_fully_checked { Set() } else { in_use_at(everywhere, flow, matches.tree) }

  contests.filter(contest => contest.any(at => {
    declaration = @contenders[at].declaration
    variable = declaration.variable else return true
    if needed.has(variable.name) { return true }

    // What wasn't checked may use a value that no rule does.
    not matches.is_fully_checked
      and not elements_for(declaration, matches.tree)
        .any(element => in_use.has((variable.name, element)))
  }))
}

// Returns each variable with the elements at which a value for it has a user, on some screen.
fn in_use_at(everywhere: [read Declaration], flow: Flow, tree: read Tree?) -> Set<(Text, Size)> {
  var users = Map<Text, Set<Size>>(), found = Set<(Text, Size)>()
  for each in everywhere {
    (none, some(formula)) = (each.variable, each.formula) else continue
    elements = [Size(0)] + elements_for(each, tree)
    for name in formula.names() { users.get_or_insert(name, Set()).extend(elements) }
  }

  for used, elements in users {
    for name in flow.upstream_of([used]) {
      for element in elements {
        var next: Size? = element
        while next is some(at) and found.add((name, at)) { next = tree?.elements[at].parent }
      }
    }
  }

  found
}

// Returns those that it's known to be for.
fn elements_for(declaration: Declaration, tree: read Tree?) -> List<Size> {
  declaration.selectors().flat_map(each => {
    if each.is_for_root() { [Size(0)] } else { tree?.matching(each) else [] }
  })
}
