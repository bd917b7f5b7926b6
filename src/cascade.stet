// Decides what a page's styles load on one screen, where some declarations replace others.
import ./address { Target }
import ./banner { Banner, SheetId }
import ./condition { Condition, Truth }
import ./offer { Offer }
import ./rollback
import ./screen { Screen }
import ./selector { Selector }
import ./stylesheet { Declaration, Rule }
import ./tree { Tree }

// A declaration that applies on the screen, or may. The condition includes those of its imports.
pub data Contender { declaration: read Declaration, condition: Condition, is_layered: Bool }

// What a rule takes from the imports that lead to it.
data Route { condition: Condition = condition.always, is_layered: Bool = false }

// The declarations of which just one is used, strongest first, by their places among the
// contenders.
pub type Contest = List<Size>

// Two accounts of the offers for each stylesheet, picture and font. Each covers all that may load.
pub data Loaded {
  by_element: List<List<Offer>>,
  by_selector: List<List<Offer>>,  // as if no selector were matched
}

pub type Account = by_element | by_selector

pub fn Loaded.get(self, account: Account) -> [List<Offer>] {
  if account == :by_element { @by_element } else { @by_selector }
}

// Without a tree, a declaration only competes with those that have the same selector.
pub fn loaded_by(
  banner: Banner,
  styles: [Rule],
  tree: read Tree?,
  is_fully_checked: Bool,
  screen: Screen,
) -> Loaded {
  Applied { sheets, contenders, may_roll_back } = follow_imports(banner, styles, screen)
  matches = if tree is some(known) and not may_roll_back {
    matches_in(known, contenders)
  } else {
    Map()
  }

  is_matched = contenders.map(each => is_matched_in(matches, each.declaration, is_fully_checked))

  // Selectors that are always listed together have the same winner, and so do elements that match
  // the same ones.
  var on_elements = Set<Contest>(), under_selectors = Set<Contest>(), entries = List<Entry>()
  rollbacks = rollback.find_in(contenders, tree)
  for _, rivals in by_subject(contenders) {
    winners = possible_winners(rivals.map(rival => rival.0), contenders)
    if may_roll_back {
      under_selectors.extend(rollbacks.contests_for(rivals, winners, none))
      on_elements.extend(rollbacks.contests_for(rivals, winners, tree))
      continue
    }

    under_selectors.add(winners)
    on_elements.add(winners.filter(at => not is_matched[at]))
    if rivals.first_where(rival => is_matched[rival.0]) is some((first, position)) {
      declaration = contenders[first].declaration
      entries.push(Entry {
        selector: declaration.selectors[position],
        property: declaration.property,
        rivals: possible_winners(
          rivals.map(rival => rival.0).filter(at => is_matched[at]),
          contenders,
        ),
        winners: Set.of(winners),
      })
    }
  }

  for _, rivals in entries.group_by(entry => (Text(entry.property), entry.selector.part)) {
    on_elements.extend(contests_on_elements(rivals, matches, contenders))
  }

  fetched: List<List<Offer>> = sheets.map(sheet => [Offer.only(sheet)])
  Loaded {
    by_element: fetched + offers_of(on_elements, contenders, screen),
    by_selector: fetched + offers_of(under_selectors, contenders, screen),
  }
}

fn offers_of(contests: Set<Contest>, contenders: [Contender], screen: Screen) -> List<List<Offer>> {
  contests.keys().flat_map(contest => layers_of(contest.map(at => contenders[at]), screen))
}

// Lists each subject's contenders, and its position among each one's subjects.
fn by_subject(contenders: [Contender]) -> Map<Text, List<(Size, Size)>> {
  var rivals = Map<Text, List<(Size, Size)>>()
  for at, contender in contenders {
    for position, subject in contender.declaration.subjects {
      rivals.get_or_insert(subject, []).push((at, position))
    }
  }

  rivals
}

// The elements that each selector matches, or none if that's uncertain.
type Matches = Map<Selector, List<Size>?>

fn matches_in(tree: Tree, contenders: [Contender]) -> Matches {
  var matches: Matches = Map()
  for contender in contenders {
    for each in contender.declaration.selectors {
      if not matches.has(each) { matches[each] = tree.matching(each) }
    }
  }

  matches
}

// Whether a rule is charged just where it wins. A script may add an element for one that has none.
fn is_matched_in(matches: Matches, declaration: Declaration, is_fully_checked: Bool) -> Bool {
  var has_element = false
  for each in declaration.selectors {
    some(some(elements)) = matches.get(each) else return false
    if not elements.is_empty() { has_element = true }
  }

  has_element or (is_fully_checked and not declaration.selectors.is_empty())
}

// What one selector may set a property to, on each element that it matches. A rival that isn't
// among its winners is replaced by a rule that isn't matched, but it still beats other selectors.
data Entry { selector: read Selector, property: Str, rivals: Contest, winners: Set<Size> }

// Takes the entries for one property.
fn contests_on_elements(
  entries: [Entry],
  matches: Matches,
  contenders: [Contender],
) -> List<Contest> {
  var on_element = Map<Size, List<Size>>()
  for at, entry in entries {
    for element in matches[entry.selector] else panic("an entry's selector was matched") {
      on_element.get_or_insert(element, []).push(at)
    }
  }

  ranks = entries.map(
    entry => entry.rivals.map(rival => (contenders[rival].weakness(entry.selector), rival))
  )
  Set.of(on_element.values()).map(matching => {
    ranked = matching.flat_map(at => ranks[at]).sorted()
    without_losers(Set.of(ranked.map(each => each.1)).keys(), contenders)
      .filter(rival => matching.any(at => entries[at].winners.has(rival)))
  })
}

// The least wins: an important declaration, then a style attribute's, then the most specific.
fn Contender.weakness(self, selector: Selector) -> (Bool, Bool, Int, (Int, Int, Int)) {
  (ids, classes, names) = selector.specificity()
  (
    not @declaration.is_important,
    not selector.is_style_attribute,
    @rank(),
    (-ids, -classes, -names),
  )
}

// Drops the declarations that only apply when a stronger one does.
fn without_losers(ranked: [Size], contenders: [Contender]) -> Contest {
  if ranked.size <= 1 { return ranked }
  condition.may_come_first(ranked.map(at => contenders[at].condition)).map(place => ranked[place])
}

// The sheets that are fetched, and the declarations that may apply, latest first.
data Applied { sheets: List<Target>, contenders: List<Contender>, may_roll_back: Bool }

fn follow_imports(banner: Banner, styles: [Rule], screen: Screen) -> Applied {
  var sheets = List<Target>(), contenders = List<Contender>(), may_roll_back = false
  var opened = Map<(SheetId, Bool), List<Condition>>()

  // Rules come off this stack last first, which is their order of strength.
  var waiting = List<(read Rule, Route)>()
  for rule in styles { waiting.push((rule, Route {})) }
  while waiting.pop() is some((rule, outer)) {
    match rule {
      :imports(sheet) => {
        sheets.push(sheet.target)
        id = banner.sheet_for(sheet) else continue
        is_layered = outer.is_layered or sheet.is_layered
        edit stronger = opened.get_or_insert((id, is_layered), [])
        when = outer.condition.along_with(sheet.condition, screen)
        route = Route { condition: new_condition(when, id, stronger) else continue, is_layered }
        stronger.push(route.condition)
        for inner in banner.sheets[id] { waiting.push((inner, route)) }
      }
      :declares(declaration) => {
        when = outer.condition.along_with(declaration.condition, screen)
        is_layered = outer.is_layered or declaration.is_layered
        if when != :fixed(:no) and declaration.competes() {
          contenders.push(Contender { declaration, condition: when, is_layered })
        }
      }
      :rolls_back => may_roll_back = true
      :uses(_) => {}
    }
  }

  Applied { sheets, contenders, may_roll_back }
}

// Imports can multiply the ways to a sheet, and the terms of each. Past this many of either, one
// question stands for all the rest.
const most_told_apart = 8

// Returns none if the sheet has been opened in a stronger place, wherever it would apply here.
fn new_condition(when: Condition, id: SheetId, stronger: [Condition]) -> Condition? {
  if when == :fixed(:no) {
    return if stronger.is_empty() { when } else { none }
  }

  if stronger.any(other => when.has_terms_of(other)) { return none }
  if stronger.size < most_told_apart and when.terms().size <= most_told_apart { return when }

  // An unknown term is kept, since it may be a layer's, in which the order isn't worked out.
  question = Condition.question(:element, "{id} applies")
  rest = if when.terms().has(condition.unknown) {
    :all_of([condition.unknown, question])
  } else {
    question
  }

  if stronger.has(rest) { none } else { rest }
}

// Takes the declarations for one selector and property, latest first.
fn possible_winners(rivals: [Size], contenders: [Contender]) -> Contest {
  without_losers(rivals.sorted_by(rival => contenders[rival].rank()), contenders)
}

pub fn Contender.rank(self) -> Int { rank(@declaration.is_important, @is_layered) }

table rank(is_important: Bool, is_layered: Bool) -> Int {
  true  | true  => 0
  true  | false => 1
  false | _     => 2
}

// Only one declaration wins, so their first layers are alternatives, and so are their second.
fn layers_of(winners: [Contender], screen: Screen) -> List<List<Offer>> {
  count = winners.map(winner => winner.declaration.layers.size).max() else 0
  List.filled_by(count, at => winners.flat_map(winner => winner.offers_for(at, screen)))
}

fn Contender.offers_for(self, layer: Int, screen: Screen) -> List<Offer> {
  own = @declaration.layers.get(layer) else return []
  var offers = List<Offer>()
  for each in own {
    offers.push(Offer { ..each, condition: :all_of([@condition, each.condition]) })
    if each.condition.on(screen) == :yes { break }
  }

  offers
}
