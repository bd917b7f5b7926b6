// Decides what a page's styles load on one screen, where some declarations replace others.
import ./address { Target }
import ./banner { Banner, SheetId }
import ./condition { Condition, Truth }
import ./offer { Offer }
import ./rollback
import ./screen { Screen }
import ./selector { Selector }
import ./stylesheet { Declaration, Rule }
import ./tree { Tree }

// A declaration that applies on the screen, or may. The condition includes those of its imports.
pub data Contender { declaration: read Declaration, condition: Condition, is_layered: Bool }

// What a rule takes from the imports that lead to it.
data Route { condition: Condition = condition.always, is_layered: Bool = false }

// The declarations of which just one is used, strongest first, by their places among the
// contenders.
pub type Contest = List<Size>

// Two accounts of the offers for each stylesheet, picture and font. Each covers all that may load.
pub data Loaded {
  by_element: List<List<Offer>>,
  by_selector: List<List<Offer>>,  // as if no selector were matched
}

pub type Account = by_element | by_selector

pub fn Loaded.get(self, account: Account) -> [List<Offer>] {
  if account == :by_element { @by_element } else { @by_selector }
}

// Without a tree, a declaration only competes with those that have the same selector.
pub fn loaded_by(
  banner: Banner,
  styles: [Rule],
  tree: read Tree?,
  is_fully_checked: Bool,
  screen: Screen,
) -> Loaded {
  Applied { sheets, contenders, may_roll_back } = follow_imports(banner, styles, screen)
  matches = if tree is some(known) and not may_roll_back {
    matches_in(known, contenders)
  } else {
    Map()
  }

  is_matched = contenders.map(each => is_matched_in(matches, each.declaration, is_fully_checked))

  // Selectors that are always listed together have the same winner, and so do elements that match
  // the same ones.
  var on_elements = Set<Contest>(), under_selectors = Set<Contest>(), entries = List<Entry>()
  rollbacks = rollback.find_in(contenders, tree)
  for _, rivals in by_subject(contenders) {
    winners = possible_winners(rivals.map(rival => rival.0), contenders)
    if may_roll_back {
      under_selectors.extend(rollbacks.contests_for(rivals, winners, none))
      on_elements.extend(rollbacks.contests_for(rivals, winners, tree))
      continue
    }

    under_selectors.add(winners)
    on_elements.add(winners.filter(at => not is_matched[at]))
    if rivals.first_where(rival => is_matched[rival.0]) is some((first, position)) {
      declaration = contenders[first].declaration
      entries.push(Entry {
        selector: declaration.selectors[position],
        property: declaration.property,
        rivals: possible_winners(
          rivals.map(rival => rival.0).filter(at => is_matched[at]),
          contenders,
        ),
        winners: Set.of(winners),
      })
    }
  }

  for _, rivals in entries.group_by(entry => (Text(entry.property), entry.selector.part)) {
    on_elements.extend(contests_on_elements(rivals, matches, contenders))
  }

  fetched: List<List<Offer>> = sheets.map(sheet => [Offer.only(sheet)])
  Loaded {
    by_element: fetched + offers_of(on_elements, contenders, screen),
    by_selector: fetched + offers_of(under_selectors, contenders, screen),
  }
}

fn offers_of(contests: Set<Contest>, contenders: [Contender], screen: Screen) -> List<List<Offer>> {
  contests.keys().flat_map(contest => layers_of(contest.map(at => contenders[at]), screen))
}

// Lists each subject's contenders, and its position among each one's subjects.
fn by_subject(contenders: [Contender]) -> Map<Text, List<(Size, Size)>> {
  var rivals = Map<Text, List<(Size, Size)>>()
  for at, contender in contenders {
    for position, subject in contender.declaration.subjects {
      rivals.get_or_insert(subject, []).push((at, position))
    }
  }

  rivals
}

// The elements that each selector matches, or none if that's uncertain.
type Matches = Map<Selector, List<Size>?>

fn matches_in(tree: Tree, contenders: [Contender]) -> Matches {
  var matches: Matches = Map()
  for contender in contenders {
    for each in contender.declaration.selectors {
      if not matches.has(each) { matches[each] = tree.matching(each) }
    }
  }

  matches
}

// Whether a rule is charged just where it wins. A script may add an element for one that has none.
fn is_matched_in(matches: Matches, declaration: Declaration, is_fully_checked: Bool) -> Bool {
  var has_element = false
  for each in declaration.selectors {
    some(some(elements)) = matches.get(each) else return false
    if not elements.is_empty() { has_element = true }
  }

  has_element or (is_fully_checked and not declaration.selectors.is_empty())
}

// What one selector may set a property to, on each element that it matches. A rival that isn't
// among its winners is replaced by a rule that isn't matched, but it still beats other selectors.
data Entry { selector: read Selector, property: Str, rivals: Contest, winners: Set<Size> }

// Takes the entries for one property.
fn contests_on_elements(
  entries: [Entry],
  matches: Matches,
  contenders: [Contender],
) -> List<Contest> {
  var on_element = Map<Size, List<Size>>()
  for at, entry in entries {
    for element in matches[entry.selector] else panic("an entry's selector was matched") {
      on_element.get_or_insert(element, []).push(at)
    }
  }

  ranks = entries.map(
    entry => entry.rivals.map(rival => (contenders[rival].weakness(entry.selector), rival))
  )
  Set.of(on_element.values()).map(matching => {
    ranked = matching.flat_map(at => ranks[at]).sorted()
    without_losers(Set.of(ranked.map(each => each.1)).keys(), contenders)
      .filter(rival => matching.any(at => entries[at].winners.has(rival)))
  })
}

// The least wins: an important declaration, then a style attribute's, then the most specific.
fn Contender.weakness(self, selector: Selector) -> (Bool, Bool, Int, (Int, Int, Int)) {
  (ids, classes, names) = selector.specificity()
  (
    not @declaration.is_important,
    not selector.is_style_attribute,
    @rank(),
    (-ids, -classes, -names),
  )
}

// Drops the declarations that only apply when a stronger one does.
fn without_losers(ranked: [Size], contenders: [Contender]) -> Contest {
  var kept: Contest = [], conditions = Set<Condition>()
  for at in ranked {
    when = contenders[at].condition
    if when.scope() == :element or conditions.add(when) { kept.push(at) }
    if when == condition.always { break }
  }

  kept
}

// The sheets that are fetched, and the declarations that may apply, latest first.
data Applied { sheets: List<Target>, contenders: List<Contender>, may_roll_back: Bool }

fn follow_imports(banner: Banner, styles: [Rule], screen: Screen) -> Applied {
  var sheets = List<Target>(), found = List<(read Declaration, Route)>()
  var opened = Map<SheetId, Set<(Truth, Bool)>>()
  var has_lost_condition = false
  var may_roll_back = false

  // Rules come off this stack last first, which is their order of strength. So a sheet that's
  // imported again has no new declarations, though it may have a new condition for them.
  var waiting = List<(read Rule, Route)>()
  for rule in styles { waiting.push((rule, Route {})) }
  while waiting.pop() is some((rule, outer)) {
    match rule {
      :imports(sheet) => {
        sheets.push(sheet.target)
        id = banner.sheet_for(sheet) else continue
        route = Route {
          condition: nested(outer.condition, sheet.condition, screen),
          is_layered: outer.is_layered or sheet.is_layered,
        }

        truth = route.condition.on(screen)
        if truth == :maybe and opened.has(id) { has_lost_condition = true }
        if opened.get_or_insert(id, Set()).add((truth, route.is_layered)) {
          for inner in banner.sheets[id] { waiting.push((inner, route)) }
        }
      }
      :declares(declaration) => found.push((declaration, outer))
      :rolls_back => may_roll_back = true
      :uses(_) => {}
    }
  }

  var contenders = List<Contender>()
  for (declaration, outer) in found {
    trusted: Condition = if has_lost_condition {
      :fixed(outer.condition.on(screen))
    } else {
      outer.condition
    }

    when = Condition.all_of([trusted, declaration.condition]).left_open(screen)
    is_layered = outer.is_layered or declaration.is_layered
    if when != :fixed(:no) {
      contenders.push(Contender { declaration, condition: when, is_layered })
    }
  }

  Applied { sheets, contenders, may_roll_back }
}

// Two open conditions become an unknown one, so that they don't pile up along a chain of imports.
fn nested(outer: Condition, inner: Condition, screen: Screen) -> Condition {
  if outer.on(screen) == :maybe and inner.on(screen) == :maybe { return condition.unknown }
  Condition.all_of([outer, inner]).left_open(screen)
}

// Takes the declarations for one selector and property, latest first.
fn possible_winners(rivals: [Size], contenders: [Contender]) -> Contest {
  var ranked = rivals.sorted_by(rival => contenders[rival].rank())
  if ranked.find_where(rival => contenders[rival].condition == condition.always) is some(at) {
    ranked.truncate(at + 1)
  }

  ranked
}

pub fn Contender.rank(self) -> Int { rank(@declaration.is_important, @is_layered) }

table rank(is_important: Bool, is_layered: Bool) -> Int {
  true  | true  => 0
  true  | false => 1
  false | _     => 2
}

// Only one declaration wins, so their first layers are alternatives, and so are their second.
fn layers_of(winners: [Contender], screen: Screen) -> List<List<Offer>> {
  count = winners.map(winner => winner.declaration.layers.size).max() else 0
  List.filled_by(count, at => winners.flat_map(winner => winner.offers_for(at, screen)))
}

fn Contender.offers_for(self, layer: Int, screen: Screen) -> List<Offer> {
  own = @declaration.layers.get(layer) else return []
  var offers = List<Offer>()
  for each in own {
    offers.push(Offer { ..each, condition: :all_of([@condition, each.condition]) })
    if each.condition.on(screen) == :yes { break }
  }

  offers
}
