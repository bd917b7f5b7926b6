// Decides what a page's styles load on one screen, where some declarations replace others.
import ./address { Target }
import ./banner { Banner, SheetId }
import ./condition { Condition }
import ./declaration { Declaration, Subject }
import ./filling { Filled, Filling }
import ./matching { Matches }
import ./offer { Offer }
import ./rollback
import ./screen { Screen }
import ./selector { Selector }
import ./stylesheet { Rule }
import ./substitution { Place }
import ./tree { Tree }
import ./variable_sharing { Sharing }
import ./variables { Flow }

// A declaration that applies on the screen, or may. The condition includes those of its imports.
pub data Contender {
  declaration: read Declaration,
  condition: Condition,
  route: Condition,  // that of its imports alone
  is_layered: Bool,
  filling: Filling = :as_written,
}

// What a rule takes from the imports that lead to it.
data Route { condition: Condition = condition.always, is_layered: Bool = false }

// The declarations of which just one is used, strongest first, by their places among the
// contenders.
pub type Contest = List<Size>

// Two accounts of the offers for each stylesheet, picture and font. Each covers all that may load.
pub data Loaded {
  by_element: List<List<Offer>>,
  by_selector: List<List<Offer>>,  // as if no selector were matched
}

pub type Account = by_element | by_selector

pub fn Loaded.get(self, account: Account) -> [List<Offer>] {
  if account == :by_element { @by_element } else { @by_selector }
}

// Without a tree, a declaration only competes with those that have the same selector.
pub fn loaded_by(
  banner: Banner,
  styles: [Rule],
  tree: read Tree?,
  is_fully_checked: Bool,
  sharing: Sharing,
  screen: Screen,
) -> Loaded {
  applied = follow_imports(banner, styles, screen)
  cascade = Cascade.of(applied, tree, is_fully_checked, sharing, screen)
  rivalries = rivalries_in(cascade.filled)
  by_element = cascade.by_element(rivalries, tree)
  if tree is none or applied.with_variables.is_empty() {
    return Loaded { by_element, by_selector: cascade.by_selector(rivalries) }
  }

  // Variables were filled in by element, so the other account needs them filled in without a tree.
  unmatched = Cascade.of(applied, none, is_fully_checked, sharing, screen)
  Loaded { by_element, by_selector: unmatched.by_selector(rivalries_in(unmatched.filled)) }
}

// The styles that apply on a screen, with their selectors matched and their variables filled in.
data Cascade {
  applied: read Applied,
  matches: Matches,
  filled: Filled,
  sharing: read Sharing,
  screen: Screen,
}

fn Cascade.of(
  applied: Applied,
  tree: read Tree?,
  is_fully_checked: Bool,
  sharing: Sharing,
  screen: Screen,
) -> Cascade {
  // A rollback may let a weaker selector win after all, so then every rule is counted by selector.
  against = if applied.may_roll_back { none } else { tree }
  matches = Matches.of(applied.contenders, against, is_fully_checked)
  filled = filling.fill_in(applied.contenders, applied.registered, matches, sharing, screen)
  Cascade { applied, matches, filled, sharing, screen }
}

fn Cascade.by_element(self, rivalries: [Rivalry], tree: read Tree?) -> List<List<Offer>> {
  @offers_for(
    if @applied.may_roll_back {
      rollback.contests_for(rivalries, @filled.listed(), tree)
    } else {
      @contests_by_element(rivalries)
    }
  )
}

fn Cascade.by_selector(self, rivalries: [Rivalry]) -> List<List<Offer>> {
  @offers_for(
    if @applied.may_roll_back {
      rollback.contests_for(rivalries, @filled.listed(), none)
    } else {
      rivalries.map(each => each.winners)
    }
  )
}

// Rules that are matched compete on each element, and the others only under their own selectors.
fn Cascade.contests_by_element(self, rivalries: [Rivalry]) -> List<Contest> {
  contenders = @filled.listed()
  is_matched = contenders.map(each => @matches.is_matched(each.declaration))
  var contests = rivalries.map(each => each.winners.filter(at => not is_matched[at]))
  entries = rivalries.filter_map(each => each.entry(contenders, is_matched))
  for _, rivals in entries.group_by(entry => (Text(entry.property), entry.selector.part)) {
    contests.append(contests_on_elements(rivals, @matches, @filled))
  }

  contests
}

fn Cascade.offers_for(self, contests: [Contest]) -> List<List<Offer>> {
  // Selectors that are always listed together have the same winner, and so do elements that match
  // the same ones.
  distinct = Set.of(contests).into_list()
  charged = @filled.charged(distinct, @applied.with_variables, @applied.flow, @matches, @sharing)
  var offers = @applied.sheets.map(sheet => List.filled(1, Offer.only(sheet)))
  for contest in charged {
    offers.append(layers_of(contest.map(at => @filled.contenders[at]), @screen))
  }

  offers
}

// A contender, by its position, under one of its subjects.
pub data Rival { at: Size, subject: read Subject }

// The contenders that share a property and a subject's spelling, latest first. The winners are
// those that may win if no other subject is considered.
pub data Rivalry { property: Str, rivals: List<Rival>, winners: Contest }

fn rivalries_in(filled: Filled) -> List<Rivalry> {
  contenders = filled.listed()
  var groups = Map<(Str, Str), List<Rival>>()
  for at, contender in contenders {
    property = contender.declaration.property[..]
    for subject in contender.declaration.subjects {
      groups.get_or_insert((subject.spelling[..], property), []).push(Rival { at, subject })
    }
  }

  groups.map(((_, property), rivals) => {
    Rivalry { property, rivals, winners: possible_winners(rivals, contenders) }
  })
}

// What one selector may set a property to, on each element that it matches. A rival that isn't
// among its winners is replaced by a rule that isn't matched, but it still beats other selectors.
data Entry { selector: read Selector, property: Str, rivals: Contest, winners: Set<Size> }

// Returns none unless one of its rules is matched.
fn Rivalry.entry(self, contenders: [Contender], is_matched: [Bool]) -> Entry? {
  from self

  matched = @rivals.filter(rival => is_matched[rival.at])
  subject = try matched.first()?.subject
  Entry {
    selector: subject.selector else panic("its rule is matched"),
    property: @property,
    rivals: possible_winners(matched, contenders),
    winners: Set.of(@winners),
  }
}

// Takes the entries for one property.
fn contests_on_elements(entries: [Entry], matches: Matches, filled: Filled) -> List<Contest> {
  var on_element = Map<Size, List<Size>>(), alike = Map<List<Size>, List<Size>>()
  for at, entry in entries {
    for element in matches.elements_of(entry.selector) {
      on_element.get_or_insert(element, []).push(at)
    }
  }

  for element, matching in on_element { alike.get_or_insert(matching, []).push(element) }

  contenders = filled.contenders[..]
  ranks = entries.map(
    entry => entry.rivals.map(rival => (contenders[rival].weakness(entry.selector), rival))
  )

  var contests = List<Contest>()
  for matching, elements in alike {
    ranked = matching.flat_map(at => ranks[at]).sorted()
    contest = without_losers(Set.of(ranked.map(each => each.1)).keys(), contenders)
      .filter(rival => matching.any(at => entries[at].winners.has(rival)))
    if not contest.any(at => contenders[at].filling is :by_element) {
      contests.push(contest)
      continue
    }

    for element in elements {
      place = Place { element, part: entries[0].selector.part }
      contests.push(without_losers(filled.contest_on(contest, place), contenders))
    }
  }

  contests
}

pub type Weakness = (Bool, Bool, Int, (Int, Int, Int))

// The least wins: an important declaration, then a style attribute's, then the most specific.
pub fn Contender.weakness(self, selector: Selector) -> Weakness {
  (ids, classes, names) = selector.specificity()
  (
    not @declaration.is_important,
    not selector.is_style_attribute,
    @rank(),
    (-ids, -classes, -names),
  )
}

// Drops the declarations that only apply when a stronger one does.
fn without_losers(ranked: [Size], contenders: [Contender]) -> Contest {
  if ranked.size <= 1 { return ranked }
  condition.may_come_first(ranked.map(at => contenders[at].condition)).map(place => ranked[place])
}

// The sheets that are fetched, and the declarations that may apply, latest first.
data Applied {
  sheets: List<Target>,
  contenders: List<Contender>,
  with_variables: List<read Declaration>,  // those that set or use one, on any screen
  flow: Flow,
  registered: Set<Text>,  // the variables that have an @property
  may_roll_back: Bool,
}

fn follow_imports(banner: Banner, styles: [Rule], screen: Screen) -> Applied {
  var sheets = List<Target>(), contenders = List<Contender>(), may_roll_back = false
  var opened = Map<(SheetId, Bool), List<Condition>>(), with_variables = List<read Declaration>()
  var flow = Flow(), registered = Set<Text>()

  // Rules come off this stack last first, which is their order of strength.
  var waiting = List<(read Rule, Route)>()
  for rule in styles { waiting.push((rule, Route {})) }
  while waiting.pop() is some((rule, outer)) {
    match rule {
      :imports(sheet) => {
        sheets.push(sheet.target)
        id = banner.sheet_for(sheet) else continue
        is_layered = outer.is_layered or sheet.is_layered
        edit stronger = opened.get_or_insert((id, is_layered), [])
        when = outer.condition.along_with(sheet.condition, screen)
        route = Route { condition: new_condition(when, id, stronger) else continue, is_layered }
        stronger.push(route.condition)
        for inner in banner.sheets[id] { waiting.push((inner, route)) }
      }
      :declares(declaration) => {
        when = outer.condition.along_with(declaration.condition, screen)
        is_layered = outer.is_layered or declaration.is_layered
        if when != :fixed(:no) {
          contenders.push(Contender {
            declaration,
            condition: when,
            route: outer.condition,
            is_layered,
          })
        }

        if declaration.has_variables() { with_variables.push(declaration) }
      }
      :registers(name, when) => {
        if outer.condition.along_with(when, screen) != :fixed(:no) { registered.add(name) }
      }
      :rolls_back => may_roll_back = true
      :uses(used) => flow.add(used)
    }
  }

  Applied { sheets, contenders, with_variables, flow, registered, may_roll_back }
}

// Imports can multiply the ways to a sheet, and the terms of each. Past this many of either, one
// question stands for all the rest.
const most_told_apart = 8

// Returns none if the sheet has been opened in a stronger place, wherever it would apply here.
fn new_condition(when: Condition, id: SheetId, stronger: [Condition]) -> Condition? {
  if when == :fixed(:no) {
    return if stronger.is_empty() { when } else { none }
  }

  if stronger.any(other => when.has_terms_of(other)) { return none }
  if stronger.size < most_told_apart and when.terms().size <= most_told_apart { return when }

  // An unknown term is kept, since it may be a layer's, in which the order isn't worked out.
  question = Condition.question(:element, "{id} applies")
  rest = if when.terms().has(condition.unknown) {
    :all_of([condition.unknown, question])
  } else {
    question
  }

  if stronger.has(rest) { none } else { rest }
}

// Takes the declarations for one selector and property, latest first.
fn possible_winners(rivals: [Rival], contenders: [Contender]) -> Contest {
  var ranked = rivals.map(rival => rival.at)
  ranked.sort_by(at => contenders[at].rank())
  without_losers(ranked, contenders)
}

pub fn Contender.rank(self) -> Int { rank(@declaration.is_important, @is_layered) }

table rank(is_important: Bool, is_layered: Bool) -> Int {
  true  | true  => 0
  true  | false => 1
  false | _     => 2
}

// Only one declaration wins, so their first layers are alternatives, and so are their second.
fn layers_of(winners: [Contender], screen: Screen) -> List<List<Offer>> {
  // The worst case for one declaration's variants is that it applies. Without its own condition,
  // they share one choice with the variable's other users.
  declarations = winners.map(each => if each.filling is :variant(at, _) { at } else { none })
  is_alone = Set.of(declarations).size == 1
  count = winners.map(winner => winner.layers().size).max() else 0
  List.filled_by(count, at => winners.flat_map(winner => {
    when = if is_alone and winner.filling is :variant(_, variant) {
      variant.condition
    } else {
      winner.condition
    }

    offers_under(when, winner.layers().get(at) else return [], screen)
  }))
}

fn Contender.layers(self) -> [List<Offer>] {
  if @filling is :variant(_, variant) { variant.layers } else { @declaration.layers }
}

fn offers_under(when: Condition, layer: [Offer], screen: Screen) -> List<Offer> {
  var offers = List<Offer>()
  for each in layer {
    offers.push(Offer { ..each, condition: :all_of([when, each.condition]) })
    if each.condition.on(screen) == :yes { break }
  }

  offers
}
