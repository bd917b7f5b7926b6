// Decides what a page's styles load on one screen, where some declarations replace others.
import ./address { FilePath, Target }
import ./banner { Banner }
import ./condition { Condition, Truth }
import ./offer { Offer }
import ./screen { Screen }
import ./stylesheet { Declaration, Rule }

// A declaration that applies on the screen, or may. The condition includes those of its imports.
data Contender { declaration: read Declaration, condition: Condition, is_layered: Bool }

// What a rule takes from the imports that lead to it.
data Route { condition: Condition = condition.always, is_layered: Bool = false }

// Returns the offers for each stylesheet, picture and font that loads.
pub fn loaded_by(banner: Banner, styles: [Rule], screen: Screen) -> List<List<Offer>> {
  (sheets, contenders) = follow_imports(banner, styles, screen)
  var by_subject = Map<Text, List<Size>>()
  for at, contender in contenders {
    for subject in contender.declaration.subjects { by_subject.get_or_insert(subject, []).push(at) }
  }

  // Selectors that are always listed together have the same winner.
  var loaded: List<List<Offer>> = sheets.map(sheet => [Offer.only(sheet)])
  for rivals in Set.of(by_subject.values()) {
    loaded.append(layers_of(possible_winners(rivals.map(at => contenders[at])), screen))
  }

  loaded
}

// Returns the sheets that are fetched, and the declarations that may apply, latest first.
fn follow_imports(
  banner: Banner,
  styles: [Rule],
  screen: Screen,
) -> (List<Target>, List<Contender>) {
  var sheets = List<Target>(), found = List<(read Declaration, Route)>()
  var opened = Map<FilePath, Set<(Truth, Bool)>>(), has_lost_condition = false

  // Rules come off this stack last first, which is their order of strength. So a sheet that's
  // imported again has no new declarations, though it may have a new condition for them.
  var waiting = List<(read Rule, Route)>()
  for rule in styles { waiting.push((rule, Route {})) }
  while waiting.pop() is some((rule, outer)) {
    match rule {
      :imports(sheet) => {
        sheets.push(sheet.target)
        path = banner.file_at(sheet.target) else continue
        route = Route {
          condition: nested(outer.condition, sheet.condition, screen),
          is_layered: outer.is_layered or sheet.is_layered,
        }

        truth = route.condition.on(screen)
        if truth == :maybe and opened.has(path) { has_lost_condition = true }
        if opened.get_or_insert(path, Set()).add((truth, route.is_layered)) {
          for inner in banner.sheets[path] { waiting.push((inner, route)) }
        }
      }
      :declares(declaration) => found.push((declaration, outer))
      :uses(_) => {}
    }
  }

  var contenders = List<Contender>()
  for (declaration, outer) in found {
    trusted: Condition = if has_lost_condition {
      :fixed(outer.condition.on(screen))
    } else {
      outer.condition
    }

    when = Condition.all_of([trusted, declaration.condition]).left_open(screen)
    is_layered = outer.is_layered or declaration.is_layered
    if when != :fixed(:no) {
      contenders.push(Contender { declaration, condition: when, is_layered })
    }
  }

  (sheets, contenders)
}

// Two open conditions become an unknown one, so that they don't pile up along a chain of imports.
fn nested(outer: Condition, inner: Condition, screen: Screen) -> Condition {
  if outer.on(screen) == :maybe and inner.on(screen) == :maybe { return condition.unknown }
  Condition.all_of([outer, inner]).left_open(screen)
}

// Takes the declarations for one selector and property, latest first. Returns the strongest first.
fn possible_winners(rivals: [Contender]) -> List<Contender> {
  var ranked = rivals.sorted_by(rival => rank(rival.declaration.is_important, rival.is_layered))
  if ranked.find_where(rival => rival.condition == condition.always) is some(at) {
    ranked.truncate(at + 1)
  }

  ranked
}

table rank(is_important: Bool, is_layered: Bool) -> Int {
  true  | true  => 0
  true  | false => 1
  false | _     => 2
}

// Only one declaration wins, so their first layers are alternatives, and so are their second.
fn layers_of(winners: [Contender], screen: Screen) -> List<List<Offer>> {
  count = winners.map(winner => winner.declaration.layers.size).max() else 0
  List.filled_by(count, at => winners.flat_map(winner => winner.offers_for(at, screen)))
}

fn Contender.offers_for(self, layer: Int, screen: Screen) -> List<Offer> {
  own = @declaration.layers.get(layer) else return []
  var offers = List<Offer>()
  for each in own {
    offers.push(Offer { ..each, condition: :all_of([@condition, each.condition]) })
    if each.condition.on(screen) == :yes { break }
  }

  offers
}
