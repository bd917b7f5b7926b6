// Decides what a page's styles load on one screen, where some declarations replace others.
import ./address { FilePath }
import ./banner { Banner }
import ./condition { Condition, Truth }
import ./offer { Offer }
import ./screen { Screen }
import ./stylesheet { Declaration, Rule }

// A declaration that applies on the screen, or may. The condition includes those of its imports.
data Contender { declaration: read Declaration, condition: Condition }

// Returns the offers for each stylesheet, picture and font that loads.
pub fn loaded_by(banner: Banner, styles: [Rule], screen: Screen) -> List<List<Offer>> {
  var loaded = List<List<Offer>>()
  var contenders = Map<Text, List<Contender>>(), opened = Set<(FilePath, Truth)>()

  // Rules come off this stack last first, which is their order of strength. So a sheet that's
  // imported again has nothing new to say.
  var waiting = List<(read Rule, Truth)>()
  for rule in styles { waiting.push((rule, :yes)) }
  while waiting.pop() is some((rule, outer)) {
    match rule {
      :imports(sheet) => {
        loaded.push([Offer.only(sheet.target)])
        truth = condition.both(outer, sheet.condition.on(screen))
        if banner.file_at(sheet.target) is some(path) and opened.add((path, truth)) {
          for inner in banner.sheets[path] { waiting.push((inner, truth)) }
        }
      }
      :declares(declaration) => {
        truth = condition.both(outer, declaration.condition.on(screen))
        if truth == :no { continue }
        for subject in declaration.subjects {
          contenders.get_or_insert(subject, [])
            .push(Contender { declaration, condition: :fixed(truth) })
        }
      }
    }
  }

  for _, rivals in contenders { loaded.append(layers_of(possible_winners(rivals), screen)) }
  loaded
}

// Takes the declarations for one selector and property, latest first. Returns the strongest first.
fn possible_winners(rivals: [Contender]) -> List<Contender> {
  var ranked = rivals.sorted_by(rival => not rival.declaration.is_important)
  if ranked.find_where(rival => rival.condition == condition.always) is some(at) {
    ranked.truncate(at + 1)
  }

  ranked
}

// Only one declaration wins, so their first layers are alternatives, and so are their second.
fn layers_of(winners: [Contender], screen: Screen) -> List<List<Offer>> {
  count = winners.map(winner => winner.declaration.layers.size).max() else 0
  List.filled_by(count, at => winners.flat_map(winner => winner.offers_for(at, screen)))
}

fn Contender.offers_for(self, layer: Int, screen: Screen) -> List<Offer> {
  var offers = List<Offer>()
  if @declaration.layers.get(layer) is some(own) {
    for each in own {
      offers.push(Offer { ..each, condition: :all_of([@condition, each.condition]) })
      if each.condition.on(screen) == :yes { return offers }
    }
  }

  // If it wins and has nothing to show in this layer, a weaker declaration doesn't fill the gap.
  offers + [Offer { condition: @condition, candidates: [] }]
}
