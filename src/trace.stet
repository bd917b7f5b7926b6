// Follows a banner from its first page, to find what one screen loads.
import ./address { FilePath, Target }
import ./banner { Banner }
import ./condition { Truth }
import ./load { Choice, Load, Request }
import ./offer
import ./screen { Screen }
import ./stylesheet { Declaration, Rule }

pub fn load_on(banner: Banner, screen: Screen) -> Load {
  load.worst_case(choices_on(banner, screen))
}

// The same alternatives are listed once, since a browser chooses among them the same way each time.
fn choices_on(banner: Banner, screen: Screen) -> List<Choice> {
  var choices = Set<Choice>(), shown = Set.of([banner.entry]), done = 0
  add_choice(banner, [:file(banner.entry)], edit choices)
  while done < shown.size {
    for at, page in banner.pages[shown.key_at(done)] {
      page_screen = if done == 0 and at == 0 { screen } else { Screen { ..screen, viewport: none } }
      for reference in page.references {
        targets = offer.possible_targets(reference.offers, page_screen)
        add_choice(banner, targets, edit choices)
        for target in targets {
          if reference.is_document and target is :file(path) and banner.pages.has(path) {
            shown.add(path)
          }
        }
      }

      add_styles(banner, page.styles, page_screen, edit choices)
    }

    done += 1
  }

  choices.into_list()
}

fn add_choice(banner: Banner, targets: [Target], edit choices: Set<Choice>) {
  var requests = targets.filter_map(target => request_for(banner, target))
  requests.sort_by(request => request.name())
  requests.dedup()
  if Choice.of(requests) is some(choice) { choices.put(choice) }
}

// A broken reference has no weight to charge, and gets the banner refused anyway.
fn request_for(banner: Banner, target: Target) -> Request? {
  match target {
    :file(path) => :file(path, try banner.files.get(path))
    :outside(outside) => :outside(outside.address)
    :embedded | :script | :nothing | :escapes(_) | :invalid(_) => none
  }
}

// A declaration that applies on the screen, or may.
data Contender { declaration: read Declaration, truth: Truth }

fn add_styles(banner: Banner, styles: [Rule], screen: Screen, edit choices: Set<Choice>) {
  var contenders = Map<Text, List<Contender>>(), opened = Set<(FilePath, Truth)>()

  // Rules come off this stack last first, which is their order of strength. So a sheet that's
  // imported again has nothing new to say.
  var waiting = List<(read Rule, Truth)>()
  for rule in styles { waiting.push((rule, :yes)) }
  while waiting.pop() is some((rule, outer)) {
    match rule {
      :imports(sheet) => {
        add_choice(banner, [sheet.target], edit choices)
        truth = condition.both(outer, sheet.condition.on(screen))
        if banner.file_at(sheet.target) is some(path) and opened.add((path, truth)) {
          for inner in banner.sheets[path] { waiting.push((inner, truth)) }
        }
      }
      :declares(declaration) => {
        truth = condition.both(outer, declaration.condition.on(screen))
        if truth == :no { continue }
        for subject in declaration.subjects {
          contenders.get_or_insert(subject, []).push(Contender { declaration, truth })
        }
      }
    }
  }

  for _, rivals in contenders {
    for targets in winning_layers(rivals, screen) { add_choice(banner, targets, edit choices) }
  }
}

// Returns what each layer may show, from declarations for one selector and property, latest first.
fn winning_layers(rivals: [Contender], screen: Screen) -> List<List<Target>> {
  var layers = List<List<Target>>()
  for rival in rivals.sorted_by(each => not each.declaration.is_important) {
    for at, offers in rival.declaration.layers {
      if at == layers.size { layers.push([]) }
      layers[at].append(offer.possible_targets(offers, screen))
    }

    if rival.truth == :yes { break }
  }

  layers
}
