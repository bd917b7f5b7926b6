// Follows a banner from its first page, to find what one screen loads.
import ./address { FilePath, Target }
import ./banner { Banner }
import ./cascade
import ./load { Choice, Load, Request }
import ./offer
import ./screen { Screen }

pub fn load_on(banner: Banner, screen: Screen) -> Load {
  load.worst_case(choices_on(banner, screen))
}

// The same alternatives are listed once, since a browser chooses among them the same way each time.
fn choices_on(banner: Banner, screen: Screen) -> List<Choice> {
  var choices = Set<Choice>(), shown = Set.of([banner.entry]), done = 0
  add_choice(banner, [:file(banner.entry)], edit choices)
  while done < shown.size {
    for at, page in banner.pages[shown.key_at(done)] {
      page_screen = if done == 0 and at == 0 { screen } else { Screen { ..screen, viewport: none } }
      for reference in page.references {
        targets = offer.possible_targets(reference.offers, page_screen)
        add_choice(banner, targets, edit choices)
        for target in targets {
          if reference.is_document and target is :file(path) and banner.pages.has(path) {
            shown.add(path)
          }
        }
      }

      for offers in cascade.loaded_by(banner, page.styles, page_screen) {
        add_choice(banner, offer.possible_targets(offers, page_screen), edit choices)
      }
    }

    done += 1
  }

  choices.into_list()
}

fn add_choice(banner: Banner, targets: [Target], edit choices: Set<Choice>) {
  var requests = targets.filter_map(target => request_for(banner, target))
  requests.sort_by(request => request.name())
  requests.dedup()
  if Choice.of(requests) is some(choice) { choices.put(choice) }
}

// A broken reference has no weight to charge, and gets the banner refused anyway.
fn request_for(banner: Banner, target: Target) -> Request? {
  match target {
    :file(path) => :file(path, try banner.files.get(path))
    :outside(outside) => :outside(outside.address)
    :embedded | :script | :nothing | :escapes(_) | :invalid(_) => none
  }
}
