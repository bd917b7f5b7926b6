// Follows a banner from its first page, to find what one screen loads.
import ./asset { Asset, PageId }
import ./banner { Banner }
import ./cascade
import ./load { Choice, Load }
import ./offer
import ./screen { Screen }

pub fn load_on(banner: Banner, screen: Screen) -> Load {
  load.worst_case(choices_on(banner, screen))
}

fn choices_on(banner: Banner, screen: Screen) -> List<Choice> {
  var assets = Set.of([Asset { choice: [:file(banner.entry, banner.files[banner.entry])] }])
  var shown = Set.of([banner.entry]), done = 0
  while done < shown.size {
    path = copy shown.key_at(done)
    for position, page in banner.pages[path] {
      page_screen = if done == 0 and position == 0 {
        screen
      } else {
        Screen { ..screen, viewport: none }
      }

      loaded = page.references.map(reference => reference.offers)
        + cascade.loaded_by(banner, page.styles, page_screen)
      id = PageId { path, position }
      for item, offers in loaded {
        if Asset.of(offers, banner.files, page_screen, id, item) is some(found) {
          assets.put(found)
        }
      }

      for reference in page.references {
        if not reference.is_document { continue }
        for target in offer.possible_targets(reference.offers, page_screen) {
          if target is :file(framed) and banner.pages.has(framed) { shown.add(framed) }
        }
      }
    }

    done += 1
  }

  assets.map(each => each.choice)
}
