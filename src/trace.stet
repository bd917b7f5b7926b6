// Follows a banner from its first page, to find what one screen loads.
import ./asset { Asset, PageId, View }
import ./banner { Banner }
import ./cascade
import ./load { Choice, Load }
import ./offer { Offer }
import ./page { Page }
import ./screen { Screen }

pub fn load_on(banner: Banner, screen: Screen) -> Load {
  load.worst_case(choices_on(banner, screen))
}

fn choices_on(banner: Banner, screen: Screen) -> List<Choice> {
  assets = assets_on(banner, screen)
  assets.map(each => each.choice) + repeated_choices(banner, assets, screen)
}

fn first_view(banner: Banner) -> View { View { path: banner.entry, is_framed: false } }

// Only the first page is known to fill the viewport.
fn screen_of(id: PageId, screen: Screen) -> Screen {
  if id.view.is_framed or id.position > 0 { Screen { ..screen, viewport: none } } else { screen }
}

fn views_on(banner: Banner, screen: Screen) -> List<View> {
  var views = Set.of([first_view(banner)]), done = 0
  while done < views.size {
    views.extend(frames_in(banner, views.key_at(done), screen))
    done += 1
  }

  views.into_list()
}

// Returns a view for each frame, so one may be listed several times.
fn frames_in(banner: Banner, view: View, screen: Screen) -> List<View> {
  var frames = List<View>()
  for position, page in banner.pages[view.path] {
    page_screen = screen_of(PageId { view, position }, screen)
    for reference in page.references {
      if not reference.is_document { continue }
      for target in offer.possible_targets(reference.offers, page_screen) {
        if target is :file(path) and banner.pages.has(path) {
          frames.push(View { path, is_framed: true })
        }
      }
    }
  }

  frames
}

fn assets_on(banner: Banner, screen: Screen) -> List<Asset> {
  var assets = Set.of([Asset { choice: [:file(banner.entry, banner.files[banner.entry])] }])
  for view in views_on(banner, screen) {
    for position, page in banner.pages[view.path] {
      id = PageId { view, position }
      for each in take assets_in(banner, page, id, screen_of(id, screen)) { assets.put(each) }
    }
  }

  assets.into_list()
}

fn assets_in(banner: Banner, page: Page, id: PageId, screen: Screen) -> List<Asset> {
  var assets = List<Asset>()
  for reference in page.references {
    assets.push(Asset.of(reference.offers, banner.files, screen, id, assets.size) else continue)
  }

  for offers in loaded_by_styles(banner, page, screen) {
    assets.push(Asset.of(offers, banner.files, screen, id, assets.size) else continue)
  }

  assets
}

fn loaded_by_styles(banner: Banner, page: Page, screen: Screen) -> List<List<Offer>> {
  page.cascades().flat_map(rules => cascade.loaded_by(banner, rules, screen))
}

// A page that's in several frames chooses again in each, since their widths may differ.
fn repeated_choices(banner: Banner, assets: [Asset], screen: Screen) -> List<Choice> {
  most = assets
      .filter_map(each => if each.chooser is :browser { none } else { each.choice.size })
      .max()
    else return []
  showings = count_showings(banner, screen, most)
  var choices = List<Choice>()
  for each in assets {
    :page(id) | :element(id, _) = each.chooser else continue
    count = showings[id.view]
    if count >= each.choice.size {
      for request in each.choice { choices.push([request]) }
    } else {
      choices.grow_by(count - 1, each.choice)
    }
  }

  choices
}

// Counts how often each view is shown, up to `most`, which is what a cycle of frames comes to.
fn count_showings(banner: Banner, screen: Screen, most: Int) -> Map<View, Int> {
  var showings = Map<View, Int>(), frames = Map<View, List<View>>()
  var waiting: List<View> = [first_view(banner)]
  while waiting.pop() is some(view) {
    if showings.get(view) == most { continue }
    showings.increment(view)
    waiting.extend(frames.get_or_insert_by(view, () => frames_in(banner, view, screen)))
  }

  showings
}
