// Finds what one screen loads, from the pages that it shows.
import ./asset { Asset, any_needs_request, asks_for, is_true_to, stands_for }
import ./banner { Banner, Files }
import ./frames { ShownPage, pages_on }
import ./load { Choice, Load, Request }
import ./offer { Offer, possible_targets }
import ./screen { Screen }

// The offers for each thing that a page's tags and its winning styles load.
spec fn offers_in(page: ShownPage) -> [List<Offer>] {
  page.references.map(reference => reference.offers) + page.styled
}

spec fn is_offered(request: Request, offers: [Offer], screen: Screen) -> Bool {
  any target in possible_targets(offers, screen) { asks_for(request, target) }
}

spec fn is_offered_in(request: Request, page: ShownPage) -> Bool {
  any offers in offers_in(page) { is_offered(request, offers, page.screen) }
}

// Whether a request is for the first page or for something on offer, at the size that it really
// has.
spec fn is_called_for(request: Request, banner: Banner, pages: [ShownPage]) -> Bool {
  is_true_to(request, banner.files)
    and (asks_for(request, :file(banner.entry))
      or any page in pages { is_offered_in(request, page) })
}

pub fn load_on(banner: Banner, screen: Screen) -> Load {
  // The first page is charged, and so is an alternative for all that a shown page may request.
  claim any request in result.requests { asks_for(request, :file(banner.entry)) }
  claim every page in pages_on(banner, screen) {
    every offers in offers_in(page) {
      if any_needs_request(possible_targets(offers, page.screen), banner.files) {
        any request in result.requests { is_offered(request, offers, page.screen) }
      }
    }
  }

  // Nothing else is charged, and no file is charged twice.
  claim every request in result.requests {
    is_called_for(request, banner, pages_on(banner, screen))
  }

  claim every i in 0..result.requests.size {
    every j in 0..i {
      if result.requests[i] is :file(path, _) { not asks_for(result.requests[j], :file(path)) }
    }
  }

  assets = assets_of(banner, pages_on(banner, screen))
  worst = load.worst_case(choices_on(banner, assets, screen))

  // Each asset has a choice, and each choice is charged.
  prove every each in assets {
    any request in each.choice { worst.requests.has(request) }
  }

  worst
}

fn choices_on(banner: Banner, assets: [Asset], screen: Screen) -> List<Choice> {
  // No two assets share a choice, even if they have the same files.
  claim result.size >= assets.size and every i, each in assets { result[i] == each.choice }
  claim every choice in result { is_from(choice, assets) }

  assets.map(each => each.choice) + repeated_choices(banner, assets, screen)
}

spec fn is_from(choice: [Request], assets: [Asset]) -> Bool {
  every request in choice {
    any each in assets { each.choice.has(request) }
  }
}

// Whether all that the page may request has an asset, with the same files and open conditions.
spec fn covers(assets: [Asset], page: ShownPage, files: Files) -> Bool {
  every offers in offers_in(page) {
    if any_needs_request(possible_targets(offers, page.screen), files) {
      any each in assets { stands_for(each, offers, files, page.screen, page.id) }
    }
  }
}

fn assets_of(banner: Banner, pages: [ShownPage]) -> List<Asset> {
  claim any each in result { each.choice is [:file(path, _)] and path == banner.entry }
  claim every page in pages { covers(result, page, banner.files) }
  claim every each in result {
    every request in each.choice { is_called_for(request, banner, pages) }
  }

  var assets = Set.of([Asset { choice: [:file(banner.entry, banner.files[banner.entry])] }])
  for page in pages { assets.extend(assets_in(page, banner.files)) }
  assets.into_list()
}

fn assets_in(page: ShownPage, files: Files) -> List<Asset> {
  claim covers(result, page, files)
  claim every each in result {
    every request in each.choice { is_true_to(request, files) and is_offered_in(request, page) }
  }

  var assets = List<Asset>()
  for reference in page.references {
    assets.push(Asset.of(reference.offers, files, page.screen, page.id, assets.size) else continue)
  }

  for offers in page.styled {
    assets.push(Asset.of(offers, files, page.screen, page.id, assets.size) else continue)
  }

  assets
}

// A page that's in several frames chooses again in each, since their widths may differ.
fn repeated_choices(banner: Banner, assets: [Asset], screen: Screen) -> List<Choice> {
  claim every choice in result { is_from(choice, assets) }

  most = assets
      .filter_map(each => if each.chooser is :browser { none } else { each.choice.size })
      .max()
    else return []
  showings = frames.count_showings(banner, screen, most)
  var choices = List<Choice>()
  for each in assets {
    :page(id) | :element(id, _) = each.chooser else continue
    count = showings[id.view]
    if count >= each.choice.size {
      for request in each.choice { choices.push([request]) }
    } else {
      choices.grow_by(count - 1, each.choice)
    }
  }

  choices
}
