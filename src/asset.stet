// One thing that a screen loads, such as a picture, and what chooses among its alternatives.
import ./address { FilePath, Target }
import ./banner { Banner }
import ./load { Choice, Request }
import ./offer { Offer }
import ./screen { Screen }
import ./weights

// A file that's shown as the banner itself, or in a frame.
pub data View { path: FilePath, is_framed: Bool }

// A page, by its position among those of its file. All but the first come from srcdoc attributes.
pub data PageId { view: View, position: Size }

// `item` is a position among the things that the page loads.
pub type Chooser = browser | page(PageId) | element(PageId, item: Size)

// Two assets are equal only if a browser has to load the same file for both. The same files aren't
// enough: one picture may take the first of them in dark mode, and another the second.
pub data Asset { choice: Choice, open_offers: List<Offer> = [], chooser: Chooser = :browser }

pub spec fn needs_request(target: Target, banner: Banner) -> Bool {
  target is :outside(_) or (target is :file(path) and banner.files.has(path))
}

pub spec fn asks_for(request: Request, target: Target) -> Bool {
  match request {
    :file(path, _) => target is :file(wanted) and wanted == path
    :outside(address, _) => target is :outside(wanted) and wanted.address == address
  }
}

// A request for a file is for one that the folder has, at its size there. One for an address has
// its listed weight, or none if it isn't listed.
pub spec fn is_true_to(request: Request, banner: Banner) -> Bool {
  match request {
    :file(path, size) => banner.files.get(path) == size
    :outside(address, bytes) => banner.weights.get(address)?.bytes == bytes
  }
}

// Whether a choice has just those of these targets that need a request.
pub spec fn is_choice_of(choice: [Request], targets: [Target], banner: Banner) -> Bool {
  (every target in targets {
    if needs_request(target, banner) {
      any request in choice { asks_for(request, target) }
    }
  })
    and every request in choice {
      is_true_to(request, banner) and any target in targets { asks_for(request, target) }
    }
}

// An asset with several alternatives stands only for offers that have its open conditions, and only
// in its own page, unless those are the same throughout the browser.
pub spec fn stands_for(
  asset: Asset,
  offers: [Offer],
  banner: Banner,
  screen: Screen,
  page: PageId,
) -> Bool {
  is_choice_of(asset.choice, offer.possible_targets(offers, screen), banner)
    and (asset.choice.size == 1
      or (asset.open_offers == offer.left_open(offers, screen) and is_chosen_in(asset, page)))
}

spec fn is_chosen_in(asset: Asset, page: PageId) -> Bool {
  match asset.chooser {
    :browser => offer.scope_of(asset.open_offers) == :browser
    :page(own) | :element(own, _) => own == page
  }
}

pub spec fn any_needs_request(targets: [Target], banner: Banner) -> Bool {
  any target in targets { needs_request(target, banner) }
}

// Returns none if nothing that the screen might take needs a request.
pub fn Asset.of(
  offers: [Offer],
  banner: Banner,
  screen: Screen,
  page: PageId,
  item: Size,
) -> Asset? {
  claim (result is not none) == any_needs_request(offer.possible_targets(offers, screen), banner)
  claim if result is some(asset) { stands_for(asset, offers, banner, screen, page) }

  choice = try Choice.of(requests_for(offer.possible_targets(offers, screen), banner))
  if choice.size == 1 { return Asset { choice } }

  open_offers = offer.left_open(offers, screen)
  chooser: Chooser = match offer.scope_of(open_offers) {
    :browser => :browser
    :page => :page(page)
    :element => :element(page, item)
  }

  Asset { choice, open_offers, chooser }
}

fn requests_for(targets: [Target], banner: Banner) -> List<Request> {
  claim is_choice_of(result, targets, banner)

  var requests = targets.filter_map(target => request_for(target, banner))
  requests.sort_by(request => request.name())
  requests.dedup()
  requests
}

// A broken reference has no weight to charge, and gets the banner refused anyway.
fn request_for(target: Target, banner: Banner) -> Request? {
  match target {
    :file(path) => :file(path, try banner.files.get(path))
    :outside(outside) => request_at(outside.address, banner)
    :embedded | :script(_) | :nothing | :unknown | :escapes(_) | :invalid(_) => none
  }
}

fn request_at(address: Str, banner: Banner) -> Request {
  :outside(address, banner.weights.get(address)?.bytes)
}

pub spec fn is_one_address(asset: Asset, banner: Banner) -> Bool {
  asset.choice is [:outside(_, _)] and is_true_to(asset.choice[0], banner)
}

spec fn may_request(assets: [Asset], address: Str) -> Bool {
  any each in assets {
    any request in each.choice { request is :outside(wanted, _) and wanted == address }
  }
}

// Returns all that the weights say is loaded by any of these assets' alternatives.
pub fn loaded_in_turn(assets: [Asset], banner: Banner) -> List<Asset> {
  spec loaded = weights.loaded_by(banner.weights, addresses_in(assets))
  claim every each in result { is_one_address(each, banner) }
  claim result.size == loaded.size
    and every i, each in result { asks_for(each.choice[0], :outside(loaded[i])) }

  weights.loaded_by(banner.weights, addresses_in(assets))
    .map(each => Asset { choice: [request_at(each.address, banner)] })
}

fn addresses_in(assets: [Asset]) -> List<Text> {
  claim every address: Text { result.has(address) == may_request(assets, address) }

  var addresses = List<Text>()
  for each in assets {
    for request in each.choice {
      if request is :outside(address, _) { addresses.push(address) }
    }
  }

  addresses
}

pub spec fn is_part_of(part: Asset, whole: Asset) -> Bool {
  part.open_offers == whole.open_offers
    and part.chooser == whole.chooser
    and every request in part.choice { whole.choice.has(request) }
}

pub spec fn shares_a_file(first: Asset, second: Asset) -> Bool {
  any request in first.choice { second.choice.has(request) }
}

// Keeps only the alternatives that one of the others has too.
pub fn narrowed(assets: [Asset], others: [Asset]) -> List<Asset> {
  claim every each in result {
    (any whole in assets { is_part_of(each, whole) }) and every request in each.choice {
      any other in others { other.choice.has(request) }
    }
  }

  known = requests_in(others)
  assets.filter_map(each => {
    Asset { ..each, choice: try Choice.of(each.choice.filter(request => known.has(request))) }
  })
}

// Each stand-in takes the place of the assets that share a file with it.
pub fn replaced(assets: [Asset], stand_ins: [Asset]) -> List<Asset> {
  claim every each in result { assets.has(each) or stand_ins.has(each) }
  claim every each in stand_ins { result.has(each) }
  claim every each in assets {
    result.has(each) or any other in stand_ins { shares_a_file(each, other) }
  }

  taken = requests_in(stand_ins)
  assets.filter(each => not each.choice.any(request => taken.has(request))) + stand_ins
}

fn requests_in(assets: [Asset]) -> Set<Request> {
  claim every request in result {
    any each in assets { each.choice.has(request) }
  }

  var requests = Set<Request>()
  for each in assets { requests.extend(each.choice) }
  requests
}
