// Finds what one screen loads, from the pages that it shows.
import ./asset {
  Asset, View, any_needs_request, asks_for, is_part_of, is_true_to, shares_a_file, stands_for,
}
import ./banner { Banner }
import ./baseline
import ./cascade { Account }
import ./frames { ShownPage, pages_on }
import ./load { Choice, Free, Load, Request, counted_weight_of }
import ./offer { Offer, possible_targets }
import ./screen { Screen }

spec fn tag_offers(page: ShownPage) -> [List<Offer>] {
  page.references.map(reference => reference.offers)
}

spec fn is_offered(request: Request, offers: [Offer], screen: Screen) -> Bool {
  any target in possible_targets(offers, screen) { asks_for(request, target) }
}

spec fn is_offered_in(request: Request, page: ShownPage) -> Bool {
  (any offers in tag_offers(page) { is_offered(request, offers, page.screen) })
    or any offers in page.styled.by_element { is_offered(request, offers, page.screen) }
}

// Whether a request is for the first page or for something on offer, at the size that it really
// has.
spec fn is_called_for(request: Request, banner: Banner, pages: [ShownPage]) -> Bool {
  opaque
  is_true_to(request, banner)
    and (asks_for(request, :file(banner.entry))
      or any page in pages { is_offered_in(request, page) })
}

spec fn charges_its_tags(charged: [Request], page: ShownPage, banner: Banner) -> Bool {
  opaque
  every offers in tag_offers(page) {
    if any_needs_request(possible_targets(offers, page.screen), banner) {
      any request in charged { is_offered(request, offers, page.screen) }
    }
  }
}

// An element's style may be charged as an alternative under a selector that has one of its files.
spec fn charges_its_styles(
  charged: [Request],
  page: ShownPage,
  by_selector: [Asset],
  banner: Banner,
) -> Bool {
  opaque
  every offers in page.styled.by_element {
    if any_needs_request(possible_targets(offers, page.screen), banner) {
      any request in charged {
        is_offered(request, offers, page.screen) or any each in by_selector {
          each.choice.has(request)
            and any common in each.choice { is_offered(common, offers, page.screen) }
        }
      }
    }
  }
}

// Returns the worst case for a placement that doesn't count the free addresses' bytes.
pub fn load_on(banner: Banner, screen: Screen, free: Free = Set()) -> Load {
  // The first page is charged, and so is an alternative for all that a shown page may request.
  claim any request in result.requests { asks_for(request, :file(banner.entry)) }
  spec by_selector = style_assets(pages_on(banner, screen), :by_selector, banner)
  claim every page in pages_on(banner, screen) { charges_its_tags(result.requests, page, banner) }

  claim every page in pages_on(banner, screen) {
    charges_its_styles(result.requests, page, by_selector, banner)
  }

  // So is all that an address on offer loads, whichever alternative is charged.
  spec onward = onward_assets(
    tag_assets(banner, pages_on(banner, screen)),
    style_assets(pages_on(banner, screen), :by_element, banner),
    banner,
  )
  claim every each in onward {
    every request in each.choice { result.requests.has(request) }
  }

  // Nothing else is charged, and no file or address is charged twice.
  claim every request in result.requests {
    is_called_for(request, banner, pages_on(banner, screen))
      or any each in onward { each.choice.has(request) }
  }

  claim every i in 0..result.requests.size {
    every j in 0..i {
      if result.requests[i] is :file(path, _) { not asks_for(result.requests[j], :file(path)) }
    }
  }

  claim every i in 0..result.requests.size {
    every j in 0..i {
      if result.requests[i] is :outside(later, _) and result.requests[j] is :outside(earlier, _) {
        later != earlier
      }
    }
  }

  // Two alternatives for one thing aren't both charged without a reason.
  spec baselines = baseline_loads(banner, pages_on(banner, screen), screen)
  spec on_offer = assets_of(banner, pages_on(banner, screen), baselines, screen, free)
  claim keeps_alternatives_apart(result.requests, on_offer, showings_on(banner, on_offer, screen))

  // Matching selectors never makes a load heavier.
  tested claim is_no_heavier(result, load_by_selector(banner, screen, free), free)

  pages = pages_on(banner, screen)
  assets = assets_of(banner, pages, baseline_loads(banner, pages, screen), screen, free)
  charged = charge(assets, showings_on(banner, assets, screen), free)

  prove every request in charged.requests { is_true_to(request, banner) }
  proof tags_are_charged(tag_assets(banner, pages), pages, banner, charged.requests)
  proof styles_are_charged(
    style_assets(pages, :by_element, banner),
    by_selector,
    assets,
    pages,
    banner,
    charged.requests,
  )
  charged
}

// Returns the most bytes that count on a screen. These mustn't fall below a baseline's either, and
// `load_on` only sees to that for the full weights.
pub fn counted_bytes_on(banner: Banner, screen: Screen, free: Free) -> Int {
  spec own = counted_weight_of(load_on(banner, screen, free).requests, free)
  spec baselines = baseline_loads(banner, pages_on(banner, screen), screen, free)
  claim result >= own
    and every baseline in baselines { result >= counted_weight_of(baseline.requests, free) }
  claim result == own
    or any baseline in baselines { result == counted_weight_of(baseline.requests, free) }

  var most = load_on(banner, screen, free).counted_bytes(free)
  for baseline in baseline_loads(banner, pages_on(banner, screen), screen, free) {
    most = max(most, baseline.counted_bytes(free))
  }

  most
}

spec fn load_by_selector(banner: Banner, screen: Screen, free: Free) -> Load {
  pages = pages_on(banner, screen)
  (tagged, styled) = (tag_assets(banner, pages), style_assets(pages, :by_selector, banner))
  assets = distinct(tagged + onward_assets(tagged, styled, banner) + styled)
  charge(assets, showings_on(banner, assets, screen), free)
}

spec fn is_no_heavier(first: Load, second: Load, free: Free) -> Bool {
  first.counted_bytes(free) <= second.counted_bytes(free)
    and first.requests.size <= second.requests.size
}

proof fn tags_are_charged(tagged: [Asset], pages: [ShownPage], banner: Banner, charged: [Request]) {
  require every page in pages { covers(tagged, tag_offers(page), page, banner) }
  require every each in tagged {
    any request in each.choice { charged.has(request) }
  }

  claim every page in pages { charges_its_tags(charged, page, banner) }
}

proof fn styles_are_charged(
  by_element: [Asset],
  by_selector: [Asset],
  assets: [Asset],
  pages: [ShownPage],
  banner: Banner,
  charged: [Request],
) {
  require every page in pages { covers(by_element, page.styled.by_element, page, banner) }
  require every each in by_element { is_kept_or_replaced(each, assets, by_selector) }
  require every each in assets {
    any request in each.choice { charged.has(request) }
  }

  claim every page in pages { charges_its_styles(charged, page, by_selector, banner) }
}

// Once a page is shown as often as an asset has alternatives, counting further changes nothing.
fn showings_on(banner: Banner, assets: [Asset], screen: Screen) -> Map<View, Int> {
  sizes = assets.filter_map(each => if each.chooser is :browser { none } else { each.choice.size })
  frames.count_showings(banner, screen, sizes.max() else 1)
}

spec fn is_chosen_again(asset: Asset, showings: Map<View, Int>) -> Bool {
  asset.chooser is :page(id) | :element(id, _)
    and showings.get(id.view) is some(count)
    and count > 1
}

// Either something else may load one of the two, or their page is in several frames.
spec fn keeps_alternatives_apart(
  charged: [Request],
  assets: [Asset],
  showings: Map<View, Int>,
) -> Bool {
  every i, each in assets {
    every a in charged {
      every b in charged {
        if a != b and each.choice.has(a) and each.choice.has(b) {
          is_chosen_again(each, showings)
            or any j, other in assets { j != i and (other.choice.has(a) or other.choice.has(b)) }
        }
      }
    }
  }
}

fn charge(assets: [Asset], showings: Map<View, Int>, free: Free = Set()) -> Load {
  claim every each in assets {
    any request in each.choice { result.requests.has(request) }
  }

  claim every request in result.requests {
    any each in assets { each.choice.has(request) }
  }

  claim keeps_alternatives_apart(result.requests, assets, showings)

  load.worst_case(choices_for(assets, showings), free)
}

fn choices_for(assets: [Asset], showings: Map<View, Int>) -> List<Choice> {
  // No two assets share a choice, even if they have the same files.
  claim result.size >= assets.size and every i, each in assets { result[i] == each.choice }
  claim every i in assets.size..result.size { is_repeat(result[i], assets, showings) }

  assets.map(each => each.choice) + repeated_choices(assets, showings)
}

spec fn is_repeat(choice: [Request], assets: [Asset], showings: Map<View, Int>) -> Bool {
  every request in choice {
    any each in assets { each.choice.has(request) and is_chosen_again(each, showings) }
  }
}

// Whether each thing that may need a request has an asset, with the same files and open conditions.
spec fn covers(assets: [Asset], things: [List<Offer>], page: ShownPage, banner: Banner) -> Bool {
  every offers in things {
    if any_needs_request(possible_targets(offers, page.screen), banner) {
      any each in assets { stands_for(each, offers, banner, page.screen, page.id) }
    }
  }
}

spec fn is_from(asset: Asset, things: [List<Offer>], page: ShownPage, banner: Banner) -> Bool {
  every request in asset.choice {
    is_true_to(request, banner)
      and any offers in things { is_offered(request, offers, page.screen) }
  }
}

spec fn is_kept_or_replaced(asset: Asset, assets: [Asset], by_selector: [Asset]) -> Bool {
  assets.has(asset) or any other in assets {
    shares_a_file(asset, other) and any whole in by_selector { is_part_of(other, whole) }
  }
}

fn assets_of(
  banner: Banner,
  pages: [ShownPage],
  baselines: [Load],
  screen: Screen,
  free: Free,
) -> List<Asset> {
  // The proof of load_on makes these calls too.
  claim tag_assets(banner, pages) returns _
  claim style_assets(pages, :by_element, banner) returns _
  claim style_assets(pages, :by_selector, banner) returns _

  claim every each in tag_assets(banner, pages) { result.has(each) }
  claim every each in style_assets(pages, :by_element, banner) {
    is_kept_or_replaced(each, result, style_assets(pages, :by_selector, banner))
  }

  spec all_onward =
    onward_assets(tag_assets(banner, pages), style_assets(pages, :by_element, banner), banner)
  claim every each in all_onward { result.has(each) }
  claim every each in result {
    all_onward.has(each) or every request in each.choice { is_called_for(request, banner, pages) }
  }

  tagged = tag_assets(banner, pages)
  by_element = style_assets(pages, :by_element, banner)
  prove every each in by_element {
    every request in each.choice { is_called_for(request, banner, pages) }
  }

  by_selector = asset.narrowed(style_assets(pages, :by_selector, banner), tagged + by_element)
  prove every each in by_selector {
    every request in each.choice { is_called_for(request, banner, pages) }
  }

  onward = onward_assets(tagged, by_element, banner)
  unstyled = tagged + onward
  accounts = Accounts { unstyled, by_element, by_selector }
  stand_ins = accounts.recounted(banner, baselines, screen, free)
  styled = asset.replaced(by_element, stand_ins)
  prove every each in by_element {
    is_kept_or_replaced(each, styled, style_assets(pages, :by_selector, banner))
  }

  distinct(unstyled + styled)
}

fn onward_assets(tagged: [Asset], styled: [Asset], banner: Banner) -> List<Asset> {
  claim every each in result { asset.is_one_address(each, banner) }

  // An address loads the same whether a tag or a style refers to it.
  claim every each: Asset {
    result.has(each)
      == (asset.loaded_in_turn(tagged, banner).has(each)
        or asset.loaded_in_turn(styled, banner).has(each))
  }

  asset.loaded_in_turn(tagged, banner) + asset.loaded_in_turn(styled, banner)
}

// A screen's assets, with those of its styles counted in both ways.
data Accounts { unstyled: [Asset], by_element: [Asset], by_selector: [Asset] }

// Returns the assets that are counted by selector after all. That's done for each part of the load
// that would otherwise be heavier than its selectors are, or lighter than a baseline.
fn Accounts.recounted(
  self,
  banner: Banner,
  baselines: [Load],
  screen: Screen,
  free: Free,
) -> List<Asset> {
  claim every each in result { @by_selector.has(each) }

  // Selectors without alternatives are charged for every file, which is never less.
  if @by_selector == @by_element or @by_selector.all(each => each.choice.size == 1) { return [] }

  (first, second) = (distinct(@unstyled + @by_element), distinct(@unstyled + @by_selector))
  choices = (first + @by_selector).map(each => each.choice)
  showings = showings_on(banner, first, screen)

  // Elements that differ in one unsettled rule each take their own worst case, even among the
  // alternatives that they share, so their selectors may come to less.
  matched = charge(first, showings, free)
  unmatched = charge(second, showings_on(banner, second, screen), free)
  var names = load.heavier_parts(matched, unmatched, choices, free)

  // A part that a baseline counted by selector may have had more requests that way. This goes by
  // the full weights, or else making a host free could tip a part to its heavier count.
  in_full = if free.is_empty() { matched } else { charge(first, showings) }
  for baseline in baselines {
    names.add_all(load.heavier_parts(baseline, in_full, choices))
  }

  @by_selector.filter(each => names.has(each.choice[0].name()))
}

// Returns the screen's baselines, which baseline.stet explains. They're only worked out if there's
// a choice between two ways of counting alternatives.
fn baseline_loads(
  banner: Banner,
  pages: [ShownPage],
  screen: Screen,
  free: Free = Set(),
) -> List<Load> {
  if pages.all(page => page.styled.by_selector.all(offers => offers.size <= 1))
      or pages.all(page => page.styled.by_selector == page.styled.by_element) {
    return []
  }

  baseline.banners_for(banner).map(each => {
    shown = pages_on(each, screen)
    assets = assets_of(each, shown, baseline_loads(each, shown, screen), screen, free)
    charge(assets, showings_on(each, assets, screen), free)
  })
}

fn distinct(assets: [Asset]) -> List<Asset> { Set.of(assets).into_list() }

fn tag_assets(banner: Banner, pages: [ShownPage]) -> List<Asset> {
  claim any each in result { each.choice is [:file(path, _)] and path == banner.entry }
  claim every page in pages { covers(result, tag_offers(page), page, banner) }
  claim every each in result {
    every request in each.choice { is_called_for(request, banner, pages) }
  }

  var assets = Set.of([Asset { choice: [:file(banner.entry, banner.files[banner.entry])] }])
  for page in pages { assets.extend(tag_assets_in(page, banner)) }
  assets.into_list()
}

fn tag_assets_in(page: ShownPage, banner: Banner) -> List<Asset> {
  claim covers(result, tag_offers(page), page, banner)
  claim every each in result { is_from(each, tag_offers(page), page, banner) }

  var assets = List<Asset>()
  for item, reference in page.references {
    assets.push(Asset.of(reference.offers, banner, page.screen, page.id, item) else continue)
  }

  assets
}

fn style_assets(pages: [ShownPage], account: Account, banner: Banner) -> List<Asset> {
  claim every page in pages { covers(result, page.styled.get(account), page, banner) }
  claim every each in result {
    any page in pages { is_from(each, page.styled.get(account), page, banner) }
  }

  var assets = List<Asset>()
  for page in pages {
    assets.append(style_assets_in(page, page.styled.get(account), banner))
  }

  assets
}

fn style_assets_in(page: ShownPage, styled: [List<Offer>], banner: Banner) -> List<Asset> {
  claim covers(result, styled, page, banner)
  claim every each in result { is_from(each, styled, page, banner) }

  var assets = List<Asset>()
  for at, offers in styled {
    item = page.references.size + at
    assets.push(Asset.of(offers, banner, page.screen, page.id, item) else continue)
  }

  assets
}

// A page that's in several frames chooses again in each, since their widths may differ.
fn repeated_choices(assets: [Asset], showings: Map<View, Int>) -> List<Choice> {
  claim every choice in result { is_repeat(choice, assets, showings) }

  var choices = List<Choice>()
  for each in assets {
    :page(id) | :element(id, _) = each.chooser else continue
    count = showings[id.view]
    if count <= 1 { continue }
    if count >= each.choice.size {
      for request in each.choice { choices.push([request]) }
    } else {
      choices.grow_by(count - 1, each.choice)
    }
  }

  choices
}
