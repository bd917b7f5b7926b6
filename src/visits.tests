// Compares what a screen is charged for with what a visitor loads, in the models of a browser that
// browser.tests, layout.tests and theme.tests have.
import ./banner { Banner }
import ./browser { Visit }
import ./design { Art, Design, Item, Link, Query, Sheet, Style }
import ./layout { Layout }
import ./samples { rectangle_at, stop_matching }
import ./screen { Screen }
import ./theme { Theme }
import ./trace { load_on }

// The models take a density of 1 or 2 as an Int.
fn screen_at(density: Int) -> Screen {
  rectangle_at(if density == 1 { 1 } else { 2 })
}

fn expect_no_visit_exceeds_the_charge(drawn: Design) {
  sample = drawn.banner()
  for density in 1..=2 {
    load = load_on(sample, screen_at(density))
    (bytes, requests) = browser.worst_visit(drawn, density)
    expect load.bytes() >= bytes and load.requests.size >= requests
  }
}

test "no visit loads more than its screen is charged for" (drawn: Design) {
  expect_no_visit_exceeds_the_charge(drawn)
}

fn choice_between(
  is_styled: Bool,
  selectors: design.Selectors,
  query: Query,
  source: Art,
) -> List<Item> {
  fallback: Art = if source == :a { :b } else { :a }
  if not is_styled { return [:picture(query, source, fallback)] }
  [
    :style(Style { selectors, query: :everywhere, layers: [fallback] }),
    :style(Style { selectors, query, layers: [source] }),
  ]
}

// Generated designs seldom have two such pictures with nothing else that loads their files.
test "no visit loads more than is charged, for any two pictures that have the same files" {
  first = choice_between(each(false, true), :p, each(Query.dark, :wide), :a)
  second = choice_between(each(false, true), :q, each(Query.all), each(Art.a, :b))
  page = design.Page { items: first + second }
  expect_no_visit_exceeds_the_charge(Design { first: page })
  expect_no_visit_exceeds_the_charge(Design { inner: page, frames: [:narrow] })
  expect_no_visit_exceeds_the_charge(Design { inner: page, frames: [:narrow, :wide] })
}

test "no visit loads more than is charged, for any conditions on a link and its import" {
  (outer, inner) = (each(Query.all), each(Query.all))
  (plain, imported) = each((Art.a, Art.b), (Art.b, Art.a))
  first = Sheet { imports: [Link { sheet: :two, query: inner }] }
  second = Sheet { styles: [Style { selectors: :p, query: :everywhere, layers: [imported] }] }

  // q has the same files as p, under just the inner condition.
  page = design.Page {
    items: [
      :style(Style { selectors: :both, query: :everywhere, layers: [plain] }),
      :style(Style { selectors: :q, query: inner, layers: [imported] }),
      :link(Link { sheet: :one, query: outer }),
    ],
  }

  expect_no_visit_exceeds_the_charge(Design {
    inner: page,
    frames: [:narrow],
    sheets: [first, second],
  })
}

test "where the screen settles everything, it's charged for exactly what a visit loads" (
  drawn: Design,
) {
  settled = drawn.settled()
  sample = settled.banner()
  for density in 1..=2 {
    load = load_on(sample, screen_at(density))
    fetched = browser.requests(settled, Visit { density, is_dark: false })
    expect load.requests.map(request => Text(request.name())).sorted() == fetched.keys().sorted()
    expect load.bytes() == browser.weight(settled, fetched)
  }
}

fn expect_each_request_is_for_some_visitor(drawn: Design) {
  fetched = browser.requests(drawn, Visit { density: 1, is_dark: true })
    .union(browser.requests(drawn, Visit { density: 1, is_dark: false }))
  expect load_on(drawn.banner(), rectangle_at(1)).requests
    .all(request => fetched.has(request.name()))
  expect_no_visit_exceeds_the_charge(drawn)
}

test "however its sheets are linked, a screen is only charged for what some visitor loads" (
  drawn: Design,
) {
  expect_each_request_is_for_some_visitor(drawn.only_dark())
}

// Generated designs seldom have two rules that compete behind several conditions.
test "only what some visitor loads is charged, for any conditions on links, imports and rules" {
  queries = [Query.everywhere, :print, :dark]
  styles: design.Styles = [
    Style { selectors: :p, query: each(queries), layers: [:c] },
    Style { selectors: :p, query: each(queries), layers: [:a] },
  ]
  page = design.Page {
    items: [
      :link(Link { sheet: :one, query: each(queries) }),
      :link(Link { sheet: each(design.SheetName.all), query: each(queries) }),
    ],
  }

  expect_each_request_is_for_some_visitor(Design {
    inner: page,
    frames: [:wide, :wide],
    sheets: [Sheet { imports: [Link { sheet: :two, query: each(queries) }] }, Sheet { styles }],
  })
}

fn pictures_charged(sample: Banner, density: Int) -> Set<layout.Picture> {
  load = load_on(sample, screen_at(density))
  Set.of(load.requests.filter_map(request => layout.Picture.from_name(request.name())))
}

fn is_within(pictures: Set<layout.Picture>, limit: Set<layout.Picture>) -> Bool {
  pictures.size <= limit.size
    and pictures.keys().sum(each => each.bytes) <= limit.keys().sum(each => each.bytes)
}

test "where the screen settles the styles, just the pictures that win are charged" (drawn: Layout) {
  settled = drawn.settled()
  sample = settled.banner()
  for density in 1..=2 {
    expect pictures_charged(sample, density) == settled.visits(density)[0]
  }
}

test "a picture that wins for no visitor isn't charged" (drawn: Layout) {
  plain = drawn.plain()
  visits = plain.visits(2)
  expect pictures_charged(plain.banner(), 2).all(picture => visits.any(shown => shown.has(picture)))
}

test "whatever the selectors, no visit loads more than its screen is charged for" (drawn: Layout) {
  for last_tag in ["", "<script></script>"] {
    charged = pictures_charged(drawn.banner(last_tag), 2)
    expect drawn.visits(2).all(shown => is_within(shown, charged))
  }
}

fn expect_rolling_back_is_covered(drawn: Layout) {
  charged = pictures_charged(drawn.banner("", :reverted), 2)
  expect drawn.visits(2, :reverted).all(shown => is_within(shown, charged))
  expect is_within(charged, pictures_charged(drawn.banner(stop_matching, :reverted), 2))
}

test "no visit loads more than is charged where values roll the cascade back" (drawn: Layout) {
  expect_rolling_back_is_covered(drawn)
  expect_rolling_back_is_covered(drawn.crowded())
}

// Generated layouts seldom have a layer, a rule above it and a rollback on the same element.
test "no visit loads more than is charged, for any rollback of a rule above a layer" {
  expect_rolling_back_is_covered(layout.any_rollback())
}

test "matching selectors never makes a load heavier" (drawn: Layout) {
  (matched, unmatched) = (drawn.banner(), drawn.banner(stop_matching))
  for density in 1..=2 {
    expect is_within(pictures_charged(matched, density), pictures_charged(unmatched, density))
  }
}

test "where the screen settles the variables, just the pictures that are shown are charged" (
  drawn: Theme,
) {
  settled = drawn.settled()
  sample = settled.banner()
  for density in 1..=2 {
    expect pictures_charged(sample, density) == settled.visits(density)[0]
  }
}

test "whatever the variables, no visit loads more than is charged, and matching adds nothing" (
  drawn: Theme,
) {
  for script in ["", "<b onclick=go()>"] {
    (matched, unmatched) = (drawn.banner(script), drawn.banner("{script}{stop_matching}"))
    for density in 1..=2 {
      charged = pictures_charged(matched, density)
      expect drawn.visits(density).all(shown => is_within(shown, charged))
      expect is_within(charged, pictures_charged(unmatched, density))
    }
  }
}
