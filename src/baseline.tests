// Tests that names and weights only ever add to a load, and that matching and free hosts never do.
import ./layout { Layout }
import ./load { Free, Load }
import ./samples { banner_of, rectangle_at, stop_matching, weights_of }
import ./theme { Theme }
import ./trace { counted_bytes_on, load_on }
import ./weights { Weight, Weights }

// Checks a page with and without its script's names, its weights, and matching its selectors. The
// script is in a frame, since naming one of its own page's pictures would add nothing.
fn expect_only_additions(page: Str, sizes: [(Str, Size)], named: [Text], weights: Weights) {
  script = named.map(name => "'{name}'").join(",")
  var loads = List<Load>()
  for source in [" ".repeat(script.size), script] {
    for listed in [Weights(), weights] {
      pair = [" ".repeat(stop_matching.size), Text(stop_matching)].map(last_tag => {
        framing = "{page}<iframe srcdoc=\"<script>{source}</script>\"></iframe>{last_tag}"
        load_on(banner_of([("index.html", framing)], sizes, listed), rectangle_at(2))
      })

      expect is_at_most(pair[0], pair[1])
      loads.push(pair[0])
    }
  }

  [plain, weighed, with_names, with_both] = loads else panic("there are four loads")
  expect is_at_most(plain, weighed) and is_at_most(weighed, with_both)
  expect is_at_most(plain, with_names) and is_at_most(with_names, with_both)
  expect Set.of(with_both.requests.map(request => request.name())).size == with_both.requests.size
}

fn is_at_most(first: Load, second: Load) -> Bool {
  first.bytes() <= second.bytes() and first.requests.size <= second.requests.size
}

type Hosting = in_folder | unlisted | listed | loads_another
data Role { hosting: Hosting, is_named: Bool }

test "names and weights only ever add, and matching selectors still never does" (
  drawn: Layout,
  roles: [Role; 5],
) {
  var page = drawn.page(), named = List<Text>(), entries = List<(Text, Size, Text)>()
  for at, picture in layout.Picture.all {
    Role { hosting, is_named } = roles[at]
    address = if hosting == :in_folder { Text(picture.name) } else { "//x/{picture}" }
    page = page.replace("url({picture})", "url({address})")
    if is_named { named.push(address) }
    if hosting is :listed | :loads_another {
      onward = if hosting == :loads_another { entries.last()?.0 else "" } else { "" }
      entries.push(("x/{picture}", picture.bytes, onward))
    }
  }

  sizes = layout.Picture.all.map(picture => (picture.name, picture.bytes))
  weights = weights_of(entries.map(((name, bytes, onward)) => (name[..], bytes, onward[..])))
  expect_only_additions(page, sizes, named, weights)
}

// By element these styles take 1, 2 and 3. By selector they take all but 2, which is lighter but
// has more requests. Naming 2, or weighing 4 and 5, makes the count by element the lighter.
test "an addition that changes which count is lighter takes no request away" {
  css = `
    p { mask: url(2) } @media (hover) { p { mask: url(1) } } @media (pointer) { .odd { mask: url(3) } }
    q { mask: url(3) } @media (hover) { .a { mask: url(//x/4) } }
    @media (pointer) { .b { mask: url(//x/5) } } @media (color) { .c { mask: url(//x/6) } }
    `
  expect_only_additions(
    "<style>{css}</style><p></p><p class=odd></p><q class='a b c'></q>",
    [("1", 600), ("2", 500), ("3", 20)],
    [each("", "2")],
    weights_of([("x/4", each(0, 9000), ""), ("x/5", each(0, 9000), "")]),
  )
}

table Heft | bytes: Size {
  light    | 1
  medium   | 30
  heavy    | 1000
  huge     | 9000
}

type Home = folder | paid_host | free_host
data Part { heft: Heft, home: Home = :folder, is_named: Bool = false }
type Cast = [Part; 7]  // for the pictures a to g

// Returns the bytes that count apart from the first page's.
fn counted_with(page: Str, cast: Cast, has_weights: Bool = true) -> Int {
  var source = Text(page), script = "", free = Free()
  var sizes = List<(Str, Size)>(), weights = Weights()
  for at, name in "a b c d e f g".words().list() {
    Part { heft, home, is_named } = cast[at]
    address = if home == :folder { Text(name) } else { "https://x/{name}" }
    source = source.replace("url({name})", "url({address})")
    if is_named { script.add("'{address}',") }
    if home == :free_host { free.add(address) }
    if home == :folder {
      sizes.push((name, heft.bytes))
    } else if has_weights {
      weights[address] = Weight { bytes: heft.bytes }
    }
  }

  source.add("<iframe srcdoc=\"<script>{script}</script>\"></iframe>")
  sample = banner_of([("index.html", source)], sizes, weights)
  counted_bytes_on(sample, rectangle_at(2), free) - source.size
}

// By element, the four p take a picture each, and q takes one of f and g. By selector, the p share
// one of a to d, and q takes both. So either count may be the lighter.
const tangle = `
  <style>
  p { mask: url(a) } @media (hover) { p { mask: url(b) } }
  @media (color) { p { mask: url(c) } } @media (grid) { p { mask: url(d) } }
  @media (pointer) { .one { mask: url(e) } } @media (monochrome) { .two { mask: url(e) } }
  @media (any-hover) { .three { mask: url(e) } }
  q { mask: url(e) } @media (hover) { .f { mask: url(f) } } @media (color) { .g { mask: url(g) } }
  </style><p></p><p class=one></p><p class=two></p><p class=three></p><q class="f g"></q>
  `

test "naming free addresses doesn't lower what counts, though it changes which count is taken" {
  library = Part { heft: :huge, home: :free_host, is_named: each(false, true) }
  (small, large) = (Part { heft: :light }, Part { heft: :heavy })
  expect counted_with(tangle, [library, library, small, small, small, large, large]) == 2002
}

test "freeing an element's heaviest picture doesn't get both of its others counted" {
  page = tangle.replace("<p class=one></p><p class=two></p><p class=three></p>", "")
  (small, large) = (Part { heft: :light }, Part { heft: :heavy })
  (named, library) = (Part { ..small, is_named: true }, Part { heft: :huge, home: :free_host })
  expect counted_with(page, [named, small, small, small, library, large, large]) == 1002
}

fn expect_rules_hold_for_what_counts(page: Str, cast: Cast) {
  bytes = counted_with(page, cast)
  for at, part in cast {
    if part.home != :paid_host { continue }
    var freer = copy cast
    freer[at].home = :free_host
    expect counted_with(page, freer) <= bytes
  }

  var unnamed = copy cast
  for edit part in unnamed { part.is_named = false }
  expect counted_with(page, unnamed) <= bytes
  expect counted_with(page, cast, has_weights: false) <= bytes

  expect bytes <= counted_with("{page}{stop_matching}", cast)
}

test "freeing and matching never add to what counts, and names and weights never take from it" (
  drawn: Layout,
  cast: Cast,
) {
  expect_rules_hold_for_what_counts(drawn.page(), cast)
  expect_rules_hold_for_what_counts(tangle, cast)
}

test "with variables, freeing and matching never add, and names and weights never take away" (
  drawn: Theme,
  cast: Cast,
) {
  expect_rules_hold_for_what_counts(drawn.page(), cast)
}
