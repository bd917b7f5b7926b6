import ./browser
import ./design { Design }
import ./samples { banner_of }

const open_slot = Placement { publisher: "Daily", name: "Side", width: 300, height: 250 }

// The page is padded to 1,000 bytes, and the folder has 1,300.
fn verdict_on(source: Str, placement: Placement) -> Verdict {
  sample = banner_of([("index.html", source.pad_end(1000))], [("a", 100), ("b", 200)])
  inspect(sample, [placement]).verdicts[0]
}

const sharp = `<img src=a srcset="b 2x">`

test "a limit can be reached, but not passed, on each screen" {
  expect verdict_on(sharp, Placement { ..open_slot, max_bytes: 1200, max_requests: 2 }) == :eligible
  expect verdict_on(sharp, Placement { ..open_slot, max_bytes: 1199 })
    == :refused([:too_heavy(2, 1200, 1199), :too_heavy(3, 1200, 1199)])
  expect verdict_on(sharp, Placement { ..open_slot, max_bytes: 1100, densities: [1] }) == :eligible
  expect verdict_on(sharp, Placement { ..open_slot, max_requests: 1, densities: [1] })
    == :refused([:too_many_requests(1, 2, 1)])
}

test "unused files count only toward the folder's limit" {
  expect verdict_on("", Placement { ..open_slot, max_bytes: 1000, max_folder_bytes: 1300 })
    == :eligible
  expect verdict_on("", Placement { ..open_slot, max_folder_bytes: 1299 })
    == :refused([:folder_too_heavy(1300, 1299)])
}

test "a declared size has to match, and any other banner is traced at each placement's size" {
  expect verdict_on(`<meta name=ad.size content="width=300,height=250">`, open_slot) == :eligible
  expect verdict_on(`<meta name=ad.size content="width=300,height=50">`, open_slot)
    == :refused([:wrong_size(Dimensions { width: 300, height: 50 })])

  fluid = `<img srcset="a 300w, b 728w">`
  narrow = Placement { ..open_slot, densities: [1], max_bytes: 1100 }
  expect verdict_on(fluid, narrow) == :eligible
  expect verdict_on(fluid, Placement { ..narrow, width: 728 })
    == :refused([:too_heavy(1, 1200, 1100)])
}

test "a script makes a pass partial, and doesn't excuse a broken limit" {
  script = "<script>go()</script>"
  expect verdict_on(script, open_slot) == :partly_checked
  expect verdict_on(script, Placement { ..open_slot, forbids: [:script] })
    == :refused([:forbidden(:script)])
  expect verdict_on(script, Placement { ..open_slot, max_bytes: 999 }) is :refused(_)
}

test "an outside host has to be allowed, even for an alternative that no screen takes" {
  source = `<img src=a srcset="//cdn.test/a 3x">`
  expect verdict_on(source, Placement { ..open_slot, densities: [1] })
    == :refused([:host_not_allowed("cdn.test")])
  expect verdict_on(source, Placement { ..open_slot, allowed_hosts: ["cdn.test"] })
    == :partly_checked
}

test "a broken reference is refused everywhere" {
  expect verdict_on(each("<img src=gone>", "<img src=../a>"), open_slot)
    == :refused([:broken_references])
}

table Hosts | pattern: Str | covered: Str {
  exact     | "cdn.test"   | "cdn.test"
  wildcard  | "*.cdn.test" | "img.cdn.test"
  unrelated | "other.test" | "other.test"
}

fn expected_refusals(drawn: Design, hosts: Hosts, forbidden: Kind?) -> List<Refusal> {
  reach = drawn.reach()
  var refusals = List<Refusal>()
  if reach.art.has(:extra) and drawn.extra is :missing | :escaping {
    refusals.push(:broken_references)
  }

  has_extra = reach.art.has(:extra) or reach.named.has(:extra)
  has_forbidden = forbidden is some(kind) and match kind {
    :frame => not drawn.frames.is_empty()
    :stylesheet => not reach.sheets.is_empty()
    :script => reach.has_script
    :picture => not reach.art.is_empty()
    :font => has_extra and drawn.lists_extra()
    :other => not reach.named.is_empty()  // The art's files have no extensions.
    :video | :audio => false
  }

  if has_forbidden and forbidden is some(kind) { refusals.push(:forbidden(kind)) }
  if has_extra and drawn.extra.host is some(host) and host != hosts.covered {
    refusals.push(:host_not_allowed(host))
  }

  refusals
}

fn expected_verdict(drawn: Design, refusals: [Refusal]) -> Verdict {
  if not refusals.is_empty() { return :refused(refusals) }

  reach = drawn.reach()
  has_outside_address = reach.art.has(:extra) and drawn.extra.host is not none
  if reach.has_script or has_outside_address { :partly_checked } else { :eligible }
}

test "a generated banner gets the verdict that its content calls for" (drawn: Design) {
  var placements = List<Placement>(), expected = List<Verdict>()
  for hosts in Hosts.all {
    for kind in Kind.all {
      placements.push(Placement {
        ..open_slot,
        allowed_hosts: [placement.HostPattern(hosts.pattern)],
        forbids: [kind],
      })

      expected.push(expected_verdict(drawn, expected_refusals(drawn, hosts, kind)))
    }
  }

  expect inspect(drawn.banner(), placements).verdicts == expected
}

// Returns a placement whose limits the model browser's worst visits just meet.
fn tightest_slot(drawn: Design) -> Placement {
  (normal, retina) = (browser.worst_visit(drawn, 1), browser.worst_visit(drawn, 2))
  Placement {
    ..open_slot,
    max_bytes: max(normal.0, retina.0),
    max_requests: max(normal.1, retina.1),
    max_folder_bytes: drawn.file_sizes().values().sum(),
    allowed_hosts: ["cdn.test"],
  }
}

test "a generated banner is refused if some visit passes a limit, even by one" (drawn: Design) {
  slot = tightest_slot(drawn)
  too_tight = [
    Placement { ..slot, max_bytes: slot.max_bytes.map(limit => limit - 1) },
    Placement { ..slot, max_requests: slot.max_requests.map(limit => limit - 1) },
    Placement { ..slot, max_folder_bytes: slot.max_folder_bytes.map(limit => limit - 1) },
  ]
  verdicts = inspect(drawn.banner(), too_tight).verdicts
  expect verdicts[0] is :refused(reasons) and reasons.any(each => each is :too_heavy(_, _, _))
  expect verdicts[1] is :refused(reasons)
    and reasons.any(each => each is :too_many_requests(_, _, _))
  expect verdicts[2] is :refused(reasons) and reasons.any(each => each is :folder_too_heavy(_, _))
}

test "a banner that the screen settles isn't refused for limits that it just meets" (
  drawn: Design,
) {
  settled = drawn.settled()
  expect inspect(settled.banner(), [tightest_slot(settled)]).verdicts
    == [expected_verdict(settled, expected_refusals(settled, :exact, none))]
}

fn freeing(slot: Placement, hosts: Hosts) -> Placement {
  Placement { ..slot, free_hosts: [placement.HostPattern(hosts.pattern)] }
}

fn bytes_for(sample: Banner, slot: Placement, inspection: Inspection) -> List<Int> {
  slot.densities.map(density => inspection.counted[weighing_for(sample, slot, density)])
}

type Server = cdn | below_cdn | lookalike

fn hosted_on(drawn: Design, server: Server) -> Design {
  extra = design.Extra.from_name(server.name) else panic("each server has an extra")
  Design { ..drawn, extra, has_weights: true }
}

test "no visit has more bytes that count than Bytes, and a settled one has just as many" (
  drawn: Design,
  server: Server,
) {
  hosted = hosted_on(drawn, server)
  slots = Hosts.all.map(hosts => freeing(Placement { ..open_slot, densities: [1, 2] }, hosts))
  for variant in [hosted, hosted.settled()] {
    sample = variant.banner()
    inspection = inspect(sample, slots)
    for at, hosts in Hosts.all {
      for density, bytes in bytes_for(sample, slots[at], inspection) {
        (worst, _) = browser.worst_visit(variant, density + 1, hosts.covered)
        expect if variant == variant.settled() { bytes == worst } else { bytes >= worst }
      }
    }
  }
}

fn other_reasons(verdict: Verdict) -> List<Refusal> {
  :refused(reasons) = verdict else return []
  reasons.filter(reason => reason is not :too_heavy(_, _, _))
}

test "a free host only lowers its own placement's bytes" (drawn: Design, server: Server) {
  sample = hosted_on(drawn, server).banner()
  plain = Placement { ..open_slot, max_bytes: 50_000, max_requests: 3, forbids: [:font] }
  slots = Hosts.all.map(hosts => freeing(plain, hosts)) + [plain]
  together = inspect(sample, slots)
  in_full = inspect(sample, [plain])
  expect together.loads == in_full.loads
  for at, slot in slots {
    alone = inspect(sample, [slot])
    expect together.verdicts[at] == alone.verdicts[0]
    expect bytes_for(sample, slot, together) == bytes_for(sample, slot, alone)
    expect other_reasons(alone.verdicts[0]) == other_reasons(in_full.verdicts[0])
    for screen, bytes in bytes_for(sample, slot, alone) {
      expect bytes <= bytes_for(sample, plain, in_full)[screen]
    }
  }
}

// From the attribute indexes of HTML and SVG, and HTML's obsolete features that browsers keep.
// Each loads the address that stands in place of the $, without a click or a script.
fn ways_to_load() -> List<Text> {
  var ways: List<Text> = [
    "<input type=image src=$>",
    "<object data=$>",
    "<video poster=$>",
    "<video><source src=$>",
    "<picture><source srcset=$><img>",
    "<link rel=preload as=image imagesrcset=$>",
    "<svg><image><set attributeName=href to=$ />",
    "<svg><image><animate attributeName=xlink:href from=$ to='#' />",
    "<svg><use><animate attributeName=href values='#a; $' />",
  ]
  for tag in "audio embed frame iframe image img script track video".words() {
    ways.push("<{tag} src=$>")
  }

  for tag in "image img".words() { ways.push("<{tag} href='' srcset=$>") }
  for tag in "body col colgroup table tbody td tfoot th thead tr".words() {
    ways.push("<{tag} background=$>")
  }

  for relation in "modulepreload prefetch preload prerender stylesheet".words() {
    ways.push("<link rel={relation} href=$>")
  }

  for tag in "feImage filter image linearGradient mpath pattern radialGradient script textPath use".words() {
    ways.append(["<svg><{tag} href=$ />", "<svg><{tag} xlink:href=$ />"])
  }

  for name in "clip-path cursor fill filter marker-end marker-mid marker-start mask stroke".words() {
    ways.push("<svg><path {name}='url($#a)' />")
  }

  for delay in ["0;", "0,", "0 ", " 1.5 ; "] {
    for address in ["$", "url=$", "URL = '$'", "'$' ignored", "url='$"] {
      ways.push("<meta http-equiv=refresh content=\"{delay}{address}\">")
    }
  }

  ways
}

fn is_weighed_and_judged(way: Str) -> Bool {
  sample = banner_of([("index.html", way.replace("$", "a.svg")), ("a.svg", "<svg/>")])
  load = trace.load_on(sample, screen_for(sample, open_slot, 1))
  load.requests.any(request => request.name() == "a.svg")
    and verdict_on(way.replace("$", "//a.test/a"), open_slot)
      == :refused([:host_not_allowed("a.test")])
}

test "however a page loads an address, a file there is weighed and a host is judged" {
  expect ways_to_load().filter(way => not is_weighed_and_judged(way)) == []
}

test "a banner that declares another size is never eligible, however it's written" {
  (unit, separator) = (each("", "px", " PX", ".0", "pt"), each(",", "; ", " "))
  content = each("width=728{unit}{separator}height=90{unit}", "728x90", "width=728")
  more = each("", ",unit=px", ",")
  expect verdict_on("<meta name=ad.size content='{content}{more}'>", open_slot) != :eligible
}

test "a banner that declares a size of 0 fits any placement" {
  expect verdict_on(`<meta name=ad.size content="width=0,height=0">`, open_slot) == :eligible
}
