// Decides which placements a banner is eligible for.
import ./banner { Banner }
import ./contents
import ./kind { Kind }
import ./load { Load, weight_of }
import ./placement { Placement, covers }
import ./screen { Density, Dimensions, Screen }
import ./trace

pub type Refusal =
  | wrong_size(Dimensions)  // the size that the banner declares
  | broken_references
  | too_heavy(Density, bytes: Int, limit: Size)
  | too_many_requests(Density, count: Int, limit: Size)
  | folder_too_heavy(bytes: Int, limit: Size)
  | host_not_allowed(Text)
  | forbidden(Kind)

// `partly_checked` means that no limit is broken by what could be traced.
pub type Verdict = eligible | partly_checked | refused(List<Refusal>)

// All that decides which bytes count. Placements that agree on it share one figure.
pub data Weighing { screen: Screen, free_hosts: List<Text> }

pub type Loads = Map<Screen, Load>
pub type Counted = Map<Weighing, Int>

pub data Inspection {
  loads: Loads,             // for every screen of every placement
  counted: Counted,         // the bytes that count for each placement, on each of its screens
  verdicts: List<Verdict>,  // in the placements' order
}

// A banner that declares its size is only ever shown at that size. Any other fills the placement.
pub fn screen_for(banner: Banner, placement: Placement, density: Density) -> Screen {
  claim result.density == density
  claim result.viewport is some(size) and match banner.declared_size() {
    some(declared) => size == declared
    none => size.width == placement.width and size.height == placement.height
  }

  Screen { viewport: (banner.declared_size() else placement.dimensions()), density }
}

pub fn weighing_for(banner: Banner, placement: Placement, density: Density) -> Weighing {
  claim result.screen == screen_for(banner, placement, density)

  // Just those of the banner's hosts that the placement lists are free.
  claim every host in result.free_hosts {
    any pattern in placement.free_hosts { covers(pattern, host) }
  }

  claim every mention in banner.mentions {
    if mention.target is :outside(outside) and placement.is_free(outside.host) {
      result.free_hosts.has(outside.host)
    }
  }

  screen = screen_for(banner, placement, density)
  if placement.free_hosts.is_empty() { return Weighing { screen, free_hosts: [] } }
  free_hosts = contents.outside_hosts(banner).keys().filter(host => placement.is_free(host))
  Weighing { screen, free_hosts }
}

// `load` is the screen's worst case in full. With free hosts, other alternatives may be the worst.
fn counted_bytes(banner: Banner, weighing: Weighing, load: Load) -> Int {
  claim if weighing.free_hosts.is_empty() {
    result == weight_of(load.requests)
  } else {
    result == trace.counted_bytes_on(
      banner,
      weighing.screen,
      contents.addresses_on(banner, weighing.free_hosts),
    )
  }

  if weighing.free_hosts.is_empty() { return load.bytes() }
  free = contents.addresses_on(banner, weighing.free_hosts)
  trace.counted_bytes_on(banner, weighing.screen, free)
}

spec fn is_within(amount: Int, limit: Size?) -> Bool {
  if limit is some(most) { amount <= most } else { true }
}

// These don't call the code that adds up bytes or recognizes a host, a kind or a broken reference,
// so a slip in that code can't change what's claimed.
spec fn meets_limits(banner: Banner, placement: Placement, loads: Loads, counted: Counted) -> Bool {
  meets_content_limits(banner, placement) and meets_load_limits(banner, placement, loads, counted)
}

spec fn meets_content_limits(banner: Banner, placement: Placement) -> Bool {
  (banner.declared_size() is none or banner.declared_size() == placement.dimensions())
    and is_within(banner.files.values().sum(), placement.max_folder_bytes)
    and (every mention in banner.mentions { not contents.is_broken(banner, mention.target) })
    and (every kind in placement.forbids {
      every mention in banner.mentions { not contents.counts_as(mention, kind) }
    })
    and (every mention in banner.mentions {
      if mention.target is :outside(outside) {
        any pattern in placement.allowed_hosts { covers(pattern, outside.host) }
      }
    })
}

spec fn meets_load_limits(
  banner: Banner,
  placement: Placement,
  loads: Loads,
  counted: Counted,
) -> Bool {
  every density in placement.densities {
    loads.get(screen_for(banner, placement, density)) is some(load)
      and counted.get(weighing_for(banner, placement, density)) is some(bytes)
      and is_within(bytes, placement.max_bytes)
      and is_within(load.requests.size, placement.max_requests)
  }
}

pub fn inspect(banner: Banner, placements: [Placement]) -> Inspection {
  claim result.verdicts.size == placements.size

  // Each screen has the load that was traced for it.
  claim every screen, load in result.loads { load == trace.load_on(banner, screen) }

  // What counts for a placement follows from its own weighing, whatever the others are.
  claim every weighing, bytes in result.counted {
    bytes == counted_bytes(banner, weighing, trace.load_on(banner, weighing.screen))
  }

  // A placement refuses a banner exactly when the banner breaks one of its limits.
  claim every i in 0..placements.size {
    (result.verdicts[i] is :refused(_))
      == not meets_limits(banner, placements[i], result.loads, result.counted)
  }

  // No banner is passed as fully checked while it has a script or loads from another server.
  claim every i in 0..placements.size {
    if result.verdicts[i] is :eligible {
      every mention in banner.mentions {
        mention.kind != :script and mention.target is not :script(_) | :outside(_)
      }
    }
  }

  // Nor is one marked as partly checked without a reason.
  claim every verdict in result.verdicts {
    if verdict is not :refused(_) { (verdict is :eligible) == contents.hides_nothing(banner) }
  }

  var loads = Loads(), counted = Counted()
  for placement in placements {
    for density in placement.densities {
      screen = screen_for(banner, placement, density)
      if not loads.has(screen) { loads[screen] = trace.load_on(banner, screen) }

      weighing = weighing_for(banner, placement, density)
      if not counted.has(weighing) {
        counted[weighing] = counted_bytes(banner, weighing, loads[screen])
      }
    }
  }

  verdicts = placements.map(placement => judge(banner, placement, loads, counted))
  Inspection { loads, counted, verdicts }
}

fn judge(banner: Banner, placement: Placement, loads: Loads, counted: Counted) -> Verdict {
  claim (result is :refused(_)) == not meets_limits(banner, placement, loads, counted)
  claim if result is not :refused(_) { (result is :eligible) == contents.hides_nothing(banner) }

  refusals = content_refusals(banner, placement) + load_refusals(banner, placement, loads, counted)
  if not refusals.is_empty() { return :refused(refusals) }
  if contents.is_fully_checked(banner) { :eligible } else { :partly_checked }
}

fn content_refusals(banner: Banner, placement: Placement) -> List<Refusal> {
  claim result.is_empty() == meets_content_limits(banner, placement)

  var refusals = List<Refusal>()
  if banner.declared_size() is some(size) and size != placement.dimensions() {
    refusals.push(:wrong_size(size))
  }

  if contents.has_faults(banner) { refusals.push(:broken_references) }

  forbidden = placement.forbids.filter(kind => contents.has_kind(banner, kind))
  refusals.append(forbidden.map(kind => :forbidden(kind)))

  strangers = contents.outside_hosts(banner).keys().filter(host => not placement.allows(host))
  refusals.append(strangers.map(host => :host_not_allowed(host)))

  folder_bytes = contents.folder_bytes(banner)
  if placement.max_folder_bytes is some(limit) and folder_bytes > limit {
    refusals.push(:folder_too_heavy(folder_bytes, limit))
  }

  refusals
}

fn load_refusals(
  banner: Banner,
  placement: Placement,
  loads: Loads,
  counted: Counted,
) -> List<Refusal> {
  claim result.is_empty() == meets_load_limits(banner, placement, loads, counted)
  claim every refusal in result {
    if refusal is :too_heavy(density, weight, _) {
      counted.get(weighing_for(banner, placement, density)) == weight
    }
  }

  var refusals = List<Refusal>()
  for density in placement.densities {
    load = loads[screen_for(banner, placement, density)]
    bytes = counted[weighing_for(banner, placement, density)]
    if placement.max_bytes is some(limit) and bytes > limit {
      refusals.push(:too_heavy(density, bytes, limit))
    }

    if placement.max_requests is some(limit) and load.requests.size > limit {
      refusals.push(:too_many_requests(density, load.requests.size, limit))
    }
  }

  refusals
}
