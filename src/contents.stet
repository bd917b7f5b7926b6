// What a banner has on any screen: its kinds of content, its broken references, what couldn't be
// checked, and what it never uses.
import ./address { FilePath, Outside, Target }
import ./banner { Banner, Mention }
import ./kind { Kind }
import ./page { Doubt }

fn is_script(mention: Mention) -> Bool { mention.kind == :script or mention.target is :script(_) }

// A javascript: address is a script whatever it's used as. Scripts and frames need no address.
pub spec fn counts_as(mention: Mention, kind: Kind) -> Bool {
  match mention.target {
    :script(_) => kind == :script or kind == mention.kind
    :nothing => kind == mention.kind and kind is :script | :frame
    :file(_) | :outside(_) | :embedded | :unknown | :escapes(_) | :invalid(_) =>
      kind == mention.kind
  }
}

pub fn has_kind(banner: Banner, kind: Kind) -> Bool {
  claim result == any mention in banner.mentions { counts_as(mention, kind) }

  banner.mentions.any(mention => match kind {
    :script => is_script(mention)
    :frame => mention.kind == :frame  // Even an empty frame is a frame.
    else => mention.kind == kind and mention.target is not :nothing
  })
}

pub fn outside_hosts(banner: Banner) -> Set<Text> {
  claim every mention in banner.mentions {
    if mention.target is :outside(outside) { result.has(outside.host) }
  }

  claim every host in result {
    any mention in banner.mentions { mention.target is :outside(outside) and outside.host == host }
  }

  var hosts = Set<Text>()
  for mention in banner.mentions {
    if mention.target is :outside(outside) { hosts.add(outside.host) }
  }

  hosts
}

pub fn addresses_on(banner: Banner, hosts: [Text]) -> Set<Text> {
  claim every address: Text {
    result.has(address) == any mention in banner.mentions {
      mention.target is :outside(outside) and outside.address == address and hosts.has(outside.host)
    }
  }

  wanted = Set.of(hosts)
  var addresses = Set<Text>()
  for mention in banner.mentions {
    if mention.target is :outside(outside) and wanted.has(outside.host) {
      addresses.add(outside.address)
    }
  }

  addresses
}

pub type Fault = missing(FilePath) | escapes(Text) | invalid(Text)

pub spec fn is_broken(banner: Banner, target: Target) -> Bool {
  target is :escapes(_) | :invalid(_) or (target is :file(path) and not banner.files.has(path))
}

pub fn fault_in(banner: Banner, mention: Mention) -> Fault? {
  claim (result is not none) == is_broken(banner, mention.target)

  match mention.target {
    :file(path) => if banner.files.has(path) { none } else { :missing(path) }
    :escapes(written) => :escapes(written)
    :invalid(written) => :invalid(written)
    :outside(_) | :embedded | :script(_) | :nothing | :unknown => none
  }
}

pub fn has_faults(banner: Banner) -> Bool {
  banner.mentions.any(mention => fault_in(banner, mention) is not none)
}

// A reason why a banner may load more than was traced.
pub type Gap =
  | script
  | outside(Text)     // this address wasn't fetched
  | weighed(Text)     // nor was this one, though the weights list it
  | framed(FilePath)  // a frame shows this file, which isn't a page
  | playlist(FilePath)
  | embedded  // a page or a stylesheet in a data: address
  | unknown_address
  | doubt(Doubt)

pub fn gap_in(banner: Banner, mention: Mention) -> Gap? {
  if mention.target is :outside(Outside { address, .. }) {
    return if banner.weights.has(address) { :weighed(address) } else { :outside(address) }
  }

  if is_script(mention) { return :script }

  match mention.target {
    :unknown => :unknown_address
    :embedded if mention.kind is :frame | :stylesheet => :embedded
    :file(path) if mention.is_playlist and banner.files.has(path) => :playlist(path)
    :file(path)
      if mention.kind == :frame and banner.files.has(path) and not banner.pages.has(path) =>
        :framed(path)
    else => none
  }
}

// Whether it's no script, and all that it could lead to has been read.
spec fn is_seen_through(banner: Banner, mention: Mention) -> Bool {
  mention.kind != :script and match mention.target {
    :script(_) | :outside(_) | :unknown => false
    :embedded => mention.kind is not :frame | :stylesheet
    :file(path) => not banner.files.has(path)
      or (not mention.is_playlist and (mention.kind != :frame or banner.pages.has(path)))
    :nothing | :escapes(_) | :invalid(_) => true
  }
}

pub spec fn hides_nothing(banner: Banner) -> Bool {
  (every mention in banner.mentions { is_seen_through(banner, mention) })
    and every _, pages in banner.pages {
      every page in pages { page.doubts.is_empty() }
    }
}

pub fn is_fully_checked(banner: Banner) -> Bool {
  claim result == hides_nothing(banner)

  banner.mentions.all(mention => gap_in(banner, mention) is none)
    and banner.pages.all((_, pages) => pages.all(page => page.doubts.is_empty()))
}

// Returns each gap once, with the file that it's in. What's only reached through a gap adds none.
pub fn gaps(banner: Banner) -> List<(FilePath, Gap)> {
  var found = Set<(FilePath, Gap)>()
  for mention in banner.mentions {
    if mention.is_indirect { continue }
    if gap_in(banner, mention) is some(gap) { found.add((mention.source, gap)) }
  }

  for path, pages in banner.pages {
    for doubt in pages.flat_map(page => page.doubts) { found.add((path, :doubt(doubt))) }
  }

  found.into_list()
}

// An alternative that none of today's screens takes is still in use, so it isn't listed.
pub fn unused_files(banner: Banner) -> Set<FilePath> {
  claim every path: FilePath {
    result.has(path)
      == (banner.files.has(path)
        and path != banner.entry
        and not banner.linked.has(path)
        and every mention in banner.mentions { mention.target != :file(path) })
  }

  var unused = Set<FilePath>()
  for path, _ in banner.files {
    if path != banner.entry and not banner.linked.has(path) { unused.add(path) }
  }

  for mention in banner.mentions {
    if mention.target is :file(path) { unused.swap_remove(path) }
  }

  unused
}

pub fn folder_bytes(banner: Banner) -> Int { banner.files.values().sum() }
