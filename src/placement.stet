// The places where publishers show banners, and their limits, as the limits file gives them.
import json { Json }
import ./kind { Kind }
import ./screen { Density, Dimensions, Pixels }

// A limit that's left out doesn't apply, but an outside host has to be listed to be allowed.
pub data Placement {
  publisher: Name,
  name: Name,
  width: Pixels,
  height: Pixels,
  densities: Densities = [1, 2, 3],
  max_bytes: Size? = none,  // of what loads on any one screen
  max_requests: Size? = none,
  max_folder_bytes: Size? = none,  // of every file, used or not
  allowed_hosts: List<HostPattern> = [],
  free_hosts: List<HostPattern> = [],  // their bytes don't count toward max_bytes
  forbids: List<Kind> = [],
}

pub type Name = Text where not it.is_blank(), "can't be blank"
pub type Densities = List<Density> where it.size > 0, "needs at least one density"

pub type HostPattern = Text
  where is_host(it.trim_prefix("*.")),
    "must be a host in lower case, such as cdn.example or *.cdn.example"

fn is_host(text: Str) -> Bool {
  text.split('.')
    .all(label => label != "" and label.bytes.all(c => c is 'a'..='z' | '0'..='9' | '-' | '_'))
}

type Placements = List<Placement> where it.size > 0, "needs at least one placement"
data LimitsFile { placements: Placements }

LimitsFile is Json

// An unknown name is refused, since a misspelled limit would otherwise let every banner through.
pub fn read(source: [u8]) -> List<Placement> { json.decode_strict<LimitsFile>(source).placements }

pub fn Placement.dimensions(self) -> Dimensions { Dimensions { width: @width, height: @height } }

// "*.cdn.example" covers every host below cdn.example, but not that host itself.
pub spec fn covers(pattern: [u8], host: [u8]) -> Bool {
  if pattern is ['*', '.', ..] { is_below(host, pattern[2..]) } else { host == pattern }
}

// The domain has to be whole names at the host's end, so evilcdn.example isn't below cdn.example.
spec fn is_below(host: [u8], domain: [u8]) -> Bool {
  dot = host.size - domain.size - 1
  dot >= 0 and host[dot] == '.' and host[dot + 1..] == domain
}

pub fn Placement.allows(self, host: Str) -> Bool {
  claim result == any pattern in @allowed_hosts { covers(pattern, host) }

  is_listed(host, @allowed_hosts)
}

pub fn Placement.is_free(self, host: Str) -> Bool {
  claim result == any pattern in @free_hosts { covers(pattern, host) }

  is_listed(host, @free_hosts)
}

fn is_listed(host: Str, patterns: [HostPattern]) -> Bool {
  patterns.any(pattern => {
    if pattern.starts_with("*.") { host.ends_with(pattern[1..]) } else { host == pattern }
  })
}
