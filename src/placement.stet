// The places where publishers show banners, and their limits, as the limits file gives them.
import json { Json }
import ./kind { Kind }
import ./screen { Density, Dimensions, Pixels }

// A limit that's left out doesn't apply, but an outside host has to be listed to be allowed.
pub data Placement {
  publisher: Name,
  name: Name,
  width: Pixels,
  height: Pixels,
  densities: Densities = [1, 2, 3],
  max_bytes: Size? = none,  // of what loads on any one screen
  max_requests: Size? = none,
  max_folder_bytes: Size? = none,  // of every file, used or not
  allowed_hosts: List<HostPattern> = [],
  forbids: List<Kind> = [],
}

pub type Name = Text where not it.is_blank(), "can't be blank"
pub type Densities = List<Density> where it.size > 0, "needs at least one density"

pub type HostPattern = Text
  where is_host(it.trim_prefix("*.")),
    "must be a host in lower case, such as cdn.example or *.cdn.example"

fn is_host(text: Str) -> Bool {
  text.split('.')
    .all(label => label != "" and label.bytes.all(c => c is 'a'..='z' | '0'..='9' | '-' | '_'))
}

type Placements = List<Placement> where it.size > 0, "needs at least one placement"
data LimitsFile { placements: Placements }

LimitsFile is Json

// An unknown name is refused, since a misspelled limit would otherwise let every banner through.
pub fn read(source: [u8]) -> List<Placement> { json.decode_strict<LimitsFile>(source).placements }

pub fn Placement.dimensions(self) -> Dimensions { Dimensions { width: @width, height: @height } }

// "*.cdn.example" covers every host below cdn.example, but not that host itself.
pub fn Placement.allows(self, host: Str) -> Bool {
  @allowed_hosts.any(pattern => {
    if pattern.starts_with("*.") { host.ends_with(pattern[1..]) } else { host == pattern }
  })
}
