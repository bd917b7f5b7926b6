// What the team has measured of outside addresses, as the weights file gives it.
import graph
import json { Json }
import ./address { Outside }

pub data Weight { bytes: Size, loads: List<Outside> = [] }

// By address, as the report writes it.
pub type Weights = Map<Text, Weight>

pub data Invalid { reason: Text }

data Entry { address: Text, bytes: Size, loads: List<Text> = [] }
data WeightsFile { addresses: List<Entry> }

WeightsFile is Json

// This leaves half of an Int for the banner's own files, so that no screen's total overflows.
const most_bytes = Int.max_value() / 2

pub fn read(source: [u8]) -> Weights {
  file = json.decode_strict<WeightsFile>(source) catch e { fail Invalid { reason: "{e}" } }
  var weights: Weights = Map(), total = 0
  for entry in file.addresses {
    listed = outside_at(entry.address).address
    if weights.has(listed) { fail Invalid { reason: "{listed} is listed twice" } }
    weights[listed] = Weight {
      bytes: entry.bytes,
      loads: entry.loads.map(each => outside_at(each)),
    }

    total += entry.bytes
    if total > most_bytes { fail Invalid { reason: "its bytes are too many to add up" } }
  }

  for listed, weight in weights {
    if weight.loads.first_where(each => not weights.has(each.address)) is some(loaded) {
      fail Invalid { reason: "{listed} loads {loaded.address}, which isn't listed" }
    }
  }

  weights
}

fn outside_at(written: Str) -> Outside {
  address.read_web_address(written)
    else fail Invalid { reason: "\"{written}\" isn't an http or https address" }
}

fn loads_of(weights: Weights, address: Str) -> List<Outside> {
  if weights.get(address) is some(weight) { weight.loads } else { [] }
}

// Returns what these addresses load, and all that those load in turn.
pub fn loaded_by(weights: Weights, addresses: [Text]) -> List<Outside> {
  claim every address in addresses {
    every next in loads_of(weights, address) { result.has(next) }
  }

  claim every loaded in result {
    every next in loads_of(weights, loaded.address) { result.has(next) }
  }

  // An entry that isn't reached adds nothing, even if it's in a cycle.
  claim every i, loaded in result {
    (any address in addresses { loads_of(weights, address).has(loaded) })
      or any j in 0..i { loads_of(weights, result[j].address).has(loaded) }
  }

  first = addresses.flat_map(address => loads_of(weights, address))
  graph.reachable(first, loaded => loads_of(weights, loaded.address)).into_list()
}
