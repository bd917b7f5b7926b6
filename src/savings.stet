// Finds the changes that would make a banner lighter. Each is measured by itself, on the screen
// where it saves most, so they don't add up.
import sha256
import ./address { FilePath }
import ./banner { Banner }
import ./contents
import ./load { Load }
import ./metadata
import ./screen { Density, Screen }

pub type Change =
  | remove_unused  // this makes the folder lighter, but no screen's load
  | merge_copies(List<FilePath>)
  | strip_metadata(FilePath)
  | use_lower_density(from: Density, to: Density)

pub data Saving { change: Change, bytes: Int }

// Returns them with the largest first.
pub fn find<E>(
  banner: Banner,
  loads: Map<Screen, Load>,
  read_file: fn(FilePath) -> List<u8> fails E,
) -> List<Saving> {
  loaded = loads.map((_, load) => files_in(load))
  var on_any_screen = Set<FilePath>()
  for files in loaded { on_any_screen.add_all(files) }

  var savings = density_savings(loads)
  for copies in identical_files(banner, on_any_screen, read_file) {
    most_at_once = loaded.map(files => copies.count(path => files.has(path))).max() else continue
    savings.push(Saving {
      change: :merge_copies(copies),
      bytes: (most_at_once - 1) * banner.files[copies[0]],
    })
  }

  for path in on_any_screen {
    if address.extension(path) is not "jpeg" | "jpg" | "png" { continue }
    savings.push(Saving {
      change: :strip_metadata(path),
      bytes: metadata.removable_bytes(read_file(path)),
    })
  }

  unused = contents.unused_files(banner).keys()
  savings.push(Saving { change: :remove_unused, bytes: unused.sum(path => banner.files[path]) })
  savings.filter(saving => saving.bytes > 0).sorted_by(saving => -saving.bytes)
}

fn files_in(load: Load) -> Set<FilePath> {
  Set.of(load.requests.filter_map(request => if request is :file(path, _) { path } else { none }))
}

// Compares each screen with the one of the same size that has the next lower density.
fn density_savings(loads: Map<Screen, Load>) -> List<Saving> {
  weights = Map.of_pairs(loads.map((screen, load) => (screen, load.bytes())))
  var most_saved = Map<(Density, Density), Int>()
  for _, screens in loads.keys().group_by(screen => screen.viewport) {
    rising = screens.sorted_by(screen => screen.density)
    for at in 1..rising.size {
      (lower, higher) = (rising[at - 1], rising[at])
      edit saved = most_saved.get_or_insert((higher.density, lower.density), 0)
      saved = max(saved, weights[higher] - weights[lower])
    }
  }

  most_saved.map(((from, to), bytes) => Saving { change: :use_lower_density(from, to), bytes })
}

// Pages and stylesheets are left out, since the same text means other files in another folder.
fn identical_files<E>(
  banner: Banner,
  paths: Set<FilePath>,
  read_file: fn(FilePath) -> List<u8> fails E,
) -> List<List<FilePath>> {
  sheets = Set.of(banner.sheets.map((id, _) => id.path))
  leaves = paths.keys().filter(path => not banner.pages.has(path) and not sheets.has(path))
  var by_digest = Map<[u8; 32], List<FilePath>>()
  for _, same_size in leaves.sorted().group_by(path => banner.files[path]) {
    if same_size.size == 1 { continue }
    for path in same_size {
      by_digest.get_or_insert(sha256.sha256(read_file(path)), []).push(path)
    }
  }

  by_digest.values().filter(copies => copies.size > 1)
}
