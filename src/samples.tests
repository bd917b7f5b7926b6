// Banners that are held in memory, and screens to load them on, for other modules' tests.
import ./address { FilePath }
import ./banner { Banner }
import ./crawl
import ./screen { Density, Dimensions, Screen }
import ./trace
import ./weights { Weight, Weights }

// Makes a banner from the files that are read, as text or bytes, and from the sizes of those that
// are never opened.
pub fn banner_of(
  contents: [(Str, [u8])],
  sizes: [(Str, Size)] = [],
  weights: Weights = Map(),
) -> Banner {
  var files: banner.Files = Map()
  for (name, bytes) in contents { files[FilePath(name)] = bytes.size }
  for (name, size) in sizes { files[FilePath(name)] = size }
  crawl.read_banner("index.html", files, weights, path => {
    (_, bytes) = contents.first_where(((name, _)) => name == path) else panic("{path} was opened")
    copy bytes
  })
}

// Takes each address without its https://, with its bytes and the addresses that it loads.
pub fn weights_of(entries: [(Str, Size, Str)]) -> Weights {
  Map.of(entries, ((name, bytes, loaded)) => {
    loads = loaded.words()
      .map(each => address.read_web_address("https://{each}") else panic("no address"))
    ("https://{name}", Weight { bytes, loads })
  })
}

pub fn rectangle_at(density: Density) -> Screen {
  Screen { viewport: Dimensions { width: 300, height: 250 }, density }
}

pub const rectangle_at_2x = rectangle_at(2)

pub fn unsized_at(density: Density) -> Screen { Screen { viewport: none, density } }

// Names what loads apart from the first page, in order and without any https://.
pub fn loaded(sample: Banner, screen: Screen = unsized_at(1)) -> Text {
  requests = trace.load_on(sample, screen).requests
  expect requests[0].name() == "index.html"
  requests[1..].map(request => request.name().trim_prefix("https://")).sorted().join(" ")
}

// An end tag that no test opens. It makes a page's nesting uncertain, so its selectors aren't
// matched, and all its rules are counted by selector.
pub const stop_matching = "</u>"
