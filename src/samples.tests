// Banners that are held in memory, for other modules' tests.
import ./address { FilePath }
import ./banner { Banner }
import ./crawl
import ./weights { Weight, Weights }

// Makes a banner from its text files, and from the sizes of files that are never opened.
pub fn banner_of(
  texts: [(Str, Str)],
  sizes: [(Str, Size)] = [],
  weights: Weights = Map(),
) -> Banner {
  var files: banner.Files = Map()
  for (name, text) in texts { files[FilePath(name)] = text.size }
  for (name, size) in sizes { files[FilePath(name)] = size }
  crawl.read_banner("index.html", files, weights, path => {
    (_, text) = texts.first_where(((name, _)) => name == path) else panic("{path} was opened")
    copy text.bytes
  })
}

// The same, for files that needn't be UTF-8.
pub fn banner_of_bytes(contents: Map<Text, List<u8>>) -> Banner {
  var files: banner.Files = Map()
  for name, bytes in contents { files[FilePath(name)] = bytes.size }
  crawl.read_banner("index.html", files, Map(), path => contents[path])
}

// Takes each address without its https://, with its bytes and the addresses that it loads.
pub fn weights_of(entries: [(Str, Size, Str)]) -> Weights {
  Map.of(entries, ((name, bytes, loaded)) => {
    loads = loaded.words()
      .map(each => address.read_web_address("https://{each}") else panic("no address"))
    ("https://{name}", Weight { bytes, loads })
  })
}
