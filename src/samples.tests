// Banners that are held in memory, for other modules' tests.
import ./address { FilePath }
import ./banner { Banner }

// Makes a banner from its text files, and from the sizes of files that are never opened.
pub fn banner_of(texts: [(Str, Str)], sizes: [(Str, Size)] = []) -> Banner {
  var files: banner.Files = Map()
  for (name, text) in texts { files[FilePath(name)] = text.size }
  for (name, size) in sizes { files[FilePath(name)] = size }
  banner.read("index.html", files, path => {
    (_, text) = texts.first_where(((name, _)) => name == path) else panic("{path} was opened")
    copy text.bytes
  })
}
