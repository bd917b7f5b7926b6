// Settles each page's encoding, which is kept as `Page.encoding`. It's the first of these:
//
// 1. What the file declares, by its byte order mark, a <meta> tag or an XML prolog, in that order.
// 2. For an HTML file in a frame, that of the first page that was found to frame it. A srcdoc
//    takes its own file's. Either is `:from_parent`, which gives way to text that's valid UTF-8.
// 3. `:unstated`.
//
// A page passes its encoding on to its sheets, scripts and frames, for those that declare none.
import ./address { Base, FilePath, is_xml }
import ./banner { Banner }
import ./encoding { Encoding }
import ./page { Page }

pub type PageEncodings {
  of_parents: Map<FilePath, Set<Encoding>>,  // what each file may take from the pages that frame it
  declared: Set<FilePath>,                   // the files that declare their own
}

pub fn PageEncodings.new() -> PageEncodings { PageEncodings { of_parents: Map(), declared: Set() } }

pub fn PageEncodings.note_frame(edit self, path: FilePath, parent: Page) {
  if not is_xml(path) {
    @of_parents.get_or_insert(path, Set()).add(parent.encoding.for_frames())
  }
}

// Returns the file's page and those in its srcdoc attributes, each with its encoding.
pub fn PageEncodings.read_pages(edit self, path: FilePath, bytes: [u8]) -> List<Page> {
  (base, as_xml) = (Base.of_file(path), is_xml(path))
  media_type = if as_xml { "text/xml" } else { "text/html" }
  first_guess = Encoding.unstated.decode(bytes, media_type)
  var pages = page.read(first_guess, base, as_xml)

  own = encoding.of_page(bytes, if as_xml { :unstated } else { pages[0].meta_encoding })
  if own is not :unstated { @declared.add(path) }
  settled = own.or_else(@of_parents.get(path)?.key_at(0) else :unstated)

  // As in a browser, a page is read again if its encoding turns out to be another.
  source = settled.decode(bytes, media_type)
  if source != first_guess { pages = page.read(source, base, as_xml) }

  for position, edit each in pages {
    each.set_encoding(if position == 0 { settled } else { settled.for_frames() })
  }

  pages
}

// A page is only read in one encoding, though each of its parents may give it another. Returns
// those that would then read differently, in their own text or in their sheets.
pub fn PageEncodings.pages_in_doubt<E>(
  self,
  banner: Banner,
  read_file: fn(FilePath) -> List<u8> fails E,
) -> List<FilePath> {
  var paths = List<FilePath>()
  for path, encodings in @of_parents {
    settled = banner.pages[path][0].encoding
    others = encodings.keys().filter(other => other != settled)
    if others.is_empty() or @declared.has(path) { continue }

    styles = banner.styles_of(path, banner.pages[path].flat_map(each => each.cascades()))
    reads_differently = Set.of(styles.map(each => each.0)).any(file => {
      bytes = read_file(file)
      others.any(other => other.decode(bytes) != settled.decode(bytes))
    })

    if reads_differently { paths.push(path) }
  }

  paths
}
