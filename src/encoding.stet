// Decides how a page, a stylesheet or a script is decoded, and decodes it. A page's encoding
// also depends on the pages that frame it, as page_encodings.stet explains.
import extra/mime

// A label is in lower case, and is one that can be decoded.
pub type Encoding =
  | unstated  // UTF-8 if the bytes are valid as that, and otherwise Windows-1252
  | stated(Text)
  | from_parent(Text)  // for a frame, and one that a browser may pass over for UTF-8

pub const utf8: Encoding = :stated("utf-8")

// A label that isn't known declares nothing.
pub fn Encoding.of_label(written: Str) -> Encoding {
  label = written.trim().lower_ascii()
  if label.has(';') or label.has('"') { return :unstated }
  _ = mime.decode_web_page_strict([0xff], "text/plain; charset={label}") catch e {
    if e is mime.DecodeError(:no_charset) { return :unstated }
  }

  :stated(label)
}

// A file that can name its own encoding in ASCII isn't in UTF-16, whatever it says.
pub fn Encoding.of_declaration(written: Str) -> Encoding {
  named = Encoding.of_label(written)
  if named.decode("ascii") == "ascii" { named } else { utf8 }
}

pub fn Encoding.or_else(self, other: Encoding) -> Encoding {
  if self is :unstated { other } else { self }
}

// Returns what a page that declares none takes from this one, in a frame.
pub fn Encoding.for_frames(self) -> Encoding {
  match self {
    :stated(label) => if @decode("ascii") == "ascii" { :from_parent(label) } else { :unstated }
    :unstated | :from_parent(_) => self
  }
}

// A byte order mark comes before any other encoding.
pub fn Encoding.decode(self, bytes: [u8], media_type: Str = "text/plain") -> Text {
  is_utf8 = self is :from_parent(_) and not bytes.is_ascii() and bytes.utf8() is not none
  if self is :stated(label) | :from_parent(label) and not is_utf8 {
    mime.decode_web_page_lossy(bytes, "{media_type}; charset={label}")
  } else {
    mime.decode_web_page_lossy(bytes, media_type)
  }
}

fn by_mark(bytes: [u8]) -> Encoding {
  match bytes {
    [0xef, 0xbb, 0xbf, ..] => utf8
    [0xfe, 0xff, ..] => :stated("utf-16be")
    [0xff, 0xfe, ..] => :stated("utf-16le")
    else => :unstated
  }
}

// `inherited` is the encoding of whatever loads the sheet.
pub fn of_sheet(bytes: [u8], inherited: Encoding) -> Encoding {
  rest = bytes.strip_prefix(`@charset "`) else return by_mark(bytes).or_else(inherited)
  (label, after) = rest.cut('"')
  declared = Encoding.of_declaration(label.utf8_lossy())
  is_well_formed = after?.starts_with(";") == true
  if is_well_formed { declared.or_else(inherited) } else { inherited.or_else(declared) }
}

// Returns what a page declares, given what its <meta> tags do.
pub fn of_page(bytes: [u8], in_meta: Encoding) -> Encoding {
  prolog = bytes.trim_start().strip_prefix("<?xml")?.cut('>').0 else []
  by_mark(bytes).or_else(in_meta).or_else(setting_in(prolog.utf8_lossy(), "encoding"))
}

const quotes = ascii_set("\"'")
const label_ends = ascii_set(" \t\n\r\x0c;\"'")

// Reads the label in a text such as `text/html; charset=koi8-r`.
pub fn setting_in(text: Str, name: Str) -> Encoding {
  lower = text.lower_ascii()
  (_, some(rest)) = lower.cut_text(name) else return :unstated
  value = (rest.trim().strip_prefix("=") else return :unstated).trim().trim_chars(quotes)
  Encoding.of_declaration(value[..(value.find_in(label_ends) else value.size)])
}
