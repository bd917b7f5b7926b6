// Reads the attributes that several kinds of tag share.
import ./condition { Condition }
import ./css_syntax
import ./encoding { Encoding }
import ./html_parser { Tag }

// Returns an attribute whose value is a keyword, or "" if it's missing.
pub fn word(tag: Tag, name: Str) -> Text { (tag.get(name) else "").trim().lower_ascii() }

// An SVG file chooses its own name for xlink.
pub fn href(tag: Tag) -> Str? {
  if (tag.get("href") else tag.get("xlink:href")) is some(written) { return written }
  attribute = try tag.attributes.first_where(each => each.name.ends_with(":href"))
  attribute.value
}

pub fn media(tag: Tag) -> Condition {
  condition.read_media(css_syntax.parse(tag.get("media") else ""))
}

pub fn charset(tag: Tag) -> Encoding { Encoding.of_label(tag.get("charset") else return :unstated) }
