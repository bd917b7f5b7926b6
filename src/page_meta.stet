// Reads what a page's <meta> tags declare.
import ./attributes { word }
import ./encoding { Encoding }
import ./html_parser { Tag }
import ./page { Doubt }
import ./screen { Dimensions, Pixels }

pub type MetaReader {
  pub readonly encoding: Encoding = :unstated,
  pub readonly ad_size: Dimensions? = none,
  starts_with_charset: Bool,  // a browser looks no further into the body for an encoding
  has_body_tag: Bool = false,
}

pub fn MetaReader.new(source: Str) -> MetaReader {
  MetaReader { starts_with_charset: source.first_bytes(1024).lower_ascii().contains("charset") }
}

pub fn MetaReader.open_body(edit self) { @has_body_tag = true }

pub fn MetaReader.read_encoding(edit self, meta: Tag) {
  if @starts_with_charset or not @has_body_tag { @encoding = @encoding.or_else(encoding_in(meta)) }
}

fn encoding_in(meta: Tag) -> Encoding {
  if meta.get("charset") is some(label) { return Encoding.of_declaration(label) }
  if word(meta, "http-equiv") != "content-type" { return :unstated }
  encoding.setting_in(word(meta, "content"), "charset")
}

// Reads "width=300,height=250". A size of 0 is the convention for a banner that fits any space.
pub fn MetaReader.read_ad_size(edit self, meta: Tag) -> Doubt? {
  if word(meta, "name") != "ad.size" or @ad_size is not none { return none }
  content = try meta.get("content")?.lower_ascii()
  (width, height) = (pixels_for("width", content), pixels_for("height", content))
  if width == 0 and height == 0 { return none }

  @ad_size = dimensions_of(width, height)
  if @ad_size is none { :unread_size } else { none }
}

const setting_ends = ascii_set(";,")

fn pixels_for(name: Str, settings: Str) -> Int? {
  for setting in settings.split_in(setting_ends) {
    (key, some(value)) = setting.cut('=') else continue
    if key.trim() == name { return value.trim().trim_suffix("px").to_int() }
  }

  none
}

fn dimensions_of(width: Int?, height: Int?) -> Dimensions? {
  Dimensions { width: try Pixels.of(try width), height: try Pixels.of(try height) }
}

pub fn is_style_policy(meta: Tag) -> Bool {
  word(meta, "http-equiv") == "content-security-policy"
    and ["default-src", "style-src"].any(name => word(meta, "content").contains(name))
}

const delay_ends = ascii_set(";, \t\n\r\x0c")

// Reads "5; url='next.html'", or as little as "5 next.html".
pub fn refresh_address(meta: Tag) -> Str? {
  if word(meta, "http-equiv") != "refresh" { return none }
  whole = try meta.get("content")?.trim()
  var rest = whole[whole.skip(try whole.find_in(delay_ends), delay_ends)..]
  if rest.cut('=') is (key, some(value)) and key.trim().equals_no_case_ascii("url") {
    rest = value.trim()
  }

  match try rest.get(0) {
    '"' => rest[1..].cut('"').0
    '\'' => rest[1..].cut('\'').0
    else => rest
  }
}
