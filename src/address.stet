// Works out where an address in a page or a stylesheet leads, as a browser would.
import url

// The path of a file below the banner's folder. Each file has only one spelling, and no value of
// this type can name anything above the folder.
pub type FilePath = Text where is_file_path(it)

pub fn is_file_path(path: Str) -> Bool {
  path.split('/').all(name => name != "" and name != "." and name != ".." and not name.has(0))
}

// An address on another server. The host is in lower case, without a port or a final dot.
pub data Outside { host: Text, address: Text }

pub type Target =
  | file(FilePath)
  | outside(Outside)
  | embedded       // a data: address, whose bytes are in the file that has it
  | script(Text)   // the source in a javascript: address
  | nothing        // an empty address, a place in the same page, or about:blank
  | unknown        // an address that only a browser could work out
  | escapes(Text)  // a path that leaves the banner's folder, as it was written
  | invalid(Text)  // an address that no browser could load, as it was written

// What relative addresses start from.
pub type Base = folder(List<Text>) | site(Outside) | above_banner

pub fn Base.of_file(path: FilePath) -> Base {
  var names: List<Text> = path.split('/').map(name => Text(name))
  _ = names.pop()
  :folder(names)
}

// Returns the base that `<base href="…">` sets. Browsers ignore one that they can't use.
pub fn Base.moved_to(self, written: Str) -> Base {
  address = clean(written)
  if self is :folder(folders) and is_relative_path(address) {
    var names = follow_path(folders, address) else return :above_banner
    _ = names.pop()
    return :folder(names)
  }

  match @resolve(written) {
    :outside(outside) => :site(outside)
    :escapes(_) => :above_banner
    :file(_) | :embedded | :script(_) | :nothing | :unknown | :invalid(_) => self
  }
}

pub fn Base.resolve(self, written: Str) -> Target {
  address = clean(written)
  if address.is_empty() { return :nothing }
  if scheme_of(address) is some(scheme) { return resolve_absolute(scheme, address, written) }
  if address.starts_with("//") { return on_web("https", address) else :invalid(written) }

  match self {
    :folder(folders) => resolve_in_folder(folders, address, written)
    :site(site) => resolve_on_site(site, address) else :invalid(written)
    :above_banner => :escapes(written)
  }
}

// Returns none unless it's a whole address that begins with http or https.
pub fn read_web_address(written: Str) -> Outside? {
  address = clean(written)
  :outside(outside) = resolve_absolute(try scheme_of(address), address, written) else return none
  outside
}

const controls_and_space = ascii_set_where(c => c <= ' ')

// Drops what browsers ignore, including the fragment, and reads a path's backslashes as slashes.
fn clean(written: Str) -> Text {
  address = written.trim_chars(controls_and_space).cut('#').0
  (path, query) = address.cut('?')
  on_one_line(path.replace("\\", "/") + if query is some(text) { "?{text}" } else { "" })
}

fn on_one_line(address: Str) -> Text {
  address.replace("\t", "").replace("\n", "").replace("\r", "")
}

fn scheme_of(address: Str) -> Text? {
  (scheme, some(_)) = address.cut(':') else return none
  is_scheme = (try scheme.get(0)).is_letter()
    and scheme.bytes.all(c => c.is_letter() or c.is_digit() or c is '+' | '-' | '.')
  if is_scheme { scheme.lower_ascii() } else { none }
}

fn is_relative_path(address: Str) -> Bool {
  scheme_of(address) is none and not address.starts_with("/")
}

fn resolve_absolute(scheme: Str, address: Str, written: Str) -> Target {
  match scheme {
    "http" | "https" => on_web(scheme, address[scheme.size + 1..]) else :invalid(written)
    "data" => :embedded
    "javascript" => :script(source_in(written))
    "about" => :nothing
    "file" => :escapes(written)
    // A single letter is a drive on the designer's own machine, as in C:/art/logo.png.
    else => if scheme.size == 1 { :escapes(written) } else { :invalid(written) }
  }
}

// All that follows the scheme is run, including any #.
fn source_in(written: Str) -> Text {
  on_one_line(written[written.find_or_end(':') + 1..]).percent_decode_lenient().utf8_lossy()
}

// `rest` is what follows the scheme. Browsers accept any number of slashes before the host.
fn on_web(scheme: Str, rest: Str) -> Target? {
  repaired = try url.repair("{scheme}://{rest[rest.skip(0, "/")..]}")
  parts = try url.parse(repaired)
  host = try parts.normalized_host()
  default_port = if scheme == "https" { 443 } else { 80 }
  port = if parts.port is some(number) and number != default_port { ":{number}" } else { "" }
  path = if parts.path.is_empty() { "/" } else { url.remove_dot_segments(parts.path) }
  query = if parts.query is some(text) { "?{text}" } else { "" }
  :outside(Outside { host, address: "{scheme}://{host}{port}{path}{query}" })
}

fn resolve_on_site(site: Outside, address: Str) -> Target? {
  whole = try url.resolve(site.address, try url.repair(address))
  (scheme, rest) = whole.cut(':')
  on_web(scheme, try rest)
}

fn resolve_in_folder(folders: [Text], address: Str, written: Str) -> Target {
  if address.starts_with("?") { return :nothing }
  if address.starts_with("/") { return :escapes(written) }

  names = follow_path(folders, address) else return :escapes(written)
  if names.any(name => name.has('/')) { return :invalid(written) }
  :file(FilePath.of(names.join("/")) else return :invalid(written))
}

// Returns the names that lead to a relative address, of which the last is empty for a folder.
// Returns none if the path climbs out of the banner, even if it then comes back in.
fn follow_path(folders: [Text], address: Str) -> List<Text>? {
  var names = copy folders, ends_in_dots = false
  for part in address.cut('?').0.split('/') {
    name = part.percent_decode_lenient().into_text() else Text(part)
    ends_in_dots = name == "." or name == ".."
    if name == ".." { _ = try names.pop() } else if name != "." { names.push(name) }
  }

  if ends_in_dots { names.push("") }
  names
}

// Returns the end of a file's name in lower case, without its dot.
pub fn extension(path: Str) -> Text {
  (_, some(ending)) = path.cut_last('.') else return ""
  if ending.has('/') { "" } else { ending.lower_ascii() }
}

pub fn Outside.extension(self) -> Text { extension(@address.cut('?').0) }

pub fn is_page(path: FilePath) -> Bool { extension(path) is "htm" | "html" or is_xml(path) }
pub fn is_xml(path: FilePath) -> Bool { extension(path) is "svg" | "xhtml" }
