// Each file here is saved in the encoding that a browser would read it in, and names one picture.
import ./banner { Mention }
import ./contents
import ./samples { banner_of, loaded }

// The bytes are those of the letter ф.
table Charset  | label: Str     | letter: [u8] {
  shift_jis    | "Shift_JIS"    | [0x84, 0x86]
  windows_1251 | "windows-1251" | [0xf4]
  koi8         | "koi8-r"       | [0xc6]
  iso_2022     | "iso-2022-jp"  | [0x1b, '$', 'B', '\'', 'f', 0x1b, '(', 'B']
  utf8         | "utf-8"        | [0xd1, 0x84]
}

table Header | markup: Str {
  meta       | `<meta charset=LABEL>`
  pragma     | `<meta http-equiv=Content-Type content="text/html; charset='LABEL'">`
  second     | `<meta charset=unheard-of><meta charset=" LABEL "><meta charset=utf-8>`
  in_body    | `<body><meta charset=LABEL>`
  xml        | `<?xml version="1.0" encoding="LABEL"?>`
}

type Folder = Map<Text, List<u8>>

// Saves a file with the name of a new picture in place of its @@.
fn save(edit folder: Folder, path: Str, source: Str, charset: Charset) {
  picture = "{folder.size}.png"
  folder[path] = source.bytes.replace("@@", concat([charset.letter, picture]))
  if source.contains("@@") { folder["ф{picture}"] = [] }
}

fn expect_all_of_it_loads(folder: Folder) {
  sample = banner_of(folder.map((path, bytes) => (path[..], bytes[..])))
  expect loaded(sample) == folder.keys().filter(path => path != "index.html").sorted().join(" ")
  expect not contents.has_faults(sample)
}

type Declared = nothing | unknown_name | name(Charset) | byte_order_mark
type Chain = List<Declared> where it.size <= 3

fn Declared.over(self, inherited: Charset) -> Charset {
  match self {
    :nothing | :unknown_name => inherited
    :name(charset) => charset
    :byte_order_mark => :utf8
  }
}

fn Declared.in_sheet(self) -> Text {
  match self {
    :nothing => ""
    :unknown_name => `@charset "unheard-of";`
    :name(charset) => "@charset \"{charset.label}\";"
    :byte_order_mark => "\u{feff}@charset \"koi8-r\";"
  }
}

fn attribute_for(charset: Charset?) -> Text {
  if charset is some(stated) { "charset={stated.label}" } else { "" }
}

type Place = first_page | frame | srcdoc

// Puts the tags on a page that has this encoding, or in a frame that takes it from that page.
fn add_page(edit folder: Folder, tags: Str, place: Place, header: Header, charset: Charset) {
  start = header.markup.replace("LABEL", charset.label)
  body = match place {
    :first_page => Text(tags)
    :frame => "<iframe src=frame.html></iframe>"
    :srcdoc => "<iframe srcdoc='{tags}'></iframe>"
  }

  save(edit folder, "index.html", "{start}{body}<img src=\"@@\">", charset)
  if place == :frame {
    save(edit folder, "frame.html", "{tags}<img src=\"@@\">", charset)
  }
}

type SheetLoader = link(Charset?) | style | script

test "a stylesheet is read in its own encoding, or else in that of whatever loads it" (
  header: Header,
  of_page: Charset,
  place: Place,
  loader: SheetLoader,
  chain: Chain,
) {
  tag = match loader {
    :link(stated) => "<link rel=stylesheet href=0.css {attribute_for(stated)}>"
    :style => `<style>@import "0.css";</style>`
    :script => `<script>"0.css"</script>`
  }

  var folder = Folder(), charset = if loader is :link(some(stated)) { stated } else { of_page }
  add_page(edit folder, "{tag}<p class=\"a0 a1 a2 a3\">", place, header, of_page)
  for at, declared in chain + [Declared.nothing] {
    charset = declared.over(charset)
    next = if at < chain.size { "@import '{at + 1}.css';" } else { "" }
    rule = ".a{at}:hover \{ mask: url(\"@@\") }"
    save(edit folder, "{at}.css", declared.in_sheet() + next + rule, charset)
  }

  expect_all_of_it_loads(folder)
}

type ScriptLoader = classic(Charset?) | module(Charset?) | module_preload

test "a script is read in its tag's encoding or else its page's, unless it's a module" (
  header: Header,
  of_page: Charset,
  place: Place,
  loader: ScriptLoader,
  names_a_module: Bool,
) {
  (tag, charset) = match loader {
    :classic(stated) => ("<script src=0.js {attribute_for(stated)}></script>", stated else of_page)
    :module(stated) =>
      ("<script type=module src=0.js {attribute_for(stated)}></script>", Charset.utf8)
    :module_preload => (Text("<link rel=modulepreload href=0.js>"), Charset.utf8)
  }

  var folder = Folder()
  add_page(edit folder, tag, place, header, of_page)
  save(edit folder, "0.js", `"@@", "1.js"`, charset)
  save(edit folder, "1.js", `"@@"`, if names_a_module { :utf8 } else { of_page })
  expect_all_of_it_loads(folder)
}

test "a file that two pages load is read for each in its own encoding" {
  tags = each("<link rel=stylesheet href=shared><p>", "<script src=shared></script>")
  expect_all_of_it_loads(Map.of_pairs([
    ("index.html", concat(["<meta charset=windows-1251><iframe src=1.html></iframe>", tags])),
    ("1.html", concat(["<meta charset=koi8-r>", tags])),
    ("shared", concat([`p { mask: url("`, [0xf4], `") }`])),
    ("ф", []),
    ("Т", []),
  ]))
}

// Names the pictures that a.css refers to.
fn referred_to(page: [u8], css: [u8]) -> List<Text> {
  sample = banner_of([("index.html", page), ("a.css", css)])
  sample.mentions.filter_map(mention => {
    if mention.kind == :picture and mention.target is :file(path) { Text(path) } else { none }
  })
}

const link = "<link rel=stylesheet href=a.css>"

test "where nothing declares an encoding, a sheet is UTF-8 if it can be, or else Windows-1252" {
  header = each(
    Text(""),
    "<meta charset=unheard-of>",
    "<meta content='charset=koi8-r'>",
    "<body>{" ".repeat(1024)}<meta charset=koi8-r>",
  )
  name = each(concat(["é"]), [0xe9])
  expect referred_to(concat([header, link]), concat(["p\{mask:url(", name, ")}"])) == ["é"]
}

fn in_utf16(text: Str) -> List<u8> { text.char_list().flat_map(c => [u8(Int(c)), 0]) }

test "a page is read in the encoding that it names" {
  page = each(
    concat([`<meta charset=windows-1252><img src="caf`, [0xe9], `.png">`]),
    concat([[0xff, 0xfe], in_utf16(`<img src="café.png">`)]),
  )
  sample = banner_of([("index.html", page)])
  expect sample.mentions.map(mention => mention.target) == [:file("café.png")]
}

test "a stylesheet is read in the encoding that it names" {
  css = each(
    concat([`@charset "iso-8859-2"; p { mask: url(`, [0xb3], `.png) }`]),
    concat([`@charset "utf-16"; p { mask: url(ł.png) }`]),
    concat([`p { mask: url(ł.png) }`]),
  )
  sample = banner_of([("index.html", link), ("a.css", css)])
  expect sample.mentions.has(Mention { source: "a.css", kind: :picture, target: :file("ł.png") })
}

test "a stylesheet's byte order mark doesn't hide its first rule" {
  sample = banner_of([
    ("index.html", `<link rel=stylesheet href=a.css>`),
    ("a.css", "\u{feff}@import 'b.css';"),
    ("b.css", ""),
  ])
  expect sample.sheets.any((id, _) => id.path == "b.css")
}

test "a sheet takes UTF-16 from a page that has its mark, but not from one that only names it" {
  css = `p{mask:url(é)}`
  expect referred_to(concat([[0xff, 0xfe], in_utf16(link)]), in_utf16(css)) == ["é"]
  expect referred_to("<meta charset=utf-16>{link}", css) == ["é"]
}

test "a frame's files are still read as UTF-8 if that's what they are" {
  page = "<meta charset=koi8-r><iframe srcdoc='{link}'></iframe>"
  expect referred_to(page, `p{mask:url(é)}`) == ["é"]
}

test "a page that reads differently in two frames leaves the banner partly checked" {
  (letter, is_alike) = each((concat([[0xf4]]), false), (concat(["ф"]), true), (concat(["f"]), true))
  frame = "<iframe src=2.html></iframe>"
  sample = banner_of([
    ("index.html", concat(["<meta charset=windows-1251><iframe src=1.html></iframe>", frame])),
    ("1.html", concat(["<meta charset=koi8-r>", frame])),
    ("2.html", link),
    ("a.css", concat([`p::after { content: "`, letter, `" }`])),
  ])
  expect contents.is_fully_checked(sample) == is_alike
}
