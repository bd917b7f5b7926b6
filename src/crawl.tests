import ./banner { Mention }
import ./samples { banner_of }

test "frames, imports and linked pages are each read once, even in a cycle" {
  sample = banner_of(
    [
      (
        "index.html",
        `<iframe src=in/frame.html></iframe><a href=terms.html><img src=logo.svg></a>`,
      ),
      ("in/frame.html", `<link rel=stylesheet href=a.css><iframe src=../index.html></iframe>`),
      ("in/a.css", `@import "../b.css"; @import "gone.css";`),
      ("b.css", `@import "in/a.css"; p { background: url(in/x.png) }`),
      ("terms.html", ""),
    ],
    [("logo.svg", 1), ("in/x.png", 1), ("spare.html", 1)],
  )
  expect sample.pages.keys() == ["index.html", "in/frame.html", "terms.html"]
  expect sample.sheets.map((id, _) => id.path) == ["in/a.css", "b.css"]
  expect sample.mentions.has(Mention { source: "b.css", kind: :picture, target: :file("in/x.png") })
}

test "a page is read in the encoding that it names" {
  windows_1252 = concat([`<meta charset=windows-1252><img src="caf`, [0xe9], `.png">`])
  utf_16 = concat([[0xff, 0xfe], `<img src="café.png">`.char_list().flat_map(c => [u8(Int(c)), 0])])
  for bytes in [windows_1252, utf_16] {
    sample = read_banner("index.html", Map.of_pairs([("index.html", 1)]), Map(), _ => bytes)
    expect sample.mentions.map(mention => mention.target) == [:file("café.png")]
  }
}

test "a stylesheet is read in the encoding that it names" {
  css = each(
    concat([`@charset "iso-8859-2"; p { mask: url(`, [0xb3], `.png) }`]),
    concat([`@charset "utf-16"; p { mask: url(ł.png) }`]),
    concat([`p { mask: url(ł.png) }`]),
  )
  files: Files = Map.of_pairs([("index.html", 1), ("a.css", 1)])
  sample = read_banner("index.html", files, Map(), path => {
    if path == "a.css" { css } else { concat(["<link rel=stylesheet href=a.css>"]) }
  })

  expect sample.mentions.has(Mention { source: "a.css", kind: :picture, target: :file("ł.png") })
}

test "a stylesheet's byte order mark doesn't hide its first rule" {
  sample = banner_of([
    ("index.html", `<link rel=stylesheet href=a.css>`),
    ("a.css", "\u{feff}@import 'b.css';"),
    ("b.css", ""),
  ])
  expect sample.sheets.any((id, _) => id.path == "b.css")
}

// Each of these is well-formed XML by itself, and loads nothing.
table Filler      | source: Str {
  comment         | `<!-- <img src="hidden"/> <![CDATA[ <? -->`
  odd_comment     | `<!--> <img src="hidden"/> -->`
  cdata           | `<![CDATA[ > <img src="hidden"/> <!-- <? ]]>`
  instruction     | `<?note > <img src="hidden"/> <!-- <![CDATA[ ?>`
  empty_element   | `<title/>`
  quoted_brackets | `<p title="> ]]> --> ?>"/>`
}

type Element = iframe | noscript | svg | textarea | title | xmp
data Level { before: Filler?, element: Element, after: Filler? }

test "in XML, a picture is found inside any elements and between any other markup" (
  levels: List<Level>,
) {
  var source = `<img src="shown"/>`
  for level in levels {
    (before, after) = (level.before?.source else "", level.after?.source else "")
    source = "<{level.element}>{before}{source}{after}</{level.element}>"
  }

  sample = banner_of([("index.html", "<iframe src=a.xhtml>"), ("a.xhtml", source)])
  pictures = sample.mentions.keys().filter(mention => mention.kind == :picture)
  expect pictures.map(mention => mention.target) == [:file("shown")]
}

test "what can't be read is named" {
  expect banner_of([("other.html", "")]) fails Unreadable { path: "index.html", .. }
  deep = "<style>" + "(".repeat(300)
  expect banner_of([("index.html", deep)]) fails Unreadable { path: "index.html", .. }
}
