import ./banner { Mention }
import ./samples { banner_of }

test "frames, imports and linked pages are each read once, even in a cycle" {
  sample = banner_of(
    [
      (
        "index.html",
        `<iframe src=in/frame.html></iframe><a href=terms.html><img src=logo.svg></a>`,
      ),
      ("in/frame.html", `<link rel=stylesheet href=a.css><iframe src=../index.html></iframe>`),
      ("in/a.css", `@import "../b.css"; @import "gone.css";`),
      ("b.css", `@import "in/a.css"; p { background: url(in/x.png) }`),
      ("terms.html", ""),
    ],
    [("logo.svg", 1), ("in/x.png", 1), ("spare.html", 1)],
  )
  expect sample.pages.keys() == ["index.html", "in/frame.html", "terms.html"]
  expect sample.sheets.map((id, _) => id.path) == ["in/a.css", "b.css"]
  expect sample.mentions.has(Mention { source: "b.css", kind: :picture, target: :file("in/x.png") })
}

// Each of these is well-formed XML by itself, and loads nothing.
table Filler      | source: Str {
  comment         | `<!-- <img src="hidden"/> <![CDATA[ <? -->`
  odd_comment     | `<!--> <img src="hidden"/> -->`
  cdata           | `<![CDATA[ > <img src="hidden"/> <!-- <? ]]>`
  instruction     | `<?note > <img src="hidden"/> <!-- <![CDATA[ ?>`
  empty_element   | `<title/>`
  quoted_brackets | `<p title="> ]]> --> ?>"/>`
}

type Element = iframe | noscript | svg | textarea | title | xmp
data Level { before: Filler?, element: Element, after: Filler? }

test "in XML, a picture is found inside any elements and between any other markup" (
  levels: List<Level>,
) {
  var source = `<img src="shown"/>`
  for level in levels {
    (before, after) = (level.before?.source else "", level.after?.source else "")
    source = "<{level.element}>{before}{source}{after}</{level.element}>"
  }

  sample = banner_of([("index.html", "<iframe src=a.xhtml>"), ("a.xhtml", source)])
  pictures = sample.mentions.keys().filter(mention => mention.kind == :picture)
  expect pictures.map(mention => mention.target) == [:file("shown")]
}

test "what can't be read is named" {
  expect banner_of([("other.html", "")]) fails Unreadable { path: "index.html", .. }
  deep = "<style>" + "(".repeat(300)
  expect banner_of([("index.html", deep)]) fails Unreadable { path: "index.html", .. }
}
