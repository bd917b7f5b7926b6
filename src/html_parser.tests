import html

fn outline(source: Str) -> Text {
  HtmlParser.parse(source, is_xml: source.starts_with("<?xml"))
    .map(event => match event {
      :start(tag) => tag.name + tag.attributes.map(each => " {each.name}={each.value}").join("")
      :end(name) => "/{name}"
      :style_text(text) | :script_text(text) => "[{text}]"
      :doctype(text) => "doctype{text}"
      :text => "text"
      :self_closed => "self-closed"
      :capitals(name) => "capitals in {name}"
      :cut_short => "cut short"
      :ambiguous => "ambiguous"
    })
    .join(", ")
}

test outline {
  `<IMG Src="a&amp;b.png" hidden>`                => "img src=a&b.png hidden="
  `<style>a > b &amp; <i></style>`                => "style, [a > b &amp; <i>], /style"
  `<style>never closed`                           => "style, [never closed]"
  `<svg><style><![CDATA[a > b]]></style></svg>`   => "svg, style, [a > b], /style, /svg"
  `<svg><title><image href=a /></title>`          => "svg, title, image href=a, self-closed, /image, /title"
  `<?xml-stylesheet href="a.css"?>`               => "xml-stylesheet href=a.css"
  `<?xml?><!DOCTYPE svg PUBLIC "-//W3C//DTD SVG 1.1//EN" 'svg11.dtd'><svg:g/>` => "g, /g"
  `<?xml?><!DOCTYPE svg [<!ENTITY a "b">]>`       => "ambiguous"
  `<p><img src="a.png><script>`                   => "p, cut short"
  `<p><!-- <img>`                                 => "p, cut short"
  `<script><!--<script></script><img></script>`   => "script, [<!--<script></script><img>], /script"
  `<a b = 'c'd=e/ f/><br/></a >`                  => "a b=c d=e/ f=, br, /a"
  `<!DocType html> <title>a</title>b<p>&#32;</p>` => "doctype html, title, /title, text, p, /p"
  `<?xml?><X:g viewBox="a"><x:G Class="a">`       => "g viewbox=a, capitals in g, capitals in class, g class=a"
  `<p>R&D`                                        => "p"
}

table Piece         | source: Str {
  picture           | `<img src="a.png">`
  open_comment      | "<!--"
  empty_comment     | "<!-->"
  close_comment     | "-->"
  odd_close_comment | "--!>"
  marked_section    | "<![x"
  cdata             | "<![CDATA["
  conditional       | "<![endif]>"
  open_script       | "<script>"
  close_script      | "</script x>"
  open_style        | "<style>"
  close_style       | "</STYLE/>"
  open_title        | "<title>"
  close_title       | "</title>"
  open_frame        | "<iframe src=b.html>"
  close_frame       | "</iframe>"
  stray             | " < > "
}

// Stet's own tokenizer follows the HTML standard, and shares no code with Python's.
test "it finds the tags that a browser would" (pieces: List<Piece>) {
  source = pieces.map(piece => piece.source).join("")
  found = HtmlParser.parse(source, false)
    .filter_map(event => if event is :start(tag) { tag.name } else { none })
  expected =
    html.tokens(source).filter_map(token => if token is :start(tag) { tag.name } else { none })
  expect found == expected
}

fn tags_in(events: [Event]) -> List<Tag> {
  events.filter_map(event => {
    :start(tag) = event else return none
    firsts = tag.attributes.group_by(each => each.name).values().map(repeats => repeats[0])
    Tag { ..tag, attributes: firsts }
  })
}

fn expect_a_browsers_tags(source: Str) {
  events = HtmlParser.parse(source, false)
  expected = html.tokens(source).filter_map(token => {
    :start(tag) = token else return none
    Tag {
      name: tag.name,
      attributes: tag.attributes.map(((name, value)) => Attribute { name, value }),
    }
  })

  expect events.last() is some(:ambiguous | :cut_short) or tags_in(events) == expected
}

table Scrap      | source: Str {
  name           | "a"
  space          | " "
  no_break_space | "\u{a0}"
  equals         | "="
  quote          | `"`
  apostrophe     | "'"
  slash          | "/"
  close          | ">"
  open           | "<b"
  open_end       | "</"
  null           | "\x00"
  entity         | "&reg"
  semicolon      | ";"
  number         | "&#65"
}

test "however a tag is written, it's split as in a browser or the page is doubted" (
  scraps: List<Scrap>,
) {
  middle = scraps.map(scrap => scrap.source).join("")
  for opening in ["<p", "<p a=", `<p a="`, "</p", "<style", "<title></title"] {
    expect_a_browsers_tags(opening + middle + `><img src="a">`)
  }
}

type Element = svg | math | foreignobject | mi | g | p | title | style | textarea

type Markup = open(Element) | close(Element) | empty(Element) | comment_around_end(Element) | cdata

test "wherever an element is, it holds what it does in a browser or the page is doubted" (
  markup: List<Markup>,
) {
  pieces: List<Text> = markup.map(each => match each {
    :open(element) => "<{element}>"
    :close(element) => "</{element}>"
    :empty(element) => "<{element}/>"
    :comment_around_end(element) => "<{element}><!--</{element}><a>-->"
    :cdata => "<![CDATA[><a>]]>"
  })

  // A page is often doubted because of its end, so each of its beginnings is tried too.
  for count in 0..=min(pieces.size, 12) { expect_a_browsers_tags(pieces[..count].join("")) }
  expect_a_browsers_tags(pieces.join(""))
}
