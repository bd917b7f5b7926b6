// Splits a page into tags with Python's html.parser. html_parser.py answers the port, in a sandbox
// with no files and no network. It only reports what's written, and page.stet decides what it
// means.
import glue

pub data Attribute { name: Text, value: Text }

// Names are in lower case, and character references in values have been decoded.
pub data Tag { name: Text, attributes: List<Attribute> }

pub type Event =
  | start(Tag)
  | end(Text)
  | style_text(Text)   // all of a style element's text, which comes straight after its start
  | script_text(Text)  // all of a script element's text, if it has any
  | doctype(Text)      // what follows <!DOCTYPE in HTML
  | text               // HTML has more than spaces between two tags
  | self_closed        // the next end is that of a tag inside <svg> that ends in />
  | capitals(Text)     // XML has capitals in this element's name, or in class, id or style
  | cut_short          // the parser gave up on a tag or a comment that never ends
  | ambiguous          // a browser may find other tags than these

pub port HtmlParser {
  parse(source: Str, is_xml: Bool) readonly -> List<Event> fails glue.LibraryError
}

// If an attribute is repeated, browsers keep the first.
pub fn Tag.get(self, name: Str) -> Str? {
  attribute = try @attributes.first_where(each => each.name == name)
  attribute.value
}
