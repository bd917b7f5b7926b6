// Builds a page's tree from its tags. It supplies the elements that a browser does, but gives up on
// markup that a browser would repair in any other way.
import ./html_parser { Event, Tag }
import ./tree { Element, Tree }

pub type Source = html | srcdoc | xml

pub type Builder {
  tree: Tree,
  source: Source,
  stage: Stage = :start,
  open: List<Open> = [],
  outer_tags: Set<Text> = Set(),  // which of <html>, <head> and <body> have been written
  latest: Size? = none,           // the element of the last start tag
  is_lost: Bool = false,
  enclosures: List<Enclosure> = [],  // those that are open, even once the tree is lost
}

// The elements that change what a browser makes of the tags inside them.
type Enclosure = svg | foreignobject | math | select | frameset

type Stage = start | in_head | after_head | in_body

data Open {
  name: Text,
  element: Size,
  is_svg: Bool = false,
  is_supplied: Bool = false,
  holds_shadow: Bool = false,  // what's inside is out of the reach of the page's selectors
}

// Browsers stop nesting elements a little deeper than this.
const max_depth = 500

pub fn Builder.new(source: Source) -> Builder {
  var builder = Builder {
    tree: Tree {
      letter_case: if source == :html { :ignored } else { :exact },
      has_copies: source == :xml,  // Another file may use a part of this one.
    },
    source,
  }

  if source != :xml {
    builder.supply("html")
    builder.supply("head")
  }

  builder
}

// Returns none if it's uncertain how a browser nests the elements.
pub fn Builder.finish(take self) -> Tree? {
  var builder = self
  if builder.source != :xml and builder.stage != :in_body {
    while builder.open.size > 2 { builder.close() }
    builder.enter_body()
  }

  if builder.is_lost { none } else { take builder.tree }
}

// Whether every browser takes a <style> or a <link> at this point for what it is in HTML.
pub fn Builder.takes_styles_from(self, tag: Tag) -> Bool {
  match @enclosures.last() {
    none => true
    some(:math | :select | :frameset) => false
    some(:svg | :foreignobject) if tag.name != "link" => true
    some(_) if @source == :xml => tag.get("xmlns") == "http://www.w3.org/1999/xhtml"
    some(inner) => inner == :foreignobject and not @is_lost
  }
}

pub fn Builder.read(edit self, event: Event) {
  if event is :start(tag) and Enclosure.from_name(tag.name) is some(inner) {
    @enclosures.push(inner)
  }

  if event is :end(name) and @enclosures.last()?.name == name { _ = @enclosures.pop() }
  if @is_lost { return }

  match event {
    :doctype(text) => if @stage == :start {
      is_modern = text.lower_ascii().words().list() == ["html"]
      @tree.letter_case = if is_modern { :exact } else { :unknown }
      @stage = :in_head
    }
    :start(tag) => @start(tag)
    :end(name) => @end(name)
    :text => @read_text()
    :self_closed => if not @is_in_svg() { @is_lost = true }
    :capitals(name) => if not tree.has_capitals_in_svg(name) { @is_lost = true }
    :cut_short | :ambiguous => @is_lost = true
    :style_text(_) | :script_text(_) => {}
  }

  if @stage == :start { @stage = :in_head }
}

// Gives the element of the last start tag another name that it can be found by.
pub fn Builder.add_name(edit self, name: Str) {
  if @latest is some(element) { @tree.add_name(element, name) }
}

fn Builder.parent(self) -> Str {
  if @open.last() is some(last) { last.name } else { "" }
}

fn Builder.is_in_svg(self) -> Bool { @open.last() is some(last) and last.is_svg }
fn Builder.is_open(self, name: Str) -> Bool { @open.any(each => each.name == name) }

fn Builder.is_directly_in_head(self) -> Bool {
  @source != :xml and @stage != :in_body and @open.size == 2
}

const spaces = ascii_set(" \t\n\r\x0c")

fn Builder.start(edit self, tag: Tag) {
  @latest = none
  if @open.size > max_depth { @is_lost = true }
  if @source != :xml {
    @start_in_html(tag)
  } else if tag.name != "xml-stylesheet" {
    @add(tag.name, is_svg: tag.name == "svg" or @is_in_svg())
  }

  for name in (tag.get("class") else "").split_in(spaces) {
    if not name.is_empty() { @add_name(".{name}") }
  }

  if tag.get("id") is some(id) and @latest is some(element) {
    @add_name("#{id}")
    if @is_in_svg() { @tree.elements[element].can_be_copied = true }
  }

  if tag.name == "use" { @tree.has_copies = true }

  // SVG can animate a class without a script.
  if tag.get("attributename")?.trim() is some("class" | "id") { @is_lost = true }
}

fn Builder.start_in_html(edit self, tag: Tag) {
  name = tag.name
  if @is_in_svg() and @parent() is not "desc" | "foreignobject" | "title" {
    if ends_svg.has(name) { @is_lost = true }
    return @add(name, is_svg: true)
  }

  if name is "body" | "head" | "html" { return @start_outer(name) }

  stays_in_head = head_content.has(name) or (name == "noscript" and @stage != :after_head)
  if @is_directly_in_head() and not stays_in_head { @enter_body() }
  if table_parts.has(name) { @supply_wrapper(name) }
  if not @can_hold(name) { @is_lost = true }

  is_shadow_root =
    name == "template" and tag.get("shadowrootmode")?.lower_ascii() is some("closed" | "open")
  @add(name, is_svg: name == "svg", is_shadow_root)
  if void_elements.has(name) { @close() }
}

// These elements are there whether or not they're written, so a tag only gives them attributes.
fn Builder.start_outer(edit self, name: Str) {
  if name == "body" and @is_directly_in_head() { @enter_body() }

  is_late_head = name == "head" and (@stage is :after_head | :in_body or @tree.elements.size > 2)
  if not @outer_tags.add(name) or @open.size > 2 or is_late_head { @is_lost = true }
  @latest = @open[if name == "html" { 0 } else { 1 }].element
}

fn Builder.enter_body(edit self) {
  @close()
  @supply("body")
  @stage = :in_body
}

// Rows and columns that are written straight in a table get an element around them.
fn Builder.supply_wrapper(edit self, name: Str) {
  wrapper = if name == "tr" { "tbody" } else if name == "col" { "colgroup" } else { "" }
  is_in_wrapper = @open.last() is some(last) and last.is_supplied and table_parts.has(last.name)
  if is_in_wrapper and @parent() != wrapper and name is not "td" | "th" { @close() }
  if @parent() == "table" and wrapper != "" { @supply(wrapper) }
}

// Whether a browser simply puts such an element inside the one that's open.
fn Builder.can_hold(self, name: Str) -> Bool {
  fits_any_table_part = name is "script" | "style" | "template"
  match @parent() {
    "table" => name is "caption" | "colgroup" | "tbody" | "tfoot" | "thead" or fits_any_table_part
    "tbody" | "tfoot" | "thead" => name == "tr" or fits_any_table_part
    "tr" => name is "td" | "th" or fits_any_table_part
    "colgroup" => name == "col"
    "select" => name is "optgroup" | "option"
    "optgroup" => name == "option"
    "option" => false
    "noscript" if @stage != :in_body => name is "link" | "meta" | "style"
    else => not table_parts.has(name) and not @is_repaired(name)
  }
}

// Whether a browser may drop the tag, or close other elements for it.
fn Builder.is_repaired(self, name: Str) -> Bool {
  if ends_paragraph.has(name) and @is_open("p") { return true }

  match name {
    "frame" | "frameset" | "image" | "math" | "plaintext" => true
    "a" | "button" | "form" | "nobr" | "noscript" => @is_open(name)
    "li" => @is_open("li") and @parent() is not "menu" | "ol" | "ul"
    "dd" | "dt" => (@is_open("dd") or @is_open("dt")) and @parent() != "dl"
    "rb" | "rp" | "rt" | "rtc" => @parent() != "ruby"
    else => headings.has(name) and headings.has(@parent())
  }
}

fn Builder.end(edit self, name: Str) {
  if @source == :xml {
    if @parent() == name { @close() } else { @is_lost = true }
  } else if name is "body" | "head" | "html" and not @is_in_svg() {
    // These close nothing, since what follows still goes in the element that's open.
    if not @is_directly_in_head() { return }
    if name == "head" { @stage = :after_head } else { @enter_body() }
  } else if @parent() == name {
    @close()
  } else if name == "table" and @parent() is "colgroup" | "tbody" {
    @close()
    @close()
  } else if name == "br" or not void_elements.has(name) {
    @is_lost = true
  }
}

fn Builder.read_text(edit self) {
  if @is_directly_in_head() { @enter_body() }
  if @parent() == "colgroup" or (@parent() == "noscript" and @stage != :in_body) { @is_lost = true }
}

fn Builder.supply(edit self, name: Str) {
  @add(name)
  @open[@open.size - 1].is_supplied = true
}

fn Builder.add(edit self, name: Str, is_svg: Bool = false, is_shadow_root: Bool = false) {
  (element, parent) = (@tree.elements.size, @open.last()?.element)
  is_in_shadow = @open.last() is some(last) and last.holds_shadow
  @tree.elements.push(Element {
    parent,
    is_html: @source != :xml and not is_svg,
    can_be_copied: parent is some(at) and @tree.elements[at].can_be_copied,
  })

  @open.push(Open { name, element, is_svg, holds_shadow: is_in_shadow or is_shadow_root })
  @latest = if is_in_shadow { none } else { element }
  @add_name("*")
  @add_name(name)
}

fn Builder.close(edit self) {
  if @open.pop() is some(closed) { @tree.elements[closed.element].end = @tree.elements.size }
}

fn names(list: Str) -> Set<Text> { Set.of(list.words().map(name => Text(name))) }

// These are from the HTML standard's rules for building a tree.
const headings = names("h1 h2 h3 h4 h5 h6")
const table_parts = names("caption col colgroup tbody td tfoot th thead tr")
const head_content = names("base basefont bgsound link meta noframes script style template title")

const void_elements = names("""
  area base basefont bgsound br col embed hr img input keygen link meta param source track wbr
  """)

const ends_paragraph = names("""
  address article aside blockquote center dd details dialog dir div dl dt fieldset figcaption figure
  footer form h1 h2 h3 h4 h5 h6 header hgroup hr li listing main menu nav ol p pre search section
  summary table ul xmp
  """)

const ends_svg = names("""
  b big blockquote body br center code dd div dl dt em embed font h1 h2 h3 h4 h5 h6 head hr i img li
  listing menu meta nobr ol p pre ruby s small span strike strong sub sup table tt u ul var
  """)
