// Works out what the tags of an HTML page or an SVG document refer to.
import ./address { Base, Target }
import ./attributes { charset, href, media, word }
import ./encoding { Encoding }
import ./html_parser { Attribute, Event, HtmlParser, Tag }
import ./kind { Kind }
import ./nesting { Builder }
import ./offer { Offer }
import ./page_meta { MetaReader }
import ./page_pictures { PictureReader }
import ./page_players { Player }
import ./page_styles { StyleReader }
import ./screen { Dimensions }
import ./stylesheet { Rule }
import ./tree { Tree }

// One thing that a page loads, from one of its offers. A document's own references load too.
pub data Reference {
  kind: Kind,
  offers: List<Offer>,
  is_document: Bool = false,
  is_named: Bool = false,          // it's from a script's string, and not from a tag
  playlists: Set<Target> = Set(),  // those of a video's or a sound's files that only list others
  encoding: Encoding = :unstated,  // of a script, if its tag gives it another than its page's
}

// A reason why a page may break a limit, though nothing that was found in it does.
pub table Doubt | description: Str {
  cut_short     | "a tag or a comment that never ends"
  ambiguous     | "markup that a browser may read differently"
  unread_use    | "a <use> of a file that isn't an .svg, which wasn't read"
  late_base     | "a <base> after other content, which a browser may ignore"
  no_path       | "an address with no path, which wasn't followed"
  unread_size   | "an ad.size that isn't like width=300,height=250"
  two_encodings | "no encoding of its own, and is framed by pages that have different ones"
}

pub data Page {
  references: List<Reference> = [],  // a script that's written in the page has the target :script
  styles: List<Rule> = [],
  shadow_styles: List<List<Rule>> = [],  // each shadow tree's styles compete only among themselves
  named_styles: List<List<Rule>> = [],   // so do those of each sheet that a script names
  links: List<Target> = [],              // these don't load with the page
  icons: List<Target> = [],              // a browser doesn't fetch these for a frame
  tree: Tree? = none,                    // if selectors can be matched against it
  base: Base = :folder([]),              // once the whole page has been read
  is_xml: Bool = false,
  declared_size: Dimensions? = none,
  meta_encoding: Encoding = :unstated,  // what its <meta> tags say
  encoding: Encoding = :unstated,       // as page_encodings.stet settles it
  doubts: List<Doubt> = [],
}

pub fn Page.set_encoding(edit self, take encoding: Encoding) {
  @edit_own_cascades((edit rules) => stylesheet.pass_on(encoding, edit rules))
  @encoding = encoding
}

pub fn Page.has_names(self) -> Bool {
  not @named_styles.is_empty() or @references.any(each => each.is_named)
}

pub fn Page.cascades(self) -> List<[Rule]> {
  @own_cascades() + @named_styles.map(rules => rules[..])
}

pub fn Page.own_cascades(self) -> List<[Rule]> {
  [@styles[..]] + @shadow_styles.map(rules => rules[..])
}

pub fn Page.edit_own_cascades(edit self, change: fn(edit List<Rule>)) {
  change(edit @styles)
  for edit rules in @shadow_styles { change(edit rules) }
}

// Returns the page, and then the pages that are written inside its frames' srcdoc attributes.
pub fn read(source: Str, base: Base, is_xml: Bool = false) -> List<Page> {
  var pages = List<Page>(), waiting: List<(Text, Base)> = [(source, base)]
  var has_style_policy = false  // A srcdoc page inherits it.
  while waiting.pop() is some((next_source, next_base)) {
    written_as: nesting.Source = if not pages.is_empty() {
      :srcdoc
    } else if is_xml {
      :xml
    } else {
      :html
    }

    var reader = Reader {
      page: Page { is_xml: written_as == :xml },
      base: next_base,
      builder: Builder(written_as),
      styles: StyleReader(has_style_policy),
      meta: MetaReader(next_source),
    }

    for event in HtmlParser.parse(next_source, written_as == :xml) { reader.read(event) }
    has_style_policy = reader.styles.has_policy
    waiting.append(replace(edit reader.inline_frames, []))
    pages.push(reader.finish())
  }

  pages
}

// Reads links, scripts and frames itself, and passes other tags on to their own readers.
type Reader {
  page: Page,
  base: Base,
  builder: Builder,
  styles: StyleReader,
  meta: MetaReader,
  pictures: PictureReader = PictureReader(),
  player: Player? = none,
  inline_frames: List<(Text, Base)> = [],
  has_base_tag: Bool = false,
  is_past_head: Bool = false,
  parent: Text = "",  // the element that was opened last, apart from those that hold nothing
  runs_script_text: Bool = false,  // of the <script> that was opened last
}

fn Reader.read(edit self, event: Event) {
  @builder.read(event)
  match event {
    :start(tag) => @start(tag)
    :end(name) => @end(name)
    :style_text(text) => @styles.read_style_text(text, @base)
    :script_text(text) => if @runs_script_text { @note(:script, :script(text)) }
    :cut_short => @doubt(:cut_short)
    :ambiguous => @doubt(:ambiguous)
    :doctype(_) | :text | :self_closed | :capitals(_) => {}
  }
}

fn Reader.finish(take self) -> Page {
  @close_player()
  var page = take @page
  page.base = take @base
  page.declared_size = @meta.ad_size
  page.meta_encoding = @meta.encoding
  if not @styles.has_policy { page.tree = (take @builder).finish() }
  (take @styles).finish(edit page)
  page
}

fn Reader.start(edit self, tag: Tag) {
  @read_common_attributes(tag)
  if not holds_nothing(tag.name) { @parent = tag.name }
  if not belongs_in_head(tag.name) { @is_past_head = true }
  match tag.name {
    "a" | "area" => @add_link(href(tag))
    "animate" | "set" => @read_animation(tag)
    "audio" => @open_player(:audio, tag)
    "base" => @read_base(tag)
    "body" => @meta.open_body()
    "button" => @add_link(tag.get("formaction"))
    "embed" | "frame" => @add_embedded(tag, "src")
    "feimage" => @add(:picture, href(tag))
    "filter" | "lineargradient" | "mpath" | "pattern" | "radialgradient" | "textpath" | "use" =>
      @add_used(href(tag))
    "form" => @add_link(tag.get("action"))
    "iframe" => @read_iframe(tag)
    "image" => {
      @add(:picture, href(tag))
      @read_img(tag)  // Outside SVG, it's another name for <img>.
    }
    "img" => @read_img(tag)
    "input" => {
      @add_link(tag.get("formaction"))
      if word(tag, "type") == "image" { @add(:picture, tag.get("src")) }
    }
    "link" => @read_link(tag)
    "meta" => @read_meta(tag)
    "noscript" => @styles.open_noscript()
    "object" => @add_embedded(tag, "data")
    "picture" => @pictures.open()
    "script" => @read_script(tag)
    "source" => @read_source(tag)
    "style" => @styles.open_style(tag, @builder)
    "template" => @styles.open_template(tag)
    "track" => @add(:other, tag.get("src"))
    "video" => @open_player(:video, tag)
    "xml-stylesheet" => @read_xml_stylesheet(tag)
    else => {}
  }
}

fn belongs_in_head(name: Str) -> Bool {
  name is "base" | "head" | "html" | "link" | "meta" | "script" | "style" | "title"
}

fn holds_nothing(name: Str) -> Bool { name is "animate" | "img" | "set" | "source" | "track" }

fn Reader.end(edit self, name: Str) {
  if not holds_nothing(name) { @parent = "" }
  match name {
    "audio" | "video" => @close_player()
    "noscript" => @styles.close_noscript()
    "picture" => @pictures.close()
    "template" => @styles.close_template()
    else => {}
  }
}

// Further on it may be in SVG or a <noscript>, for instance, where it has no effect.
fn Reader.read_base(edit self, tag: Tag) {
  written = tag.get("href") else return
  if @has_base_tag or @styles.is_in_template() { return }
  if @is_past_head { @doubt(:late_base) }
  @base = @base.moved_to(written)
  @has_base_tag = true
}

fn Reader.add(edit self, kind: Kind, written: Str?, is_document: Bool = false) {
  target = @base.resolve(written else return)
  @page.references.push(Reference { kind, offers: [Offer.only(target)], is_document })
}

fn Reader.add_link(edit self, written: Str?) {
  @page.links.push(@base.resolve(written else return))
}

fn Reader.add_script(edit self, written: Str?, take encoding: Encoding) {
  target = @base.resolve(written else return)
  @page.references.push(Reference { kind: :script, offers: [Offer.only(target)], encoding })
}

// Records something that the page has, though it needs no request.
fn Reader.note(edit self, kind: Kind, take target: Target) {
  @page.references.push(Reference { kind, offers: [Offer.only(target, :fixed(:no))] })
}

fn Reader.doubt(edit self, doubt: Doubt) { @page.doubts.push_unique(doubt) }

fn Reader.read_common_attributes(edit self, tag: Tag) {
  for attribute in tag.attributes {
    if @loads_the_base(tag, attribute) { @doubt(:no_path) }
    match attribute.name {
      "style" => if attribute.value == tag.get("style") {
        @styles.read_style_attribute(attribute.value, @base, edit @builder)
      } else {
        @styles.read_inline(attribute.value, @base)  // A repeated attribute replaces nothing.
      }
      "background" => if takes_background(tag.name) { @add(:picture, attribute.value) }
      "clip-path" | "cursor" | "fill" | "filter" | "marker-end" | "marker-mid" | "marker-start"
          | "mask" | "stroke" => {
        if attribute.value.has('(') {
          @styles.read_inline("{attribute.name}: {attribute.value}", @base)
        }
      }
      else => for script in @scripts_in(attribute) { @note(:script, script) }
    }
  }
}

// Such an address leads to the page itself, or to whatever file a <base> names.
fn Reader.loads_the_base(self, tag: Tag, attribute: Attribute) -> Bool {
  is_loaded = attribute.name is "background" | "data" | "poster" | "src" | "srcset"
    or (attribute.name == "href" and tag.name == "link")
  first = attribute.value.trim().get(0)
  is_loaded and (first == '?' or (first == '#' and @has_base_tag))
}

fn takes_background(name: Str) -> Bool {
  name is "body" | "col" | "colgroup" | "table" | "tbody" | "td" | "tfoot" | "th" | "thead" | "tr"
}

// SVG may take a part of another file, which then loads what it refers to.
fn Reader.add_used(edit self, written: Str?) {
  if @base.resolve(written else return) is :file(path) and not address.is_page(path) {
    @doubt(:unread_use)
  }

  @add(:picture, written, is_document: true)
}

// An animation may give its element one address after another.
fn Reader.read_animation(edit self, tag: Tag) {
  attribute = word(tag, "attributename")
  if attribute != "href" and not attribute.ends_with(":href") { return }

  values = (tag.get("values") else "").split(';').list()
  for written in values + ["from", "to"].filter_map(name => tag.get(name)) {
    match @parent {
      "a" => @add_link(written)
      "use" => @add_used(written)
      else => @add(:picture, written)
    }
  }
}

fn Reader.scripts_in(self, attribute: Attribute) -> List<Target> {
  // An SVG animation can give a link its address, and an SVG file chooses its own name for xlink.
  addresses: List<Str> = match attribute.name.cut_last(':').1 else attribute.name {
    "action" | "formaction" | "from" | "href" | "to" => [attribute.value]
    "values" => attribute.value.split(';').list()
    else => return if attribute.name.starts_with("on") { [:script(attribute.value)] } else { [] }
  }

  addresses.map(written => @base.resolve(written)).filter(target => target is :script(_))
}

fn Reader.read_script(edit self, tag: Tag) {
  // Any other type might be run, if only by another script.
  is_data = word(tag, "type") is "application/json" | "application/ld+json"
  @runs_script_text = not is_data and tag.get("src") is none
  if is_data { return }
  @note(:script, :script(""))  // It's a script even if no text follows.
  is_module = word(tag, "type") == "module"
  @add_script(tag.get("src") else href(tag), if is_module { encoding.utf8 } else { charset(tag) })
}

fn Reader.add_sheet(edit self, tag: Tag) { @styles.read_link(tag, @base, @builder) }

// Any type but CSS is taken for XSLT, which is a program that writes the page.
fn Reader.read_xml_stylesheet(edit self, tag: Tag) {
  if word(tag, "type") is "" | "text/css" { @add_sheet(tag) } else { @add(:script, href(tag)) }
}

fn Reader.read_link(edit self, tag: Tag) {
  target = @base.resolve(tag.get("href") else "")
  relations = word(tag, "rel")
  for relation in relations.words() {
    match relation {
      "stylesheet" => @add_sheet(tag)
      "modulepreload" => @add_script(tag.get("href"), encoding.utf8)
      "prerender" => @add_frame(tag.get("href"))
      "prefetch" => @add(preloaded_kind(word(tag, "as")), tag.get("href"))
      "preload" => @read_preload(tag, target)
      "dns-prefetch" | "preconnect" => if target is :outside(_) { @note(:other, target) }
      else => if relations.contains("icon") {
        @page.icons.push(target)
      } else {
        @page.links.push(target)
      }
    }
  }
}

fn Reader.read_preload(edit self, tag: Tag, target: Target) {
  kind = preloaded_kind(word(tag, "as"))
  offers: List<Offer> = if kind == :picture {
    page_pictures.read_preload(tag, @base)
  } else {
    [Offer.only(target, media(tag))]
  }

  var preloaded = Reference { kind, offers }
  if page_players.is_playlist(kind, target, tag) { preloaded.playlists.add(target) }
  @page.references.push(preloaded)
}

table preloaded_kind(destination: Str) -> Kind {
  "audio"  => :audio
  "font"   => :font
  "image"  => :picture
  "script" => :script
  "style"  => :stylesheet
  "video"  => :video
  else     => :other
}

fn Reader.read_meta(edit self, tag: Tag) {
  @meta.read_encoding(tag)
  if @meta.read_ad_size(tag) is some(doubt) { @doubt(doubt) }
  if page_meta.is_style_policy(tag) { @styles.has_policy = true }

  // The next page loads without a click, so it's charged as a frame.
  @add_frame(page_meta.refresh_address(tag))
}

fn Reader.read_iframe(edit self, tag: Tag) {
  source = tag.get("srcdoc") else return @add_frame(tag.get("src") else "")
  @inline_frames.push((source, @base))
  @note(:frame, :nothing)
  @add_link(tag.get("src"))
}

fn Reader.add_frame(edit self, written: Str?) {
  @page.references.push(framed(@base.resolve(written else return)))
}

fn Reader.add_embedded(edit self, tag: Tag, attribute: Str) {
  target = @base.resolve(tag.get(attribute) else return)
  var embedded = framed(target)
  if page_players.is_playlist(embedded.kind, target, tag) { embedded.playlists.add(target) }
  @page.references.push(embedded)
}

fn framed(take target: Target) -> Reference {
  kind = if target is :file(path) { framed_kind(address.extension(path)) } else { Kind.frame }
  Reference { kind, offers: [Offer.only(target)], is_document: kind == :frame }
}

table framed_kind(extension: Str) -> Kind {
  "avif" or "gif" or "jpeg" or "jpg" or "png" or "webp" => :picture
  "mp4" or "webm"                  => :video
  "m4a" or "mp3" or "ogg" or "wav" => :audio
  else                             => :frame
}

fn Reader.read_img(edit self, tag: Tag) {
  offers = @pictures.read_img(tag, @parent, @base)
  @page.references.push(Reference { kind: :picture, offers })
}

fn Reader.read_source(edit self, tag: Tag) {
  if tag.get("src") is some(written) and edit @player is some(player) {
    player.add_source(@base.resolve(written), tag, @parent)
  } else {
    @pictures.read_source(tag, @base)
  }
}

fn Reader.open_player(edit self, kind: Kind, tag: Tag) {
  @close_player()
  @add(:picture, tag.get("poster"))
  @player = Player(kind, tag, @base)
}

fn Reader.close_player(edit self) {
  player = @player.take() else return
  @page.references.push(player.finish())
}
