"""The Python side of html_parser.stet.

The methods named parse_ and set_cdata_mode replace those where html.parser reads a page differently
from a browser, since each difference could hide a picture or a script. Where we can't be sure to
read it as a browser does, the page is reported as ambiguous.
"""
import re
from html.entities import html5 as ENTITIES
from html.parser import HTMLParser

from stet import Attribute, Event, Tag

COMMENT = re.compile(r"<!--(?:-?>|.*?--!?>)", re.DOTALL)
SCRIPT_MARKER = re.compile(r"<!(?=--)|-->|</?script(?=[\t\n\f\r />])", re.IGNORECASE | re.ASCII)
MARKUP = re.compile("<")
STYLE_MARKUP = re.compile("[<&]")
NAMED_REFERENCE = re.compile(r"&([a-zA-Z0-9]+)([;=]?)")

# html.parser takes any Unicode space for a space and == for =, and ignores quotes in an end tag.
# It splits the tags that match this as a browser does.
PLAIN_TAG = re.compile(r"""
    </? [a-zA-Z] [^\s/>\0]*+
    (?: [\t\n\f\r /]*+ [^\s/>=\0]++
        (?: [\t\n\f\r ]*+ = [\t\n\f\r ]*+ (?: "[^"\0]*+" | '[^'\0]*+' | (?![="']) [^\s>\0]*+ ) )?+
    )*+
    [\t\n\f\r /]*+ >
""", re.VERBOSE)

# Any other doctype may declare entities, which can hold markup.
PLAIN_DOCTYPE = re.compile(r"""<!DOCTYPE(?:[^"'\[>]|"[^">]*"|'[^'>]*')*+>""", re.IGNORECASE)
XML_ONLY_NAME = re.compile(r"<[_:\x80-\U0010ffff]")

# An element's name without its prefix, and the attributes that say which styles it has.
STYLED_NAME = re.compile(r"(?:^<(?:[^\s/>:]*+:)?|\s(?=(?i:class|id|style)\s*+=))([^\s/>=]++)")

NOWHERE = -1


def end_tag(name):
    return re.compile(rf"</{name}(?=[\t\n\f\r />])", re.IGNORECASE | re.ASCII)


class ScriptEnd:
    """Finds a script's end tag. After <!--, a script may write a whole <script></script> of its own."""

    def search(self, source, start):
        in_comment = in_inner_script = False
        for marker in SCRIPT_MARKER.finditer(source, start):
            text = marker.group().lower()
            if text == "<!":
                in_comment = True
            elif text == "-->":
                in_comment = in_inner_script = False
            elif text == "<script":
                in_inner_script = in_comment
            elif in_inner_script:
                in_inner_script = False
            else:
                return marker
        return None


def escape_unless_whole(reference):
    """In an attribute, browsers leave &region and &copy=1 alone, where html.parser decodes a part."""
    name, end = reference.groups()
    is_whole = name + end in ENTITIES
    return reference.group() if is_whole else f"&amp;{name}{end}"


class LoneTag(HTMLParser):
    def __init__(self, text):
        super().__init__()
        self.attrs = []
        self.feed(NAMED_REFERENCE.sub(escape_unless_whole, text))

    def handle_starttag(self, tag, attrs):
        self.attrs = attrs


class Recorder(HTMLParser):
    """What HTML and XML have in common."""

    def __init__(self):
        super().__init__()
        self.events = []
        self.is_ambiguous = False
        self.style_pieces = None  # a list while a style element is open
        self.script_pieces = None  # likewise for a script element

    def handle_starttag(self, tag, attrs):
        self.interrupt_style()
        if tag == "script":
            self.finish_script()
            self.script_pieces = []
        attributes = [Attribute(name, value or "") for name, value in attrs]
        self.events.append(Event.start(Tag(tag, attributes)))
        if tag == "style":
            self.style_pieces = []

    def handle_endtag(self, tag):
        if tag == "style":
            self.finish_style()
        if tag == "script":
            self.finish_script()
        self.interrupt_style()
        self.events.append(Event.end(tag))

    def handle_data(self, data):
        if self.style_pieces is not None:
            self.style_pieces.append(data)
        if self.script_pieces is not None:
            self.script_pieces.append(data)

    def interrupt_style(self):
        """In SVG and XML, a style's text goes on after a tag, and that part isn't reported."""
        if self.style_pieces is not None:
            self.is_ambiguous = True
        self.finish_style()

    def finish_style(self):
        if self.style_pieces is not None:
            self.events.append(Event.style_text("".join(self.style_pieces)))
            self.style_pieces = None

    def finish_script(self):
        if self.script_pieces:
            self.events.append(Event.script_text("".join(self.script_pieces)))
        self.script_pieces = None

    def read_cdata_section(self, i):
        end = self.position_after("]]>", i)
        if end >= 0:
            self.handle_data(self.rawdata[i + len("<![CDATA["):end - len("]]>")])
        return end

    def position_after(self, text, start):
        position = self.rawdata.find(text, start)
        return position + len(text) if position >= 0 else -1

    def finish(self):
        """Stands in for close(), which takes quadratic time on a tag that never ends."""
        if self.cdata_elem is not None:
            self.handle_data(self.rawdata)
        self.finish_style()
        self.finish_script()
        if self.cdata_elem is None and self.rawdata.startswith("<"):
            self.events.append(Event.cut_short)
        if self.is_ambiguous:
            self.events.append(Event.ambiguous)


class SvgTracker:
    """Knows whether a tag is inside <svg>, as long as the SVG is tidy and holds no HTML."""

    HOLDS_HTML = {"desc", "foreignobject", "title"}
    ENDS_SVG = set("""
        b big blockquote body br center code dd div dl dt em embed font h1 h2 h3 h4 h5 h6 head hr i
        img li listing menu meta nobr ol p pre ruby s small span strike strong sub sup table tt u ul var
    """.split())
    HAS_OWN_RULES = {"frameset", "math", "select"}

    def __init__(self):
        self.depth = 0
        self.open_tags = []
        self.is_lost = False

    def start(self, tag):
        is_html_in_svg = self.open_tags and (tag in self.ENDS_SVG or self.open_tags[-1] in self.HOLDS_HTML)
        if is_html_in_svg or tag in self.HAS_OWN_RULES:
            self.is_lost = True
        if tag == "svg":
            self.depth += 1
        if self.depth > 0:
            self.open_tags.append(tag)

    def end(self, tag):
        if self.open_tags and self.open_tags.pop() != tag:
            self.is_lost = True
        if tag == "svg" and self.depth > 0:
            self.depth -= 1


class HtmlRecorder(Recorder):
    CDATA_CONTENT_ELEMENTS = ("script", "style", "title", "textarea", "iframe", "xmp", "noembed", "noframes")

    def __init__(self):
        super().__init__()
        self.svg = SvgTracker()
        self.noscript_end = None  # where a browser that runs scripts starts to see tags again

    def handle_starttag(self, tag, attrs):
        if NAMED_REFERENCE.search(self.get_starttag_text()):
            # The names stay as they were read, since nothing in a name is decoded.
            values = LoneTag(self.get_starttag_text()).attrs
            attrs = [(name, value) for (name, _), (_, value) in zip(attrs, values)]
        super().handle_starttag(tag, attrs)
        self.svg.start(tag)

    def handle_startendtag(self, tag, attrs):
        """Only in SVG does a tag that ends in /> close itself."""
        self.handle_starttag(tag, attrs)
        if self.svg.depth > 0:
            self.events.append(Event.self_closed)
            self.handle_endtag(tag)
        elif tag in self.CDATA_CONTENT_ELEMENTS:
            self.set_cdata_mode(tag)

    def handle_endtag(self, tag):
        super().handle_endtag(tag)
        self.svg.end(tag)

    def handle_data(self, data):
        if self.style_pieces is None and self.cdata_elem is None and data.strip("\t\n\f\r "):
            self.events.append(Event.text)
        super().handle_data(data)

    def set_cdata_mode(self, elem, **options):
        """In SVG, no element holds raw text. Elsewhere, even </style x> ends it."""
        if self.svg.depth == 0:
            super().set_cdata_mode(elem, **options)
            self.interesting = ScriptEnd() if elem == "script" else end_tag(elem)

    def parse_starttag(self, i):
        end = self.check_tag(i, super().parse_starttag(i))
        if end < 0:
            return end
        if self.svg.is_lost and self.lasttag in self.CDATA_CONTENT_ELEMENTS:
            self.check_text(self.lasttag, end)
        if self.lasttag == "noscript" and self.noscript_end is None:
            found = end_tag("noscript").search(self.rawdata, end)
            self.noscript_end = found.start() if found else NOWHERE
        return end

    def parse_endtag(self, i):
        if i == self.noscript_end:
            self.noscript_end = None
        if self.cdata_elem is None:
            return self.check_tag(i, super().parse_endtag(i))
        self.handle_endtag(self.cdata_elem)
        self.clear_cdata_mode()
        return self.check_tag(i, self.position_after(">", i))

    def check_tag(self, start, end):
        if end >= 0 and not PLAIN_TAG.fullmatch(self.rawdata, start, end):
            self.is_ambiguous = True
        return end

    def check_text(self, tag, start):
        """An element that may or may not hold raw text has to mean the same either way."""
        markup = (STYLE_MARKUP if tag == "style" else MARKUP).search(self.rawdata, start)
        is_self_closing = self.get_starttag_text().endswith("/>")
        if is_self_closing or (markup and not end_tag(tag).match(self.rawdata, markup.start())):
            self.is_ambiguous = True

    def parse_comment(self, i, report=True):
        """<!--> is a whole comment, and --!> ends one."""
        comment = COMMENT.match(self.rawdata, i)
        return comment.end() if comment else -1

    def parse_html_declaration(self, i):
        """Outside SVG, <![ begins a comment that the next > ends."""
        is_cdata = self.rawdata.startswith("<![CDATA[", i)
        if is_cdata and self.svg.is_lost:
            self.is_ambiguous = True
        if is_cdata and self.svg.depth > 0:
            return self.read_cdata_section(i)
        end = self.position_after(">", i)
        if end >= 0 and self.rawdata[i:end].lower().startswith("<!doctype"):
            self.events.append(Event.doctype(self.rawdata[i + len("<!doctype"):end - len(">")]))
        return end

    def finish(self):
        # The end of a <noscript> was passed over, in a comment or in another tag.
        if self.noscript_end not in (None, NOWHERE):
            self.is_ambiguous = True
        super().finish()


class XmlRecorder(Recorder):
    def feed(self, source):
        if XML_ONLY_NAME.search(source):
            self.is_ambiguous = True
        super().feed(source)

    def handle_starttag(self, tag, attrs):
        """Some editors write an SVG file's elements as in <svg:script>."""
        for name in STYLED_NAME.findall(self.get_starttag_text()):
            if name != name.lower():
                self.events.append(Event.capitals(name.lower()))
        super().handle_starttag(tag.rpartition(":")[2], attrs)

    def handle_endtag(self, tag):
        super().handle_endtag(tag.rpartition(":")[2])

    def set_cdata_mode(self, elem, **options):
        """No element holds raw text."""

    def parse_pi(self, i):
        """Reports <?xml-stylesheet href="a.css"?> as a tag of that name."""
        end = self.position_after("?>", i)
        if end >= 0 and self.rawdata.startswith("<?xml-stylesheet", i):
            self.events.extend(parse("<" + self.rawdata[i + len("<?"):end - len("?>")] + ">", True))
        return end

    def parse_comment(self, i, report=True):
        return self.position_after("-->", i + len("<!--"))

    def parse_html_declaration(self, i):
        if self.rawdata.startswith("<![CDATA[", i):
            return self.read_cdata_section(i)
        if not PLAIN_DOCTYPE.match(self.rawdata, i):
            self.is_ambiguous = True
        return self.position_after(">", i)


def parse(source, is_xml):
    recorder = XmlRecorder() if is_xml else HtmlRecorder()
    recorder.feed(source)
    recorder.finish()
    return recorder.events
