import ./design { Design }
import ./samples { banner_of, weights_of }

fn page_of(source: Str) -> Banner {
  banner_of([("index.html", source)], [("a.png", 1), ("a.swf", 1), ("a.mp4", 1)])
}

fn kinds(source: Str) -> List<Kind> {
  sample = page_of(source)
  Kind.all.filter(kind => has_kind(sample, kind))
}

test kinds {
  `<link rel=preload as=audio href=a><link rel=preload as=style href=b>` => [:stylesheet, :audio]
  `<link rel=preload as=video href=a><link rel=preload as=fetch href=b>` => [:video, :other]
  `<iframe></iframe>`                            => [:frame]
  `<link rel=stylesheet href=a.css><audio src=a.mp3><track src=a.vtt>` => [:stylesheet, :audio, :other]
  `<embed src=a.mp4><object data=a.wav></object><iframe src=a.png>` => [:picture, :video, :audio]
  `<link rel=preload as=font href=a><link rel=prefetch as=script href=b>` => [:script, :font]
  `<svg><a><set attributeName=href to="javascript:go()"/></a></svg>` => [:script]
  `<svg><a><animate attributeName=href values="#a; javascript:go()"/>` => [:script]
  `<svg><a x:href="javascript:go()"/></svg>`     => [:script]
  `<svg><path fill="url(#glow)"/></svg>`         => []
  `<iframe src="javascript:go()"></iframe>`      => [:frame, :script]
  `<iframe srcdoc="<video src=a.mp4>"></iframe>` => [:frame, :video]
  `<style>@media print { @font-face { src: url(data:,) } }</style>` => [:font]
}

fn faults(source: Str) -> List<Fault> {
  sample = page_of(source)
  found = sample.mentions.filter_map(mention => fault_in(sample, mention))
  expect has_faults(sample) == not found.is_empty()
  found
}

test faults {
  `<img src=a.png><a href="%%CLICK_URL%%"></a><a href=/home></a>` => []
  `<img src=A.PNG srcset="../a.png 9x">`                          => [:escapes("../a.png"), :missing("A.PNG")]
  `<img src="ftp://a.test/a.png">`                                => [:invalid("ftp://a.test/a.png")]
}

fn gaps_of(source: Str) -> List<Gap> {
  sample = page_of(source)
  expect is_fully_checked(sample) == gaps(sample).is_empty()
  gaps(sample).map(((_, gap)) => gap)
}

test gaps_of {
  `<img src="data:,"><a href="https://shop.test/"></a>`  => []
  `<p onclick=a() onload=b()>`                           => [:script]
  `<script src=//a.test/a.js></script>`                  => [:script, :outside("https://a.test/a.js")]
  `<link rel=preconnect href=//a.test>`                  => [:outside("https://a.test/")]
  `<embed src=a.mp4 type=application/dash+xml>`          => [:playlist("a.mp4")]
  `<video src=gone.m3u8></video><img src=a.png type=audio/mpegurl>` => []
  `<embed src=a.swf>`                                    => [:framed("a.swf")]
  `<iframe src="data:text/html,<script>"></iframe>`      => [:embedded]
  `<iframe src="data:text/html,<script>a.png"></iframe>` => [:embedded]
  `<img src="a.png><script>`                             => [:doubt(:cut_short)]
}

test "a script in a nested frame is found" {
  sample = banner_of([("index.html", "<object data=b.svg>"), ("b.svg", "<svg onload=go()>")])
  expect gaps(sample) == [("b.svg", :script)]
}

test "fallbacks and linked pages are in use, but what only an unused file names isn't" {
  sample = banner_of(
    [
      (
        "index.html",
        `<a href=terms.html><img src=old.png srcset="new.png 1w, //cdn.test/a 9w"></a>`,
      ),
      ("terms.html", `<img src=seal.png>`),
      ("draft.html", `<img src=draft.png>`),
    ],
    [("old.png", 1), ("new.png", 1), ("seal.png", 1), ("draft.png", 1)],
  )
  expect unused_files(sample) == Set.of([FilePath("draft.html"), "draft.png"])
  expect outside_hosts(sample).keys() == ["cdn.test"]
}

test "a generated banner's unused files are those that its first page doesn't lead to" (
  drawn: Design,
) {
  reach = drawn.reach()
  var used: List<Str> = ["index.html"]
  if not drawn.frames.is_empty() { used.push("in/frame.html") }
  for sheet in reach.sheets { used.push(sheet.path) }
  for art in reach.art.union(reach.named) {
    used.push(if art == :extra { drawn.extra.address } else { art.name })
  }

  unused = unused_files(drawn.banner()).map(path => Text(path))
  expect unused.sorted() == drawn.file_sizes().keys().filter(path => not used.has(path)).sorted()
}

fn is_passed_as_whole(name: Str, source: Str) -> Bool {
  is_fully_checked(banner_of([("index.html", "<iframe src={name}></iframe>"), (name, source)]))
}

test "a script in an XML file isn't hidden by what only HTML would skip" {
  (name, source) = each(
    ("a.xhtml", `<html><textarea><script>go()</script></textarea></html>`),
    ("a.svg", `<!DOCTYPE svg [<!ENTITY s "&#60;script>go()&#60;/script>">]><svg>&s;</svg>`),
    ("a.svg", `<?note > <!-- ?><svg><script>go()</script><!-- --></svg>`),
    ("a.svg", `<_:svg><_:script>go()</_:script></_:svg>`),
    ("a.svg", `<?xml-stylesheet type="text/xsl" href="a.svg"?><svg/>`),
  )
  expect not is_passed_as_whole(name, source)
}

test "a script isn't hidden by a tag that html.parser splits differently" {
  source = each(
    `<p a=="x><script>go()</script>">`,
    "<p a=\u{a0}\"><script>go()</script>\">",
    `</p a="><!--"><script>go()</script>-->`,
    `<title/><!--</title><script>go()</script>-->`,
  )
  expect not is_passed_as_whole("a.html", source)
}

test "nothing is hidden by an element that holds text in one place and tags in another" {
  source = each(
    `<svg><foreignObject><textarea><!--</textarea><script>go()</script>-->`,
    `<svg><p><style>/*<b>*/p{mask:url(gone)}</style>`,
    `<div><svg></div><style>/*<b>*/p{mask:url(gone)}</style>`,
    `<svg><style>a{}<g/>p{mask:url(gone)}</style>`,
    `<math><style><img onerror=go()>`,
    `<select><title><script>go()</script>`,
    `<frameset><style><frame src=gone>`,
    `<noscript><p title="</noscript><script>go()</script>">`,
  )
  expect not is_passed_as_whole("a.html", source)
}

test "ordinary inline SVG and fallbacks leave no doubt" {
  source = each(
    `<svg><title>Logo</title><style><![CDATA[a>b{}]]></style><g><path/></g></svg>`,
    `<svg><title/></svg><style>p{mask:url("data:image/svg+xml,<svg/>")}</style>`,
    `<svg><foreignObject><p>Sale</p></foreignObject><path/></svg><style>a>b{}</style>`,
    `<noscript><img></noscript><noscript><img></noscript><iframe><p>No frames</p></iframe>`,
  )
  expect is_passed_as_whole("a.html", source)
}

test "a <use> of a file that isn't read as a page leaves a doubt" {
  expect not is_fully_checked(page_of(`<svg><use href="a.swf#logo"/></svg>`))
}

test "an image-set that isn't a plain list of files leaves the banner partly checked" {
  option = each(
    "var(--a)",
    "var(--a) 2x",
    `"a.png" var(--a)`,
    `"a.png" calc(2x)`,
    "cross-fade(url(a.png), red)",
  )
  css = "p \{ mask: image-set(\"a.png\" 1x, {option}) }"
  sample =
    banner_of([("index.html", "<link rel=stylesheet href=a.css>"), ("a.css", css)], [("a.png", 1)])
  expect not is_fully_checked(sample)
}

test "a <base> can't hide what a frame shows" {
  expect not is_passed_as_whole("a.html", `<base href=script.html><iframe src="?x"></iframe>`)
}

test "a <base> that a browser may ignore is ignored or doubted, and one in the head is neither" {
  holder = each("template", "noscript", "svg", "math", "select")
  sample = page_of("<{holder}><base href=x/></{holder}><img src=a.png>")
  expect not is_fully_checked(sample) or not unused_files(sample).has("a.png")

  head = `<html><head><meta charset=utf-8><title>Sale</title><base href=x/><img src=../a.png>`
  expect gaps_of(head) == [] and faults(head) == []
}

test "an address that leads to the base itself is doubted, unless it's a place in the page" {
  tag = each(
    "img src",
    "img srcset",
    "iframe src",
    "object data",
    "video poster",
    "link rel=stylesheet href",
  )
  expect gaps_of("<base href=a.png><{tag}='{each("?x", " #")}'>") != []
  expect gaps_of("<base href=a.png><a href='#'><svg><use href='#b'/></svg></a>") == []
}

test "an SVG icon is only a picture, so it's in use and what's in it doesn't count" {
  relation = each("icon", "shortcut icon", "apple-touch-icon", "mask-icon")
  sample = banner_of([
    ("index.html", "<link rel='{relation}' href=a.svg>"),
    ("a.svg", `<svg onload="go()"><image href="gone"/></svg>`),
  ])
  expect is_fully_checked(sample) and not has_faults(sample) and unused_files(sample).is_empty()
}

test "what an address loads is judged by its host and its extension, and adds no gap" {
  weights = weights_of([
    ("a.test/a", 1, "b.test/b.JS?c.css"),
    ("b.test/b.JS?c.css", 1, "c.test/c.woff2 c.test/"),
    ("c.test/c.woff2", 1, ""),
    ("c.test/", 1, ""),
    ("shop.test/", 1, "shop.test/a.mp4"),
    ("shop.test/a.mp4", 1, ""),
  ])
  page = `<a href=//shop.test><img src=data:, srcset="//a.test/a 9x"></a>`
  sample = banner_of([("index.html", page)], weights: weights)
  expect outside_hosts(sample).keys() == ["a.test", "b.test", "c.test"]
  expect Kind.all.filter(kind => has_kind(sample, kind)) == [:script, :picture, :font, :other]
  expect gaps(sample) == [("index.html", :weighed("https://a.test/a"))]
}

fn findings_with(markup: Str) -> Text {
  sample = banner_of(
    [
      ("index.html", markup),
      ("in/1.html", `<img src=../a.png><img src=gone><script src=//a.test/a.js></script>`),
      ("in/2.svg", `<svg><image href="//b.test/b"/></svg>`),
    ],
    [("a.png", 1), ("in/terms.pdf", 1)],
  )
  used_as = Kind.all.filter(kind => has_kind(sample, kind))
  hosts = outside_hosts(sample).keys()
  "{unused_files(sample).keys()} {hosts} {used_as} {has_faults(sample)} {gaps(sample)}"
}

test "whatever takes a visitor to an address has the effect of a link to it" {
  way = each(
    `<map><area href="$"></map>`,
    `<svg><a xlink:href="$"/></svg>`,
    `<svg><a><set attributeName=href to="$"/></a></svg>`,
    `<form action="$"></form>`,
    `<form><button formaction="$"></button></form>`,
    `<input type=submit form=elsewhere formaction="$">`,
    `<form><input type=image formaction="$"></form>`,
  )
  address = each(
    "in/1.html?a#b",
    "2.svg",
    "in/terms.pdf",
    "%%CLICK_URL%%",
    "../out.html",
    "//shop.test/",
    "javascript:go('a.png')",
    "",
  )
  base = each("", "<base href=in/>")
  expect findings_with(base + way.replace("$", address))
    == findings_with("{base}<a href=\"{address}\">")
}

table Recording | path: Str      | is_playlist: Bool {
  hls           | "a.m3u8"       | true
  list          | "in/a.M3U"     | true
  dash          | "a.Mpd"        | true
  whole         | "a.m3u8.mp4"   | false
  bare          | "a.mpd/stream" | false
}

table Label | attribute: Str                       | is_playlist: Bool {
  absent    | ""                                   | false
  mp4       | "type=video/mp4"                     | false
  apple     | "type=application/vnd.apple.mpegURL" | true
  hls       | "type=' application/x-mpegURL; codecs=avc1'" | true
  list      | "type=audio/mpegurl"                 | true
  old_list  | "type=audio/x-mpegurl"               | true
  dash      | "type=application/dash+xml"          | true
}

test "a video or a sound leaves a banner partly checked exactly when it's a playlist" {
  player = each(
    "<video src=$>",
    "<audio src=$>",
    "<video><source src=$><source src=b.mp4></video>",
    "<audio><source src=b.mp4><source media=print src=$></audio>",
    "<iframe srcdoc=\"<video src=b.mp4><source src=$>\"></iframe>",
    "<link rel=preload as=video href=$>",
  )
  (recording, label) = (each(Recording.all), each(Label.all))
  page = player.replace("$", "{recording.path}?v=1.0 {label.attribute}")

  // The sample would panic if one of these were opened.
  sample = banner_of([("index.html", page)], [(recording.path, 1), ("b.mp4", 1)])
  is_playlist = recording.is_playlist or label.is_playlist
  expect is_fully_checked(sample) == not is_playlist
  expect gaps(sample).size == if is_playlist { 1 } else { 0 }
}
