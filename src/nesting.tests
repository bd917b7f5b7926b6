import ./css_syntax
import ./page
import ./selector

fn tree_of(source: Str) -> Tree? {
  page.read(source, :folder([]), is_xml: source.starts_with("<?xml"))[0].tree
}

fn Tree.outline_in(self, parent: Size?) -> Text {
  var children = List<Text>()
  for at, element in @elements {
    if element.parent != parent { continue }

    // Each element's own names come after *, and an element's name doesn't begin with . or #.
    own = @by_name.keys().filter(name => name != "*" and @by_name[name].has(at))
    inside = @outline_in(at)
    label = own.sorted_by(name => not selector.is_element_name(name)).join("")
    children.push(if inside.is_empty() { label } else { "{label}({inside})" })
  }

  children.join(" ")
}

fn outline(source: Str) -> Text? { tree_of(source)?.outline_in(none) }

test outline {
  ""                                        => "html(head body)"
  `<title>a</title><p class=" a  b" id=c class=d>` => "html(head(title) body(p.a.b#c))"
  `<html class=a><head id=b></head><link><body class=c>` => "html.a(head#b(link) body.c)"
  `Sale<style></style>`                     => "html(head body(style))"
  `<p></p><body class=a><html class=b>`     => "html.b(head body.a(p))"
  `<template><p>a</p></template><noscript><link></noscript>` => "html(head(template(p) noscript(link)) body)"
  `<head></head><noscript><img></noscript>` => "html(head body(noscript(img)))"
  `<template><p>`                           => "html(head(template(p)) body)"
  `<?xml-stylesheet href="a"?><svg><clipPath/><p/></svg>` => "svg(clippath p)"
}

fn body_of(source: Str) -> Text? {
  outline(source)?.strip_prefix("html(head body(")?.strip_suffix("))")
}

test body_of {
  `<a><div><img></img><br/></div></a><p></p>`        => "a(div(img br)) p"
  `<div/><i>`                                        => "div(i)"
  `<div></body></html><i>`                           => "div(i)"
  `<ul><li><ol><li></li></ol></li></ul>`             => "ul(li(ol(li)))"
  `<table><col><col><tr><td></td></tr><tr></tr></table><i>` => "table(colgroup(col col) tbody(tr(td) tr)) i"
  `<table><tr></tr><tfoot><tr></tr></tfoot></table>` => "table(tbody(tr) tfoot(tr))"
  `<select><optgroup><option>a</option></optgroup></select>` => "select(optgroup(option))"
  `<a><svg><a><image/></a><title>b</title></svg></a><svg/><i>` => "a(svg(a(image) title)) svg i"
  `<svg><foreignObject><p><br></p></foreignObject><g/></svg>` => "svg(foreignobject(p(br)) g)"
  `<iframe><p></iframe><textarea><p></textarea>`     => "iframe textarea"
}

test "there's no tree where a browser would repair the markup" {
  source = each(
    `<p><div></div></p>`,
    `<p><b><ul></ul></b></p>`,
    `<b><i></b></i>`,
    `<div></p></div>`,
    `<br></br>`,
    `<a><div><a></a></div></a>`,
    `<form><form></form></form>`,
    `<button><button></button></button>`,
    `<h1><h2></h2></h1>`,
    `<li><div><li></li></div></li>`,
    `<dt><dd></dd></dt>`,
    `<ruby><rb><rt></rt></rb></ruby>`,
    `<table><div></div></table>`,
    `<table><td></td></table>`,
    `<table><tr><div></div></tr></table>`,
    `<table><col>a<col></table>`,
    `<div><td></td></div>`,
    `<select><div></div></select>`,
    `<option><option></option></option>`,
    `<noscript><img></noscript>`,
    `<noscript>a</noscript>`,
    `<p><noscript><noscript></noscript></noscript>`,
    `<body class=a><body class=b>`,
    `<template><body class=a></template>`,
    `<link><head class=a>`,
    `<image></image>`,
    `<frameset></frameset>`,
    `<math><mi/></math>`,
    `<svg><div></div></svg>`,
    `<svg><foreignObject><div/><i></i></foreignObject></svg>`,
    `<svg><set attributeName=class to=a /></svg>`,
    `<p a==b>`,
    `<p a="`,
    `<?xml?><svg><g></svg>`,
    `<?xml?><svg><G/></svg>`,
    `<?xml?><svg CLASS="a"/>`,
  )
  expect tree_of(source) is none
}

test "there's no tree that's deeper than a browser's" {
  expect tree_of("<div>".repeat(400)) is not none and tree_of("<div>".repeat(512)) is none
}

fn count(source: Str, wanted: Str) -> Int? {
  tree_of(source)?.matching(try selector.read(css_syntax.parse(wanted)))?.size
}

test count {
  `<p class=A>`, ".a"                                         => 1
  `<!-- a --> <!DOCTYPE HTML><p class=A>`, ".a"               => 0
  `a<!doctype html><p class=A>`, ".a"                         => 1
  `<!DOCTYPE html PUBLIC "-//W3C//DTD HTML 4.01//EN"><p class=A>`, ".a" => none
  `<?xml?><svg class="A"/>`, ".a"                             => 0
  `<div><template shadowrootmode=open><p><i></i></p></template><i>`, "div i" => 1
  `<svg><g id=a><path/></g></svg>`, "svg path"                => 1
  `<svg><g id=a><path/></g><use href=#a /></svg>`, "svg path" => none
  `<svg><g id=a><path/></g><use href=#a /></svg>`, "path"     => 1
  `<div id=a><svg><use href=b.svg#a /></svg>`, "#a > svg"     => 1
  `<?xml?><svg><g id="a"><path/></g></svg>`, "svg path"       => none
}
