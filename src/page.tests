import ./samples { rectangle_at_2x }

fn pages_of(source: Str) -> List<Page> {
  read(source, :folder([]), is_xml: source.starts_with("<?xml"))
}

fn names(offers: [Offer]) -> Text {
  offer.possible_targets(offers, rectangle_at_2x)
    .map(target => match target {
      :file(path) => Text(path)
      :outside(outside) => outside.address
      else => "{target}"
    })
    .join("|")
}

// Lists what the tags load at 2x, with | between alternatives.
fn loads(source: Str) -> Text {
  pages_of(source)
    .flat_map(page => page.references)
    .filter(reference => names(reference.offers) != "")
    .map(reference => "{reference.kind} {names(reference.offers)}")
    .join(", ")
}

test loads {
  `<img src=a src=b><input type=IMAGE src=c><input src=d><td background=e>` => "picture a, picture c, picture e"
  `<img src=a srcset="b 2x">`                                      => "picture b"
  `<img src=a srcset="b 0.5x">`                                    => "picture a"
  `<img src=a srcset="b 100w">`                                    => "picture b"
  `<picture><source srcset=a media=print><source srcset="b, c 2x"><img src=d></picture>` => "picture c"
  `<picture><source srcset=a type=image/jxl><source><img src=b></picture>` => "picture a|b"
  `<picture><source srcset=a><img src=b><img src=c>`               => "picture a, picture c"
  `<picture><source srcset=a><a href=c><img src=b></a></picture>`  => "picture a|b"
  `<source srcset=a><img src=b>`                                   => "picture b"
  `<video poster=a><source src=b type=video/ogg><source src=c><source src=d>` => "picture a, video b|c"
  `<video><source src=a type="video/webm; codecs=vp9"><source src=b type=video/mp4>` => "video a"
  `<audio src=a><source src=b><track src=c></audio>`               => "other c, audio a"
  `<iframe src=a.html></iframe><embed src="b.png?1"><object data=c.svg>` => "frame a.html, picture b.png, frame c.svg"
  `<iframe src=a srcdoc="<img src=b>"></iframe>`                   => "picture b"
  `<base href=x/><base href=y/><iframe srcdoc="<img src=b>"></iframe>` => "picture x/b"
  `<meta http-equiv=Refresh content="5; URL='//a.test/?b=c'">`     => "frame https://a.test/?b=c"
  `<link rel=preload as=image href=a imagesrcset="b 2x"><link rel=icon href=c>` => "picture b"
  `<svg><image xlink:href=a /><use href="b#c" /></svg>`            => "picture a, picture b"
  `<a href=a><!-- <img src=b> --><noscript><img src=c></noscript></a>` => "picture c"
  `<meta http-equiv=refresh content="0 url=//a.test/">`            => "frame https://a.test/"
  `<svg><image href=a><animate attributeName=href values="b; c"/></image>` => "picture a, picture b, picture c"
  `<image src=a srcset="b 2x">`                                    => "picture b"
  `<link rel=prerender href=//a.test/>`                            => "frame https://a.test/"
  `<picture><source srcset=a type=video/mp4><img src=b></picture>` => "picture a|b"
  `<video><source src=a type="video/mp4; codecs=hvc1"><source src=b>` => "video a|b"
  `<img src=a srcset="b 2X">`                                      => "picture a"
  `<template><base href=x/></template><img src=a>`                 => "picture a"
  `<video/><source src=a>`                                         => "video a"
  `<img src="a&region&amp;&reg.b">`                                => "picture a&region&®.b"
  `<script src=a>"<img src=b>"</script>`                           => "script a"
}

fn has_script(source: Str) -> Bool {
  pages_of(source).any(page => page.references.any(reference => reference.kind == :script))
}

test has_script {
  `<script>go()</script>`                                   => true
  `<svg><script>go()</script></svg>`                        => true
  `<?xml?><svg:svg><svg:script>go()</svg:script></svg:svg>` => true
  `<body ONLOAD="go()">`                                    => true
  `<a href=" java&#10;script:go()">`                        => true
  `<link rel=modulepreload href=a>`                         => true
  `<iframe srcdoc="&lt;script>go()&lt;/script>"></iframe>`  => true
  `<script type="application/ld+json">{}</script>`          => false
  `<!-- <script>go()</script> --><p title="<script>">`      => false
}

fn scripts(source: Str) -> Text {
  pages_of(source)
    .flat_map(page => page.references)
    .flat_map(reference => reference.offers[0].candidates)
    .filter_map(each => if each.target is :script(text) and text != "" { text } else { none })
    .join("|")
}

test scripts {
  `<script>a &amp; <b></script>c<script type=module>d`                             => "a &amp; <b>|d"
  `<svg><script>a &amp; <![CDATA[<b>]]><g/>c</script>d<script/>e`                  => "a & <b>c"
  `<?xml?><x:script>a<!-- b -->c</x:script>d`                                      => "ac"
  `<p onclick="a(&quot;b&quot;)" title="c()">`                                     => `a("b")`
  `<a href="javascript:a"><form action="javascript:b"><iframe src="javascript:c">` => "a|b|c"
  `<svg><set attributeName=x values="#a; javascript:b"/>`                          => "b"
  `<script>a</script><script type=application/json>b</script><script src=c>d</script>` => "a"
}

fn styles(source: Str) -> List<Text> {
  pages_of(source)[0].styles.map(rule => match rule {
    :imports(sheet) => "import {sheet.condition.on(rectangle_at_2x)}"
    :declares(declaration) =>
      "{names(declaration.layers[0])} {declaration.condition.on(rectangle_at_2x)}"
    :uses(variable) => "uses {variable.name}"
    :registers(name, _) => "registers {name}"
    :rolls_back => "rolls back"
  })
}

test styles {
  `<link rel=StyleSheet href=a media=print><link rel="alternate stylesheet" href=b>` => ["import no", "import maybe"]
  `<style media=print>p{mask:url(a)}</style><p style="mask:url(b)">`                 => ["a no", "b yes"]
  `<noscript><style>p{mask:url(a)}</style></noscript><style>p{mask:url(b)}`          => ["a maybe", "b yes"]
  `<?xml-stylesheet href="a"?><svg><path fill="url(b#c)"/>`                          => ["import yes", "b yes"]
}

fn declared(content: Str) -> Text? {
  pages_of(`<meta name=ad.size content="` + content + `">`)[0].declared_size?.label()
}

test declared {
  "width=300,height=250"     => "300x250"
  "height = 90, width = 728" => "728x90"
  "width=728px,height=90px"  => "728x90"
  "width=0,height=0"         => none
  "width=300"                => none
}

// What may stand before a size, and whether it holds for a browser that's 300 pixels wide.
table Query | text: Str                            | holds: Bool {
  absent    | ""                                   | true
  narrow    | "(max-width: 400px)"                 | true
  wide      | "(min-width: 400px)"                 | false
  not_wide  | "not (min-width: 400px)"             | true
  screen    | "screen"                             | false
  all       | "ALL and (min-width: 1px)"           | false
  only      | "only screen and (max-width: 400px)" | false
  not_print | "not print"                          | false
  last      | "(max-width: 400px) and screen"      | false
}

table Drawn | pixels: Int {
  small     | 50
  medium    | 250
  large     | 450
}

type Entries = List<(Query, Drawn)> where it.size <= 3
data Sizes { starts_with_auto: Bool, entries: Entries }

fn attribute_for(sizes: Sizes?) -> Text {
  Sizes { starts_with_auto, entries } = sizes else return ""
  listed = entries.map(((query, drawn)) => "{query.text} {drawn.pixels}px")
  "sizes='{if starts_with_auto { "auto, " } else { "" }}{(listed + ["300px"]).join(", ")}'"
}

// The widths that a browser may choose by, as the HTML standard has it.
fn widths_for(own: Sizes?, of_img: Sizes?) -> List<Int> {
  if (own else of_img)?.starts_with_auto == true { return [50, 250, 300, 450] }
  [own?.entries.first_where(entry => entry.0.holds)?.1.pixels else 300]
}

test "a srcset offers just the files that a browser may take, whatever its sizes" (
  of_img: Sizes?,
  of_source: Sizes?,
  is_in_source: Bool,
) {
  set = "srcset='100 100w, 500 500w, 600 600w, 900 900w'"
  img = "<img loading=lazy {attribute_for(of_img)}"
  (source, widths) = if is_in_source {
    ("<picture><source {set} {attribute_for(of_source)}>{img}>", widths_for(of_source, of_img))
  } else {
    ("{img} {set}>", widths_for(of_img, of_img))
  }

  expect loads(source) == "picture {widths.map(width => "{width * 2}").join("|")}"
}
