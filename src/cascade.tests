// In these tests, the file "old" is heavier than "new", so it's charged unless it's surely
// replaced.
import ./contents
import ./samples { banner_of, loaded, rectangle_at_2x, stop_matching }

// Names the pictures that are charged.
fn charged(source: Str) -> Text {
  sample = banner_of(
    [
      ("index.html", source),
      ("old.css", `p{mask:url(old)}`),
      ("new.css", `p{mask:url(new)}`),
      ("both.css", `p{mask:url(old)} p{mask:url(new)}`),
      ("outer.css", `@import "important.css";`),
      ("important.css", `p{mask:url(old)!important}`),
    ],
    [("old", 200), ("new", 100)],
  )
  names = loaded(sample, rectangle_at_2x)
  ["old", "new"].filter(name => names.words().has(name)).join(" ")
}

// The same ones have to be charged whether or not selectors are matched.
fn with_page(source: Str) -> Text {
  matched = charged("<p></p><q></q>{source}")
  expect charged(stop_matching + source) == matched
  matched
}

fn with_css(css: Str) -> Text { with_page("<style>{css}</style>") }

test "an important declaration in a layer beats a later one outside it" {
  layered = each(
    `@layer x { p{mask:url(old)!important} }`,
    `@import "important.css" layer;`,
    `@import "important.css" LAYER;`,
    `@import "outer.css" layer;`,
    `@import "important.css" layer(x); @import "important.css" (hover);`,
  )
  expect with_css(layered + `p{mask:url(new)!important}`) == "old"
}

test with_css {
  `p,q{mask:url(old)} @media (hover){p,q{mask:url(new)}} @media (pointer){p{mask:none}}` => "old"
  `@layer x { p{mask:url(old)} } p{mask:url(new)}`                                       => "new"
  `@media (hover) { p{mask:url(old)!important} } p{mask:url(new)!important}`             => "new"
  `p{mask:url(old)} @container (width > 9px) { p{mask:url(new)} }`                       => "old new"
  `p{mask:url(old); @starting-style { mask:url(new) } }`                                 => "old new"
}

test "a shadow tree has a cascade of its own" {
  shadow =
    `<div><template shadowrootmode=open><template></template><link rel=stylesheet href=old.css>`
  own = `<style>p{mask:url(new)}</style>`
  expect with_page("{shadow}</template></div>{own}") == "old new"
  expect with_page("{own}{shadow}") == "old new"
}

test "a sheet that may not apply replaces nothing" {
  doubtful = each(
    `<link rel=stylesheet href=new.css disabled>`,
    `<link rel=stylesheet href=new.css type=text/less>`,
    `<template><link rel=stylesheet href=new.css></template>`,
    `<style media="(hover)">@import "new.css" (pointer);</style>`,
    `<style>@import "new.css" supports(x: y);</style>`,
  )
  expect with_page("<link rel=stylesheet href=old.css>{doubtful}") == "old"
}

fn with_titles(first: Str, second: Str) -> Text {
  with_page(
    "<link rel=stylesheet href=old.css title='{first}'><link rel=stylesheet href=new.css title='{second}'>"
  )
}

// Of the sheets that have a title, only those with the first one apply.
test with_titles {
  "", "Night"    => "new"
  "Day", ""      => "new"
  "Day", "Day"   => "new"
  "Day", "Night" => "old"
}

fn after_old(css: Str) -> Text {
  with_page("<link rel=stylesheet href=old.css><style>{css}</style>")
}

test "an @import at the top of a sheet replaces a picture" {
  before = each("", `@charset "utf-8";`, `@layer a, b;`, `@import "old.css";`, `<!-- /* note */`)
  expect after_old(before + `@import "new.css";`) == "new"
}

test "an @import that isn't at the top of a sheet replaces no picture" {
  css = each(
    `q { color: red } @import "new.css";`,
    `@media print {} @import "new.css"`,
    `@namespace x url(y); @import "new.css";`,
    `@import "old.css"; @layer a; @import "new.css";`,
    `@import "old.css";; @import "new.css";`,
    `@media all { @import "new.css"; }`,
    `q { @import "new.css"; }`,
  )
  expect after_old(css) == "old"
  expect with_page(`<link rel=stylesheet href=old.css><p style="@import 'new.css'">`) == "old"
}

test "a late @import is still charged, since a browser may have dropped the rules before it" {
  expect with_css(`q:unknown {} @import "new.css";`) == "new"
}

test "a stray semicolon spoils the next rule, and no other" {
  expect after_old(`q{}; p{mask:url(new)}`) == "old"
  expect after_old(`color: red; @layer a; @media all { p{mask:url(new)} }`) == "old"
  expect after_old(`@media all { q{}; p{mask:url(new)} }`) == "old"
  expect after_old(`q{}; q{} p{mask:url(new)}`) == "new"
  expect after_old(`p { color: red;; @media all { color: red; mask:url(new) } }`) == "new"
}

fn listed_with(selector: Str) -> Text { after_old("p, {selector} \{ mask:url(new) }") }

test "one selector that a browser may not know spoils its whole list" {
  selector = each(
    "",
    "::-moz-selection",
    "a:hovr",
    "a:not(:hovr)",
    "a:nth-child(x)",
    "#1st",
    ".2x",
    "a..b",
    "a >",
    "> a",
    "a > > b",
    "a*",
    "a::before b",
    "[1]",
    "a /deep/ b",
  )

  // The rule may be accepted after all, so the second selector is charged for its picture too.
  expect listed_with(selector) == "old new"
  expect after_old(`{ p{mask:url(new)} }`) == "old"
}

test "a common selector doesn't spoil its list" {
  selector = each(
    "*",
    "a#b.c:hover",
    ".a .b>#c ~ d",
    ".a::before",
    "a:after",
    "a:nth-child(2):not(.b)",
    `[hidden][a="b"].c`,
  )
  expect listed_with(selector) == "new"
}

// A declaration replaces a picture only if a browser is sure to accept it.
test after_old {
  `p { mask: url(new) no-repeat 0 0 / 50% ! important }` => "new"
  `p { mask: url(new) norepeat }`                        => "old"
  `p { mask: url(new) norepeat !important }`             => "old"
  `p { mask: url(new) !important !important }`           => "old"
  `p { mask-image: url(new) no-repeat }`                 => "old"
  `p { mask: url(new) color: red }`                      => "old"
  `p { mask: url(new) --> }`                             => "old"
  `p { mask: image-set() }`                              => "old"
  `p { mask: none\9 }`                                   => "old"
}

test "a declaration that may be dropped is still charged if it's the heavier" {
  expect with_css(`p { mask: url(new); mask: url(old) var(--place) }`) == "old"
}

test "fonts and keyframes have rules of their own" {
  expect with_css(`@font-face { src: url(old); src: local(A), url(new) format("woff") }`) == "new"
  expect with_css(`@keyframes a { to { mask: url(old); mask: url(new) } }`) == "new"
  expect with_css(`@keyframes a { to { mask: url(old); mask: url(new) !important } }`) == "old"
  dropped = each(`none`, `url(new) !important`, `url(new) format("svg")`, `url(new) woff`)
  expect with_css("@font-face \{ src: url(old); src: {dropped} }") == "old"
}

test "a style for other elements, or for none, replaces nothing" {
  scoped = "<div><style>@scope\{p\{mask:url(NAME)}}</style></div>"
  expect with_page(scoped.replace("NAME", "old") + scoped.replace("NAME", "new")) == "old new"
  expect with_css(`[a="x > y"]{mask:url(old)} [a="x>y"]{mask:url(new)}`) == "old new"
  expect after_old(`@namespace url(x); p{mask:url(new)}`) == "old new"
  expect after_old(`@media (1px < width > 0px) { p{mask:url(new)} }`) == "old"
  expect with_page(`<p style="mask:url(old); @media all { mask:url(new) }">`) == "old"
}

test "no rule replaces a picture from inside a block that only takes declarations" {
  block = each(
    `<p style="mask:url(old); RULE { mask:url(new) }">`,
    `<style>@keyframes a { to { mask:url(old); RULE { mask:url(new) } } }</style>`,
    `<style>@font-face { src:url(old); RULE { src:url(new) } }</style>`,
    `<style>p { mask:url(old); --x: RULE {} mask:url(new) }</style>`,
  )
  rule = each("@media all", "@supports (a:b)", "@layer", "@font-face", "&", "")
  expect with_page(block.replace("RULE", rule)).contains("old")
}

fn on_elements(css: Str) -> Text {
  charged("<!doctype html><style>{css}</style><div id=a><p class=b></p></div>")
}

test on_elements {
  `p{mask:url(new)} *{mask:none}`                              => "new"
  `div p{mask:url(new)} p{mask:url(old)}`                      => "new"
  `p, #a p{mask:url(new)} .b{mask:url(old)}`                   => "new"
  `p, #gone{mask:url(old)} .b{mask:url(new)}`                  => "new"
  `html > body > div{mask:url(new)} html > div{mask:url(old)}` => "new"
  `p{mask:url(old)} .b{background:url(new)}`                   => "old new"
  `p::after{mask:url(old)} .b::before{mask:url(new)}`          => "old new"
  `p::after{mask:url(old)} .b:after{mask:url(new)}`            => "new"
  `:root{mask:url(new)} html{mask:url(old)}`                   => "old new"
  `p{--a:url(old); mask:var(--a)} .b{--a:url(new)}`            => "new"
  `p{mask:url(old)} .b{@media all{mask:url(new)}}`             => "new"
  `@layer{#a p{mask:url(old)}} p{mask:url(new)}`               => "old"
  `@media (hover){p{mask:url(old)} .b{mask:url(new)}}`         => "new"
}

test "only a style that's sure to apply replaces another selector's picture" {
  stronger = each(
    `.b{mask:url(new) typo}`,
    `.b{mask:var(--a)}`,
    `@media (hover){.b{mask:none}}`,
    `@layer{.b{mask:url(new)}}`,
    `a{}; .b{mask:url(new)}`,
  )
  expect on_elements("p\{mask:url(old)} {stronger}") == "old"
}

test "a query with a mistake doesn't hide a picture under the query that was meant" {
  (meant, written) = each(("(hover: none)", "hover: none"), ("(color >= 8)", "(color > = 8)"))
  css = "@media {meant}\{p\{mask:url(old)}} @media {written}\{.b\{mask:url(new)}}"
  expect on_elements(css) == "old"
}

test "a page's security policy may block the style that would win" {
  policy = `<meta http-equiv=Content-Security-Policy content="style-src 'self'">`
  styled = `<link rel=stylesheet href=old.css><p style='mask:url(new)'>`
  expect charged(policy + styled) == "old new"
  expect charged("{policy}<iframe srcdoc=\"{styled}\"></iframe>") == "old new"
  expect charged(policy.replace("style-src", "script-src") + styled) == "new"
}

test "a rule that isn't matched is charged, and replaces no other selector's picture" {
  rule = each(
    `.b:hover{$}`,
    `.b, a:hover{$}`,
    `div + .b{$}`,
    `div{.b{$}}`,
    `@container (width > 1px){.b{$}}`,
    `@scope (div){.b{$}}`,
    `@keyframes b{to{$}}`,
  )
  expect on_elements(`p{mask:url(old)}` + rule.replace("$", "mask:url(new)")) == "old new"
  expect on_elements(`#a p{mask:url(new)}` + rule.replace("$", "mask:url(old)")) == "old new"
}

test "a rule that isn't matched still competes under the same selector" {
  expect on_elements(`.b{mask:url(old)} .b, a:hover{mask:url(new)}`) == "new"
  expect on_elements(`.b, a:hover{mask:url(old)} a:hover{mask:none} .b{mask:url(new)}`) == "new"
}

test "a rule that an unmatched one replaces still beats the weaker ones" {
  expect on_elements(`p{mask:url(old)} .b{mask:url(old)} .b, a:hover{mask:url(new)}`) == "new"
}

test "a value that rolls the cascade back may uncover a picture" {
  value = each("revert-layer", "var(--a, REVERT-LAYER)")
  css = "@layer\{p\{mask:url(old)}} .b\{mask:url(new)} #a p\{all:{value}}"
  expect on_elements(css) == "old new"
}

test charged {
  `<style>p{mask:url(old)}</style><p style="mask:url(new)"></p><p style="mask:url(new)">` => "new"
  `<style>p{mask:url(old)}</style><p style="mask:url(new)"></p><p>`              => "old new"
  `<style>p{mask:url(old)}</style><p style="" style="mask:url(new)">`            => "old new"
  `<style>p{mask:url(new)!important}</style><p style="mask:url(old)">`           => "new"
  `<style>@layer{p{mask:url(old)!important}}</style><p style="mask:url(new)!important">` => "new"
  `<style>g{fill:url(old)}</style><svg><g fill="url(new)"/></svg>`               => "old new"
  `<style>g{fill:none!important}</style><svg fill="url(old)"><g style="fill: url(old)"/></svg>` => "old"
  `<style>p{mask:url(old)} q{mask:url(new)}</style><p hidden></p><template><q></q></template>` => "old new"
  `<style>p{mask:url(old)}</style><iframe srcdoc="<p>"></iframe>`                => ""
  `<style>.a{mask:url(old)}</style><p class=A>`                                  => "old"
  `<style>p div{mask:url(new)} div{mask:url(old)}</style><p><div></div></p>`     => "old new"
  `<style>a{mask:url(old)} a{mask:url(new)}</style><script></script>`            => "new"
  `<style>p, a{mask:url(old)} .b{mask:url(new)}</style><p class=b onclick=go()>` => "new"
}

test "a picture that isn't charged is still in use, and is still judged" {
  css = `a{mask:url(old)} b{mask:url(gone)} p{mask:url(//a.test/a)} p.b{mask:none}`
  sample = banner_of([("index.html", "<style>{css}</style><p class=b>")], [("old", 200)])
  expect contents.unused_files(sample).is_empty() and contents.has_faults(sample)
  expect contents.outside_hosts(sample).has("a.test") and contents.has_kind(sample, :picture)
}

// A browser drops a rule or a declaration that has a comment inside one of these.
const tokens: List<Str> = `@media| |(|min-width|:|+10px|)|{|#top|{|background|:|$| |50%| |-1.5em| |#fff|!|important|}|}`.split(
  '|'
).list()

test "a comment only leaves a rule in force if it's between two tokens" {
  at = each(0..tokens.size)
  cut = each(0..tokens[at].size)
  rule =
    tokens[..at].join("") + "{tokens[at][..cut]}/**/{tokens[at][cut..]}" + tokens[at + 1..].join("")
  first = each("p", "#top")
  page = "<style>{first}\{background:url(old)} {rule.replace("$", "url(new)")}</style><p id=top>"
  expect charged(page).contains("old") == (cut > 0)
}

// What a tag is written in, and whether every browser applies a <link> or a <style> there. In
// untidy_svg, a stray end tag leaves the page with no tree, but the SVG still has to be noticed.
table Holder  | markup: Str                                   | takes_link: Bool                   | takes_style: Bool {
  div         | `<div>$</div>`                                | true                               | true
  svg         | `<svg>$</svg>`                                | false                              | true
  group       | `<svg><svg></svg><g>$</g></svg>`              | false                              | true
  untidy_svg  | `</b><svg><g><foreignObject></g>$</svg>`      | false                              | true
  html_in_svg | `<svg><foreignObject>$</foreignObject></svg>` | true                               | true
  after_html  | `<svg><foreignObject></foreignObject>$</svg>` | false                              | true
  after_svg   | `<svg><path></svg><svg/>$`                    | true                               | true
  math        | `<math>$</math>`                              | false                              | false
  select      | `<select>$</select>`                          | false                              | false
  after_math  | `<math></math>$`                              | true                               | true
  policy      | `<meta http-equiv=content-security-policy content="style-src 'nonce-a'">$` | false | false
}

test "a sheet only replaces a picture from where a browser applies it" {
  holder = each(Holder.all)
  (tag, is_applied) = each(
    (`<link rel=stylesheet href=new.css />`, holder.takes_link),
    (`<style>p{mask:url(new)}</style>`, holder.takes_style),
  )
  page = "<p></p><link rel=stylesheet href=old.css>" + holder.markup.replace("$", tag)
  expect charged(page) == if is_applied { "new" } else { "old" }
  if not is_applied { expect with_page(page) == "old" }
}

test "a sheet that a browser ignores doesn't choose the title that applies" {
  ignored = `<svg><link rel=stylesheet href=outer.css title=Night media=print /></svg>`
  titled =
    `<link rel=stylesheet href=old.css title=Day><link rel=stylesheet href=new.css title=Night>`
  expect with_page(ignored + titled) == "old"
}

fn after_layer(css: Str) -> Text {
  on_elements("@layer\{p,div\{mask:url(old)}} div\{mask:none} {css}")
}

// A layer's picture is only charged where a rollback may uncover it, and then as an alternative.
test after_layer {
  `p{mask:url(new)} p{mask:revert-layer}`               => "old"
  `p{mask:url(new)} .b{all:revert-layer}`               => "old"
  `p{mask:url(new)} p:hover{mask:revert-layer}`         => "old new"
  `p{mask:revert-layer} p{mask:url(new)}`               => "new"
  `p{mask:url(new)!important} p{mask:revert-layer}`     => "new"
  `p{mask:url(new)} @layer{.b{mask:revert-layer}}`      => "new"
  `p{mask:url(new)} p{color:revert-layer}`              => "new"
  `p{mask:url(new)} .gone{mask:revert-layer}`           => "new"
  `p{mask:url(new)} @media print{p{mask:revert-layer}}` => "new"
}

test "revert-rule uncovers the rule before it, and revert-layer doesn't" {
  expect with_css(`p{mask:url(old)} p{mask:url(new); mask:revert-rule}`) == "old"
  expect with_css(`p{mask:url(old)} p{mask:url(new); mask:revert-layer}`) == "new"
}

test "a rollback that another uncovers may set the elements apart" {
  layers = `@layer{p{mask:url(old)}} @layer{p{mask:url(new)} .b{mask:revert-layer}}`
  css = "{layers} p\{mask:none; mask:revert-layer}"
  expect charged("<style>{css}</style><p></p><p class=b>") == "old new"
}

test "a sheet's own losers aren't charged, however many conditions it's linked under" {
  queries = List.filled_by(each(1, 2, 20), at => "(color: {at})")
  links = queries.map(query => "<link rel=stylesheet href=both.css media='{query}'>")
  expect with_page(links.join("")) == "new"
}

test "a picture isn't charged if a rule under fewer conditions replaces it" {
  loser = `@media (hover) and (color){p{mask:url(old)}}`
  expect with_css("{loser} @media (color)\{p\{mask:url(new)}}") == "new"
  expect with_css("{loser} @media (color) and (grid)\{p\{mask:url(new)}}") == "old"
}
