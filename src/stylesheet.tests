import ./offer
import ./screen { Screen }

const at_2x = Screen { viewport: none, density: 2 }

fn name_of(target: Target) -> Text {
  if target is :file(path) { path } else { "{target}" }
}

// Lists each rule's files at 2x, with | between alternatives, and then whether the rule applies.
fn outline(source: Str) -> Text {
  read_sheet(source, :folder([]))
    .map(rule => match rule {
      :imports(sheet) => "import {name_of(sheet.target)} {sheet.condition.on(at_2x)}"
      :declares(declaration) => {
        layers = declaration.layers.map(offers => {
          Set.of(offer.possible_targets(offers, at_2x).map(name_of)).keys().join("|")
        })

        "{declaration.kind} {layers.join(" ")} {declaration.condition.on(at_2x)}"
      }
      :uses(variable) => "uses {variable.name}"
      :registers(name, _) => "registers {name}"
      :rolls_back => "rolls back"
    })
    .join(", ")
}

test outline {
  `@import "a"; @IMPORT url(b) print; @import 'c' layer(x) screen`            => "import a yes, import b no, import c maybe"
  `@namespace url(a); p { color: red; content: "url(b)" /* url(c) */ }`       => ""
  `p{background:url(a),cross-fade(url(b),url(c))}`                            => "picture a b c maybe"
  `p { background: NONE !important }`                                         => "picture  yes"
  `p { background: image-set("a" 1x, url(b) 2dppx, "c" 3x) }`                 => "picture b yes"
  `p { background: image-set("a" type("image/jxl"), "b" type("image/png")) }` => "picture a|b yes"
  `@font-face { src: url(a.eot?#iefix), url(b) format("woff2") }`             => "font a.eot|b yes"
  `p { cursor: url(a) 1 1, url(b), auto }`                                    => "picture a yes"
  `@media print { @media (min-resolution: 2x) { p { mask: url(a) } } }`       => "picture a no"
  `@supports (background: url(a)) { p { --hero: url(b) } }`                   => "picture b maybe"
  `p { color: red; &:hover { background: url(a) } background: url(b)`         => "picture a yes, picture b yes"
  `@font-face { src: local(A), url(a?#iefix) format("embedded-opentype"), url(b) format(woff2), url(c) }` => "font b yes"
  `@property --a { inherits: false } @property b {} @property --c --d {}`     => "registers --a"
}

// Lists each subject's spelling, with its declaration's property.
fn subjects(source: Str) -> List<(Text, Text)> {
  read_sheet(source, :folder([])).flat_map(rule => match rule {
    :declares(declaration) =>
      declaration.subjects.map(each => (each.spelling, declaration.property))
    :imports(_) | :uses(_) | :registers(_, _) | :rolls_back => List<(Text, Text)>()
  })
}

// Whether the second stylesheet's declaration can replace the first's.
fn competes(first: Str, second: Str) -> Bool { subjects(first) == subjects(second) }

test competes {
  `a > b { background: url(x) }`, `@media print{a>b{BACKGROUND-IMAGE:url(y)}}` => true
  `a, b { mask: url(x) }`, `a,b { @media print { -webkit-mask: url(y) } }`     => true
  `a { border-image: url(x) 3 }`, `a { border-image-source: url(y) }`          => true
  `a { list-style: url(x) }`, `a { list-style-image: url(y) }`                 => true
  `a b { background: url(x) }`, `ab { background: url(y) }`                    => false
  `a { background: url(x) }`, `a { mask: url(y) }`                             => false
  `.a:hover { mask: url(x) }`, `.a\:hover { mask: url(y) }`                    => false
  `a { --x: url(x) }`, `a { --X: url(y) }`                                     => false
  `a { b { background: url(x) } }`, `b { background: url(y) }`                 => false
  `@keyframes a { to { background: url(x) } }`, `@keyframes b { to { background: url(y) } }` => false
  `@font-face { src: url(x) }`, `@font-face { src: url(y) }`                   => false
}

test "nested selector lists don't multiply" {
  expect subjects("a,b\{".repeat(200) + "mask: url(x)").size == 1
}

test "what's kept of a long block doesn't grow with the square of its length" {
  declarations = "src:url(a);".repeat(500)
  rules = each(
    read_inline(declarations, :folder([])),
    read_style_attribute(declarations, :folder([])).1,
    read_sheet("@font-face\{{declarations}}", :folder([])),
    read_sheet("@scope\{p\{{declarations}}}", :folder([])),
    read_sheet("@namespace url(a); p\{{declarations}}", :folder([])),
  )
  expect rules.size == 500
  for rule in rules {
    expect rule is :declares(declaration)
      and declaration.subjects.sum(each => each.spelling.size + declaration.property.size) < 99
  }
}

// Whether a browser is sure to accept the last declaration, whatever its variables hold.
fn is_accepted_for_its_variables(source: Str) -> Bool {
  read_sheet(source, :folder([])).any(rule => {
    rule is :declares(declaration) and declaration.formula?.condition is not none
  })
}

test is_accepted_for_its_variables {
  `p { mask: typo var( --a , f(var(--b,))) !important }` => true
  `p { mask: var(a) }`                                   => false
  `p { mask: var(--a b) }`                               => false
  `p { mask: var(--a.b) }`                               => false
  `p { mask: var(--a) !ie }`                             => false
  `p { mask: var(--a) url(a b) }`                        => false
  `p { mask: var(--a) env(1) }`                          => false
  `@font-face { src: var(--a) }`                         => false
  `@counter-style a { symbols: var(--a) }`               => false
  `@keyframes a { to { mask: var(--a) !important } }`    => false
}
