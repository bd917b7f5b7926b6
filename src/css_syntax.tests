test parse {
  `URL( a/*b*/.png )`            => [:url("a/*b*/.png")]
  `url( "a).png" )`              => [:url("a).png")]
  `u\72l(a\).png)`               => [:url("a).png")]
  `50%url(a.png`                 => [:word("50"), :mark('%'), :url("a.png")]
  `/* url(a.png) */"url(b.png)"` => [:string("url(b.png)")]
  `'\41 \'\110000'`              => [:string("A'\u{fffd}")]
  "'open\nx"                     => [:string("open"), :flaw, :word("x")]
  `@MEDIA(a){[}]`                => [:at_word("media"), :call("", [:word("a")]), :block([:brackets([:mark('}')])])]
  `url(a b)`                     => [:url("a b"), :flaw]
  `.\61\:b`                      => [:word(`.a\:b`)]
  "<!-- a -->"                   => [:space, :word("a"), :space]
}

test "items are split only at the outermost commas" {
  nodes = parse(" a  >\n b , :is(c, d)[e=','] ,")
  expect items(nodes).map(item => spelling(item)) == ["a > b", `:is(c, d)[e=","]`, ""]
}

test "very deep nesting is refused" { expect parse("(".repeat(1000)) fails TooDeep {} }

test "any text can be read" (source: Text) {
  _ = parse(source) catch TooDeep(_) { return }
}
