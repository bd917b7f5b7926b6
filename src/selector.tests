const scraps: List<Str> = ["a", "b", " ", ">", "/**/", `\+`, `"a"`, `'a""a'`, `"> "`]

// What a selector says: its nodes, without the spaces around a combinator.
fn meaning(nodes: [Node]) -> List<Node> {
  var kept = List<Node>()
  for at, node in nodes {
    is_by_combinator = [at - 1, at + 1].any(side => nodes.get(side) is some(:mark('>')))
    if node is not :space or not is_by_combinator { kept.push(node) }
  }

  kept
}

test "two selectors are spelled alike exactly when they say the same" {
  var sources: List<Text> = [""]
  for _ in 0..4 {
    sources = [Text("")] + sources.flat_map(start => scraps.map(scrap => start + scrap))
  }

  var meanings = Map<Text, List<Node>>(), spellings = Map<Text, Text>()
  for source in sources {
    nodes = css_syntax.parse(source)
    expect meanings.get_or_insert(spelling(nodes), meaning(nodes)) == meaning(nodes)
    expect spellings.get_or_insert("{meaning(nodes)}", spelling(nodes)) == spelling(nodes)
  }
}

fn outline(source: Str) -> Text? {
  selector = try read(css_syntax.parse(source))
  steps = selector.steps.map(step => "{step.combinator}({step.names.join(" ")})")
  "{steps.join(" ")} {selector.part}"
}

test outline {
  "*"             => "descendant() element"
  "div.a#b.c"     => "descendant(div .a #b .c) element"
  "a  .b > *.c d" => "descendant(a) descendant(.b) child(.c) descendant(d) element"
  ".a/**/.b"      => "descendant(.a .b) element"
  ".a::before"    => "descendant(.a) before"
  ".a:after"      => "descendant(.a) after"
  ".a ::before"   => "descendant(.a) descendant() before"
  ".a > ::after"  => "descendant(.a) child() after"
  "::after"       => "descendant() after"
}

test "other kinds of selector aren't read, and nor are wrong ones" {
  others = `a:hover :root:hover a:not(b) a+b a~b [a] &.a svg|a a::marker .a\:b`
  wrong = "a> >a a>>b a* a/**/b #1 .1 a. # a::before>b a::before::after a:::before"
  expect "{others} {wrong}".words().filter(source => outline(source) is not none).is_empty()
  expect outline("") is none
}

fn specificity_of(source: Str) -> (Int, Int, Int)? { read(css_syntax.parse(source))?.specificity() }

test specificity_of {
  "* > *"            => (0, 0, 0)
  ":root > a"        => (0, 1, 1)
  "a b > c.d"        => (0, 1, 3)
  "#a.b.b #c::after" => (2, 2, 0)
}
