const scraps: List<Str> = ["a", "b", " ", ">", "/**/", `\+`, `"a"`, `'a""a'`, `"> "`]

// What a selector says: its nodes, without the spaces around a combinator.
fn meaning(nodes: [Node]) -> List<Node> {
  var kept = List<Node>()
  for at, node in nodes {
    is_by_combinator = [at - 1, at + 1].any(side => nodes.get(side) is some(:mark('>')))
    if node is not :space or not is_by_combinator { kept.push(node) }
  }

  kept
}

test "two selectors are spelled alike exactly when they say the same" {
  var sources: List<Text> = [""]
  for _ in 0..4 {
    sources = [Text("")] + sources.flat_map(start => scraps.map(scrap => start + scrap))
  }

  var meanings = Map<Text, List<Node>>(), spellings = Map<Text, Text>()
  for source in sources {
    nodes = css_syntax.parse(source)
    expect meanings.get_or_insert(spelling(nodes), meaning(nodes)) == meaning(nodes)
    expect spellings.get_or_insert("{meaning(nodes)}", spelling(nodes)) == spelling(nodes)
  }
}
