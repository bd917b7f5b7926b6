fn outcomes_of(value: Str, settings: [(Str, Str, Str)]) -> Text? {
  parsed = settings.map(each => css_syntax.parse(each.2))
  var by_name = Map<Text, Settings>()
  for at, (name, query, _) in settings {
    when = if query == "" { condition.always } else { Condition.question(:browser, query) }
    by_name.get_or_insert(name, Map()).get_or_insert(root, []).push((when, parsed[at][..]))
  }

  var values =
    Values(by_name, Set.of([Text("--unsure")]), none, Screen { viewport: none, density: 1 })
  outcomes = try values.fill_in(css_syntax.parse(value), none)
  outcomes
    .map(each => if each.nodes is some(nodes) { css_syntax.spelling(nodes) } else { "invalid" })
    .join(" | ")
}

test outcomes_of {
  "f(var(--a) 1x) b", [("--a", "", "a")]                        => "f(a 1x) b"
  "var(--a, var(--b, c, d))", []                                => "c, d"
  "a var(--a)", [("--a", "dark", "b")]                          => "a b | invalid"
  "var(--a, c)", [("--a", "dark", "initial"), ("--a", "", "b")] => "c | b"
  "var(--a) var(--a)", [("--a", "dark", "a"), ("--a", "", "b")] => "a a | b b"
  "var(--a, c)", [("--a", "", "var(--b)")]                      => "c"
  "var(--a, c)", [("--a", "", "unset")]                         => "c"
  "var(--a, c)", [("--a", "", "")]                              => ""
  "var(--a)", [("--a", "", "var(--b, var(--a))"), ("--b", "", "b")] => none
  "var(--a)", [("--a", "", "revert-layer")]                     => none
  "var(--a)", [("--a", "", "env(a)")]                           => none
  "var(--unsure, a)", []                                        => none
}

test "a value that doubles at each step is given up on" {
  value = each("var(--N) var(--N)", "var(--N) var(--MN, a)")
  var settings = List<(Text, Text, Text)>()
  for at in 0..30 {
    settings.push(("--{at}", "", value.replace("N", "{at + 1}")))
    settings.push(("--M{at}", "{at}", "b"))
  }

  settings.push(("--30", "", "a"))
  expect outcomes_of("var(--0)", settings.map(each => (each.0[..], each.1[..], each.2[..]))) is none
}
