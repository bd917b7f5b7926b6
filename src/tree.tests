import ./css_syntax
import ./selector { Combinator }

fn Tree.find(self, source: Str) -> List<Size>? {
  @matching(selector.read(css_syntax.parse(source)) else panic("{source} wasn't read"))
}

table Name | text: Str {
  id       | "#a"
  class    | ".a"
  other    | ".b"
}

// Closes some of the open elements, and then opens one.
data Opening { closes: Closings, names: List<Name> }
type Closings = Int where 0 <= it <= 2
data Test { combinator: Combinator, name: Name?, second: Name? }
type Tests = List<Test> where 1 <= it.size <= 4

// `path` has the names of an element's ancestors, and then its own.
fn is_match(path: [List<Name>], tests: [Test]) -> Bool {
  (some(names), some(last)) = (path.last(), tests.last()) else return false
  if [last.name, last.second].any(each => each is some(name) and not names.has(name)) {
    return false
  }

  if tests.size == 1 { return true }
  for length in 0..path.size {
    is_near_enough = last.combinator == :descendant or length == path.size - 1
    if is_near_enough and is_match(path[..length], tests[..tests.size - 1]) { return true }
  }

  false
}

test "a selector matches the elements that a search through their ancestors finds" (
  openings: List<Opening>,
  tests: Tests,
) {
  var tree = Tree { letter_case: :exact }, open = List<Size>(), expected = List<Size>()
  for at, opening in openings {
    for _ in 0..opening.closes {
      if open.pop() is some(closed) { tree.elements[closed].end = at }
    }

    tree.elements.push(Element { parent: open.last() })
    open.push(at)
    tree.add_name(at, "*")
    for name in opening.names { tree.add_name(at, name.text) }
    if is_match(open.map(each => openings[each].names), tests) { expected.push(at) }
  }

  var source = ""
  for at, each in tests {
    if at > 0 {
      source.add(if each.combinator == :child { ">" } else { " " })
    }

    source.add("*{each.name?.text else ""}{each.second?.text else ""}")
  }

  expect tree.find(source) == expected
}

fn in_one_element(letter_case: LetterCase, is_html: Bool, source: Str) -> List<Size>? {
  var tree = Tree { letter_case, elements: [Element { parent: none, is_html }] }
  for name in "a clippath .Big #top .été".words() { tree.add_name(0, name) }
  tree.find(source)
}

test in_one_element {
  :exact, true, "A.Big"      => [0]
  :exact, true, ".big"       => []
  :ignored, true, ".big#TOP" => [0]
  :unknown, true, ".Big#top" => [0]
  :unknown, true, ".big"     => none
  :unknown, true, ".Small"   => []
  :exact, false, "a"         => [0]
  :exact, false, "A"         => none
  :exact, false, "clippath"  => none
  :exact, true, ".été"       => [0]
  :exact, true, ".ete"       => []
  :exact, true, ".Ã©tÃ©"     => none
}
