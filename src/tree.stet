// A page's elements, and which of them a selector matches.
import ./selector { Selector }

// Elements are numbered in the page's order, so those inside one come straight after it.
pub data Element {
  parent: Size?,
  end: Size? = none,  // where the elements after it begin, unless it's open to the end of the page
  is_html: Bool = true,
  can_be_copied: Bool = false,  // a <use> could show a copy of it, which has other ancestors
}

// Whether a class or an id has to be in the same case as its selector. That depends on the doctype.
pub type LetterCase = exact | ignored | unknown

pub data Tree {
  elements: List<Element> = [],
  letter_case: LetterCase,
  has_copies: Bool = false,
  // The elements that have each name, in order. A name is written as in a selector, and all have *.
  by_name: Map<Text, List<Size>> = Map(),
  by_lower_case: Map<Text, List<Size>> = Map(),  // only kept if the case may be ignored
}

pub fn Tree.add_name(edit self, element: Size, name: Str) {
  add_in_order(edit @by_name.get_or_insert(name, []), element)
  if @letter_case != :exact and not selector.is_element_name(name) {
    add_in_order(edit @by_lower_case.get_or_insert(name.lower_ascii(), []), element)
  }
}

fn add_in_order(edit elements: List<Size>, element: Size) {
  at = elements.partition_point(each => each < element)
  if elements.get(at) != element { elements.insert(at, element) }
}

fn is_among(elements: [Size], element: Size) -> Bool {
  elements.get(elements.partition_point(each => each < element)) == element
}

// Returns the elements in order, or none if a browser may find others.
pub fn Tree.matching(self, wanted: Selector) -> List<Size>? {
  var found = List<Size>()
  for at, step in wanted.steps {
    var lists = List<[Size]>()
    for name in step.names { lists.push(try @with_name(name)) }
    lists.sort_by(list => list.size)
    rarest = lists.first() else listed(@by_name, "*")

    var next = if at == 0 { copy rarest } else { @inside(rarest, found) }
    for other in 1..lists.size { next.retain(each => is_among(lists[other], each)) }
    if step.combinator == :child {
      next.retain(each => @elements[each].parent is some(parent) and is_among(found, parent))
    }

    found = next
  }

  if @has_copies and wanted.steps.size > 1 and found.any(at => @elements[at].can_be_copied) {
    return none
  }

  // Other names may be decoded differently in the page and in its stylesheet.
  is_ascii = wanted.steps.all(step => step.names.all(name => name.is_ascii()))
  if is_ascii or not found.is_empty() { found } else { none }
}

fn Tree.with_name(self, name: Str) -> [Size]? {
  from self

  if name == selector.root { return listed(@by_name, "*").first_items(1) }

  lower = name.lower_ascii()
  if selector.is_element_name(name) {
    // Case matters outside HTML, but elements' names reach us in lower case.
    found = listed(@by_name, lower)
    is_cased = lower != name or has_capitals_in_svg(name)
    return if is_cased and found.any(at => not @elements[at].is_html) { none } else { found }
  }

  (exact, alike) = (listed(@by_name, name), listed(@by_lower_case, lower))
  match @letter_case {
    :exact => exact
    :ignored => alike
    :unknown => if exact.size == alike.size { exact } else { none }
  }
}

fn listed(index: Map<Text, List<Size>>, name: Str) -> [Size] {
  from index

  if index.get(name) is some(elements) { elements } else { [] }
}

// Takes a name in lower case. Those that begin with fe are the parts of a filter.
pub fn has_capitals_in_svg(name: Str) -> Bool {
  name.starts_with("fe")
    or name is "animatemotion" | "animatetransform" | "clippath" | "foreignobject"
      | "lineargradient" | "radialgradient" | "textpath"
}

fn Tree.has_ancestor_among(self, element: Size, others: [Size]) -> Bool {
  var next = @elements[element].parent
  while next is some(ancestor) and not is_among(others, ancestor) {
    next = @elements[ancestor].parent
  }

  next is not none
}

// Keeps the candidates that are inside one of the others. It goes through the shorter list.
fn Tree.inside(self, candidates: [Size], others: [Size]) -> List<Size> {
  if candidates.size < others.size {
    return candidates.filter(at => @has_ancestor_among(at, others))
  }

  var found = List<Size>(), end = 0
  for other in others {
    if other < end { continue }  // It's inside the one before.
    end = @elements[other].end else @elements.size
    later = candidates[candidates.partition_point(at => at <= other)..]
    found.extend(later[..later.partition_point(at => at < end)])
  }

  found
}
