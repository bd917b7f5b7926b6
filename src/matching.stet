// Matches a cascade's selectors against its page, once each.
import ./cascade { Contender }
import ./declaration { Declaration }
import ./selector { Selector }
import ./tree { Tree }

pub type Matches {
  pub readonly tree: read Tree?,
  pub readonly is_fully_checked: Bool,
  // those that each selector matches, unless that's uncertain
  elements: Map<Selector, List<Size>?>,
}

pub fn Matches.of(contenders: [Contender], tree: read Tree?, is_fully_checked: Bool) -> Matches {
  from tree

  var matches = Matches { tree, is_fully_checked, elements: Map() }
  known = tree else return matches
  for contender in contenders {
    for subject in contender.declaration.subjects {
      each = subject.selector else continue
      if not matches.elements.has(each) { matches.elements[each] = known.matching(each) }
    }
  }

  matches
}

// Whether a rule is charged just where it wins. A script may add an element for one that has none.
pub fn Matches.is_matched(self, declaration: Declaration) -> Bool {
  var has_element = false
  for subject in declaration.subjects {
    each = subject.selector else return false
    some(some(elements)) = @elements.get(each) else return false
    if not elements.is_empty() { has_element = true }
  }

  has_element or @is_fully_checked
}

pub fn Matches.elements_of(self, selector: Selector) -> [Size] {
  from self

  @elements[selector] else panic("its rule is matched")
}

pub fn Matches.may_be_copied(self, element: Size) -> Bool {
  @tree is some(tree) and tree.has_copies and tree.elements[element].can_be_copied
}
