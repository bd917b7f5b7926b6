// Finds the pictures that revert-layer may uncover. Those are in a layer, since a declaration
// outside any is reverted along with the one that replaces it.
import ./cascade { Contender, Contest }
import ./condition
import ./tree { Tree }

pub type Rollbacks { contenders: [Contender], found: List<Rollback> }

// Its place among the contenders, and the elements that its selectors match, if that's known.
data Rollback { at: Size, elements: List<Set<Size>>? }

pub fn find_in(contenders: [Contender], tree: read Tree?) -> Rollbacks {
  from contenders

  var found = List<Rollback>()
  for at, contender in contenders {
    if not contender.declaration.reverts_layer { continue }
    selectors = contender.declaration.selectors
    matched = selectors.filter_map(each => Set.of(try tree?.matching(each)))
    is_known = not selectors.is_empty() and matched.size == selectors.size
    found.push(Rollback { at, elements: if is_known { matched } else { none } })
  }

  Rollbacks { contenders, found }
}

// Which of a subject's elements a declaration may roll back.
type Reach = nowhere | all_alike | unevenly

// Takes one subject's declarations, each with the subject's position in it, and those that may win
// if none is rolled back.
pub fn Rollbacks.contests_for(
  self,
  rivals: [(Size, Size)],
  winners: Contest,
  tree: read Tree?,
) -> List<Contest> {
  layered = rivals.map(rival => rival.0).filter(at => @contenders[at].is_layered)
  if layered.is_empty() { return [winners] }

  (first, position) = rivals[0]
  declaration = @contenders[first].declaration
  selector = declaration.subjects[position].trim_suffix(declaration.property)

  // A shorthand's name begins the names of the properties that it sets.
  related = @found.filter(each => {
    reverted = @contenders[each.at].declaration.property
    reverted == "all" or declaration.property.starts_with(reverted)
  })

  // Once one of them wins, a weaker one may win in turn.
  if not related.any(each => @may_win(each.at, selector, winners)) { return [winners] }

  elements = if declaration.selectors.get(position) is some(each) {
    tree?.matching(each)
  } else {
    none
  }

  reaches = related.map(each => {
    if @has_only(each.at, selector) { Reach.all_alike } else { each.reach(elements) }
  })

  unlayered = winners.filter(at => not @contenders[at].is_layered)
  match reaches.max_by(reach => Int(reach)) else :nowhere {
    :nowhere => [winners]
    :all_alike => [layered + unlayered]
    :unevenly => layered.map(at => [at]) + [unlayered]
  }
}

fn Rollbacks.has_only(self, at: Size, selector: Str) -> Bool {
  declaration = @contenders[at].declaration
  declaration.subjects == [selector + declaration.property]
}

fn Rollbacks.may_win(self, at: Size, selector: Str, winners: Contest) -> Bool {
  last = winners[winners.size - 1]
  (rollback, rival) = (@contenders[at], @contenders[last])
  if rival.condition != condition.always { return true }
  if rival.rank() != rollback.rank() { return rollback.rank() < rival.rank() }
  not rollback.is_layered and (at < last or not @has_only(at, selector))
}

fn Rollback.reach(self, subject: List<Size>?) -> Reach {
  (some(elements), some(own)) = (subject, @elements) else return :unevenly
  counts = own.map(matched => elements.count(element => matched.has(element)))
  if counts.any(count => 0 < count < elements.size) { return :unevenly }
  if counts.any(count => count > 0) { :all_alike } else { :nowhere }
}
