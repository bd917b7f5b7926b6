// Finds the pictures that revert-layer may uncover. Those are in a layer, since a declaration
// outside any is reverted along with the one that replaces it.
import ./cascade { Contender, Contest, Rivalry }
import ./condition
import ./stylesheet { Subject }
import ./tree { Tree }

pub type Rollbacks { contenders: [Contender], found: List<Rollback> }

// Its place among the contenders, and the elements that its selectors match, if that's known.
data Rollback { at: Size, elements: List<Set<Size>>? }

pub fn find_in(contenders: [Contender], tree: read Tree?) -> Rollbacks {
  from contenders

  var found = List<Rollback>()
  for at, contender in contenders {
    if not contender.declaration.reverts_layer { continue }
    selectors = contender.declaration.selectors()
    matched = selectors.filter_map(each => Set.of(try tree?.matching(each)))
    is_known = not selectors.is_empty() and matched.size == selectors.size
    found.push(Rollback { at, elements: if is_known { matched } else { none } })
  }

  Rollbacks { contenders, found }
}

// Which of a subject's elements a declaration may roll back.
type Reach = nowhere | all_alike | unevenly

pub fn Rollbacks.contests_for(self, rivalry: Rivalry, tree: read Tree?) -> List<Contest> {
  Rivalry { property, rivals, winners } = rivalry
  layered = rivals.map(rival => rival.at).filter(at => @contenders[at].is_layered)
  if layered.is_empty() { return [winners] }

  // A shorthand's name begins the names of the properties that it sets.
  related = @found.filter(each => {
    reverted = @contenders[each.at].declaration.property
    reverted == "all" or property.starts_with(reverted)
  })

  subject = rivals[0].subject

  // Once one of them wins, a weaker one may win in turn.
  if not related.any(each => @may_win(each.at, subject, winners)) { return [winners] }

  elements = if subject.selector is some(each) { tree?.matching(each) } else { none }

  reaches = related.map(each => {
    if @has_only(each.at, subject) { Reach.all_alike } else { each.reach(elements) }
  })

  unlayered = winners.filter(at => not @contenders[at].is_layered)
  match reaches.max_by(reach => Int(reach)) else :nowhere {
    :nowhere => [winners]
    :all_alike => [layered + unlayered]
    :unevenly => layered.map(at => [at]) + [unlayered]
  }
}

fn Rollbacks.has_only(self, at: Size, subject: Subject) -> Bool {
  @contenders[at].declaration.subjects is [only] and only.spelling == subject.spelling
}

fn Rollbacks.may_win(self, at: Size, subject: Subject, winners: Contest) -> Bool {
  last = winners[winners.size - 1]
  (rollback, rival) = (@contenders[at], @contenders[last])
  if rival.condition != condition.always { return true }
  if rival.rank() != rollback.rank() { return rollback.rank() < rival.rank() }
  not rollback.is_layered and (at < last or not @has_only(at, subject))
}

fn Rollback.reach(self, subject: List<Size>?) -> Reach {
  (some(elements), some(own)) = (subject, @elements) else return :unevenly
  counts = own.map(matched => elements.count(element => matched.has(element)))
  if counts.any(count => 0 < count < elements.size) { return :unevenly }
  if counts.any(count => count > 0) { :all_alike } else { :nowhere }
}
