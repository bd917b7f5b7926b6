// Finds the pictures that revert-layer may uncover. Those are in a layer, since a declaration
// outside any is reverted along with the one that replaces it.
import ./cascade { Contender, Contest, Rivalry }
import ./condition
import ./declaration { Subject }
import ./tree { Tree }

// Returns each rivalry's winners, with the declarations that may be uncovered in their place. The
// tree only tells which elements a rollback reaches.
pub fn contests_for(
  rivalries: [Rivalry],
  contenders: [Contender],
  tree: read Tree?,
) -> List<Contest> {
  rollbacks = find_in(contenders, tree)
  rivalries.flat_map(each => rollbacks.contests_in(each, tree))
}

type Rollbacks { contenders: [Contender], found: List<Rollback> }

// Its place among the contenders, and the elements that its selectors match, if that's known.
data Rollback { at: Size, elements: List<Set<Size>>? }

fn find_in(contenders: [Contender], tree: read Tree?) -> Rollbacks {
  from contenders

  var found = List<Rollback>()
  for at, contender in contenders {
    if not contender.declaration.reverts_layer { continue }
    selectors = contender.declaration.selectors()
    matched = selectors.filter_map(each => Set.of(try tree?.matching(each)))
    is_known = not selectors.is_empty() and matched.size == selectors.size
    found.push(Rollback { at, elements: if is_known { matched } else { none } })
  }

  Rollbacks { contenders, found }
}

// Which of a subject's elements a declaration may roll back.
type Reach = nowhere | all_alike | unevenly

fn Rollbacks.contests_in(self, rivalry: Rivalry, tree: read Tree?) -> List<Contest> {
  Rivalry { property, rivals, winners } = rivalry
  layered = rivals.map(rival => rival.at).filter(at => @contenders[at].is_layered)
  if layered.is_empty() { return [winners] }

  // A shorthand's name begins the names of the properties that it sets.
  related = @found.filter(each => {
    reverted = @contenders[each.at].declaration.property
    reverted == "all" or property.starts_with(reverted)
  })

  subject = rivals[0].subject

  // Once one of them wins, a weaker one may win in turn.
  if not related.any(each => @may_win(each.at, subject, winners)) { return [winners] }

  elements = if subject.selector is some(each) { tree?.matching(each) } else { none }

  reaches = related.map(each => {
    if @has_only(each.at, subject) { Reach.all_alike } else { each.reach(elements) }
  })

  unlayered = winners.filter(at => not @contenders[at].is_layered)
  match reaches.max_by(reach => Int(reach)) else :nowhere {
    :nowhere => [winners]
    :all_alike => [layered + unlayered]
    :unevenly => layered.map(at => [at]) + [unlayered]
  }
}

fn Rollbacks.has_only(self, at: Size, subject: Subject) -> Bool {
  @contenders[at].declaration.subjects is [only] and only.spelling == subject.spelling
}

// Whether the rollback at this position may come before the weakest of a subject's winners.
fn Rollbacks.may_win(self, at: Size, subject: Subject, winners: Contest) -> Bool {
  last = winners[winners.size - 1]
  (rollback, weakest) = (@contenders[at], @contenders[last])

  // Some visitor may then have none of the winners, and any rollback is strong enough.
  if weakest.condition != condition.always { return true }

  // Importance comes before selectors and order.
  if weakest.rank() != rollback.rank() { return rollback.rank() < weakest.rank() }

  // What always applies isn't in a layer, so it beats a rollback that is. Any other wins by being
  // later, which is a lower position, or may win by having a more specific selector.
  not rollback.is_layered and (at < last or not @has_only(at, subject))
}

fn Rollback.reach(self, subject: List<Size>?) -> Reach {
  (some(elements), some(own)) = (subject, @elements) else return :unevenly
  counts = own.map(matched => elements.count(element => matched.has(element)))
  if counts.any(count => 0 < count < elements.size) { return :unevenly }
  if counts.any(count => count > 0) { :all_alike } else { :nowhere }
}
