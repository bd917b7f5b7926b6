table Sample | bytes: Size {
  a          | 10
  b          | 9
  c          | 9
  d          | 1
  e          | 0
}

fn request_for(sample: Sample) -> Request { :file(FilePath(sample.name), sample.bytes) }

fn load_of(choices: [List<Sample>]) -> Load {
  worst_case(choices.map(choice => Choice(choice.map(request_for))))
}

test "a file that's needed twice counts once" {
  expect load_of([[:a], [:b], [:a]]).requests == [request_for(:a), request_for(:b)]
}

test "only the heaviest alternative is charged" { expect load_of([[:d, :a, :b]]).bytes() == 10 }

test "the worst case may take a lighter alternative, if the heavier one loads anyway" {
  expect load_of([[:a, :b], [:a, :d]]).bytes() == 19
}

type Alternatives = List<Sample> where 1 <= it.size <= 3
type FewChoices = List<Alternatives> where it.size <= 6

// Tries every way that a browser could choose.
fn every_outcome(choices: [Alternatives]) -> List<Set<Sample>> {
  last = choices.last() else return [Set<Sample>()]
  every_outcome(choices[..choices.size - 1])
    .flat_map(earlier => { last.map(sample => earlier.union(Set.of([sample]))) })
}

test "the load is one that can happen, and none is heavier or has more requests" (
  choices: FewChoices,
) {
  load = load_of(choices.map(choice => copy choice[..]))
  outcomes = every_outcome(choices)
  expect outcomes.any(outcome => Set.of(outcome.map(request_for)) == Set.of(load.requests))
  expect outcomes.map(outcome => outcome.keys().sum(sample => sample.bytes)).max() == load.bytes()
  expect outcomes.map(outcome => outcome.size).max() == load.requests.size
}

fn load_with_free(choices: [Alternatives], free: Free) -> Load {
  worst_case(
    choices.map(choice => Choice(choice.map(each => Request.outside(each.name, each.bytes)))),
    free,
  )
}

test "a heavy alternative that's free doesn't hide a light one that counts" {
  free = Set.of([Text("a")])
  expect load_with_free([[:a, :d]], free).counted_bytes(free) == 1
}

test "whatever is free, no load has more bytes that count, or more requests" (
  choices: FewChoices,
  is_free: [Bool; 5],
) {
  free = Set.of(Sample.all.filter(each => is_free[Int(each)]).map(each => Text(each.name)))
  load = load_with_free(choices, free)
  outcomes = every_outcome(choices)
  counted = outcomes.map(outcome => outcome.keys().filter(each => not is_free[Int(each)]))
  expect counted.map(samples => samples.sum(each => each.bytes)).max() == load.counted_bytes(free)
  expect outcomes.map(outcome => outcome.size).max() == load.requests.size
}
