// What one screen is charged for.
import graph { UnionFind }
import ./address { FilePath }

// The weight of something on another server is only known if the weights list it.
pub type Request = file(FilePath, Size) | outside(Text, Size?)

pub fn Request.bytes(self) -> Size {
  if self is :file(_, bytes) | :outside(_, some(bytes)) { bytes } else { 0 }
}

// The outside addresses whose bytes a placement doesn't count.
pub type Free = Set<Text>

fn Request.counted_bytes(self, free: Free) -> Size {
  if self is :outside(address, _) and free.has(address) { 0 } else { @bytes() }
}

pub fn Request.name(self) -> Str {
  match self {
    :file(path, _) => path
    :outside(address, _) => address
  }
}

// The requests of which a browser makes exactly one. Usually the screen leaves just one.
pub type Choice = List<Request> where it.size > 0

pub type Load { pub readonly requests: List<Request> = [] }
  // Nothing is counted twice.
  claim every i in 0..@requests.size {
    every j in 0..i { @requests[i] != @requests[j] }
  }

// The known weights of the requests, added up exactly.
pub spec fn weight_of(requests: [Request]) -> Int {
  requests.sum(request => match request {
    :file(_, size) | :outside(_, some(size)) => size
    :outside(_, none) => 0
  })
}

pub fn Load.bytes(self) -> Int {
  claim result == weight_of(@requests)

  @requests.sum(request => request.bytes())
}

pub spec fn counted_weight_of(requests: [Request], free: Free) -> Int {
  requests.sum(request => match request {
    :file(_, size) => size
    :outside(address, some(size)) => if free.has(address) { 0 } else { size }
    :outside(_, none) => 0
  })
}

pub fn Load.counted_bytes(self, free: Free) -> Int {
  claim result == counted_weight_of(@requests, free)

  @requests.sum(request => request.counted_bytes(free))
}

// Returns the heaviest load that a browser could come to, by the bytes that count. It also has the
// most requests.
pub fn worst_case(choices: [Choice], free: Free = Set()) -> Load {
  // Every choice is charged for one of its alternatives, and nothing else is charged.
  claim every choice in choices {
    any request in choice { result.requests.has(request) }
  }

  claim every request in result.requests {
    any choice in choices { choice.has(request) }
  }

  // Two alternatives are only both charged if something else asks for one of them.
  claim every i in 0..choices.size {
    every a in result.requests {
      every b in result.requests {
        if a != b and choices[i].has(a) and choices[i].has(b) {
          any j in 0..choices.size { j != i and (choices[j].has(a) or choices[j].has(b)) }
        }
      }
    }
  }

  picks = heaviest_picks(choices, free)
  var requests = Set<Request>()
  for i, choice in choices {
    invariant every j in 0..i {
      0 <= picks[j] < choices[j].size and requests.has(choices[j][picks[j]])
    }

    invariant every request in requests {
      any j in 0..i { request == choices[j][picks[j]] }
    }

    requests.add(choice[picks[i]])
  }

  Load { requests: requests.keys() }
}

// Choices that share a request make one part of a load, which nothing outside it affects. Returns
// all the names in each part in which the first load has more bytes or requests than the second.
pub fn heavier_parts(
  first: Load,
  second: Load,
  choices: [Choice],
  free: Free = Set(),
) -> Set<Text> {
  var numbers = Map<Text, Size>(), parts = UnionFind.new()
  for choice in choices {
    for request in choice {
      if not numbers.has(request.name()) { numbers[request.name()] = numbers.size }
      _ = parts.union(numbers[request.name()], numbers[choice[0].name()])
    }
  }

  part_of = parts.labels(numbers.size)
  var extra_bytes = List.filled(numbers.size, 0), extra_requests = List.filled(numbers.size, 0)
  for (load, sign) in [(first, 1), (second, -1)] {
    for request in load.requests {
      extra_bytes[part_of[numbers[request.name()]]] += sign * request.counted_bytes(free)
      extra_requests[part_of[numbers[request.name()]]] += sign
    }
  }

  Set.of(numbers.keys().filter(name => {
    part = part_of[numbers[name]]
    extra_bytes[part] > 0 or extra_requests[part] > 0
  }))
}

// Returns the position of the alternative to take from each choice.
//
// Taking each choice's heaviest file isn't enough, since two choices may share that file, which
// then counts once. So this matches files to choices, heaviest first, and moves earlier files to
// other choices where that makes room. The sets of files that can be matched form a matroid, so
// this greedy order gives both the greatest weight and the greatest count.
fn heaviest_picks(choices: [Choice], free: Free) -> List<Size> {
  var offered_by = Map<Request, List<Seat>>()
  for choice, alternatives in choices {
    for position, request in alternatives {
      offered_by.get_or_insert(request, []).push(Seat { choice, position })
    }
  }

  var matching = Matching {
    picks: List.filled(choices.size, none),
    is_closed: List.filled(choices.size, false),
  }

  for request in offered_by.keys().sorted_by(each => -each.counted_bytes(free)) {
    matching.admit(request, choices, offered_by)
  }

  // A choice that's left over offers only what other choices are already charged for.
  matching.picks.map(pick => pick else 0)
}

// A place where a request is offered.
data Seat { choice: Size, position: Size }

// A choice is closed once it's known that its pick can never move elsewhere.
type Matching { picks: List<Size?>, is_closed: List<Bool> }

// Searches for a chain of moves that ends at a choice with no pick, and makes those moves.
fn Matching.admit(
  edit self,
  request: Request,
  choices: [Choice],
  offered_by: Map<Request, List<Seat>>,
) {
  // Most requests find a free seat, which saves a search through every seat that's taken.
  if offered_by[request].first_where(seat => @picks[seat.choice] is none) is some(free) {
    @picks[free.choice] = free.position
    return
  }

  // Each seat is paired with the earlier one whose pick would move into it.
  var seats: List<(Seat, Size?)> = offered_by[request].map(seat => (seat, none))
  var visited = Set<Size>(), next = 0
  while next < seats.size {
    seat = seats[next].0
    if not @is_closed[seat.choice] and visited.add(seat.choice) {
      pick = @picks[seat.choice] else return @move_along(seats, next)
      for other in offered_by[choices[seat.choice][pick]] { seats.push((other, next)) }
    }

    next += 1
  }

  for choice in visited { @is_closed[choice] = true }
}

fn Matching.move_along(edit self, seats: [(Seat, Size?)], last: Size) {
  var link: Size? = last
  while link is some(at) {
    (seat, earlier) = seats[at]
    @picks[seat.choice] = seat.position
    link = earlier
  }
}
