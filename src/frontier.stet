// The queue of Dijkstra's algorithm, which spreads a change to one event's time along the limits.
//
// Offsets can be negative, so moves can't be ordered by their times. Each is ranked by how far it
// is from a timing that keeps every limit, as in Johnson's algorithm. That distance never grows
// along a limit, so an event's first move is also its last.
import ./network { LimitId }
import ./plan { Event }
import ./seconds { minus }

// A new time for an event, and the limit that calls for it, if any.
pub data Move { event: Event, time: Int, via: LimitId? = none }

data Ranked { rank: Int, move: Move }

pub type Frontier { heap: Heap<Ranked> }

pub spec fn Frontier.moves(self) -> [Move] {
  opaque
  @heap.items().map(ranked => ranked.move)
}

// Says that this has the moves of `rest`, and one more. Their order only saves time, so no claim
// says what it is.
pub spec fn Frontier.is_with(self, rest: Frontier, move: Move) -> Bool {
  @moves().size == rest.moves().size + 1
    and @moves().has(move)
    and (every other in rest.moves() { @moves().has(other) })
    and every other in @moves() { other == move or rest.moves().has(other) }
}

pub fn Frontier.new() -> Frontier {
  claim result.moves().is_empty()

  Frontier { heap: Heap() }
}

// Queues a move that makes an event later. `feasible` keeps every limit that's being followed.
pub inline fn Frontier.raise(edit self, move: Move, feasible: [Int]) {
  claim @is_with(old self, move)

  @heap.push(Ranked { rank: minus(move.time, feasible[move.event]), move }, goes_first)
}

// Queues a move that makes an event earlier. Don't mix these with moves that make one later.
pub fn Frontier.lower(edit self, move: Move, feasible: [Int]) {
  claim @is_with(old self, move)

  @heap.push(Ranked { rank: minus(feasible[move.event], move.time), move }, goes_first)
}

pub fn Frontier.next(edit self) -> Move? {
  claim if result is some(move) { (old self).is_with(self, move) }
  claim if result is none { (old self).moves().is_empty() and @moves().is_empty() }

  @heap.pop(goes_first)?.move
}

pub fn Frontier.clear(edit self) { @heap.clear() }

fn goes_first(a: Ranked, b: Ranked) -> Bool { a.rank > b.rank }
