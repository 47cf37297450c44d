// Keeps each event's window: the times that the limits allow it, given the events so far.
//
// Fixing an event's time tightens its neighbors' windows, then theirs, and stops wherever a window
// doesn't change. Any time in a window leaves a way to keep every limit.
import ./frontier { Frontier, Move }
import ./network { LimitId, Network }
import ./plan { Event, service_begins }

// Both ends are included. A window with no `latest` never closes.
pub data Window { earliest: Int, latest: Int? }

pub fn Window.has(self, time: Int) -> Bool { @earliest <= time <= (@latest else time) }

const not_reached = -1
const never_closes = Int.max_value()

pub type Windows {
  earliest: List<Int>,
  latest: List<Int>,
  feasible: List<Int>,
  frontier: Frontier = Frontier.new(),
}

// Returns the windows as service begins. `feasible` is any timing that keeps every limit.
pub fn Windows.new(network: Network, feasible: [Int]) -> Windows {
  var windows = Windows {
    earliest: List.filled(network.event_count, not_reached),
    latest: List.filled(network.event_count, never_closes),
    feasible: copy feasible,
  }

  windows.fix(network, service_begins, 0)
  windows
}

pub fn Windows.of(self, event: Event) -> Window {
  latest: Int? = if @latest[event] == never_closes { none } else { @latest[event] }
  Window { earliest: @earliest[event], latest }
}

// Records that an event has happened. Every start and end passes this check.
pub fn Windows.fix(edit self, network: Network, event: Event, time: Int) {
  require @of(event).has(time)

  @frontier.raise(Move { event, time }, @feasible)
  @spread_earliest(network)
  @frontier.lower(Move { event, time }, @feasible)
  @spread_latest(network)
}

fn Windows.spread_earliest(edit self, network: Network) {
  while @frontier.next() is some(move) {
    if move.time <= @earliest[move.event] { continue }
    @earliest[move.event] = move.time
    for id in network.limits_from(move.event) {
      limit = network.limits[id]
      time = move.time + limit.offset
      if time > @earliest[limit.to] { @frontier.raise(Move { event: limit.to, time }, @feasible) }
    }
  }
}

fn Windows.spread_latest(edit self, network: Network) {
  while @frontier.next() is some(move) {
    if move.time >= @latest[move.event] { continue }
    @latest[move.event] = move.time
    for id in network.limits_to(move.event) { @follow_back(network, id) }
  }
}

// Queues the latest time that a limit allows its `from`, if that's any tighter.
fn Windows.follow_back(edit self, network: Network, id: LimitId) {
  limit = network.limits[id]
  time = @latest[limit.to] - limit.offset
  if time < @latest[limit.from] {
    @frontier.lower(Move { event: limit.from, time, via: id }, @feasible)
  }
}
