// Keeps each event's window: the times that the limits allow it, given the events so far.
//
// Fixing an event's time tightens its neighbors' windows, then theirs, and stops wherever a window
// doesn't change. Any time in a window leaves a way to keep every limit.
import ./frontier { Frontier, Move }
import ./network { LimitId, Network }
import ./plan { Event, service_begins }

// Both ends are included. A window with no `latest` never closes.
pub data Window { earliest: Int, latest: Int? }

pub fn Window.has(self, time: Int) -> Bool { @earliest <= time <= (@latest else time) }

pub fn Window.is_closed_after(self, time: Int) -> Bool {
  @latest is some(latest) and latest <= time
}

// Returns the part of the window that's left at `now`.
pub fn Window.from(self, now: Int) -> Window { Window { ..self, earliest: max(@earliest, now) } }

const not_reached = -1
const never_closes = Int.max_value()

pub type Windows {
  earliest: List<Int>,
  latest: List<Int>,
  // The limit that sets each event's `latest`. These links form trees, rooted at past events.
  closed_by: List<LimitId?>,
  pub readonly is_given_up: List<Bool>,
  feasible: List<Int>,
  frontier: Frontier = Frontier.new(),
}

// Returns the windows as service begins. `feasible` is any timing that keeps every limit.
pub fn Windows.new(network: Network, feasible: [Int]) -> Windows {
  var windows = Windows {
    earliest: List.filled(network.event_count, not_reached),
    latest: List.filled(network.event_count, never_closes),
    closed_by: List<LimitId?>.filled(network.event_count, none),
    is_given_up: List.filled(network.limits.size, false),
    feasible: copy feasible,
  }

  windows.fix(network, service_begins, 0)
  windows
}

pub fn Windows.of(self, event: Event) -> Window {
  latest: Int? = if @latest[event] == never_closes { none } else { @latest[event] }
  Window { earliest: @earliest[event], latest }
}

// Records that an event has happened. Every start and end passes this check.
pub fn Windows.fix(edit self, network: Network, event: Event, time: Int) {
  require @of(event).has(time)

  @frontier.raise(Move { event, time }, @feasible)
  @spread_earliest(network)
  @frontier.lower(Move { event, time }, @feasible)
  @spread_latest(network)
  @closed_by[event] = none
}

// Returns the chain of limits that closes an event's window, which leads from it to a past event.
pub fn Windows.closing_chain(self, network: Network, event: Event) -> List<LimitId> {
  var chain = List<LimitId>(), at = event
  while @closed_by[at] is some(id) {
    chain.push(id)
    at = network.limits[id].to
  }

  chain
}

// Stops keeping a maximum, so the windows that it was closing close later. No window opens earlier.
pub fn Windows.give_up(edit self, network: Network, id: LimitId) {
  require network.limits[id].is_maximum  // A minimum is a prerequisite, and is always kept.

  @is_given_up[id] = true
  if @closed_by[network.limits[id].from] != id { return }

  // Forget the latest times that relied on this limit, and then work them out from the others.
  var reopened: List<Event> = [network.limits[id].from], next = 0
  while reopened.get(next) is some(event) {
    next += 1
    @latest[event] = never_closes
    @closed_by[event] = none
    for inward in network.limits_to(event) {
      from = network.limits[inward].from
      if @closed_by[from] == inward { reopened.push(from) }
    }
  }

  for event in reopened {
    for outward in network.limits_from(event) { @follow_back(network, outward) }
  }

  @spread_latest(network)
}

fn Windows.spread_earliest(edit self, network: Network) {
  while @frontier.next() is some(move) {
    if move.time <= @earliest[move.event] { continue }
    @earliest[move.event] = move.time
    for id in network.limits_from(move.event) {
      if @is_given_up[id] { continue }
      limit = network.limits[id]
      time = move.time + limit.offset
      if time > @earliest[limit.to] { @frontier.raise(Move { event: limit.to, time }, @feasible) }
    }
  }
}

fn Windows.spread_latest(edit self, network: Network) {
  while @frontier.next() is some(move) {
    if move.time >= @latest[move.event] { continue }
    @latest[move.event] = move.time
    @closed_by[move.event] = move.via
    for id in network.limits_to(move.event) { @follow_back(network, id) }
  }
}

// Queues the latest time that a limit allows its `from`, if that's any tighter.
fn Windows.follow_back(edit self, network: Network, id: LimitId) {
  limit = network.limits[id]
  if @is_given_up[id] or @latest[limit.to] == never_closes { return }
  time = @latest[limit.to] - limit.offset
  if time < @latest[limit.from] {
    @frontier.lower(Move { event: limit.from, time, via: id }, @feasible)
  }
}
