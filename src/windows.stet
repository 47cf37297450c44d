// Keeps each event's window: the times that the limits allow it, given the events so far.
//
// Fixing an event's time tightens its neighbors' windows, then theirs, and stops wherever a window
// doesn't change. Any time in a window leaves a way to keep every limit.
//
// An event that's still to come can be pinned for a while, so that it may come no later than a
// given time. That closes the other windows as if it had happened then, but opens none of them
// later.
import ./frontier { Frontier, Move }
import ./network { LimitId, Network }
import ./plan { Event, service_begins }
import ./seconds { minus, plus }
import ./verify

part proofs/windows

// Both ends are included. A window with no `latest` never closes.
pub data Window { earliest: Int, latest: Int? }

pub fn Window.has(self, time: Int) -> Bool {
  claim result == (@earliest <= time and if @latest is some(latest) { time <= latest })

  @earliest <= time <= (@latest else time)
}

pub fn Window.is_closed_after(self, time: Int) -> Bool {
  @latest is some(latest) and latest <= time
}

// Returns the part of the window that's left at `now`.
pub fn Window.from(self, now: Int) -> Window { Window { ..self, earliest: max(@earliest, now) } }

const never_closes = Int.max_value()

pub type Windows {
  pub readonly earliest: List<Int>,
  pub readonly latest: List<Int>,
  // The limit that sets each event's `latest`. These links form trees, whose roots are past events
  // or pinned ones.
  closed_by: List<LimitId?>,
  pub readonly is_given_up: List<Bool>,
  pub readonly pinned: List<Event> = [],
  feasible: List<Int>,
  frontier: Frontier = Frontier.new(),
  // By event: its time, once it has happened.
  pub readonly past: ProofOnly<List<Int?>>,
  // By event: when its window opened as a limit was last given up, or else 0.
  pub readonly floor: ProofOnly<List<Int>>,
  stamps: ProofOnly<Stamps>,
}

// Says that a timing agrees with the events so far, and keeps every limit that isn't given up.
pub spec fn Windows.is_way_on(self, network: Network, times: [Int]) -> Bool {
  @keeps_limits(network, times) and every event, time in @past {
    if time is some(then) { event < times.size and times[event] == then }
  }
}

pub spec fn Windows.keeps_limits(self, network: Network, times: [Int]) -> Bool {
  times.size == network.event_count and every id, limit in network.limits {
    @is_given_up.get(id) == true or verify.is_kept(limit, times)
  }
}

// Giving up a limit doesn't open any window earlier, so a timing also has to keep to the floor.
pub spec fn Windows.allows(self, network: Network, times: [Int]) -> Bool {
  @is_way_on(network, times) and is_no_earlier(times, @floor)
}

pub spec fn Windows.keeps_pins(self, times: [Int]) -> Bool {
  every event in @pinned {
    event < times.size and event < @latest.size and times[event] == @latest[event]
  }
}

// Returns `time`, or the last second of the event's window if that's sooner.
pub spec fn Windows.capped(self, event: Int, time: Int) -> Int {
  closes = @latest.get(event) else never_closes
  if closes == never_closes { time } else { min(time, closes) }
}

// Says that no window closes later than it did, and that no other limit has been given up.
pub spec fn Windows.are_within(self, before: Windows) -> Bool {
  is_no_earlier(before.latest, @latest) and @is_given_up == before.is_given_up
}

// Says that this limit is what closes the window of its `from`, an event that's still to come.
pub spec fn Windows.is_closing(self, network: Network, id: Int) -> Bool {
  @have_shape(network)
    and network.limits.get(id) is some(limit)
    and not @is_given_up[id]
    and @past[limit.from] is none
    and @latest[limit.to] != never_closes
    and @latest[limit.from] == @latest[limit.to] - limit.offset
}

// Says that by the limits alone, an event can only outstay its window if `origin` outstays its own.
pub spec fn Windows.is_counted_from(self, network: Network, event: Int, origin: Int) -> Bool {
  @have_shape(network)
    and 0 <= event < network.event_count
    and 0 <= origin < network.event_count
    and every times: List<Int> {
      if @keeps_limits(network, times) {
        times[event] - @latest[event] <= times[origin] - @latest[origin]
      }
    }
}

pub spec fn is_no_earlier(times: [Int], than: [Int]) -> Bool {
  times.size == than.size and every event in 0..times.size { times[event] >= than[event] }
}

// No window leaves out a time that the limits allow. `fix` claims that none has a time too many.
pub proof fn leave_nothing_out(windows: Windows, network: Network, times: List<Int>) {
  require windows.are_settled(network), every time in times { time <= never_closes }
  claim if windows.is_way_on(network, times) and windows.keeps_pins(times) {
    is_no_earlier(windows.latest, times)
  }

  claim if windows.allows(network, times) { is_no_earlier(times, windows.earliest) }

  if windows.is_way_on(network, times) and windows.keeps_pins(times) {
    prove every event in 0..times.size { times[event] <= windows.latest[event] } by {
      closes_no_sooner(windows, network, times, event)
    }
  }
}

// Taking the pins out reopens nothing, if each one's event then happens on time or is pinned again.
pub proof fn stay_within(before: Windows, after: Windows, network: Network) {
  require before.are_settled(network), after.are_settled(network)
  require after.is_given_up == before.is_given_up
  require every event, time in before.past { time is none or after.past[event] == time }
  require every event in before.pinned { after.latest[event] <= before.latest[event] }
  claim after.are_within(before)

  prove every event in 0..network.event_count { after.latest[event] <= before.latest[event] } by {
    closes_no_sooner(before, network, after.latest, event)
  }
}

// Returns the windows as service begins. `feasible` is any timing that keeps every limit.
pub fn Windows.new(network: Network, feasible: List<Int>) -> Windows {
  proved require feasible.size == network.event_count and feasible.first() == 0
  proved require verify.are_all_kept(network.limits, feasible)
    and every time in feasible { time >= 0 }
  claim result.are_settled(network) and result.pinned.is_empty()
  claim terminates
  claim never panics except [plus, minus]
  claim every is_given_up in result.is_given_up { not is_given_up }
  claim every time in result.floor { time == 0 }
  claim every event, time in result.past {
    if event == 0 { time == 0 } else { time is none }
  }

  var windows = Windows {
    earliest: List.filled(network.event_count, 0),
    latest: List.filled(network.event_count, never_closes),
    closed_by: List<LimitId?>.filled(network.event_count, none),
    is_given_up: List.filled(network.limits.size, false),
    feasible,
    past: proof_only(List<Int?>.filled(network.event_count, none)),
    floor: proof_only(List.filled(network.event_count, 0)),
    stamps: proof_only(Stamps { of: List.filled(network.event_count, 0), newest: 0 }),
  }

  windows.follow_all(network, List.filled_by(network.limits.size, id => id))
  windows.spread_earliest(network)
  prove every times: List<Int> {
    if windows.allows(network, times) { is_no_earlier(times, windows.earliest) }
  }

  windows.fix(network, service_begins, 0)
  windows
}

pub inline fn Windows.of(self, event: Event) -> Window {
  claim every time: Int {
    result.has(time) == (@earliest[event] <= time <= @latest[event])
  }

  latest: Int? = if @latest[event] == never_closes { none } else { @latest[event] }
  Window { earliest: @earliest[event], latest }
}

// Records that an event has happened. Every start and end is proved to be in its window.
pub fn Windows.fix(edit self, network: Network, event: Event, time: Int) {
  proved require @are_settled(network) and @pinned.is_empty() and event < network.event_count

  // This is required twice. The first has every caller prove it, but never runs. The second is a
  // guard, so the rule also holds in tests and in a build that nobody has proved.
  proved require @earliest[event] <= time <= @latest[event]
  require @of(event).has(time)
  claim @are_settled(network)
  claim @past == (old @past).with_item_at(event, time)
  claim @are_within(old self) and @floor == old @floor

  // Whichever time was picked from the window, here's a timing that has it and keeps the limits.
  claim (old self).allows(network, @earliest) and @earliest[event] == time
  claim terminates
  claim never panics except [plus, minus]

  // Putting everything back by the same amount keeps the limits, so nothing has to move further.
  spec shifted = Times { of: @earliest.map(opens => opens + time - @earliest[event]) }
  @frontier.raise(Move { event, time }, @feasible)
  prove @keeps_limits(network, shifted.of) and @are_below(shifted.of)
  spec raised = self
  @spread_earliest(network)
  prove @earliest[event] == time
  @past = proof_only(@past.with_item_at(event, time))
  prove every times: List<Int> {
    if @allows(network, times) { is_no_earlier(times, @earliest) }
  } by {
    prove (old self).allows(network, times)
    prove raised.keeps_limits(network, Times { of: times }.of)
      and raised.are_below(Times { of: times }.of)
  }

  @frontier.lower(Move { event, time }, @feasible)
  @spread_latest(network)
  @closed_by[event] = none
}

// Closes each event's window at the time that it has in `times`, until it's unpinned.
pub fn Windows.pin(edit self, network: Network, events: [Event], times: [Int]) {
  proved require @are_settled(network) and @pinned.is_empty() and @allows(network, times)
  proved require every event in events { event < network.event_count and @past[event] is none }
  claim @are_settled(network) and @are_within(old self) and @pinned == events
  claim every event in events { @latest[event] == times[event] }
  claim terminates
  claim never panics except [minus]

  proof leave_nothing_out(self, network, copy times)
  @pinned = copy events
  for at, event in events {
    invariant @are_closing(network) and @are_above(times)
    invariant every done in events[..at] { @will_close_by(done, times[done]) }

    @frontier.lower(Move { event, time: times[event] }, @feasible)
  }

  @spread_latest(network)
  spec spread = self
  for at, event in events {
    invariant @have_causes(network) and every other, link in @closed_by {
      link == if events[..at].has(other) { none } else { spread.closed_by[other] }
    }

    @closed_by[event] = none
  }
}

// Reopens the windows that these pins were closing.
pub fn Windows.unpin(edit self, network: Network, events: [Event]) {
  proved require @are_settled(network) and every event in events { @pinned.has(event) }
  claim @are_settled(network) and is_no_earlier(@latest, old @latest)
  claim @pinned == (old @pinned).filter(event => not events.has(event))
  claim every event in @pinned { @latest[event] == (old @latest)[event] }
  claim terminates
  claim never panics except [minus]

  reopened = @forget(network, events)
  @pinned.retain(event => not events.has(event))
  @close_again(network, reopened)
}

// Returns the chain of limits that closes an event's window, which leads from it to a past event or
// a pinned one.
pub fn Windows.closing_chain(self, network: Network, event: Event) -> List<LimitId> {
  proved require @are_settled(network) and event < network.event_count
  claim every id in result { @is_closing(network, id) }
  claim if @latest[event] != never_closes and @past[event] is none and not @pinned.has(event) {
    result.first() is some(first) and network.limits[first].from == event
  }

  claim if result.last() is some(last) {
    (@past[network.limits[last].to] is not none or @pinned.has(network.limits[last].to))
      and every id in result {
        not @pinned.has(network.limits[id].from)
          and @is_counted_from(network, network.limits[id].from, network.limits[last].to)
      }
  }

  claim terminates
  claim never panics

  var chain = List<LimitId>(), at = event
  while @closed_by[at] is some(id) {
    decreases @stamps.of.get(at) else 0
    invariant if chain.first() is some(first) {
      network.limits[first].from == event
    } else {
      at == event
    }

    invariant if chain.last() is some(last) { network.limits[last].to == at }

    chain.push(id)
    at = network.limits[id].to
  }

  chain
}

// Returns the duration of a step that has already begun, if one closes an event's window with no
// help from a limit on waiting.
pub inline fn Windows.closing_duration(self, network: Network, event: Event) -> LimitId? {
  @closing_without_waits(network, event, to_pin: false)
}

// Returns a pinned event that closes another's window with no help from a limit on waiting.
pub inline fn Windows.closing_pin(self, network: Network, event: Event) -> Event? {
  if @pinned.is_empty() { return none }
  network.limits[try @closing_without_waits(network, event, to_pin: true)].to
}

// Searches all the chains that close an event's window for one that has no limit on waiting, and
// leads to a pin or else to the past. Returns its last limit.
fn Windows.closing_without_waits(self, network: Network, event: Event, to_pin: Bool) -> LimitId? {
  proved require @are_settled(network) and event < network.event_count
  claim if result is some(id) {
    @is_closing(network, id)
      and not network.limits[id].is_on_waiting()
      and @is_counted_from(network, event, network.limits[id].to)
      and if to_pin {
        @pinned.has(network.limits[id].to)
      } else {
        @past[network.limits[id].to] is not none
      }
  }

  claim terminates
  claim never panics except [minus]

  if @closed_by[event] is none { return none }
  var to_visit: List<Event> = [event], is_visited = List.filled(network.event_count, false)
  while to_visit.pop() is some(from) {
    decreases (is_visited.count(visited => not visited), to_visit.size)
    invariant every other in to_visit { other < network.event_count and @past[other] is none }
    invariant every other in to_visit { @is_counted_from(network, event, other) }

    if is_visited[from] { continue }
    is_visited[from] = true
    for id in network.limits_from(from) {
      limit = network.limits[id]
      if limit.is_on_waiting() or @is_given_up[id] or @latest[limit.to] == never_closes { continue }
      if @latest[from] != minus(@latest[limit.to], limit.offset) { continue }
      if @closed_by[limit.to] is not none {
        to_visit.push(limit.to)
      } else if @pinned.has(limit.to) == to_pin {
        return id
      }
    }
  }

  none
}

// Returns the past or pinned event that an event's window is counted from, or else the event
// itself.
pub fn Windows.origin_of(self, network: Network, event: Event) -> Event {
  proved require @are_settled(network) and event < network.event_count
  claim result < network.event_count
  claim terminates
  claim never panics

  last = @closing_chain(network, event).last() else return event
  network.limits[last].to
}

// Stops keeping a maximum, so the windows that it was closing close later. No window opens earlier.
pub fn Windows.give_up(edit self, network: Network, id: LimitId) {
  proved require @are_settled(network)

  // A minimum is a prerequisite, and is always kept. As in `fix`, that's both proved and guarded.
  proved require network.limits.get(id) is some(limit) and limit.is_maximum
  require network.limits[id].is_maximum
  claim @are_settled(network)
  claim @is_given_up == (old @is_given_up).with_item_at(id, true) and @past == old @past
  claim @earliest == old @earliest and @floor == @earliest and is_no_earlier(@latest, old @latest)
  claim every event in @pinned { @latest[event] == (old @latest)[event] }
  claim terminates
  claim never panics except [minus]

  // Forget the latest times that relied on this limit, and then work them out from the others.
  event = network.limits[id].from
  reopened = if @closed_by[event] == id { @forget(network, [event]) } else { List<Event>() }
  @is_given_up[id] = true
  @floor = proof_only(@earliest)
  @close_again(network, reopened)
}

// Reopens these events' windows, and each one that's closed through them. Returns all of them.
fn Windows.forget(edit self, network: Network, events: [Event]) -> List<Event> {
  proved require @are_settled(network)
  proved require every event in events { event < network.event_count and @past[event] is none }
  claim @have_forgotten(old self, result)
  claim every event in events { result.has(event) }
  claim every event in result { events.has(event) or (old @closed_by)[event] is not none }
  claim every link in @closed_by {
    if link is some(by) { not result.has(network.limits[by].to) }
  }

  claim terminates
  claim never panics

  var reopened = List<Event>(), next = 0
  for event in events { @forget_one(event, edit reopened) }

  while reopened.get(next) is some(event) {
    decreases @closed_by.count(link => link is not none) + reopened.size - next
    invariant 0 <= next <= reopened.size and @have_forgotten(old self, reopened)
    invariant every link in @closed_by {
      if link is some(by) { not reopened[..next].has(network.limits[by].to) }
    }

    spec before = self
    spec reopened_before = reopened
    inward = network.limits_to(event)
    for at, id in inward {
      invariant @have_forgotten(old self, reopened) and reopened_before.is_prefix_of(reopened)
      invariant @closed_by.count(link => link is not none) + reopened.size
        == before.closed_by.count(link => link is not none) + reopened_before.size
      invariant every other, link in @closed_by {
        if link is some(by) { link == before.closed_by[other] and not inward[..at].has(by) }
      }

      from = network.limits[id].from
      if @closed_by[from] == id { @forget_one(from, edit reopened) }
    }

    next += 1
  }

  reopened
}

inline fn Windows.forget_one(edit self, event: Event, edit reopened: List<Event>) {
  @latest[event] = never_closes
  @closed_by[event] = none
  reopened.push(event)
}

// Works out the latest times that were forgotten.
fn Windows.close_again(edit self, network: Network, reopened: [Event]) {
  proved require @are_closing(network) and every event in reopened { event < network.event_count }
  proved require every id, limit in network.limits {
    @is_followed_back(network, id) or reopened.has(limit.from)
  }

  claim @are_closing(network) and @frontier.moves().is_empty()
  claim @keeps_limits_if_closed(network, @latest) and is_no_earlier(old @latest, @latest)
  claim every event, time in @latest {
    time < (old @latest)[event] or @closed_by[event] == (old @closed_by)[event]
  }

  claim every times: List<Int> {
    if @keeps_limits_if_closed(network, times) and (old self).are_above(times) { @are_above(times) }
  }

  claim terminates
  claim never panics except [minus]

  for at, event in reopened {
    invariant every id, limit in network.limits {
      @is_followed_back(network, id) or reopened[at..].has(limit.from)
    }

    @follow_all_back(network, network.limits_from(event))
  }

  @spread_latest(network)
}

fn Windows.spread_earliest(edit self, network: Network) {
  proved require @are_opening(network)
  proved require every id in 0..network.limits.size { @is_followed(network, id) }
  claim @are_opening(network) and @frontier.moves().is_empty()
  claim @keeps_limits(network, @earliest) and (old self).are_below(@earliest)

  // No window opens later than it has to.
  claim every times: Times {
    if @keeps_limits(network, times.of) and (old self).are_below(times.of) { @are_below(times.of) }
  }

  claim terminates
  claim never panics except [plus, minus]

  while @frontier.next() is some(move) {
    decreases (@earliest.sum(time => never_closes - time), @frontier.moves().size)
    invariant @are_opening(network) and is_no_earlier(@earliest, old @earliest)
    invariant every id in 0..network.limits.size { @is_followed(network, id) }
    invariant every first in (old @frontier).moves() { @will_open_by(first.event, first.time) }

    if move.time <= @earliest[move.event] { continue }
    @earliest[move.event] = move.time
    @follow_all(network, network.limits_from(move.event))
  }
}

// Queues the earliest time that each limit allows its `to`, if that's any tighter.
fn Windows.follow_all(edit self, network: Network, ids: [LimitId]) {
  proved require every id in ids { id < network.limits.size }
  proved require @are_opening(network)
  claim @are_opening(network)
    and every move in (old @frontier).moves() { @frontier.moves().has(move) }
  claim every id in ids { @is_followed(network, id) }
  claim every times: Times {
    if @keeps_limits(network, times.of) and (old self).are_below(times.of) { @are_below(times.of) }
  }

  claim terminates
  claim never panics except [plus, minus]

  for at, id in ids {
    invariant every done in ids[..at] { @is_followed(network, done) }

    if @is_given_up[id] { continue }
    limit = network.limits[id]
    time = plus(@earliest[limit.from], limit.offset)
    if time > @earliest[limit.to] { @frontier.raise(Move { event: limit.to, time }, @feasible) }
  }
}

fn Windows.spread_latest(edit self, network: Network) {
  proved require @are_closing(network)
  proved require every id in 0..network.limits.size { @is_followed_back(network, id) }
  claim @are_closing(network) and @frontier.moves().is_empty()
  claim @keeps_limits_if_closed(network, @latest) and (old self).are_above(@latest)
  claim every event, time in @latest {
    time < (old @latest)[event] or @closed_by[event] == (old @closed_by)[event]
  }

  // No window closes sooner than it has to.
  claim every times: List<Int> {
    if @keeps_limits_if_closed(network, times) and (old self).are_above(times) { @are_above(times) }
  }

  claim terminates
  claim never panics except [minus]

  while @frontier.next() is some(move) {
    decreases (@latest.sum(), @frontier.moves().size)
    invariant @are_closing(network) and is_no_earlier(old @latest, @latest)
    invariant every id in 0..network.limits.size { @is_followed_back(network, id) }
    invariant every first in (old @frontier).moves() { @will_close_by(first.event, first.time) }

    if move.time >= @latest[move.event] { continue }
    @latest[move.event] = move.time
    @closed_by[move.event] = move.via
    @stamps = proof_only(@stamps.renewed(move.event))
    @follow_all_back(network, network.limits_to(move.event))
  }
}

// Queues the latest time that each limit allows its `from`, if that's any tighter.
fn Windows.follow_all_back(edit self, network: Network, ids: [LimitId]) {
  proved require every id in ids { id < network.limits.size }
  proved require @are_closing(network)
  claim @are_closing(network)
    and every move in (old @frontier).moves() { @frontier.moves().has(move) }
  claim every id in ids { @is_followed_back(network, id) }
  claim every times: List<Int> {
    if @keeps_limits_if_closed(network, times) and (old self).are_above(times) { @are_above(times) }
  }

  claim terminates
  claim never panics except [minus]

  for at, id in ids {
    invariant @are_closing(network)
      and every move in (old @frontier).moves() { @frontier.moves().has(move) }
    invariant every done in ids[..at] { @is_followed_back(network, done) }

    limit = network.limits[id]
    if @is_given_up[id] or @latest[limit.to] == never_closes { continue }
    time = minus(@latest[limit.to], limit.offset)
    if time < @latest[limit.from] {
      @frontier.lower(Move { event: limit.from, time, via: id }, @feasible)
    }
  }
}
