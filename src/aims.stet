// Keeps the time that the dispatcher aims at for each event, which is always in its window.
//
// The aims begin as the timetable. When a step runs late, the events tied to it slide later too, so
// as to keep their wishes, but none slides past the end of its window. So the aims always keep
// every limit that hasn't been given up.
import ./evidence { Evidence }
import ./frontier { Frontier, Move }
import ./meaning { end }
import ./network { LimitId, Network }
import ./plan { Event, end_of, step_of }
import ./seconds { minus, plus }
import ./solver { Timetable }
import ./windows { Windows, is_no_earlier, leave_nothing_out }

part proofs/aims

pub type Aims {
  pub readonly times: List<Int>,
  // By event: for the end of an overcooked step, the late step that it's waiting for.
  pub readonly waits_for: List<Size?>,
  pub readonly timetable: Timetable,
  frontier: Frontier,
}

// The aims are a timing that the windows allow.
pub spec fn Aims.fit(self, network: Network, windows: Windows) -> Bool {
  @have_shape(network)
    and @frontier.moves().is_empty()
    and windows.allows(network, @times)
    and windows.keeps_pins(@times)
}

pub fn Aims.new(timetable: Timetable) -> Aims {
  Aims {
    times: timetable.times,
    waits_for: List<Size?>.filled(timetable.times.size, none),
    timetable,
    frontier: Frontier.new(),
  }
}

// From now on only this late step is named for moving the event, though others wish it just as
// late.
pub inline fn Aims.wait_for(edit self, event: Event, late_step: Size) {
  @waits_for[event] = late_step
}

// Lowers just the wishes that would move these events any faster than the clock.
//
// A wish goes unmet while a window holds its event back. If that window reopens, the event makes up
// the whole difference at once, and takes others along.
pub fn Aims.cut_loose(edit self, network: Network, windows: Windows, events: [Event]) {
  proved require every event in events { event < network.event_count }
  proved require windows.are_settled(network) and @fit(network, windows)
  claim @fit(network, windows) and @times == old @times
  claim terminates
  claim never panics except [minus]

  // Each move has the latest time that its event can take without a wish moving one of `events`.
  var frontier = Frontier.new(), is_visited = List.filled(network.event_count, false)
  for event in events {
    invariant @are_ceilings(frontier.moves())

    frontier.lower(Move { event, time: @times[event] }, @timetable.times)
  }

  while frontier.next() is some(move) {
    decreases (is_visited.count(visited => not visited), frontier.moves().size)
    invariant @have_shape(network) and @are_ceilings(frontier.moves())

    if is_visited[move.event] { continue }
    is_visited[move.event] = true
    for id in network.limits_to(move.event) {
      invariant @have_shape(network) and @are_ceilings(frontier.moves())

      from = network.limits[id].from
      if windows.is_given_up[id] or windows.of(from).is_closed_after(@times[from]) { continue }
      @timetable.wishes[id] = min(@timetable.wishes[id], minus(move.time, @times[from]))
      time = minus(move.time, @timetable.wishes[id])
      if windows.of(from).is_closed_after(time) { continue }
      frontier.lower(Move { event: from, time }, @timetable.times)
    }
  }
}

// Aims to end these steps no sooner than `time`, and returns the events that moved.
pub fn Aims.postpone(
  edit self,
  network: Network,
  windows: Windows,
  steps: [Size],
  time: Int,
  edit evidence: Evidence,
) -> List<Event> {
  proved require evidence.traces.size == network.event_count
  proved require every step in steps { end(step) < network.event_count }
  proved require windows.are_settled(network) and @fit(network, windows)
  claim @fit(network, windows) and @timetable == old @timetable
  claim evidence.traces.size == network.event_count
  claim (old self).are_postponed_to(@times, network, windows, steps, time)
  claim every event in 0..@times.size { result.has(event) == (@times[event] > (old @times)[event]) }
  claim every event in result { event < @times.size }
  claim if steps.is_empty() { result.is_empty() }
  claim @slide_together(old @times, network, windows, steps, time)
  claim terminates
  claim never panics except [plus, minus]

  proof leave_nothing_out(windows, network, @times)
  for at, step in steps {
    invariant @are_sliding(network, windows)
    invariant every done in steps[..at] { @will_reach(end(done), windows.capped(end(done), time)) }
    invariant if steps.is_empty() { @frontier.moves().is_empty() }
    invariant every move in @frontier.moves() { is_for_late_step(move, steps, time) }

    @propose(windows, Move { event: end_of(step), time })
  }

  var moved = List<Event>()
  while @frontier.next() is some(move) {
    decreases (@times.sum(aim => Int.max_value() - aim), @frontier.moves().size)
    invariant @are_sliding(network, windows) and is_no_earlier(@times, old @times)
    invariant every event in 0..@times.size {
      moved.has(event) == (@times[event] > (old @times)[event])
    }

    invariant every event in moved { event < @times.size }
    invariant if steps.is_empty() { @frontier.moves().is_empty() and moved.is_empty() }
    invariant every step in steps { @will_reach(end(step), windows.capped(end(step), time)) }
    invariant every id, limit in network.limits {
      @times[limit.from] == (old @times)[limit.from] or @is_followed(network, windows, id)
    }

    invariant every queued in @frontier.moves() {
      is_for_late_step(queued, steps, time)
        or (@is_for_wish(queued, network, windows)
          and queued.via is some(id)
          and @times[network.limits[id].from] > (old @times)[network.limits[id].from])
    }

    invariant @slide_together(old @times, network, windows, steps, time)

    if move.time <= @times[move.event] { continue }
    spec before = self
    @times[move.event] = move.time
    @note_cause(network, move, edit evidence)
    moved.push(move.event)
    @follow_all(network, windows, network.limits_from(move.event))
    proof slides_too(before, self, move, old @times, network, windows, steps, time)
  }

  moved
}

// An overcooked step is never held for other food. So whichever wish reaches its end first, that
// move is put down to the step that it's waiting for.
inline fn Aims.note_cause(self, network: Network, move: Move, edit evidence: Evidence) {
  match (@waits_for[move.event], move.via) {
    (some(late_step), _) => evidence.note_delay(move.event, late_step)
    (none, some(id)) => evidence.note_wish(network.limits[id])
    (none, none) => evidence.note_delay(move.event, step_of(move.event))
  }
}

fn Aims.follow_all(edit self, network: Network, windows: Windows, ids: [LimitId]) {
  proved require @are_sliding(network, windows) and every id in ids { id < network.limits.size }
  claim @are_sliding(network, windows)
  claim every move in (old @frontier).moves() { @frontier.moves().has(move) }
  claim every id in ids { @is_followed(network, windows, id) }
  claim @has_only_added(old self, ids, network, windows)
  claim terminates
  claim never panics except [plus, minus]

  for at, id in ids {
    invariant @are_sliding(network, windows)
    invariant every move in (old @frontier).moves() { @frontier.moves().has(move) }
    invariant every done in ids[..at] { @is_followed(network, windows, done) }
    invariant @has_only_added(old self, ids, network, windows)

    if windows.is_given_up[id] { continue }
    limit = network.limits[id]
    wished = plus(@times[limit.from], @timetable.wishes[id])
    @propose(windows, Move { event: limit.to, time: wished, via: id })
  }
}

inline fn Aims.propose(edit self, windows: Windows, move: Move) {
  time = min(move.time, windows.of(move.event).latest else move.time)
  if time > @times[move.event] { @frontier.raise(Move { ..move, time }, @timetable.times) }
}
