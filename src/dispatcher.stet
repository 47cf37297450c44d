// Decides when each step starts and ends. It has no clock or threads, and it never knows how long
// a step will take: it's only told the time, and which cooks have just become ready.
//
// A step whose duration has been given up is overcooked, and has to end as soon as it can. Its end
// moves with the clock while its cook, or a minimum, makes it wait. Otherwise it's pinned, so that
// no limit on waiting can hold it. The pins aren't limits of the plan, so no row shows them.
import ./aims { Aims }
import ./evidence { Evidence }
import ./meaning { end, start }
import ./network { Limit, LimitId, Network, has_minimum, is_in_turn }
import ./plan { Event, Plan, end_of, is_start, start_of, step_of }
import ./seconds { minus, plus }
import ./solver { Timetable }
import ./timeline { Breach, Happening, Neighbor, Overrun, Timeline, are_forced }
import ./windows { Windows, is_no_earlier, leave_nothing_out, stay_within }

part proofs/dispatcher

// A cook who still has the events `next..=last` to come.
data Station { next: Event, last: Event }

pub type Dispatcher {
  pub readonly network: read Network,
  windows: Windows,
  aims: Aims,
  stations: List<Station>,
  pub readonly working: List<Size> = [],  // the steps that have been released, and aren't ready yet
  pub readonly last_call: Int = -1,
  pub readonly wake_at: Int? = 0,
  is_sliding: List<Bool>,  // by event: scratch space for `next_decision`
  ready_at: List<Int>,
  evidence: Evidence,
  overcooked: List<Event> = [],  // the ends of the overcooked steps, while they're still to come
  happenings: List<Happening> = [],
  overruns: List<Overrun> = [],
  breaches: List<Breach> = [],
}
  claim @windows.are_settled(@network)
  claim @aims.fit(@network, @windows)
  claim @has_shape()
  claim @has_stations_in_order()
  claim @has_reported_breaches()
  claim @pins_only_overcooked()
  claim are_forced(@breaches, @network.limits, @aims.times)

// `released` has the steps to start now. `wake_at` is when the dispatcher next has to act, unless a
// cook becomes ready before then.
pub data Reply { released: List<Size>, wake_at: Int? }

const not_ready = -1

pub fn Dispatcher.new(plan: Plan, network: Network, timetable: Timetable) -> Dispatcher {
  proved require plan.is_well_formed() and network.is_compiled_from(plan)
  proved require timetable.fits(network)
  claim result.is_between_calls() and result.network == network
  claim result.last_call == -1 and result.wake_at == 0 and result.working.is_empty()
  claim never panics except [plus, minus]

  Dispatcher {
    network,
    windows: Windows.new(network, timetable.times),
    aims: Aims.new(timetable),
    stations: stations_for(plan, network),
    is_sliding: List.filled(network.event_count, false),
    ready_at: List.filled(plan.steps.size, not_ready),
    evidence: Evidence.new(network.event_count),
  }
}

fn stations_for(plan: Plan, network: Network) -> List<Station> {
  proved require plan.is_well_formed() and network.is_compiled_from(plan)
  claim are_in_order(result, network) and every station in result { station.next <= station.last }
  claim every event in 1..network.event_count { is_to_come(result, event) }
  claim never panics

  var stations = List<Station>()
  for index, cook in plan.cooks {
    invariant every station in stations {
      station.next <= station.last
        and every later in plan.cooks[index..] { station.last < start(later.first_step) }
    }

    invariant every event in 1..network.event_count {
      plan.steps[(event - 1) / 2].cook >= index or is_to_come(stations, event)
    }

    if cook.step_count == 0 { continue }
    station = Station {
      next: start_of(cook.first_step),
      last: end_of(cook.first_step + cook.step_count - 1),
    }

    stations.push(station)
  }

  stations
}

pub fn Dispatcher.is_done(self) -> Bool { @stations.is_empty() }

// Returns whether `advance` may be called with these. It's called at 0, then at each `wake_at` and
// whenever steps become ready, but only once in any second.
pub fn Dispatcher.expects(self, now: Int, ready: [Size]) -> Bool {
  proved require @is_between_calls()
  claim result
    == (@last_call < now <= (@wake_at else now) and every step in ready { @working.has(step) })

  @last_call < now <= (@wake_at else now) and ready.all(step => {
    @ready_at.get(step) == not_ready and @aims.times[start_of(step)] <= @last_call
  })
}

// Does all that's due at `now`.
pub fn Dispatcher.advance(edit self, now: Int, ready: [Size]) -> Reply {
  proved require @is_between_calls()
  proved require @last_call < now <= (@wake_at else now)
    and every step in ready { @working.has(step) }
  claim @is_between_calls() and @last_call == now and @wake_at == result.wake_at

  // While a step is left, there's something to wait for, and it's in the future.
  claim @is_done() or result.wake_at is not none or not @working.is_empty()
  claim if result.wake_at is some(time) { time > now }

  // If only the dispatcher was waiting, then something happens when it's woken.
  claim every step in @working { end(step) < @network.event_count }
  claim @events_left() + result.released.size <= (old self).events_left()
  claim if (old self).is_due(now) { @events_left() < (old self).events_left() }
  claim every step: Size {
    @working.has(step)
      == (result.released.has(step) or ((old @working).has(step) and not ready.has(step)))
  }

  claim terminates
  claim never panics except [plus, minus]

  // The steps that are ready now were still late in the seconds that the clock jumped over, so
  // those seconds come first.
  @catch_up(now)
  @note_ready(now, ready)

  // The pins go in next, since they can close a late step's window. Every overrun is noted before
  // any limit is given up, or the room that's made for one step could hide that another ran out.
  had_pins = not @windows.pinned.is_empty()
  @pin_overcooked(now)
  @note_overruns(now)
  @make_room(now)

  // An aim can only leap ahead of the clock where a window has reopened, and it would do that as
  // soon as anything is postponed.
  if had_pins or @breaches.last()?.overrun.time == now { @cut_loose() }

  // A step that still isn't ready can't end until the next second, for which its window now has
  // room. Putting it back takes along all that waits for it, so what's left at `now` is really due.
  spec unmoved = self
  sliding = @postpone(plus(now, 1))
  spec moved = self
  released = @let_all_happen(now)
  proof all_are_after(self, now + 1)
  prove if (old self).is_due(now) { @stations != old @stations }

  // This comes last, since what has just happened may have tightened the windows that it goes by.
  wake_at = @next_decision(now, sliding)
  @last_call = now
  @wake_at = wake_at
  proof sliding_lets_clock_jump(unmoved.aims, moved, self, sliding)
  Reply { released, wake_at }
}

pub fn Dispatcher.finish(take self) -> Timeline {
  require @is_done()
  proved require @is_between_calls()
  claim @events_left() == 0 and @working.is_empty()
  claim timeline.keeps_all_but(result.breaches, @network.limits, result.times)
  claim every breach in result.breaches { @network.limits.get(breach.limit)?.is_maximum == true }
  claim are_forced(result.breaches, @network.limits, result.times)

  prove if not @working.is_empty() {
    @has_happened(end(@working[0])) and @working.has(@working[0])
  }

  Timeline {
    planned: @aims.timetable.times,
    times: @aims.times,
    ready_at: take @ready_at,
    evidence: take @evidence,
    happenings: take @happenings,
    overruns: take @overruns,
    breaches: take @breaches,
  }
}

// Catches up on the seconds since the last call, in which no step became ready.
fn Dispatcher.catch_up(edit self, now: Int) {
  proved require @is_between_calls() and @last_call < now <= (@wake_at else now)
  claim @is_at(now) and @has_only_happened_before(now) and @knows_who_works()
  claim if @working.is_empty() { @aims.times == (old @aims).times }
  claim never panics except [plus, minus]

  _ = @postpone(now)
  prove (old self).could_catch_up_to(@aims.times, now)
  proof all_are_after(self, now)
}

fn Dispatcher.postpone(edit self, time: Int) -> List<Event> {
  proved require every step in @working { step < @ready_at.size }
  claim (old @aims).are_postponed_to(@aims.times, @network, @windows, @working, time)
  claim every event in 0..@aims.times.size {
    result.has(event) == (@aims.times[event] > (old @aims).times[event])
  }

  claim every event in result { event < @aims.times.size }
  claim if @working.is_empty() { result.is_empty() }
  claim @aims.slide_together((old @aims).times, @network, @windows, @working, time)
  claim @aims.timetable == (old @aims).timetable
  claim never panics except [plus, minus]

  moved = @aims.postpone(@network, @windows, @working, time, edit @evidence)
  prove every index, breach in @breaches {
    timeline.is_forced(breach, @breaches[..index], @network.limits, @aims.times)
  } by {
    stays_forced(breach, @breaches[..index], @network.limits, (old @aims).times, @aims.times)
  }

  moved
}

fn Dispatcher.note_ready(edit self, now: Int, ready: [Size]) {
  proved require @knows_who_works() and now >= 0 and every step in ready { @working.has(step) }
  claim @knows_who_works() and @working.size <= old @working.size
  claim every step in 0..@ready_at.size {
    @ready_at[step] == if ready.has(step) { now } else { (old @ready_at)[step] }
  }

  claim every step: Size {
    @working.has(step) == ((old @working).has(step) and not ready.has(step))
  }

  claim never panics

  for at, step in ready {
    invariant @ready_at.size == old @ready_at.size
    invariant every other in 0..@ready_at.size {
      @ready_at[other] == if ready[..at].has(other) { now } else { (old @ready_at)[other] }
    }

    @ready_at[step] = now
  }

  @working.retain(step => @ready_at[step] == not_ready)
}

// Pins the end of each overcooked step, unless a step that's late now makes it wait.
fn Dispatcher.pin_overcooked(edit self, now: Int) {
  proved require @knows_who_works() and @is_at(now) and @has_overcooked_to_come()
  claim @windows.past == old @windows.past and @aims.times == old @aims.times
  claim @pins_no_late_step(now)
  claim terminates
  claim never panics except [minus]

  if @overcooked.is_empty() { return }
  var pins = List<Event>()
  for event in @overcooked {
    if @ready_at[step_of(event)] == not_ready and @aims.times[event] == now {
      @aims.wait_for(event, step_of(event))
    } else if @aims.waits_for[event] is some(step) and @ready_at[step] != not_ready {
      pins.push(event)
    }
  }

  @set_pins(pins)
  for step in copy @working {
    while @is_overdue(end_of(step), now)
        and @windows.closing_pin(@network, end_of(step)) is some(pin) {
      decreases @windows.pinned.size

      @unpin_for(pin, step)
    }
  }
}

// Moving a pin can change which of two equally tight limits closes a window. So a second in which
// nothing happens has to leave them alone, or it would matter whether the clock jumped over it.
fn Dispatcher.set_pins(edit self, pins: [Event]) {
  proved require every event in pins { @overcooked.has(event) and not @has_happened(event) }
  claim @windows.pinned == pins
  claim @windows.past == old @windows.past and @windows.is_given_up == old @windows.is_given_up
  claim terminates
  claim never panics except [minus]

  if pins == @windows.pinned { return }
  @windows.unpin(@network, copy @windows.pinned)
  @windows.pin(@network, pins, @aims.times)
}

// Lets an overcooked step wait for a late one, which its minimums lead back to.
fn Dispatcher.unpin_for(edit self, pin: Event, late_step: Size) {
  proved require @windows.pinned.has(pin) and late_step < @ready_at.size
  claim @has_only_reopened(old self) and @windows.is_given_up == old @windows.is_given_up
  claim @windows.pinned.size < old @windows.pinned.size
  claim never panics except [minus]

  @windows.unpin(@network, [pin])
  @aims.wait_for(pin, late_step)
}

// Keeps the overcooked steps that aren't pinned from being put back further than they have to be.
fn Dispatcher.cut_loose(edit self) {
  claim @aims.times == old @aims.times
  claim never panics except [minus]

  moving = @overcooked.filter(event => not @windows.pinned.has(event))
  if not moving.is_empty() { @aims.cut_loose(@network, @windows, moving) }
}

// Carries out all that's aimed at `now`, with the pins out, and returns the steps that it starts.
fn Dispatcher.let_all_happen(edit self, now: Int) -> List<Size> {
  proved require @is_at(now) and @knows_who_works() and @keeps_working_past(now)
  proved require @has_no_idle_station() and @has_overcooked_to_come()
  claim @is_at(now) and @knows_who_works() and @has_no_idle_station() and @has_overcooked_to_come()
  claim every station in @stations { @aims.times[station.next] > now }
  claim @working == old @working + result
  claim @windows.are_within(old @windows)
  claim @events_left() + result.size <= (old self).events_left()
  claim @events_left() < (old self).events_left() or @stations == old @stations
  claim terminates
  claim never panics except [plus, minus]

  if @stations.all(station => @aims.times[station.next] > now) { return [] }

  // An event may be due only because of a pin, which won't be there as it's carried out.
  pins = copy @windows.pinned
  if not pins.is_empty() {
    for station in copy @stations {
      for event in station.next..=min(station.next + 1, station.last) { @note_anchor(event, now) }
    }
  }

  // Ends come first, since they free their cooks.
  @set_pins([])
  _ = @let_happen(now, starts: false)
  released = @let_happen(now, starts: true)
  proof all_are_after(self, now + 1)

  @overcooked.retain(event => @aims.times[event] > now)
  @set_pins(pins.filter(event => @aims.times[event] > now))
  proof stay_within(old @windows, @windows, @network)
  released
}

fn Dispatcher.note_overruns(edit self, now: Int) {
  proved require @knows_who_works()
  claim never panics

  for step in @working {
    if not @is_overdue(end_of(step), now) { continue }
    origin = @windows.origin_of(@network, end_of(step))
    @overruns.push(Overrun { time: now, late_step: step, origin })
  }
}

// Gives up limits until each step that isn't ready may end after `now`.
fn Dispatcher.make_room(edit self, now: Int) {
  proved require @knows_who_works() and @is_at(now) and @has_only_happened_before(now)
  proved require @pins_no_late_step(now) and @has_overcooked_to_come()
  claim @has_only_reopened(old self) and @has_overcooked_to_come()
  claim every step in @working { @windows.capped(end(step), now + 1) == now + 1 }
  claim never panics except [minus]

  // These have to go whatever else does, and they may make room for the other steps.
  for step in copy @working {
    while @is_overdue(end_of(step), now)
        and @windows.closing_duration(@network, end_of(step)) is some(id) {
      decreases @limits_left()

      @give_up_duration(id, end_of(step), now)
    }
  }

  for at, step in copy @working {
    while @is_overdue(end_of(step), now) {
      decreases @limits_left() + @windows.pinned.size
      invariant @has_only_reopened(old self)
      invariant every done in @working[..at] { @windows.capped(end(done), now + 1) == now + 1 }

      @give_up_or_unpin(end_of(step), now)
    }
  }
}

// Carries out the starts, or the ends, that are aimed at `now`, and returns their steps.
fn Dispatcher.let_happen(edit self, now: Int, starts: Bool) -> List<Size> {
  proved require @is_at(now)
    and @knows_who_works()
    and @keeps_working_past(now)
    and @has_no_idle_station()
    and @windows.pinned.is_empty()
  proved require every station in @stations { not starts or @is_clear(station, now, starts: false) }
  claim @is_at(now) and @knows_who_works() and @keeps_working_past(now) and @has_no_idle_station()
  claim every station in @stations {
    @is_clear(station, now, starts) and @is_clear(station, now, starts: false)
  }

  claim @working == if starts { old @working + result } else { old @working }
  claim @windows.are_within(old @windows) and @windows.pinned.is_empty()
  claim every event in 0..@network.event_count {
    @has_happened(event) or not (old self).has_happened(event)
  }

  claim @events_left() == (old self).events_left() - result.size
  claim if result.is_empty() { @stations == old @stations }
  claim never panics except [plus, minus]

  var steps = List<Size>()
  for index in 0..@stations.size {
    invariant @stations.size == old @stations.size
      and @stations[index..] == (old @stations)[index..]
    invariant every station in @stations[..index] {
      @is_clear(station, now, starts) and @is_clear(station, now, starts: false)
    }

    event = @stations[index].next
    if is_start(event) != starts or @aims.times[event] > now { continue }
    @carry_out(index, now)
    steps.push(step_of(event))
  }

  @stations.retain(station => station.next <= station.last)
  steps
}

// Starts or ends a station's step.
fn Dispatcher.carry_out(edit self, index: Size, now: Int) {
  spec station = old @stations[index]
  proved require index < @stations.size and @windows.pinned.is_empty()
  proved require station.next <= station.last and @aims.times[station.next] == now
  proved require @is_at(now) and @knows_who_works() and @keeps_working_past(now)
  claim @is_at(now) and @knows_who_works() and @keeps_working_past(now)
  claim @stations
    == (old @stations).with_item_at(index, Station { ..station, next: station.next + 1 })
  claim @windows.are_within(old @windows) and @windows.pinned.is_empty()
  claim @windows.past == (old @windows).past.with_item_at(station.next, now)
  claim @events_left() == (old self).events_left() - 1
  claim @working
    == if is_start(station.next) { old @working + [step_of(station.next)] } else { old @working }
  claim never panics except [plus, minus]

  event = @stations[index].next
  window = @windows.of(event)
  neighbors = if is_start(event) { List<Neighbor>() } else { @neighbors_to_come(event, now) }
  @note_anchor(event, now)

  proof leave_nothing_out(@windows, @network, @aims.times)
  @windows.fix(@network, event, now)
  @stations[index].next += 1
  if is_start(event) { @working.push(step_of(event)) }
  tightened = neighbors.filter_map(before => {
    after = Neighbor { ..before, window: @windows.of(before.event).from(now) }
    if after == before { none } else { after }
  })

  @happenings.push(Happening { event, time: now, window, tightened })
}

fn Dispatcher.note_anchor(edit self, event: Event, now: Int) {
  proved require event < @network.event_count
  claim never panics

  if not @windows.of(event).is_closed_after(now) { return }
  if @evidence.traces[event].put_back_by is none { return }

  // A pin that isn't due yet may still be put back, so it anchors nothing.
  origin = @windows.origin_of(@network, event)
  if @aims.times[origin] <= now { @evidence.note_anchor(event, origin) }
}

// Returns the events that a limit ties to this one, and that aren't due until after `now`.
inline fn Dispatcher.neighbors_to_come(self, event: Event, now: Int) -> List<Neighbor> {
  var events = @network.limits_from(event).map(id => @network.limits[id].to)
  events.retain(neighbor => @aims.times[neighbor] > now)
  events.sort()
  events.dedup()
  events.map(neighbor => Neighbor { event: neighbor, window: @windows.of(neighbor).from(now) })
}

// Returns whether this is the end of a step that's still not ready, in its window's last second.
inline fn Dispatcher.is_overdue(self, event: Event, now: Int) -> Bool {
  not is_start(event)
    and @ready_at[step_of(event)] == not_ready
    and @windows.of(event).is_closed_after(now)
}

fn Dispatcher.give_up_duration(edit self, id: LimitId, overdue: Event, now: Int) {
  proved require @is_at(now) and @has_only_happened_before(now) and now > 0
  proved require 0 < overdue < @network.event_count and @is_overdue(overdue, now)
  proved require @windows.is_closing(@network, id) and @has_happened(@network.limits[id].to)
  proved require not @network.limits[id].is_on_waiting()
  proved require @windows.is_counted_from(@network, overdue, @network.limits[id].to)
  claim @has_only_reopened(old self)
  claim if (old self).has_overcooked_to_come() { @has_overcooked_to_come() }
  claim @limits_left() < (old self).limits_left()
  claim never panics except [minus]

  // A step that overruns its own duration is to blame for that, whoever else is late.
  limit = @network.limits[id]
  late_step = step_of(if @is_overdue(limit.from, now) { limit.from } else { overdue })

  // The limit leads from the future to the past, so it's a maximum.
  proof leads_back_in_time(self, id, now)
  @give_up(Breach { overrun: Overrun { time: now, late_step, origin: limit.to }, limit: id })
  @overcooked.push(limit.from)
  @aims.wait_for(limit.from, late_step)
}

// Loosens the chain of limits that closes an overdue step's window, by giving up one of its
// maximums. A chain that has none to give up ends at a pin, so then that pin is taken out.
fn Dispatcher.give_up_or_unpin(edit self, overdue: Event, now: Int) {
  proved require @is_at(now) and @has_only_happened_before(now) and now > 0
  proved require 0 < overdue < @network.event_count
    and @is_overdue(overdue, now)
    and not @has_happened(overdue)
    and not @windows.pinned.has(overdue)
  claim @has_only_reopened(old self)
  claim @limits_left() + @windows.pinned.size < (old self).limits_left() + old @windows.pinned.size
  claim never panics except [minus]

  chain = @windows.closing_chain(@network, overdue)

  // If the chain runs through another overdue step, deal with that first. It has to break a limit
  // anyway, which may make room for this one too.
  first = chain.find_last_where(id => @is_overdue(@network.limits[id].from, now))
    else panic("the chain begins at an overdue step")
  late_step = step_of(@network.limits[chain[first]].from)

  // The limit nearest the past spares those that haven't begun to run. But it's better that food
  // waits than that it's overcooked, so the chain is cut before any event that a duration or a pin
  // holds.
  last = chain[chain.size - 1]
  limit = chain[first..].first_where(id => {
    to = @network.limits[id].to
    @network.limits[id].is_on_waiting()
      and (@windows.closing_duration(@network, to) is not none
        or @windows.closing_pin(@network, to) is not none)
  }) else last

  // `pin_overcooked` leaves no chain that a minimum alone ties to a pin, but that isn't proved.
  origin = @network.limits[last].to
  prove if @has_happened(origin) { @network.limits[last].is_maximum } by {
    leads_back_in_time(self, last, now)
  }

  if not @network.limits[limit].is_maximum { return @unpin_for(origin, late_step) }

  pinned_at: Int? = if @windows.pinned.has(origin) { @aims.times[origin] } else { none }
  @give_up(Breach { overrun: Overrun { time: now, late_step, origin }, limit, pinned_at })
}

fn Dispatcher.give_up(edit self, breach: Breach) {
  spec now = breach.overrun.time
  proved require @is_at(now) and @has_only_happened_before(now) and now > 0
  proved require @is_out_of_time(breach)
  proved require @windows.is_closing(@network, breach.limit)
    and @network.limits[breach.limit].is_maximum
  claim @has_only_reopened(old self) and @windows.pinned == old @windows.pinned
  claim @breaches == old @breaches + [breach]
  claim @limits_left() < (old self).limits_left()
  claim never panics except [minus]

  proof closed_window_forces(self, breach)
  @windows.give_up(@network, breach.limit)
  @breaches.push(breach)
  @evidence.note_breaches(@breaches.size)
}

// The `sliding` events have just been moved by a late step. They'll go on moving with the clock, so
// none can come due before one of them reaches the end of its window. That lets a long delay pass
// in one jump.
fn Dispatcher.next_decision(edit self, now: Int, sliding: [Event]) -> Int? {
  proved require now >= 0 and every event in sliding { event < @network.event_count }
  proved require every station in @stations {
    station.next <= station.last and @aims.times[station.next] > now
  }

  claim if result is some(time) { time > now }
  claim @may_sleep_until(result, now, sliding, @stations)
  claim if sliding.is_empty() and not @stations.is_empty() {
    any station in @stations { result == @aims.times[station.next] }
  }

  claim never panics except [plus]

  proof leave_nothing_out(@windows, @network, @aims.times)
  var soonest: Int? = none
  for at, event in sliding {
    invariant @is_sliding.size == @network.event_count
      and every other, is_sliding in @is_sliding { is_sliding == sliding[..at].has(other) }
    invariant @may_sleep_until(soonest, now, sliding[..at], [])

    @is_sliding[event] = true
    latest = @windows.of(event).latest else continue
    soonest = sooner(soonest, plus(plus(now, 1), latest - @aims.times[event]))
  }

  for at, station in @stations {
    invariant if sliding.is_empty() {
      if at == 0 {
        soonest is none
      } else {
        any due in @stations { soonest == @aims.times[due.next] }
      }
    }

    if not @is_sliding[station.next] { soonest = sooner(soonest, @aims.times[station.next]) }
  }

  for at, event in sliding {
    invariant @is_sliding.size == @network.event_count
      and every other, is_sliding in @is_sliding { not is_sliding or sliding[at..].has(other) }

    @is_sliding[event] = false
  }

  soonest
}

fn sooner(soonest: Int?, time: Int) -> Int { min(soonest else time, time) }
