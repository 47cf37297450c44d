// Decides when each step starts and ends. It has no clock or threads, and it never knows how long
// a step will take: it's only told the time, and which cooks have just become ready.
import ./aims { Aims }
import ./network { LimitId, Network }
import ./plan { Event, Plan, end_of, is_start, start_of, step_of }
import ./solver { Timetable }
import ./timeline { Breach, Happening, Neighbor, Timeline }
import ./windows { Windows, leave_nothing_out }

// A cook who still has the events `next..=last` to come.
data Station { next: Event, last: Event }

pub type Dispatcher {
  network: read Network,
  windows: Windows,
  aims: Aims,
  stations: List<Station>,
  working: List<Size> = [],  // the steps that have been released, and aren't ready yet
  is_sliding: List<Bool>,    // by event: scratch space for `next_decision`
  ready_at: List<Int>,
  happenings: List<Happening> = [],
  breaches: List<Breach> = [],
}
  claim @windows.are_settled(@network)
  claim @aims.fit(@network, @windows)

// `wake_at` is when the dispatcher next has to act, unless a cook becomes ready before then.
pub data Orders { released: List<Size>, wake_at: Int? }

const not_ready = -1

pub fn Dispatcher.new(plan: Plan, network: Network, timetable: Timetable) -> Dispatcher {
  proved require timetable.fits(network)

  stations = plan.cooks.filter(cook => cook.step_count > 0).map(cook => Station {
    next: start_of(cook.first_step),
    last: end_of(cook.first_step + cook.step_count - 1),
  })

  Dispatcher {
    network,
    windows: Windows.new(network, timetable.times),
    aims: Aims.new(timetable),
    stations,
    is_sliding: List.filled(network.event_count, false),
    ready_at: List.filled(plan.steps.size, not_ready),
  }
}

pub fn Dispatcher.is_done(self) -> Bool { @stations.is_empty() }

// Does all that's due at `now`. Call it at 0, then at each `wake_at` and whenever steps become
// ready, but only once in any second.
pub fn Dispatcher.advance(edit self, now: Int, ready: [Size]) -> Orders {
  // First catch up on the seconds since the last call, in which no step became ready.
  _ = @aims.postpone(@network, @windows, @working, now)
  for step in ready { @ready_at[step] = now }
  @working.retain(step => @ready_at[step] == not_ready)

  // The rest can't end until the next second.
  for step in copy @working {
    while @is_overdue(end_of(step), now) { @give_up_limit(end_of(step), now) }
  }

  sliding = @aims.postpone(@network, @windows, @working, now + 1)

  // Ends come first, since they free their cooks.
  _ = @let_happen(now, starts: false)
  released = @let_happen(now, starts: true)
  @working.extend(released)
  Orders { released, wake_at: @next_decision(now, sliding) }
}

pub fn Dispatcher.finish(take self) -> Timeline {
  require @is_done()

  Timeline {
    times: @aims.times,
    ready_at: take @ready_at,
    put_back_by: @aims.put_back_by,
    happenings: take @happenings,
    breaches: take @breaches,
  }
}

// Carries out the starts, or the ends, that are aimed at `now`, and returns their steps.
fn Dispatcher.let_happen(edit self, now: Int, starts: Bool) -> List<Size> {
  var steps = List<Size>()
  for index in 0..@stations.size {
    event = @stations[index].next
    if is_start(event) != starts or @aims.times[event] > now { continue }
    if @aims.times[event] < now { panic("the clock jumped past an event") }
    window = @windows.of(event)
    neighbors = if starts { List<Neighbor>() } else { @neighbors_to_come(event, now) }
    proof leave_nothing_out(@windows, @network, @aims.times)
    @windows.fix(@network, event, now)
    tightened = neighbors.filter_map(before => {
      after = Neighbor { ..before, window: @windows.of(before.event).from(now) }
      if after == before { none } else { after }
    })

    @happenings.push(Happening { event, time: now, window, tightened })
    steps.push(step_of(event))
    @stations[index].next += 1
  }

  @stations.retain(station => station.next <= station.last)
  steps
}

// Returns the events that a limit ties to this one, and that aren't due until after `now`.
fn Dispatcher.neighbors_to_come(self, event: Event, now: Int) -> List<Neighbor> {
  var events = @network.limits_from(event).map(id => @network.limits[id].to)
  events.retain(neighbor => @aims.times[neighbor] > now)
  events.sort()
  events.dedup()
  events.map(neighbor => Neighbor { event: neighbor, window: @windows.of(neighbor).from(now) })
}

// Returns whether this is the end of a step that's still not ready, in its window's last second.
fn Dispatcher.is_overdue(self, event: Event, now: Int) -> Bool {
  not is_start(event)
    and @ready_at[step_of(event)] == not_ready
    and @windows.of(event).is_closed_after(now)
}

fn Dispatcher.give_up_limit(edit self, overdue: Event, now: Int) {
  chain = @windows.closing_chain(@network, overdue)

  // If the chain runs through another overdue step, deal with that first. It has to break a limit
  // anyway, which may make room for this one too.
  first = chain.find_last_where(id => @is_overdue(@network.limits[id].from, now))
    else panic("the chain begins at an overdue step")
  late_step = step_of(@network.limits[chain[first]].from)
  limit = limit_to_give_up(@network, chain[first..])
  proof leave_nothing_out(@windows, @network, @aims.times)
  @windows.give_up(@network, limit)
  since = @aims.times[@network.limits[chain[chain.size - 1]].to]
  @breaches.push(Breach { time: now, late_step, limit, since })
}

// Picks the maximum nearest the past, which spares the limits that haven't begun to run. But it's
// better that food waits than that it's overcooked, so a duration goes only if there's no gap.
// The last limit is always a maximum, since it leads from the future to the past.
fn limit_to_give_up(network: Network, chain: [LimitId]) -> LimitId {
  gap = chain.last_where(id => {
    network.limits[id].is_maximum and network.limits[id].source is not :duration
  })

  gap else chain[chain.size - 1]
}

// The `sliding` events have just been moved by a late step. They'll go on moving with the clock, so
// none can come due before one of them reaches the end of its window. That lets a long delay pass
// in one jump.
fn Dispatcher.next_decision(edit self, now: Int, sliding: [Event]) -> Int? {
  var soonest: Int? = none
  for event in sliding {
    @is_sliding[event] = true
    latest = @windows.of(event).latest else continue
    soonest = sooner(soonest, now + 1 + latest - @aims.times[event])
  }

  for station in @stations {
    if not @is_sliding[station.next] { soonest = sooner(soonest, @aims.times[station.next]) }
  }

  for event in sliding { @is_sliding[event] = false }
  soonest
}

fn sooner(soonest: Int?, time: Int) -> Int { min(soonest else time, time) }
