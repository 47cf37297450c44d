// What's true of the dispatcher always, during a call of `advance`, and between calls.
part of dispatcher

spec fn Dispatcher.has_shape(self) -> Bool {
  @network.event_count == 2 * @ready_at.size + 1
    and @aims.times.size == @network.event_count
    and @windows.past.size == @network.event_count
    and @windows.past[0] == 0
    and @evidence.traces.size == @network.event_count
    and @is_sliding.size == @network.event_count
    and not @is_sliding.has(true)
    and (every step in 0..@ready_at.size {
      has_minimum(@network.limits, start(step), end(step), least: 1)
    })
    and every id, limit in @network.limits {
      limit.is_maximum or @windows.is_given_up.get(id) == false
    }
}

spec fn Dispatcher.has_happened(self, event: Int) -> Bool {
  @windows.past.get(event) is some(some(_))
}

spec fn Dispatcher.has_stations_in_order(self) -> Bool {
  are_in_order(@stations, @network) and every event in 0..@network.event_count {
    @has_happened(event) != is_to_come(@stations, event)
  }
}

// No event is at two stations, and at each one an event has to follow the one before it.
spec fn are_in_order(stations: [Station], network: Network) -> Bool {
  every index, station in stations {
    0 < station.next <= station.last + 1 <= network.event_count
      and station.last % 2 == 0
      and (every later in index + 1..stations.size { station.last < stations[later].next })
      and every event in station.next..station.last {
        has_minimum(network.limits, event, event + 1, least: 0)
      }
  }
}

spec fn is_to_come(stations: [Station], event: Int) -> Bool {
  any station in stations { station.next <= event <= station.last }
}

// Each limit that's given up has a breach, and what came before a breach can't change any more.
spec fn Dispatcher.has_reported_breaches(self) -> Bool {
  (every id, is_given_up in @windows.is_given_up {
    is_given_up == timeline.is_given_up(id, @breaches)
  })
    and every breach in @breaches {
      breach.limit < @network.limits.size
        and every event, aim in @aims.times { aim >= breach.overrun.time or @has_happened(event) }
    }
}

spec fn Dispatcher.pins_only_overcooked(self) -> Bool {
  (every event in @windows.pinned { @overcooked.has(event) }) and every event in @overcooked {
    0 < event < @network.event_count and timeline.is_overcooked(event, @breaches, @network.limits)
  }
}

spec fn Dispatcher.has_overcooked_to_come(self) -> Bool {
  every event in @overcooked { not @has_happened(event) }
}

// A step that's late now isn't pinned, so it's a limit that closes its window.
spec fn Dispatcher.pins_no_late_step(self, now: Int) -> Bool {
  every step in @working {
    end(step) < @aims.times.size
      and (@aims.times[end(step)] > now or not @windows.pinned.has(end(step)))
  }
}

pub spec fn Dispatcher.events_left(self) -> Int { @windows.past.count(time => time is none) }

spec fn Dispatcher.limits_left(self) -> Int {
  @windows.is_given_up.count(is_given_up => not is_given_up)
}

// Says that nothing has happened or moved, no window closes sooner, and no pin was added.
spec fn Dispatcher.has_only_reopened(self, before: Dispatcher) -> Bool {
  @windows.past == before.windows.past
    and @aims.times == before.aims.times
    and is_no_earlier(@windows.latest, before.windows.latest)
    and every event in @windows.pinned { before.windows.pinned.has(event) }
}

// Says that no cook is working, and the dispatcher asked to be woken at `now`.
pub spec fn Dispatcher.is_due(self, now: Int) -> Bool {
  @last_call >= 0 and @working.is_empty() and not @stations.is_empty() and @wake_at == now
}

spec fn Dispatcher.has_no_idle_station(self) -> Bool {
  every station in @stations { station.next <= station.last }
}

// A step is being worked on from its start until it's ready, and only ends after that.
spec fn Dispatcher.knows_who_works(self) -> Bool {
  (every step in @working { step < @ready_at.size }) and every step, ready_at in @ready_at {
    @working.has(step) == (@has_happened(start(step)) and ready_at == not_ready)
      and (ready_at == not_ready or @has_happened(start(step)))
      and (ready_at != not_ready or not @has_happened(end(step)))
  }
}

// Says that nothing has happened after `now`, and nothing is left that's aimed before it.
spec fn Dispatcher.is_at(self, now: Int) -> Bool {
  every event, aim in @aims.times {
    if @has_happened(event) { aim <= now } else { aim >= now }
  }
}

spec fn Dispatcher.has_only_happened_before(self, now: Int) -> Bool {
  every event, aim in @aims.times { event == 0 or not @has_happened(event) or aim < now }
}

spec fn Dispatcher.keeps_working_past(self, now: Int) -> Bool {
  every step in @working {
    end(step) < @aims.times.size and @aims.times[end(step)] > now
  }
}

// Says that a station has no start, or no end, that's due.
spec fn Dispatcher.is_clear(self, station: Station, now: Int, starts: Bool) -> Bool {
  station.next > station.last
    or (station.next % 2 == 1) != starts
    or (station.next < @aims.times.size and @aims.times[station.next] > now)
}

pub spec fn Dispatcher.is_between_calls(self) -> Bool {
  @last_call >= -1
    and @knows_who_works()
    and @has_no_idle_station()
    and @has_overcooked_to_come()
    and @lets_clock_jump()
    and (@last_call < 0
      or not @working.is_empty()
      or @stations.is_empty()
      or any station in @stations { @wake_at == @aims.times.get(station.next) })
    and every event, aim in @aims.times {
      event == 0 or @has_happened(event) == (aim <= @last_call)
    }
}

// If no station's next event is aimed before `time`, then nor is any event to come.
proof fn all_are_after(dispatcher: Dispatcher, time: Int) {
  require every station in dispatcher.stations {
    station.next <= station.last and dispatcher.aims.times[station.next] >= time
  }

  claim every event, aim in dispatcher.aims.times { dispatcher.has_happened(event) or aim >= time }

  prove every station in dispatcher.stations {
    every event in station.next..=station.last { dispatcher.aims.times[event] >= time }
  } by {
    never_fall(dispatcher.aims.times, station.next, station.last)
  }
}

proof fn never_fall(times: [Int], first: Int, last: Int) {
  require 0 <= first <= last < times.size,
    every event in first..last { times[event] <= times[event + 1] }
  decreases last - first
  claim every event in first..=last { times[first] <= times[event] }

  if first < last { never_fall(times, first, last - 1) }
}

// A limit that leads from an event to come to a past one can only be a maximum.
proof fn leads_back_in_time(dispatcher: Dispatcher, id: LimitId, now: Int) {
  require dispatcher.is_at(now), dispatcher.has_only_happened_before(now), now > 0
  require dispatcher.windows.is_closing(dispatcher.network, id)
  require dispatcher.has_happened(dispatcher.network.limits[id].to)
  claim dispatcher.network.limits[id].is_maximum
}

// Says that the late step's window closes by the time of the breach, counted from its origin.
spec fn Dispatcher.is_out_of_time(self, breach: Breach) -> Bool {
  Overrun { time, late_step, origin } = breach.overrun
  @windows.is_counted_from(@network, end(late_step), origin)
    and @windows.latest[end(late_step)] <= time
    and if breach.pinned_at is some(due) {
      @windows.pinned.has(origin) and origin != end(late_step) and due == @aims.times[origin]
    } else {
      @has_happened(origin)
    }
}

proof fn closed_window_forces(dispatcher: Dispatcher, breach: Breach) {
  require dispatcher.has_only_happened_before(breach.overrun.time), breach.overrun.time > 0
  require dispatcher.is_out_of_time(breach)
  claim timeline.is_forced(
    breach, dispatcher.breaches, dispatcher.network.limits, dispatcher.aims.times,
  )
}

proof fn stays_forced(
  breach: Breach,
  earlier: [Breach],
  limits: [Limit],
  times: [Int],
  later: [Int],
) {
  require timeline.is_forced(breach, earlier, limits, times),
    timeline.agrees_before(breach.overrun.time, later, times)
  claim timeline.is_forced(breach, earlier, limits, later)
}

// Whenever the next call comes, catching up leaves no station's next event in the past.
spec fn Dispatcher.lets_clock_jump(self) -> Bool {
  opaque
  every later: List<Int> {
    every time: Int {
      if @could_catch_up_to(later, time) {
        every station in @stations { station.next < later.size and later[station.next] >= time }
      }
    }
  }
}

spec fn Dispatcher.could_catch_up_to(self, later: [Int], time: Int) -> Bool {
  @last_call < time <= (@wake_at else time)
    and @aims.are_postponed_to(later, @network, @windows, @working, time)
}

// Says that before `wake_at`, no sliding event reaches the end of its window, and no other is due.
spec fn Dispatcher.may_sleep_until(
  self,
  wake_at: Int?,
  now: Int,
  sliding: [Event],
  stations: [Station],
) -> Bool {
  (every event in sliding {
    event < @aims.times.size
      and event < @windows.latest.size
      and (@windows.latest[event] == Int.max_value()
        or (wake_at is some(time)
          and @aims.times[event] + time - now - 1 <= @windows.latest[event]))
  })
    and every station in stations {
      sliding.has(station.next)
        or (wake_at is some(time)
          and station.next < @aims.times.size
          and time <= @aims.times[station.next])
    }
}

// `moved` is the dispatcher once the late steps have put back the aims, and `last` as its call
// ends.
proof fn sliding_lets_clock_jump(
  unmoved: Aims,
  moved: Dispatcher,
  last: Dispatcher,
  sliding: [Event],
) {
  spec now = last.last_call

  require last.network == moved.network,
    last.aims == moved.aims,
    last.windows.are_within(moved.windows)
  require unmoved.timetable == moved.aims.timetable
  require every step in moved.working { last.working.has(step) }
  require unmoved.are_postponed_to(
    moved.aims.times,
    moved.network,
    moved.windows,
    moved.working,
    now + 1,
  )
  require moved.aims.slide_together(
    unmoved.times,
    moved.network,
    moved.windows,
    moved.working,
    now + 1,
  )
  require every event in 0..moved.aims.times.size {
    sliding.has(event) == (moved.aims.times[event] > unmoved.times[event])
  }

  require last.may_sleep_until(last.wake_at, now, sliding, last.stations)
  require every station in last.stations {
    station.next <= station.last and last.aims.times[station.next] > now
  }

  require now >= 0

  claim last.lets_clock_jump()

  prove every later: List<Int> {
    every time: Int {
      if last.could_catch_up_to(later, time) {
        every station in last.stations { station.next < later.size and later[station.next] >= time }
      }
    }
  } by {
    prove moved.aims.are_pulled(
      unmoved.times,
      later,
      time - now - 1,
      moved.network,
      moved.windows,
      moved.working,
      now + 1,
    )
    prove moved.aims.have_slid(unmoved.times, later, time - now - 1)
  }
}
