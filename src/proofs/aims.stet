// What's true of the aims while a delay is spreading, and once it has spread.
part of aims

spec fn Aims.have_shape(self, network: Network) -> Bool {
  @times.size == network.event_count
    and @waits_for.size == network.event_count
    and (every step in @waits_for {
      if step is some(late) { end(late) < network.event_count }
    })
    and @timetable.times.size == network.event_count
    and @timetable.wishes.size == network.limits.size
    and every id, limit in network.limits { @timetable.wishes[id] >= limit.offset }
}

// Says that in `later` these steps end no sooner than `time`, and each event that moved has taken
// its wishes along, all as far as the windows allow.
pub spec fn Aims.are_postponed_to(
  self,
  later: [Int],
  network: Network,
  windows: Windows,
  steps: [Size],
  time: Int,
) -> Bool {
  @have_shape(network)
    and is_no_earlier(later, @times)
    and (every step in steps {
      end(step) < later.size and later[end(step)] >= windows.capped(end(step), time)
    })
    and every id, limit in network.limits {
      windows.is_given_up.get(id) == true
        or later[limit.from] == @times[limit.from]
        or later[limit.to] >= windows.capped(limit.to, later[limit.from] + @timetable.wishes[id])
    }
}

spec fn Aims.are_sliding(self, network: Network, windows: Windows) -> Bool {
  @have_shape(network)
    and is_no_earlier(windows.latest, @times)
    and windows.earliest.size == @times.size
    and windows.is_given_up.size == network.limits.size
    and every move in @frontier.moves() {
      move.event < @times.size
        and move.time <= windows.latest[move.event]
        and if move.via is some(id) { id < network.limits.size }
    }
}

spec fn Aims.are_ceilings(self, moves: [Move]) -> Bool {
  every move in moves { move.event < @times.size and move.time >= @times[move.event] }
}

spec fn Aims.will_reach(self, event: Int, time: Int) -> Bool {
  0 <= event < @times.size
    and (@times[event] >= time
      or any move in @frontier.moves() { move.event == event and move.time >= time })
}

spec fn Aims.is_followed(self, network: Network, windows: Windows, id: Int) -> Bool {
  @have_shape(network)
    and network.limits.get(id) is some(limit)
    and (windows.is_given_up.get(id) == true
      or @will_reach(
        limit.to,
        windows.capped(limit.to, @times[limit.from] + @timetable.wishes[id]),
      ))
}

spec fn is_for_late_step(move: Move, steps: [Size], time: Int) -> Bool {
  move.time <= time and any step in steps { move.event == end(step) }
}

spec fn Aims.is_for_wish(self, move: Move, network: Network, windows: Windows) -> Bool {
  @have_shape(network)
    and move.via is some(id)
    and network.limits.get(id) is some(limit)
    and windows.is_given_up.get(id) == false
    and move.event == limit.to
    and move.time <= @times[limit.from] + @timetable.wishes[id]
}

spec fn Aims.has_only_added(
  self,
  before: Aims,
  ids: [LimitId],
  network: Network,
  windows: Windows,
) -> Bool {
  every move in @frontier.moves() {
    before.frontier.moves().has(move)
      or (@is_for_wish(move, network, windows) and move.via is some(id) and ids.has(id))
  }
}

// The events that have moved since `first` hang on the late steps by their wishes. So if those
// steps run `more` seconds later still, and no window holds an event back, all of them move as far.
pub spec fn Aims.slide_together(
  self,
  first: [Int],
  network: Network,
  windows: Windows,
  steps: [Size],
  time: Int,
) -> Bool {
  opaque
  every later: List<Int> {
    every more: Int {
      if @are_pulled(first, later, more, network, windows, steps, time) {
        @have_slid(first, later, more)
      }
    }
  }
}

// Says that `later` has the late steps `more` seconds on, and keeps the moved events' wishes.
pub spec fn Aims.are_pulled(
  self,
  first: [Int],
  later: [Int],
  more: Int,
  network: Network,
  windows: Windows,
  steps: [Size],
  time: Int,
) -> Bool {
  @have_shape(network)
    and first.size == @times.size
    and later.size == @times.size
    and (every step in steps {
      end(step) < later.size
        and (@times[end(step)] <= first[end(step)]
          or later[end(step)] >= min(time, @times[end(step)]) + more)
    })
    and every id, limit in network.limits {
      windows.is_given_up.get(id) == true
        or @times[limit.from] <= first[limit.from]
        or @times[limit.to] <= first[limit.to]
        or later[limit.to]
          >= min(later[limit.from] + @timetable.wishes[id], @times[limit.to] + more)
    }
}

pub spec fn Aims.have_slid(self, first: [Int], later: [Int], more: Int) -> Bool {
  first.size == @times.size
    and later.size == @times.size
    and every event, aim in @times { aim <= first[event] or later[event] >= aim + more }
}

// An event that moves hangs on a late step, or on an event that had already moved.
proof fn slides_too(
  before: Aims,
  after: Aims,
  move: Move,
  first: [Int],
  network: Network,
  windows: Windows,
  steps: [Size],
  time: Int,
) {
  require before.have_shape(network),
    after.timetable == before.timetable,
    is_no_earlier(before.times, first)
  require move.event < before.times.size, move.time > before.times[move.event]
  require after.times == before.times.with_item_at(move.event, move.time)
  require is_for_late_step(move, steps, time)
    or (before.is_for_wish(move, network, windows)
      and move.via is some(id)
      and before.times[network.limits[id].from] > first[network.limits[id].from])
  require before.slide_together(first, network, windows, steps, time)
  claim after.slide_together(first, network, windows, steps, time)
}
