// What's true of the aims while a delay is spreading, and once it has spread.
part of aims

spec fn Aims.have_shape(self, network: Network) -> Bool {
  @times.size == network.event_count
    and @timetable.wishes.size == network.limits.size
    and every id, limit in network.limits { @timetable.wishes[id] >= limit.offset }
}

// Says that in `later` these steps end no sooner than `time`, and each event that moved has taken
// its wishes along, all as far as the windows allow.
pub spec fn Aims.are_postponed_to(
  self,
  later: [Int],
  network: Network,
  windows: Windows,
  steps: [Size],
  time: Int,
) -> Bool {
  @have_shape(network)
    and is_no_earlier(later, @times)
    and (every step in steps {
      end(step) < later.size and later[end(step)] >= windows.capped(end(step), time)
    })
    and every id, limit in network.limits {
      windows.is_given_up.get(id) == true
        or later[limit.from] == @times[limit.from]
        or later[limit.to] >= windows.capped(limit.to, later[limit.from] + @timetable.wishes[id])
    }
}

spec fn Aims.are_sliding(self, network: Network, windows: Windows) -> Bool {
  @have_shape(network)
    and is_no_earlier(windows.latest, @times)
    and every move in @frontier.moves() {
      move.event < @times.size and move.time <= windows.latest[move.event]
    }
}

spec fn Aims.will_reach(self, event: Int, time: Int) -> Bool {
  0 <= event < @times.size
    and (@times[event] >= time
      or any move in @frontier.moves() { move.event == event and move.time >= time })
}

spec fn Aims.is_followed(self, network: Network, windows: Windows, id: Int) -> Bool {
  @have_shape(network)
    and network.limits.get(id) is some(limit)
    and (windows.is_given_up.get(id) == true
      or @will_reach(
        limit.to,
        windows.capped(limit.to, @times[limit.from] + @timetable.wishes[id]),
      ))
}
