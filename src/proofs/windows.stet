// What's true of the windows between changes, and while a change is spreading.
part of windows

// A timing whose numbers may be too large for an Int.
spec data Times { of: List<Int> }

// Orders the events by when their `latest` was last set. A link always leads to an older stamp, so
// the links can't form a circle that holds itself closed.
spec data Stamps { of: List<Int>, newest: Int }

spec fn Stamps.renewed(self, event: Int) -> Stamps {
  require 0 <= event < @of.size

  Stamps { of: @of.with_item_at(event, @newest + 1), newest: @newest + 1 }
}

// The earliest times are themselves the first timing that's allowed, and each latest time has a
// chain of limits behind it.
pub spec fn Windows.are_settled(self, network: Network) -> Bool {
  @have_shape(network)
    and @frontier.moves().is_empty()
    and @keeps_limits(network, @earliest)
    and @keeps_limits_if_closed(network, @latest)
    and @have_causes(network)
    and is_no_earlier(@earliest, @floor)
    and (every event, time in @past {
      if time is some(then) {
        @earliest[event] == then and @latest[event] == then and @closed_by[event] is none
      }
    })
    and (every event in @pinned {
      event < network.event_count and @past[event] is none and @closed_by[event] is none
    })
    and every times: List<Int> {
      if @allows(network, times) { is_no_earlier(times, @earliest) }
    }
}

spec fn Windows.have_shape(self, network: Network) -> Bool {
  @earliest.size == network.event_count
    and @latest.size == network.event_count
    and @closed_by.size == network.event_count
    and @past.size == network.event_count
    and @feasible.size == network.event_count
    and @floor.size == network.event_count
    and @stamps.of.size == network.event_count
    and @is_given_up.size == network.limits.size
    and (every event in 0..network.event_count { 0 <= @earliest[event] <= @latest[event] })
    and every stamp in @stamps.of { 0 <= stamp <= @stamps.newest }
}

// Like `keeps_limits`, but `never_closes` stands for infinity.
spec fn Windows.keeps_limits_if_closed(self, network: Network, times: [Int]) -> Bool {
  times.size == network.event_count and every id, limit in network.limits {
    @is_given_up.get(id) == true or times[limit.to] == never_closes or verify.is_kept(limit, times)
  }
}

// A window only closes because its event has happened or is pinned, or because of a limit that's
// still kept.
spec fn Windows.have_causes(self, network: Network) -> Bool {
  @have_shape(network) and every event, link in @closed_by {
    if link is some(id) {
      @could_close(network, id, event, @latest[event])
        and (@latest[event] > @latest[network.limits[id].to] - network.limits[id].offset
          or @stamps.of[network.limits[id].to] < @stamps.of[event])
    } else {
      @latest[event] == never_closes or @past[event] == @latest[event] or @pinned.has(event)
    }
  }
}

// Says that the limit closes the event's window at `time` or sooner.
spec fn Windows.could_close(self, network: Network, id: LimitId, event: Int, time: Int) -> Bool {
  network.limits.get(id) is some(limit)
    and @is_given_up.get(id) == false
    and limit.from == event
    and @latest.get(limit.to) is some(closes)
    and closes != never_closes
    and time >= closes - limit.offset
}

// Follows the links from an event to the past, or to a pin.
proof fn closes_no_sooner(windows: Windows, network: Network, times: List<Int>, event: Int) {
  require windows.have_causes(network), windows.keeps_limits_if_closed(network, windows.latest)
  require windows.keeps_limits_if_closed(network, times), 0 <= event < times.size
  require every root, link in windows.closed_by {
    link is not none or times[root] <= windows.latest[root]
  }

  decreases windows.stamps.of[event]
  claim times[event] <= windows.latest[event]

  if windows.closed_by[event] is some(id) {
    closes_no_sooner(windows, network, times, network.limits[id].to)
  }
}

// While `earliest` is spreading.

spec fn Windows.are_opening(self, network: Network) -> Bool {
  @have_shape(network)
    and @keeps_limits_if_closed(network, @latest)
    and every move in @frontier.moves() {
      move.event < @latest.size and move.time <= @latest[move.event]
    }
}

spec fn Windows.will_open_by(self, event: Int, time: Int) -> Bool {
  (0 <= event < @earliest.size and @earliest[event] >= time)
    or any move in @frontier.moves() { move.event == event and move.time >= time }
}

spec fn Windows.is_followed(self, network: Network, id: Int) -> Bool {
  network.limits.get(id) is some(limit)
    and limit.from < @earliest.size
    and (@is_given_up.get(id) == true
      or @will_open_by(limit.to, @earliest[limit.from] + limit.offset))
}

// Says that no window opens after these times, or is queued to.
spec fn Windows.are_below(self, times: [Int]) -> Bool {
  is_no_earlier(times, @earliest) and every move in @frontier.moves() {
    move.event < times.size and move.time <= times[move.event]
  }
}

// While `latest` is spreading.

spec fn Windows.are_closing(self, network: Network) -> Bool {
  @have_causes(network) and @keeps_limits(network, @earliest) and every move in @frontier.moves() {
    move.event < @earliest.size
      and move.time >= @earliest[move.event]
      and if move.via is some(id) {
        @could_close(network, id, move.event, move.time)
      } else {
        @past[move.event] == move.time or @pinned.has(move.event)
      }
  }
}

spec fn Windows.will_close_by(self, event: Int, time: Int) -> Bool {
  (0 <= event < @latest.size and @latest[event] <= time)
    or any move in @frontier.moves() { move.event == event and move.time <= time }
}

spec fn Windows.is_followed_back(self, network: Network, id: Int) -> Bool {
  network.limits.get(id) is some(limit)
    and limit.to < @latest.size
    and (@is_given_up.get(id) == true
      or @latest[limit.to] == never_closes
      or @will_close_by(limit.from, @latest[limit.to] - limit.offset))
}

// Says that no window closes before these times, or is queued to.
spec fn Windows.are_above(self, times: [Int]) -> Bool {
  is_no_earlier(@latest, times) and every move in @frontier.moves() {
    move.event < times.size and move.time >= times[move.event]
  }
}

// Says that the windows of `events`, none of them past, are open again, and no others have changed.
spec fn Windows.have_forgotten(self, before: Windows, events: [Event]) -> Bool {
  @latest.size == before.latest.size
    and @closed_by.size == @latest.size
    and before.closed_by.size == @latest.size
    and (every event in events { event < @latest.size })
    and every event in 0..@latest.size {
      if events.has(event) {
        @latest[event] == never_closes
          and @closed_by[event] is none
          and before.past.get(event) is some(none)
      } else {
        @latest[event] == before.latest[event] and @closed_by[event] == before.closed_by[event]
      }
    }
}
