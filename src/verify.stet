// Small, proved checks of what the solver and the dispatcher come up with.
import ./network { Limit, LimitId }

// `times` has a time for each event.
pub spec fn is_kept(limit: Limit, times: [Int]) -> Bool {
  limit.from < times.size
    and limit.to < times.size
    and times[limit.to] >= times[limit.from] + limit.offset
}

pub spec fn are_all_kept(limits: [Limit], times: [Int]) -> Bool {
  every limit in limits { is_kept(limit, times) }
}

pub spec fn is_impossible(limits: [Limit]) -> Bool {
  every times: List<Int> { not are_all_kept(limits, times) }
}

pub fn keeps(limit: Limit, times: [Int]) -> Bool {
  claim result == is_kept(limit, times)

  times[limit.to] >= times[limit.from] + limit.offset
}

// Returns whether each limit of the circle leads to the next, and following them all would put
// the first event after itself.
pub fn is_contradiction(limits: [Limit], circle: [LimitId]) -> Bool {
  claim if result { is_impossible(limits) }

  first = limits[circle.first() else return false].from
  var event = first, total = 0
  for id in circle {
    invariant every times: List<Int> {
      if are_all_kept(limits, times) {
        first < times.size and event < times.size and times[event] >= times[first] + total
      }
    }

    limit = limits[id]
    if limit.from != event { return false }
    event = limit.to
    total += limit.offset
  }

  event == first and total > 0
}
