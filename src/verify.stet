// Small, proved checks of what the solver and the dispatcher come up with.
import ./network { Limit, LimitId }

// `times` has a time for each event.
pub spec fn is_kept(limit: Limit, times: [Int]) -> Bool {
  limit.from < times.size
    and limit.to < times.size
    and times[limit.to] >= times[limit.from] + limit.offset
}

pub spec fn are_all_kept(limits: [Limit], times: [Int]) -> Bool {
  every limit in limits { is_kept(limit, times) }
}

pub spec fn is_impossible(limits: [Limit]) -> Bool {
  every times: List<Int> { not are_all_kept(limits, times) }
}

pub spec fn is_circle_kept(limits: [Limit], circle: [LimitId], times: [Int]) -> Bool {
  every id in circle { id < limits.size and is_kept(limits[id], times) }
}

// The circle's limits rule out every timing by themselves, whatever else the plan says.
pub spec fn is_impossible_alone(limits: [Limit], circle: [LimitId]) -> Bool {
  every times: List<Int> { not is_circle_kept(limits, circle, times) }
}

pub fn keeps(limit: Limit, times: [Int]) -> Bool {
  claim result == is_kept(limit, times)

  times[limit.to] >= times[limit.from] + limit.offset
}

// Returns whether each limit of the circle leads to the next, and following them all would put
// the first event after itself.
pub fn is_contradiction(limits: [Limit], circle: [LimitId]) -> Bool {
  claim if result {
    is_impossible(limits) and is_impossible_alone(limits, circle)
  }

  first = limits[circle.first() else return false].from
  var event = first, total = 0
  for id in circle {
    invariant every times: List<Int> {
      if is_circle_kept(limits, circle, times) {
        first < times.size and event < times.size and times[event] >= times[first] + total
      }
    }

    limit = limits[id]
    if limit.from != event { return false }
    event = limit.to
    total += limit.offset
  }

  event == first and total > 0
}
