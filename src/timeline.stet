// What happened in a rehearsal.
import ./meaning { end }
import ./network { Limit, LimitId }
import ./plan { Event, start_of }
import ./verify
import ./windows { Window }

// A step's start or end, and the window that it had at that moment.
pub data Happening { event: Event, time: Int, window: Window, tightened: List<Neighbor> }

// An event that's tied to a step's end by a limit, with its window just after that step ended.
pub data Neighbor { event: Event, window: Window }

// A maximum that was given up at `time`, because `late_step` wasn't ready as its window closed.
// `since` is the time of the past event that the window was counted from.
pub data Breach { time: Int, late_step: Size, limit: LimitId, since: Int }

pub data Timeline {
  times: List<Int>,          // by event
  ready_at: List<Int>,       // by step: when its cook was done, though it may have been held longer
  put_back_by: List<Size?>,  // by event: the late step that last moved it
  happenings: List<Happening>,
  breaches: List<Breach>,
}

// Returns the steps whose delays had already used up some of the late step's room, latest first:
// the one that put its start back, the one that put that one's back, and so on.
pub fn Timeline.earlier_delays(self, breach: Breach) -> List<Size> {
  var steps = List<Size>(), start = start_of(breach.late_step)
  while @times[start] > breach.since and @put_back_by[start] is some(step) {
    if @ready_at[step] <= breach.since { break }
    steps.push(step)
    start = start_of(step)
  }

  steps
}

// Says that no limit was given up while the plan could still be saved.
pub spec fn are_forced(breaches: [Breach], limits: [Limit], times: [Int]) -> Bool {
  every index, breach in breaches { is_forced(breach, breaches[..index], limits, times) }
}

// Says that by what had already happened, and the limits that were left, the late step had to end
// by the time of its breach.
pub spec fn is_forced(breach: Breach, earlier: [Breach], limits: [Limit], times: [Int]) -> Bool {
  opaque
  every other: List<Int> {
    if agrees_before(breach.time, other, times) and keeps_all_but(earlier, limits, other) {
      end(breach.late_step) < other.size and other[end(breach.late_step)] <= breach.time
    }
  }
}

pub spec fn agrees_before(time: Int, other: [Int], times: [Int]) -> Bool {
  other.size == times.size and every event, then in times { then >= time or other[event] == then }
}

pub spec fn keeps_all_but(breaches: [Breach], limits: [Limit], times: [Int]) -> Bool {
  every id, limit in limits { is_given_up(id, breaches) or verify.is_kept(limit, times) }
}

pub spec fn is_given_up(id: Int, breaches: [Breach]) -> Bool {
  any breach in breaches { breach.limit == id }
}
