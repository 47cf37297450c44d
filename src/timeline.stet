// What happened in a rehearsal.
import ./evidence { Evidence }
import ./meaning { end }
import ./network { Limit, LimitId }
import ./plan { Event, Plan, start_of }
import ./verify
import ./windows { Window }

// A step's start or end, and the window that it had at that moment.
pub data Happening { event: Event, time: Int, window: Window, tightened: List<Neighbor> }

// An event that's tied to a step's end by a limit, with its window just after that step ended.
pub data Neighbor { event: Event, window: Window }

// A step that wasn't ready as its window closed, at `time`. `origin` is the event that the window
// was counted from, which is a past one or the end of an overcooked step.
pub data Overrun { time: Int, late_step: Size, origin: Event }

// A maximum that was given up for an overrun. That can take several, or one can do for several.
pub data Breach {
  overrun: Overrun,
  limit: LimitId,
  pinned_at: Int? = none,  // when its origin had to come, if that's an overcooked step's end
}

pub data Timeline {
  planned: List<Int>,   // by event
  times: List<Int>,     // by event
  ready_at: List<Int>,  // by step: when its cook was done, though it may have been held longer
  evidence: Evidence,
  happenings: List<Happening>,
  overruns: List<Overrun>,
  breaches: List<Breach>,
}

// Returns how much longer than its shortest time a step's cook needed.
pub fn Timeline.delay_of(self, plan: Plan, step: Size) -> Int {
  @ready_at[step] - @times[start_of(step)] - plan.steps[step].duration.least
}

// Says that no limit was given up while the plan could still be saved.
pub spec fn are_forced(breaches: [Breach], limits: [Limit], times: [Int]) -> Bool {
  every index, breach in breaches { is_forced(breach, breaches[..index], limits, times) }
}

// Says that by what had already happened, and the limits that were left, the late step had to end
// by the time of its breach. That may count on an overcooked step to end when it was due, though
// never on the late step itself.
pub spec fn is_forced(breach: Breach, earlier: [Breach], limits: [Limit], times: [Int]) -> Bool {
  opaque
  Overrun { time, late_step, origin } = breach.overrun
  (breach.pinned_at is none
      or (is_overcooked(origin, earlier, limits) and origin != end(late_step)))
    and every other: List<Int> {
      if agrees_before(time, other, times)
          and keeps_all_but(earlier, limits, other)
          and keeps_pin(breach, other) {
        end(late_step) < other.size and other[end(late_step)] <= time
      }
    }
}

// Says that this is the end of a step whose duration has been given up.
pub spec fn is_overcooked(event: Int, breaches: [Breach], limits: [Limit]) -> Bool {
  any breach in breaches {
    limits.get(breach.limit) is some(limit) and limit.source is :duration and limit.from == event
  }
}

pub spec fn keeps_pin(breach: Breach, times: [Int]) -> Bool {
  if breach.pinned_at is some(due) {
    breach.overrun.origin < times.size and times[breach.overrun.origin] <= due
  }
}

pub spec fn agrees_before(time: Int, other: [Int], times: [Int]) -> Bool {
  other.size == times.size and every event, then in times { then >= time or other[event] == then }
}

pub spec fn keeps_all_but(breaches: [Breach], limits: [Limit], times: [Int]) -> Bool {
  every id, limit in limits { is_given_up(id, breaches) or verify.is_kept(limit, times) }
}

pub spec fn is_given_up(id: Int, breaches: [Breach]) -> Bool {
  any breach in breaches { breach.limit == id }
}
