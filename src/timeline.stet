// What happened in a rehearsal.
import ./evidence { Evidence }
import ./meaning { end }
import ./network { Limit, LimitId }
import ./plan { Event, end_of, start_of }
import ./verify
import ./windows { Window }

// A step's start or end, and the window that it had at that moment.
pub data Happening { event: Event, time: Int, window: Window, tightened: List<Neighbor> }

// An event that's tied to a step's end by a limit, with its window just after that step ended.
pub data Neighbor { event: Event, window: Window }

// A step that wasn't ready as its window closed, at `time`. `origin` is the event that the window
// was counted from, which is a past one or the end of an overcooked step.
pub data Overrun { time: Int, late_step: Size, origin: Event }

// A maximum that was given up for an overrun. That can take several, or one can do for several.
pub data Breach {
  overrun: Overrun,
  limit: LimitId,
  pinned_at: Int? = none,  // when its origin had to come, if that's an overcooked step's end
}

// Returns whether the late step overran its own longest time. It would have done that whenever it
// started, so no earlier delay shares the blame.
pub fn Breach.is_of_own_duration(self, limits: [Limit]) -> Bool {
  limits[@limit].source is :duration and limits[@limit].from == end_of(@overrun.late_step)
}

pub data Timeline {
  planned: List<Int>,   // by event
  times: List<Int>,     // by event
  ready_at: List<Int>,  // by step: when its cook was done, though it may have been held longer
  evidence: Evidence,
  happenings: List<Happening>,
  overruns: List<Overrun>,
  breaches: List<Breach>,
}

// Returns the overruns that have no breach of their own, since another step's made room for them.
pub fn Timeline.spared_overruns(self) -> List<Overrun> {
  blamed = Set.of(@breaches.map(breach => (breach.overrun.time, breach.overrun.late_step)))
  @overruns.filter(overrun => not blamed.has((overrun.time, overrun.late_step)))
}

// Returns the steps whose delays had already used up some of the late step's room, latest first.
// A delay used none if it put back the other end of the window just as far.
pub fn Timeline.earlier_delays(self, overrun: Overrun) -> List<Size> {
  other_end = Map.of_pairs(@delays_behind(@evidence.traces[overrun.origin].anchor))
  var steps = List<Size>()
  for (step, seconds) in @delays_behind(start_of(overrun.late_step)) {
    if other_end.get(step) is some(as_far) and as_far >= seconds { break }
    steps.push(step)
  }

  steps
}

// Returns the step that put an event back, the one that put that one's start back, and so on. With
// each is how far it and those before it moved the event.
fn Timeline.delays_behind(self, event: Event) -> List<(Size, Int)> {
  var delays = List<(Size, Int)>(), at = event, seconds = Int.max_value()
  while @evidence.traces[at].put_back_by is some(step) {
    seconds = min(seconds, @times[at] - @planned[at])
    delays.push((step, seconds))
    at = start_of(step)
  }

  delays
}

// Returns the steps whose delays put an event further back after the breach at `index`, latest
// first. Only the last step to move an event counts, since it hid the others.
pub fn Timeline.later_delays(self, index: Size, late_end: Event) -> List<Size> {
  var steps = Set<Size>(), visited = Set<Event>(), to_visit: List<Event> = [late_end]
  while to_visit.pop() is some(event) {
    if @evidence.traces[event].moved_after <= index or visited.has(event) { continue }
    visited.add(event)
    step = @evidence.traces[event].put_back_by else panic("the event has moved")
    steps.add(step)

    // What was held to the end of its window is also as late as that window's anchor made it.
    if @evidence.traces[event].pulled is some(held) and @evidence.traces[held].anchor != held {
      to_visit.push(@evidence.traces[held].anchor)
    }

    to_visit.push(start_of(step))
  }

  steps.keys()
}

// Says that no limit was given up while the plan could still be saved.
pub spec fn are_forced(breaches: [Breach], limits: [Limit], times: [Int]) -> Bool {
  every index, breach in breaches { is_forced(breach, breaches[..index], limits, times) }
}

// Says that by what had already happened, and the limits that were left, the late step had to end
// by the time of its breach. That may count on an overcooked step to end when it was due, though
// never on the late step itself.
pub spec fn is_forced(breach: Breach, earlier: [Breach], limits: [Limit], times: [Int]) -> Bool {
  opaque
  Overrun { time, late_step, origin } = breach.overrun
  (breach.pinned_at is none
      or (is_overcooked(origin, earlier, limits) and origin != end(late_step)))
    and every other: List<Int> {
      if agrees_before(time, other, times)
          and keeps_all_but(earlier, limits, other)
          and keeps_pin(breach, other) {
        end(late_step) < other.size and other[end(late_step)] <= time
      }
    }
}

// Says that this is the end of a step whose duration has been given up.
pub spec fn is_overcooked(event: Int, breaches: [Breach], limits: [Limit]) -> Bool {
  any breach in breaches {
    limits.get(breach.limit) is some(limit) and limit.source is :duration and limit.from == event
  }
}

pub spec fn keeps_pin(breach: Breach, times: [Int]) -> Bool {
  if breach.pinned_at is some(due) {
    breach.overrun.origin < times.size and times[breach.overrun.origin] <= due
  }
}

pub spec fn agrees_before(time: Int, other: [Int], times: [Int]) -> Bool {
  other.size == times.size and every event, then in times { then >= time or other[event] == then }
}

pub spec fn keeps_all_but(breaches: [Breach], limits: [Limit], times: [Int]) -> Bool {
  every id, limit in limits { is_given_up(id, breaches) or verify.is_kept(limit, times) }
}

pub spec fn is_given_up(id: Int, breaches: [Breach]) -> Bool {
  any breach in breaches { breach.limit == id }
}
