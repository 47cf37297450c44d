// What happened in a rehearsal.
import ./network { LimitId }
import ./plan { Event, start_of }
import ./windows { Window }

// A step's start or end, and the window that it had at that moment.
pub data Happening { event: Event, time: Int, window: Window, tightened: List<Neighbor> }

// An event that's tied to a step's end by a limit, with its window just after that step ended.
pub data Neighbor { event: Event, window: Window }

// A maximum that was given up at `time`, because `late_step` wasn't ready as its window closed.
// `since` is the time of the past event that the window was counted from.
pub data Breach { time: Int, late_step: Size, limit: LimitId, since: Int }

pub data Timeline {
  times: List<Int>,          // by event
  ready_at: List<Int>,       // by step: when its cook was done, though it may have been held longer
  put_back_by: List<Size?>,  // by event: the late step that last moved it
  happenings: List<Happening>,
  breaches: List<Breach>,
}

// Returns the steps whose delays had already used up some of the late step's room, latest first:
// the one that put its start back, the one that put that one's back, and so on.
pub fn Timeline.earlier_delays(self, breach: Breach) -> List<Size> {
  var steps = List<Size>(), start = start_of(breach.late_step)
  while @times[start] > breach.since and @put_back_by[start] is some(step) {
    if @ready_at[step] <= breach.since { break }
    steps.push(step)
    start = start_of(step)
  }

  steps
}
