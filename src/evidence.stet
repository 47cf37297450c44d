// What's noted about each event during service, so that blame.stet can trace the delays afterward.
// No decision of the dispatcher's depends on it.
//
// Say that a steak is late. The sole that's to land with it is held, until its own longest time is
// up, and so the fish cook's wipe starts late. Then for the start of the wipe:
// - `put_back_by` is the steak.
// - `pulled` is the end of the sole, since it was a maximum that passed the delay on there.
// - The `anchor` of that end is the start of the sole, which its longest time counts from. So
//   whatever put back the start of the sole is a cause too.
// - `moved_after` tells which limits had been given up by then, and so could be made worse.
import ./network { Limit }
import ./plan { Event }

// The first three fields are of the event's last move, which hides any move before it.
pub data Trace {
  put_back_by: Size? = none,  // the late step that moved it, or none if it's still as planned
  pulled: Event? = none,  // on the way from that step, the last event that a maximum pulled
  moved_after: Size = 0,  // how many breaches there had been
  anchor: Event,  // the past event that kept it from sliding any later, or itself if it had room
}

pub type Evidence {
  pub readonly traces: List<Trace>,  // by event
  breach_count: Size = 0,
}

pub fn Evidence.new(event_count: Size) -> Evidence {
  Evidence { traces: List.filled_by(event_count, event => Trace { anchor: event }) }
}

pub fn Evidence.note_breaches(edit self, count: Size) { @breach_count = count }

// Notes that a late step itself has put an event back.
pub inline fn Evidence.note_delay(edit self, event: Event, late_step: Size) {
  @note_move(event, late_step, pulled: none)
}

// Notes that a limit's `to` has been put back to keep up with its `from`, which has just moved.
pub inline fn Evidence.note_wish(edit self, limit: Limit) {
  Trace { put_back_by, pulled, .. } = @traces[limit.from]
  @note_move(limit.to, put_back_by, pulled: if limit.is_maximum { limit.to } else { pulled })
}

inline fn Evidence.note_move(edit self, event: Event, put_back_by: Size?, pulled: Event?) {
  anchor = @traces[event].anchor
  @traces[event] = Trace { put_back_by, pulled, moved_after: @breach_count, anchor }
}

// Notes that an event has slid to the end of its window, which is counted from `origin`.
pub fn Evidence.note_anchor(edit self, event: Event, origin: Event) {
  @traces[event].anchor = @traces[origin].anchor
}
