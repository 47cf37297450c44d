// Decides which delays a rehearsal's report names, and for what. report.stet only words that.
//
// Most of them are traced back through the evidence that the dispatcher noted (evidence.stet).
import ./network { Limit, LimitId, Network }
import ./plan { Event, Plan, end_of, start_of }
import ./service
import ./solver { Timetable }
import ./timeline { Breach, Overrun, Timeline }
import ./verify

// One paragraph of the report: a step that ran out of time, and what came of that.
pub data Finding {
  overrun: Overrun,
  outcome: Outcome,
  earlier: Delays,            // those that had used up the step's room
  later: Delays = Delays {},  // those that made a broken limit worse
}

pub type Outcome =
  | broke(LimitId)
  | held(LimitId, Rescue)  // The limit was given up, but held after all.
  | no_further_limit       // A limit that was given up for another step made room for this one.

pub type Rescue = another_delay | another_limit

// The steps that a line names, longest delay first, and how many more it only counts.
pub data Delays { named: List<Size> = [], more: Size = 0 }

// Late in a long service there can be hundreds, and the timeline's rows have them all.
const most_delays_named = 5

// Returns the findings in order of time. In any one second, those that gave up a limit come first.
pub fn findings(
  plan: Plan,
  network: Network,
  timetable: Timetable,
  work: [Int],
  timeline: Timeline,
) -> List<Finding> {
  proved require plan.is_well_formed() and network.is_compiled_from(plan)
  proved require timetable.fits(network)
  proved require work.size == plan.steps.size and every needed in work { needed > 0 }

  var found = List<Finding>()
  for index, breach in timeline.breaches {
    earlier: List<Size> = if is_of_own_duration(breach, network.limits) {
      []
    } else if index == 0 {
      earlier_delays(timeline, breach.overrun)
        + missed_delays(plan, network, timetable, work, timeline)
    } else {
      earlier_delays(timeline, breach.overrun)
    }

    found.push(finding_for(plan, network, timeline, index, longest_of(plan, timeline, earlier)))
  }

  for overrun in overruns_without_breach(timeline) {
    earlier = longest_of(plan, timeline, earlier_delays(timeline, overrun))
    found.push(Finding { overrun, outcome: :no_further_limit, earlier })
  }

  found.sort_by_int(finding => finding.overrun.time)
  found
}

// Returns whether the late step overran its own longest time. It would have done that whenever it
// started, so no earlier delay shares the blame.
fn is_of_own_duration(breach: Breach, limits: [Limit]) -> Bool {
  limit = limits[breach.limit]
  limit.source is :duration and limit.from == end_of(breach.overrun.late_step)
}

// Returns the finding for the breach at `index`. No delay is named twice in it.
fn finding_for(
  plan: Plan,
  network: Network,
  timeline: Timeline,
  index: Size,
  take earlier: Delays,
) -> Finding {
  Breach { overrun, limit: id, .. } = timeline.breaches[index]
  limit = network.limits[id]
  if verify.keeps(limit, timeline.times) {
    return Finding { overrun, outcome: :held(id, rescue_of(timeline, overrun, limit)), earlier }
  }

  var steps = later_delays(timeline, index, late_end: limit.from)
  steps.retain(step => step != overrun.late_step and not earlier.named.has(step))
  Finding { overrun, outcome: :broke(id), earlier, later: longest_of(plan, timeline, steps) }
}

// A limit that was given up can only hold if a later one breaks. That needn't take a second delay:
// the same one may go on to put back the event that the limit counts from.
fn rescue_of(timeline: Timeline, overrun: Overrun, limit: Limit) -> Rescue {
  is_another_delay = timeline.evidence.traces[limit.to].put_back_by is some(step)
    and step != overrun.late_step
    and timeline.ready_at[step] > overrun.time
  if is_another_delay { :another_delay } else { :another_limit }
}

fn overruns_without_breach(timeline: Timeline) -> List<Overrun> {
  blamed = Set.of(timeline.breaches.map(breach => (breach.overrun.time, breach.overrun.late_step)))
  timeline.overruns.filter(overrun => not blamed.has((overrun.time, overrun.late_step)))
}

fn longest_of(plan: Plan, timeline: Timeline, steps: [Size]) -> Delays {
  by_length = steps.sorted_by(step => -timeline.delay_of(plan, step))
  named = by_length.first_items(most_delays_named)
  Delays { named, more: steps.size - named.size }
}

// Returns the steps whose delays had already used up some of the late step's room, latest first.
// A delay used none if it put back the other end of the window just as far.
fn earlier_delays(timeline: Timeline, overrun: Overrun) -> List<Size> {
  anchor = timeline.evidence.traces[overrun.origin].anchor
  other_end = Map.of_pairs(delays_behind(timeline, anchor))
  var steps = List<Size>()
  for (step, seconds) in delays_behind(timeline, start_of(overrun.late_step)) {
    if other_end.get(step) is some(as_far) and as_far >= seconds { break }
    steps.push(step)
  }

  steps
}

// Returns the step that put an event back, the one that put that one's start back, and so on. With
// each is how far it and those before it moved the event.
fn delays_behind(timeline: Timeline, event: Event) -> List<(Size, Int)> {
  var delays = List<(Size, Int)>(), at = event, seconds = Int.max_value()
  while timeline.evidence.traces[at].put_back_by is some(step) {
    seconds = min(seconds, timeline.times[at] - timeline.planned[at])
    delays.push((step, seconds))
    at = start_of(step)
  }

  delays
}

// Returns the steps whose delays put an event further back after the breach at `index`, latest
// first. Only the last step to move an event counts, since it hid the others.
fn later_delays(timeline: Timeline, index: Size, late_end: Event) -> List<Size> {
  traces = timeline.evidence.traces
  var steps = Set<Size>(), visited = Set<Event>(), to_visit: List<Event> = [late_end]
  while to_visit.pop() is some(event) {
    trace = traces[event]
    if trace.moved_after <= index or visited.has(event) { continue }
    visited.add(event)
    step = trace.put_back_by else panic("the event has moved")
    steps.add(step)

    // What was held to the end of its window is also as late as that window's anchor made it.
    if trace.pulled is some(held) and traces[held].anchor != held {
      to_visit.push(traces[held].anchor)
    }

    to_visit.push(start_of(step))
  }

  steps.keys()
}

// Returns the steps that have to be named as well as the first breach's `earlier_delays`, for the
// delays that are named to be enough to cause a breach.
//
// Tracing back from the late step now and then misses a delay, such as one that widened a window
// and so let another delay through. Rehearsing again with only some of the delays finds it.
fn missed_delays(
  plan: Plan,
  network: Network,
  timetable: Timetable,
  work: [Int],
  timeline: Timeline,
) -> List<Size> {
  proved require plan.is_well_formed() and network.is_compiled_from(plan)
  proved require timetable.fits(network)
  proved require work.size == plan.steps.size and every needed in work { needed > 0 }

  first = timeline.breaches.first()?.overrun else return []
  traced = Set.of(earlier_delays(timeline, first) + [first.late_step])
  others = List<Size>.filled_by(work.size, step => step).filter(step => {
    work[step] > plan.steps[step].duration.least
      and timeline.times[start_of(step)] < first.time
      and not traced.has(step)
  })

  needed_among(others, chosen => {
    var trial = plan.steps.map(step => Int(step.duration.least))
    for step in traced.keys() + chosen { trial[step] = work[step] }
    again = service.serve(plan, network, timetable, trial)
    again.overruns.any(overrun => traced.has(overrun.late_step))
  })
}

// All of the steps together have to be enough. This returns a few that are, found by bisection.
fn needed_among(steps: [Size], is_enough: fn([Size]) -> Bool) -> List<Size> {
  var needed = List<Size>(), enough = steps.size
  while enough > 0 and not is_enough(needed) {
    var too_few = 0
    while enough - too_few > 1 {
      middle = (too_few + enough) / 2
      if is_enough(copy needed + steps[..middle]) { enough = middle } else { too_few = middle }
    }

    enough -= 1
    needed.push(steps[enough])
  }

  needed
}
