// Puts timetables, contradictions and timelines into the sous chef's words.
import unicode
import ./audit
import ./meaning
import ./network { Limit, LimitId, Network }
import ./plan { Plan, end_of, is_start, start_of, step_of }
import ./seconds { as_clock, as_length }
import ./timeline { Breach, Happening, Overrun, Timeline }
import ./verify
import ./windows { Window, Windows }

const most_delays_named = 5

// Lists when each step is planned for, and when it may start and end.
pub fn timetable(plan: Plan, times: [Int], windows: Windows) -> Text {
  proved require meaning.is_timing_for(plan, times, excused: [])

  var rows: List<List<Text>> = [["cook", "step", "planned", "may start", "may end"]]
  for index, step in plan.steps {
    (start, end) = (start_of(index), end_of(index))
    rows.push([
      plan.cooks[step.cook].name,
      step.name,
      "{as_clock(times[start])} to {as_clock(times[end])}",
      window_text(windows.of(start)),
      window_text(windows.of(end)),
    ])
  }

  length = times.max() else panic("service itself has a time")
  "{unicode.format_table(rows, [])}\nThe plan is possible. Service should take {as_length(length)}.\n"
}

pub fn refusal(plan: Plan, network: Network, circle: [LimitId]) -> Text {
  proved require not meaning.is_possible(plan)
  proved require verify.is_impossible_alone(network.limits, circle)
  proved require every limit in network.limits { meaning.is_written_in(plan, limit) }

  limits = circle.map(id => network.limits[id])

  // A circle reads best from the start of a run of minimums, since those go forward in time.
  turning_point = limits.find_last_where(limit => limit.is_maximum)
  first = if turning_point is some(at) { (at + 1) % limits.size } else { 0 }

  var text = "The plan is impossible. These limits form a circle:\n"
  for limit in limits[first..] + limits[..first] { text.add("  {limit_text(plan, limit)}\n") }
  event = plan.event_name(limits[first].from)
  excess = as_length(limits.sum(limit => limit.offset))
  text + "Together they put {event} {excess} after itself.\n"
}

// Lists what happened in order, and then the limits that broke. `missed` has the delays behind the
// first breach that aren't among its `earlier_delays`.
pub fn rehearsal(plan: Plan, network: Network, timeline: Timeline, missed: [Size]) -> Text {
  proved require audit.is_honest(timeline, plan, network.limits)

  spared = timeline.spared_overruns()

  // The sort is stable, so in any one second a breach comes before what it allowed.
  var timed = timeline.breaches.map(breach => {
    note = "BREAKS {limit_text(plan, network.limits[breach.limit])}"
    (breach.overrun.time, overrun_row(plan, breach.overrun, note))
  })

  for overrun in spared { timed.push((overrun.time, overrun_row(plan, overrun, ""))) }
  for happening in timeline.happenings {
    timed.push((happening.time, happening_row(plan, timeline, happening)))
  }

  timed.sort_by_int(((time, _)) => time)
  var rows: List<List<Text>> = [["time", "cook", "what", "window", "notes"]]
  for (_, row) in take timed { rows.push(row) }

  var text = unicode.format_table(rows, [:right])
  length = as_length(timeline.times.max() else panic("service itself has a time"))
  if timeline.breaches.is_empty() {
    return text + "\nService took {length}, and kept every limit.\n"
  }

  text.add(
    "\nService took {length}, and gave up {timeline.breaches.size.with_noun("limit", "limits")}.\n"
  )
  var paragraphs = List<(Int, Text)>()
  for index, breach in timeline.breaches {
    var earlier = timeline.earlier_delays(breach.overrun)
    if index == 0 { earlier.extend(missed) }
    if breach.is_of_own_duration(network.limits) { earlier.clear() }
    outcome = breach_text(plan, network, timeline, breach)
    paragraph = overrun_text(plan, timeline, breach.overrun, outcome, earlier)
      + later_delays_text(plan, network, timeline, index, earlier)
    paragraphs.push((breach.overrun.time, paragraph))
  }

  for overrun in spared {
    (outcome, earlier) = ("No further limit had to be given up", timeline.earlier_delays(overrun))
    paragraphs.push((overrun.time, overrun_text(plan, timeline, overrun, outcome, earlier)))
  }

  paragraphs.sort_by_int(((time, _)) => time)
  for (_, paragraph) in paragraphs { text.add(paragraph) }
  text
}

fn happening_row(plan: Plan, timeline: Timeline, happening: Happening) -> List<Text> {
  index = step_of(happening.event)
  step = plan.steps[index]
  var notes = List<Text>()
  if not is_start(happening.event) {
    (delay, held) = (delay_of(plan, timeline, index), happening.time - timeline.ready_at[index])
    if delay > 0 { notes.push("delayed {as_length(delay)}") }
    if held > 0 { notes.push("held {as_length(held)}") }
  }

  for neighbor in happening.tightened {
    notes.push("{plan.event_name(neighbor.event)} now {window_text(neighbor.window)}")
  }

  [
    as_clock(happening.time),
    plan.cooks[step.cook].name,
    "{if is_start(happening.event) { "starts" } else { "ends" }} {step.name}",
    window_text(happening.window),
    notes.join("; "),
  ]
}

fn overrun_row(plan: Plan, overrun: Overrun, note: Str) -> List<Text> {
  step = plan.steps[overrun.late_step]
  [as_clock(overrun.time), plan.cooks[step.cook].name, "overruns {step.name}", "", note]
}

fn overrun_text(
  plan: Plan,
  timeline: Timeline,
  overrun: Overrun,
  outcome: Str,
  earlier: [Size],
) -> Text {
  name = plan.steps[overrun.late_step].name
  delay = as_length(delay_of(plan, timeline, overrun.late_step))
  "\nAt {as_clock(overrun.time)}, a delay of {delay} in {name} made the plan impossible.\n"
    + "  {outcome}.\n"
    + delays_text(plan, timeline, "Earlier delays had put it back", earlier)
}

fn breach_text(plan: Plan, network: Network, timeline: Timeline, breach: Breach) -> Text {
  limit = network.limits[breach.limit]
  ending = if verify.keeps(limit, timeline.times) {
    "{why_it_held(timeline, breach, limit)} made it hold after all"
  } else {
    "It came to {as_length(timeline.times[limit.from] - timeline.times[limit.to])}"
  }

  "Gave up {limit_text(plan, limit)}. {ending}"
}

// A limit that was given up can only hold if a later one breaks. That needn't take a second delay:
// the same one may go on to put back the event that the limit counts from.
fn why_it_held(timeline: Timeline, breach: Breach, limit: Limit) -> Str {
  is_another_delay = timeline.evidence.traces[limit.to].put_back_by is some(step)
    and step != breach.overrun.late_step
    and timeline.ready_at[step] > breach.overrun.time
  if is_another_delay { "Another delay" } else { "Giving up another limit" }
}

// Returns the last line for the breach at `index`, whose paragraph lists these `earlier` delays.
fn later_delays_text(
  plan: Plan,
  network: Network,
  timeline: Timeline,
  index: Size,
  earlier: [Size],
) -> Text {
  breach = timeline.breaches[index]
  limit = network.limits[breach.limit]
  if verify.keeps(limit, timeline.times) { return "" }
  var later = timeline.later_delays(index, late_end: limit.from)
  named = longest_delays(plan, timeline, earlier) + [breach.overrun.late_step]
  later.retain(step => not named.has(step))
  delays_text(plan, timeline, "Later delays made it worse", later)
}

fn delays_text(plan: Plan, timeline: Timeline, heading: Str, steps: [Size]) -> Text {
  if steps.is_empty() { return "" }
  var names = longest_delays(plan, timeline, steps).map(step => {
    "{as_length(delay_of(plan, timeline, step))} in {plan.steps[step].name}"
  })

  if steps.size > names.size { names.push("and {steps.size - names.size} more") }
  "  {heading}: {names.join(", ")}.\n"
}

// Late in a long service there can be hundreds, so a line names the longest. The timeline has all.
fn longest_delays(plan: Plan, timeline: Timeline, steps: [Size]) -> List<Size> {
  copy steps.sorted_by(step => -delay_of(plan, timeline, step)).first_items(most_delays_named)
}

// Returns how much longer than its shortest time a step's cook needed.
fn delay_of(plan: Plan, timeline: Timeline, step: Size) -> Int {
  timeline.ready_at[step] - timeline.times[start_of(step)] - plan.steps[step].duration.least
}

fn limit_text(plan: Plan, limit: Limit) -> Text {
  (from, to) = (plan.event_name(limit.from), plan.event_name(limit.to))
  rule = if limit.is_maximum {
    "{from} is at most {as_length(-limit.offset)} after {to}"
  } else if limit.source is :turn {
    "{to} waits for {from}"
  } else {
    "{to} is at least {as_length(limit.offset)} after {from}"
  }

  "line {limit.line}: {rule}"
}

fn window_text(window: Window) -> Text {
  closes = if window.latest is some(latest) { as_clock(latest) } else { "" }
  "{as_clock(window.earliest)}..{closes}"
}
