// Puts timetables, contradictions and timelines into the sous chef's words.
import unicode
import ./audit
import ./blame { Delays, Finding, Outcome }
import ./meaning
import ./network { Limit, LimitId, Network }
import ./plan { Plan, end_of, is_start, start_of, step_of }
import ./seconds { as_clock, as_length }
import ./timeline { Happening, Timeline }
import ./verify
import ./windows { Window, Windows }

// Lists when each step is planned for, and when it may start and end.
pub fn timetable(plan: Plan, times: [Int], windows: Windows) -> Text {
  proved require meaning.is_timing_for(plan, times, excused: [])

  var rows: List<List<Text>> = [["cook", "step", "planned", "may start", "may end"]]
  for index, step in plan.steps {
    (start, end) = (start_of(index), end_of(index))
    rows.push([
      plan.cooks[step.cook].name,
      step.name,
      "{as_clock(times[start])} to {as_clock(times[end])}",
      window_text(windows.of(start)),
      window_text(windows.of(end)),
    ])
  }

  length = times.max() else panic("service itself has a time")
  "{unicode.format_table(rows, [])}\nThe plan is possible. Service should take {as_length(length)}.\n"
}

pub fn refusal(plan: Plan, network: Network, circle: [LimitId]) -> Text {
  proved require not meaning.is_possible(plan)
  proved require verify.is_impossible_alone(network.limits, circle)
  proved require every limit in network.limits { meaning.is_written_in(plan, limit) }

  limits = circle.map(id => network.limits[id])

  // A circle reads best from the start of a run of minimums, since those go forward in time.
  turning_point = limits.find_last_where(limit => limit.is_maximum)
  first = if turning_point is some(at) { (at + 1) % limits.size } else { 0 }

  var text = "The plan is impossible. These limits form a circle:\n"
  for limit in limits[first..] + limits[..first] { text.add("  {limit_text(plan, limit)}\n") }
  event = plan.event_name(limits[first].from)
  excess = as_length(limits.sum(limit => limit.offset))
  text + "Together they put {event} {excess} after itself.\n"
}

// Lists what happened in order, and then has a paragraph for each of the timeline's findings.
pub fn rehearsal(plan: Plan, network: Network, timeline: Timeline, findings: [Finding]) -> Text {
  proved require audit.is_honest(timeline, plan, network.limits)

  var text = unicode.format_table(rows(plan, network, timeline, findings), [:right])
  text.add("\n{summary(timeline)}\n")
  for finding in findings { text.add("\n{paragraph(plan, network, timeline, finding)}") }
  text
}

fn rows(plan: Plan, network: Network, timeline: Timeline, findings: [Finding]) -> List<List<Text>> {
  var timed = findings.map(finding => (finding.overrun.time, overrun_row(plan, network, finding)))
  for happening in timeline.happenings {
    timed.push((happening.time, happening_row(plan, timeline, happening)))
  }

  // The sort is stable, so in any one second a breach comes before what it allowed.
  timed.sort_by_int(((time, _)) => time)
  var in_order: List<List<Text>> = [["time", "cook", "what", "window", "notes"]]
  for (_, row) in take timed { in_order.push(row) }
  in_order
}

fn happening_row(plan: Plan, timeline: Timeline, happening: Happening) -> List<Text> {
  index = step_of(happening.event)
  step = plan.steps[index]
  var notes = List<Text>()
  if not is_start(happening.event) {
    (delay, held) = (timeline.delay_of(plan, index), happening.time - timeline.ready_at[index])
    if delay > 0 { notes.push("delayed {as_length(delay)}") }
    if held > 0 { notes.push("held {as_length(held)}") }
  }

  for neighbor in happening.tightened {
    notes.push("{plan.event_name(neighbor.event)} now {window_text(neighbor.window)}")
  }

  [
    as_clock(happening.time),
    plan.cooks[step.cook].name,
    "{if is_start(happening.event) { "starts" } else { "ends" }} {step.name}",
    window_text(happening.window),
    notes.join("; "),
  ]
}

fn overrun_row(plan: Plan, network: Network, finding: Finding) -> List<Text> {
  step = plan.steps[finding.overrun.late_step]
  note = match finding.outcome {
    :broke(id) | :held(id, _) => "BREAKS {limit_text(plan, network.limits[id])}"
    :no_further_limit => ""
  }

  [as_clock(finding.overrun.time), plan.cooks[step.cook].name, "overruns {step.name}", "", note]
}

fn summary(timeline: Timeline) -> Text {
  length = as_length(timeline.times.max() else panic("service itself has a time"))
  if timeline.breaches.is_empty() { return "Service took {length}, and kept every limit." }
  "Service took {length}, and gave up {timeline.breaches.size.with_noun("limit", "limits")}."
}

fn paragraph(plan: Plan, network: Network, timeline: Timeline, finding: Finding) -> Text {
  delay = delay_text(plan, timeline, finding.overrun.late_step)
  "At {as_clock(finding.overrun.time)}, a delay of {delay} made the plan impossible.\n"
    + "  {outcome_text(plan, network, timeline, finding.outcome)}\n"
    + delays_line(plan, timeline, "Earlier delays had put it back", finding.earlier)
    + delays_line(plan, timeline, "Later delays made it worse", finding.later)
}

fn outcome_text(plan: Plan, network: Network, timeline: Timeline, outcome: Outcome) -> Text {
  (id, ending) = match outcome {
    :broke(id) => {
      limit = network.limits[id]
      (id, "It came to {as_length(timeline.times[limit.from] - timeline.times[limit.to])}.")
    }
    :held(id, :another_delay) => (id, "Another delay made it hold after all.")
    :held(id, :another_limit) => (id, "Giving up another limit made it hold after all.")
    :no_further_limit => return "No further limit had to be given up."
  }

  "Gave up {limit_text(plan, network.limits[id])}. {ending}"
}

fn delays_line(plan: Plan, timeline: Timeline, heading: Str, delays: Delays) -> Text {
  if delays.named.is_empty() { return "" }
  var names = delays.named.map(step => delay_text(plan, timeline, step))
  if delays.more > 0 { names.push("and {delays.more} more") }
  "  {heading}: {names.join(", ")}.\n"
}

fn delay_text(plan: Plan, timeline: Timeline, step: Size) -> Text {
  "{as_length(timeline.delay_of(plan, step))} in {plan.steps[step].name}"
}

fn limit_text(plan: Plan, limit: Limit) -> Text {
  (from, to) = (plan.event_name(limit.from), plan.event_name(limit.to))
  rule = if limit.is_maximum {
    "{from} is at most {as_length(-limit.offset)} after {to}"
  } else if limit.source is :turn {
    "{to} waits for {from}"
  } else {
    "{to} is at least {as_length(limit.offset)} after {from}"
  }

  "line {limit.line}: {rule}"
}

fn window_text(window: Window) -> Text {
  closes = if window.latest is some(latest) { as_clock(latest) } else { "" }
  "{as_clock(window.earliest)}..{closes}"
}
