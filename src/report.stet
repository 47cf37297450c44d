// Puts timetables and contradictions into the sous chef's words.
import unicode
import ./network { Limit, LimitId, Network }
import ./plan { Plan, end_of, start_of }
import ./seconds { as_clock, as_length }
import ./windows { Window, Windows }

// Lists when each step is planned for, and when it may start and end.
pub fn timetable(plan: Plan, times: [Int], windows: Windows) -> Text {
  var rows: List<List<Text>> = [["cook", "step", "planned", "may start", "may end"]]
  for index, step in plan.steps {
    (start, end) = (start_of(index), end_of(index))
    rows.push([
      plan.cooks[step.cook].name,
      step.name,
      "{as_clock(times[start])} to {as_clock(times[end])}",
      window_text(windows.of(start)),
      window_text(windows.of(end)),
    ])
  }

  length = times.max() else panic("service itself has a time")
  "{unicode.format_table(rows, [])}\nThe plan is possible. Service should take {as_length(length)}.\n"
}

pub fn refusal(plan: Plan, network: Network, circle: [LimitId]) -> Text {
  limits = circle.map(id => network.limits[id])

  // A circle reads best from the start of a run of minimums, since those go forward in time.
  turning_point = limits.find_last_where(limit => limit.is_maximum)
  first = if turning_point is some(at) { (at + 1) % limits.size } else { 0 }

  var text = "The plan is impossible. These limits form a circle:\n"
  for limit in limits[first..] + limits[..first] { text.add("  {limit_text(plan, limit)}\n") }
  event = plan.event_name(limits[first].from)
  excess = as_length(limits.sum(limit => limit.offset))
  text + "Together they put {event} {excess} after itself.\n"
}

fn limit_text(plan: Plan, limit: Limit) -> Text {
  (from, to) = (plan.event_name(limit.from), plan.event_name(limit.to))
  rule = if limit.is_maximum {
    "{from} is at most {as_length(-limit.offset)} after {to}"
  } else if limit.source is :turn {
    "{to} waits for {from}"
  } else {
    "{to} is at least {as_length(limit.offset)} after {from}"
  }

  "line {limit.line}: {rule}"
}

fn window_text(window: Window) -> Text {
  closes = if window.latest is some(latest) { as_clock(latest) } else { "" }
  "{as_clock(window.earliest)}..{closes}"
}
