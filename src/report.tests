import random
import ./blame
import ./model { Bound }
import ./network { compile }
import ./parser
import ./plan { Step }
import ./solver
import ./trials { Trial, random_trials, trial_of }

pub fn report_on(trial: Trial) -> Text {
  Trial { written, timetable, work, outcome, .. } = trial
  compiled = compile(written)
  rehearsal(written, compiled, outcome, blame.findings(written, compiled, timetable, work, outcome))
}

pub fn report_of(text: Str, work: [Int]) -> Text {
  report_on(trial_of(parser.parse(text), work) else panic("the plan is possible"))
}

test "a report names the late step and the line of every breach" (seed: u32) {
  var rng = random.new(seed)
  for _ in 0..20 {
    written = model.random_plan(edit rng)
    work = written.steps.map(step => step.duration.least + [0, 0, 3, 20][rng.below(4)])
    trial = trial_of(written, work) else continue
    (outcome, compiled, text) = (trial.outcome, compile(written), report_on(trial))
    expect text.contains("kept every limit") == outcome.breaches.is_empty()
    for breach in outcome.breaches {
      step = written.steps[breach.overrun.late_step]
      delay = work[breach.overrun.late_step] - step.duration.least
      expect text.contains("a delay of {delay}s in {step.name} made the plan impossible")
      expect text.contains("Gave up line {compiled.limits[breach.limit].line}:")
    }
  }
}

// A paragraph of a report, as it's read back from the text. The lists have the steps whose delays
// it names, in its order.
pub data Paragraph {
  late_step: Size,
  outcome_line: Text,
  earlier_line: Text?,
  earlier: List<Size>,
  later: List<Size>,
}

pub fn Paragraph.all_named(self) -> List<Size> { [@late_step] + @earlier + @later }

// Expects each line to be one that a paragraph may have, in its right place.
fn read_paragraph(trial: Trial, text: Str) -> Paragraph {
  lines = text.lines().map(line => "{line.trim()}")
  earlier_line = lines.first_where(line => line.starts_with("Earlier delays had put it back: "))
  later_line = lines.first_where(line => line.starts_with("Later delays made it worse: "))
  expect lines[2..] == [earlier_line, later_line].filter_map(line => line)
  [late_step] = delays_named(trial, lines[0]) else panic("the first line names one delay")
  Paragraph {
    late_step,
    outcome_line: lines[1],
    earlier_line,
    earlier: delays_named(trial, earlier_line else ""),
    later: delays_named(trial, later_line else ""),
  }
}

// Returns the step of each "TIME in STEP" on a line, and expects the time to be its true delay.
fn delays_named(trial: Trial, line: Str) -> List<Size> {
  words = line.replace(",", " ").replace(".", " ").words().list()
  var steps = List<Size>()
  for at in 2..words.size {
    if words[at - 1] != "in" { continue }
    step = trial.written.steps.find_where(step => step.name == words[at]) else panic("no such step")
    expect words[at - 2] == as_length(trial.delay_of(step))
    steps.push(step)
  }

  steps
}

// Returns the paragraph of each breach, by its index. A step that cost no further limit has a
// paragraph too, but no breach.
pub fn breach_paragraphs(trial: Trial) -> List<Paragraph> {
  text = report_on(trial)
  after_summary = text.split_text("\n\n")[2..].map(part => read_paragraph(trial, part))
  of_breaches = after_summary.filter(paragraph => paragraph.outcome_line.starts_with("Gave up"))
  expect of_breaches.size == trial.outcome.breaches.size
  of_breaches
}

test "a row prints its window, its delay, its hold and its neighbors' windows" (seed: u32) {
  for trial in random_trials(seed, 0.5) {
    text = report_on(trial)
    rows = text.cut_text("\n\n").0.lines()[1..].filter(row => not row.contains("overruns"))
    expect rows.size == trial.outcome.happenings.size
    for index, happening in trial.outcome.happenings {
      (step, is_end) = ((happening.event - 1) / 2, happening.event % 2 == 0)
      held = happening.time - trial.outcome.times[2 * step + 1] - trial.work[step]
      var notes = List<Text>()
      if is_end and trial.delay_of(step) > 0 { notes.push("delayed {trial.delay_of(step)}s") }
      if is_end and held > 0 { notes.push("held {as_length(held)}") }
      for neighbor in happening.tightened {
        notes.push("{trial.written.event_name(neighbor.event)} now {span(neighbor.window)}")
      }

      Step { name, cook, .. } = trial.written.steps[step]
      what = "cook{cook} {if is_end { "ends" } else { "starts" }} {name}"
      expect rows[index].words().list().join(" ")
        == "{as_clock(happening.time)} {what} {span(happening.window)} {notes.join("; ")}".trim()
    }
  }
}

fn span(window: Window) -> Text {
  "{as_clock(window.earliest)}..{window.latest.map(time => as_clock(time)) else ""}"
}

test "a timetable prints the model's windows" (seed: u32) {
  for trial in random_trials(seed, 0.0) {
    times = trial.timetable.times
    text = timetable(trial.written, times, Windows.new(compile(trial.written), times))
    (open, _) = trial.windows_around()[0]
    for index, step in trial.written.steps {
      (start, end) = (2 * index + 1, 2 * index + 2)
      planned = "{as_clock(times[start])} to {as_clock(times[end])}"
      expect text.lines()[index + 1].words().list().join(" ")
        == "cook{step.cook} {step.name} {planned} {span(open[start])} {span(open[end])}"
    }
  }
}

// Returns the ways that a refusal may word a bound.
fn wordings(written: Plan, bound: Bound) -> List<Text> {
  (a, b) = (model.name_of(written, bound.a), model.name_of(written, bound.b))
  start = "  line {bound.line}:"
  if bound.is_maximum {
    return ["{start} {b} is at most {as_length(bound.most)} after {a}"]
  }

  at_least = "{start} {a} is at least {as_length(-bound.most)} after {b}"
  if bound.most == 0 { [at_least, "{start} {a} waits for {b}"] } else { [at_least] }
}

test "a refusal prints a closed circle of the plan's own limits, and its excess" (seed: u32) {
  var rng = random.new(seed)
  for _ in 0..20 {
    written = model.random_plan(edit rng)
    compiled = compile(written)
    :impossible(ids) = solver.solve(compiled) else continue
    lines = refusal(written, compiled, ids).lines()
    circle = lines[1..lines.size - 1].map(line => {
      model.bounds_of(written).first_where(bound => wordings(written, bound).has(line))
        else panic("the plan doesn't say {line}")
    })

    for index, bound in circle { expect bound.a == circle[(index + 1) % circle.size].b }
    (event, excess) = (model.name_of(written, circle[0].b), -circle.sum(bound => bound.most))
    expect excess > 0
    expect lines.last() == "Together they put {event} {as_length(excess)} after itself."
  }
}
