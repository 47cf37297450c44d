// Most of these read the findings back from the report, as the sous chef would.
import ./model
import ./network { compile }
import ./parser
import ./report { breach_paragraphs, report_of, report_on }
import ./seconds { as_clock, as_length }
import ./trials { Trial, barely_broken_trials, deadline_trials, random_trials, trial_of }
import ./unthreaded

test "a limit that was given up may hold after all" {
  text = """
    cook grill
      step steak 10s..
      step garnish 5s
    cook sauces
      step sauce 15s
    together 0s garnish sauce
    """
  expect report_of(text, [11, 5, 30]).contains(
    "Gave up line 6: garnish.end is at most 0s after sauce.end. Another delay made it hold after all."
  )
}

test "with only one delay, no other is credited for a limit that held after all" {
  text = """
    cook grill
      step sear 1s..
      step steak 3s..
    cook fish
      step sole 10s..13s
    cook sauces
      step sauce 9s..10s
    gap sear -> steak.end 8s..
    gap steak.start -> sauce.end 1s..
    together 0s steak sole sauce
    """
  expect report_of(text, [13, 3, 10, 9]).contains(
    "sole.end is at most 0s after sauce.end. Giving up another limit made it hold after all."
  )
}

test "an overcooked step isn't held so that a limit that was given up holds after all" {
  text = """
    cook grill
      step steak 1s..3s
    cook sauces
      step sauce 1s..
      step pour 1s
    gap service -> steak 0
    gap sauce -> steak.end
    together 0s steak pour
    together 1m steak pour
    """
  expect report_of(text, [1, 9, 1])
    .contains("pour.end is at most 0s after steak.end. It came to 1s.")
}

test "a limit that was given up for an overcooked step holds after all if that step is later still" {
  text = """
    cook grill
      step steak 2s..
    cook fish
      step sole 10s
    cook veg
      step beans 6s..
      step plate 4s..
    gap service -> sole 0
    gap steak.end -> sole.end 8s..
    together 0s sole plate
    """
  trial = trial_of(parser.parse(text), [6, 20, 11, 4]) else panic("the plan is possible")
  expect report_on(trial).ends_with("after sole.end. Another delay made it hold after all.\n")
  expect_true_endings(trial)
}

test "two delays that run out of time in the same second are both named" {
  text = report_of(
    """
      cook grill
        step steak 4m..
        step plate 30s
      cook sauces
        step sauce 2m..
      gap sauce -> plate
      gap service -> sauce 2m
      gap service -> plate.end ..5m
      """,
    [271, 30, 3720],
  )

  expect text.contains("   4:30  sauces  overruns sauce\n")
  expect text.ends_with("""
    At 4:30, a delay of 31s in steak made the plan impossible.
      Gave up line 8: plate.end is at most 5m after service. It came to 1h4m30s.
      Later delays made it worse: 1h in sauce.

    At 4:30, a delay of 1h in sauce made the plan impossible.
      No further limit had to be given up.

    """)
}

const relay = """
  cook a
    step chop 10s..
    step fry 10s..
    step plate 10s..
  cook b
    step wipe 5s..
  """

test "earlier delays that used up the room are named too, but not unrelated ones" {
  text = report_of(relay + "\ngap service -> plate.end ..50s", [25, 15, 11, 40])
  expect text.ends_with("""
    At 0:50, a delay of 1s in plate made the plan impossible.
      Gave up line 7: plate.end is at most 50s after service. It came to 51s.
      Earlier delays had put it back: 15s in chop, 5s in fry.

    """)
}

test "a delay from before a limit began to run isn't blamed for it" {
  text = report_of(relay + "\ngap chop -> plate.end ..25s", [25, 15, 11, 40])
  expect text.ends_with("Earlier delays had put it back: 5s in fry.\n")
}

test "a delay is named if it used up the room, even though it was over before the limit began" {
  text = """
    cook grill
      step season 10s..
      step steak 90s..3m
    cook fish
      step sole 100s..110s
    together 20s steak sole
    """
  expect report_of(text, [10, 91, 100]).ends_with("and kept every limit.\n")
  expect report_of(text, [40, 91, 100]).ends_with("had put it back: 30s in season.\n")

  // Here the steak is to blame for most of the time that the sole was held.
  expect report_of(text, [10, 113, 100]).ends_with("and kept every limit.\n")
  expect report_of(text, [18, 113, 100]).ends_with("had put it back: 8s in season.\n")
}

test "a step that runs out of time for an overcooked one has its earlier delays named" {
  text = """
    cook veg
      step beans 100s..
    cook grill
      step season 10s..
      step steak 90s..
    cook fish
      step sole 100s..110s
    """
    + each(
      "\ntogether 20s steak sole",
      "\ntogether 0s steak sole",
      "\ntogether 20s steak beans\ngap beans.end -> sole.end",
    )
    + each("", "\ntogether 0s beans sole")
  expect report_of(text, [100, 18, 200, each(110, 111, 150)])
    .ends_with("had put it back: 8s in season.\n")
}

test "what follows an overcooked step was put back by that step, and not by its late neighbor" {
  text = """
    cook grill
      step steak 100s..
    cook fish
      step sole 100s..110s
      step wipe 10s..
    together 1m steak sole
    gap service -> wipe.end ..130s
    """
  expect report_of(text, [150, 115, 16]).ends_with("had put it back: 15s in sole.\n")
}

test "a delay is named if it only widened the window that let another one through" {
  text = """
    cook grill
      step steak 10s..
    cook fish
      step fillet 5s..
      step sole 5s..10s
      step wipe 5s..
    together 1m steak sole
    gap service -> wipe.end ..24s
    """
  expect report_of(text, [20, 5, 5, 6]).ends_with("and kept every limit.\n")
  expect report_of(text, [20, 9, 5, 6]).ends_with("had put it back: 10s in steak, 4s in fillet.\n")
}

test "of many earlier delays, only the longest are named" {
  steps = List.filled_by(8, index => "step s{index} 1s..\n").join("")
  text = report_of("cook a\n{steps}gap service -> s7.end ..36s", [2, 3, 4, 5, 6, 7, 8, 2])
  expect text.ends_with("7s in s6, 6s in s5, 5s in s4, 4s in s3, 3s in s2, and 2 more.\n")
}

test "a later delay is named though what followed it was then held for another" {
  text = """
    cook grill
      step steak 20s..
    cook fish
      step scale 5s..
      step fillet 5s..
      step sole 5s..10s
      step wipe 5s..
    together 1h steak sole
    gap service -> wipe.end ..30s
    """
  expect report_of(text, [300, 20, 65, 5, 5]).ends_with("""
    At 0:15, a delay of 15s in scale made the plan impossible.
      Gave up line 9: wipe.end is at most 30s after service. It came to 1m40s.
      Later delays made it worse: 4m40s in steak, 1m in fillet.

    """)
}

test "a step that's still late isn't named if it put nothing back after the limit was given up" {
  text = """
    cook grill
      step steak 20s..
    cook fish
      step sole 20s..25s
      step wipe 5s..
      step stack 5s..
    cook sauces
      step sauce 20s..
    together 1h steak sole
    gap sauce -> stack
    gap service -> stack.end ..45s
    """
  expect report_of(text, [300, 20, 60, 5, 50]).contains("""
    At 0:40, a delay of 30s in sauce made the plan impossible.
      Gave up line 11: stack.end is at most 45s after service. It came to 1m30s.
      Later delays made it worse: 55s in wipe.

    """)
}

// The overcooked sole is ready in the last second that the steak's end allows it, and the late
// beans wish it just as late. If that wish were taken for the cause, the sole would seem to have
// been held until then, and the steak would be named for the sole's own overrun. `Aims.note_cause`
// prevents it.
test "an overcooked step that's ready just as its window closes shares no blame" {
  text = """
    cook grill
      step steak 10s..15s
    cook fish
      step sole 15s..16s
    cook veg
      step beans 5s..7s
    cook sauces
      step sauce 5s..
    gap service -> steak 0
    together 3s steak sole beans sauce
    """
  expect report_of(text, [20, 23, 15, 5])
    .contains("sole.end is at most 16s after sole.start. It came to 23s.\n\n")
}

// This is the random plan that showed that fault, with step8 as the sole and step1 as the steak.
test "it shares no blame in a crowded plan either" {
  text = """
    cook cook0
    step step1 2s..5s
    cook cook1
    step step2 1s..17s
    step step3 1s..2s
    cook cook2
    step step4 1s..4s
    step step5 4s..13s
    cook cook3
    step step6 1s..6s
    cook cook4
    step step7 1s..4s
    step step8 1s..5s
    gap service -> step1.end 1s..21s
    gap step3.start -> step3.start 0s..4s
    gap step8.start -> step7.end 0s..
    gap step6.start -> step4.start 0s..3s
    gap step1.start -> step4.end 0s..
    gap step7.start -> step4.end 2s..3s
    gap step3.end -> step5.end 6s..10s
    gap step2.start -> step8.start 1s..7s
    gap step4.start -> step7.end 3s..6s
    gap step7.end -> step5.start 1s..5s
    together 8s step5 step1
    together 9s step6 step8 step2 step1
    together 23s step8 step6 step3 step4 step7 step5
    """
  expect report_of(text, [8, 24, 2, 13, 26, 1, 1, 15])
    .contains("step8.end is at most 5s after step8.start. It came to 15s.\n\n")
}

test "bisection finds just the steps that are needed" {
  steps = List<Size>.filled_by(5, step => step)
  wanted = steps.filter(_ => each(false, true))
  expect needed_among(steps, chosen => wanted.all(step => chosen.has(step))).sorted() == wanted
}

test "each earlier delay put back the step before it, and none is left out" (seed: u32) {
  for trial in random_trials(seed, 0.5) {
    times = trial.outcome.times
    overruns = trial.outcome.overruns + trial.outcome.breaches.map(breach => breach.overrun)
    for overrun in overruns {
      var start = 2 * overrun.late_step + 1
      var slip = times[start] - trial.timetable.times[start]
      for step in earlier_delays(trial.outcome, overrun) {
        expect trial.accounts_for(step, start)
        expect times[2 * step + 1] < times[start]
        start = 2 * step + 1
        slip = min(slip, times[start] - trial.timetable.times[start])
      }

      // What the named delays don't account for had put back the limit's origin as well.
      expect slip <= times[overrun.origin] - trial.timetable.times[overrun.origin]
    }
  }
}

// Returns the delays that tracing finds for a breach, and for the first, any that it missed.
fn found_for(trial: Trial, index: Size) -> List<Size> {
  Trial { written, timetable, work, outcome, .. } = trial
  var steps = earlier_delays(outcome, outcome.breaches[index].overrun)
  if index == 0 {
    steps.extend(missed_delays(written, compile(written), timetable, work, outcome))
  }

  steps
}

test "a breach prints its five longest earlier delays, and counts the rest" (seed: u32) {
  for trial in random_trials(seed, 0.8) {
    for index, paragraph in breach_paragraphs(trial) {
      breach = trial.outcome.breaches[index]
      var steps = found_for(trial, index)
      if trial.given_up[index].line == trial.written.steps[breach.overrun.late_step].line {
        steps = []
      }

      var names = steps.sorted_by(step => -trial.delay_of(step)).map(step => {
        "{trial.delay_of(step)}s in {trial.written.steps[step].name}"
      })

      if steps.size > 5 { names = names[..5] + ["and {steps.size - 5} more"] }
      line = "Earlier delays had put it back: {names.join(", ")}."
      expect paragraph.earlier_line == if steps.is_empty() { none } else { line }
    }
  }
}

test "a step that overruns its own longest time takes the blame for that alone" (seed: u32) {
  for trial in random_trials(seed, each(0.5, 0.8)) {
    for index, paragraph in breach_paragraphs(trial) {
      (at, lost) = (trial.outcome.breaches[index].overrun.time, trial.given_up[index])
      step = trial.written.steps.find_where(step => step.line == lost.line) else continue
      if at < trial.outcome.times[lost.a] + lost.most or trial.work[step] <= lost.most { continue }
      expect paragraph.late_step == step and paragraph.earlier_line is none
      name = trial.written.steps[step].name
      expect paragraph.outcome_line.contains(
        ": {name}.end is at most {as_length(lost.most)} after {name}.start. "
      )
    }
  }
}

test "a step that overruns is named for it, unless a minimum held it as long" (seed: u32) {
  for trial in random_trials(seed, each(0.15, 0.5, 0.8)) {
    Timeline { times, ready_at, .. } = trial.outcome
    for index, paragraph in breach_paragraphs(trial) {
      lost = trial.given_up[index]
      step = trial.written.steps.find_where(step => step.line == lost.line) else continue
      is_held_as_long = trial.bounds.any(bound => {
        not bound.is_maximum and bound.a == lost.b and times[bound.b] - bound.most >= ready_at[step]
      })

      if trial.work[step] <= lost.most or is_held_as_long { continue }
      expect paragraph.all_named().has(step)
      expect paragraph.later.all(later => later == step)
    }
  }
}

test "a broken deadline names the later delays that it waited for, and no others" (seed: u32) {
  for trial in deadline_trials(seed) {
    Timeline { times, ready_at, breaches, .. } = trial.outcome
    expect times == trial.soonest_with(0, extra: 0)
    for index, paragraph in breach_paragraphs(trial) {
      late_end = trial.given_up[index].b
      (named, later) = (paragraph.all_named(), paragraph.later)
      for step in 0..trial.work.size {
        if trial.delay_of(step) == 0 or ready_at[step] <= breaches[index].overrun.time { continue }

        // In a tie, a second less changes nothing, but a second more does.
        with_less = trial.soonest_with(step, extra: -1)[late_end]
        with_more = trial.soonest_with(step, extra: 1)[late_end]
        if with_less < times[late_end] { expect named.has(step) }
        if with_more == times[late_end] { expect not later.has(step) }
      }
    }
  }
}

test "later delays are new to their paragraph, and were still going on after it" (seed: u32) {
  for trial in random_trials(seed, each(0.5, 0.8)) {
    Timeline { times, ready_at, breaches, .. } = trial.outcome
    for index, paragraph in breach_paragraphs(trial) {
      (named, later) = (paragraph.all_named(), paragraph.later)
      expect later.size <= 5 and later.map(step => -trial.delay_of(step)).is_sorted()
      for step in later {
        expect not trial.given_up[index].holds(times)
        expect named.count(other => other == step) == 1
        expect trial.delay_of(step) > 0 and ready_at[step] > breaches[index].overrun.time
        expect times[2 * step + 1] < times[trial.given_up[index].b]
      }
    }
  }
}

test "a step is blamed in just the seconds when its cook runs out of time" (seed: u32) {
  for trial in random_trials(seed, 0.5) {
    Timeline { times, ready_at, breaches, .. } = trial.outcome
    text = report_on(trial)
    for now in Set.of(breaches.map(breach => breach.overrun.time)) {
      var bounds = trial.bounds_left(trial.breach_count_by(now - 1))
      bounds.append(trial.overcooked_ends(bounds, now))
      for event, time in times {
        if time < now { bounds.append(model.happened_at(event, time)) }
      }

      closes = model.latest_times(times.size, bounds) else panic("a dead end")
      for index, step in trial.written.steps {
        is_out_of_time = closes[2 * index + 2] <= now < ready_at[index]
        sentence =
          "At {as_clock(now)}, a delay of {trial.delay_of(index)}s in {step.name} made the plan"
        expect text.contains(sentence) == is_out_of_time
      }
    }
  }
}

test "the delays that are named for the first breach are enough to break a limit" (seed: u32) {
  for trial in barely_broken_trials(seed) {
    first = breach_paragraphs(trial)[0]
    blamed = [first.late_step] + first.earlier
    named_only = List.filled_by(trial.work.size, index => {
      step = trial.written.steps[index]
      if blamed.has(index) { trial.work[index] } else { Int(step.duration.least) }
    })

    again = unthreaded.rehearse(trial.written, named_only) else panic("it was possible")
    expect not again.breaches.is_empty()
  }
}

fn expect_true_endings(trial: Trial) {
  Timeline { times, ready_at, breaches, .. } = trial.outcome
  for index, paragraph in breach_paragraphs(trial) {
    (breach, lost, line) = (breaches[index], trial.given_up[index], paragraph.outcome_line)
    if not lost.holds(times) {
      expect line.ends_with(". It came to {as_length(times[lost.b] - times[lost.a])}.")
      continue
    }

    // It takes a later breach, or an overcooked step that went even further past its longest time.
    expect trial.given_up[index + 1..].any(later => not later.holds(times))
      or (breach.pinned_at is some(due) and times[breach.overrun.origin] > due)
    if line.ends_with(". Giving up another limit made it hold after all.") { continue }
    expect line.ends_with(". Another delay made it hold after all.")
    expect List.filled_by(ready_at.size, step => step).any(step => {
      step != breach.overrun.late_step
        and ready_at[step] > breach.overrun.time
        and trial.accounts_for(step, lost.a)
    })
  }
}

test "a breach says what its limit came to, or truly why it held after all" (seed: u32) {
  for trial in random_trials(seed, each(0.15, 0.5)) { expect_true_endings(trial) }
}

// It's rare in a random plan that a second delay saves a limit, but here it often does.
test "the reason that a limit held is true for every pair of delays" {
  written = parser.parse(
    """
      cook grill
        step steak 3s..
        step garnish 2s
      cook sauces
        step sauce 5s..6s
      together 1s garnish sauce
      """
      + each("", "\ngap service -> sauce 0\ngap steak -> sauce.end\ntogether 1m garnish sauce")
  )
  work = [each(3..12), 2, each(5..14)]
  expect_true_endings(trial_of(written, work) else panic("the plan is possible"))
}
