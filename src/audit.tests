import ./evidence { Evidence }
import ./network { compile }
import ./parser
import ./timeline { Breach, Happening, Overrun }
import ./trials { random_trials }
import ./windows { Window }

// The audit gets a made-up timeline of one step that's to take 5s to 8s, and started at 0.
fn accepts(timeline: Timeline, work: Int) -> Bool {
  written = parser.parse("cook a\nstep sear 5s..8s")
  passes(timeline, written, compile(written), [work])
}

// The ids of that plan's limits.
const minimum = 1
const maximum = 2

fn ending_at(time: Int, ready: Int, breaches: List<Breach> = []) -> Timeline {
  window = Window { earliest: 0, latest: none }
  happenings: List<Happening> = [
    Happening { event: 1, time: 0, window, tightened: [] },
    Happening { event: 2, time, window, tightened: [] },
  ]

  Timeline {
    planned: [],
    times: [0, 0, time],
    ready_at: [ready],
    evidence: Evidence.new(3),
    happenings,
    overruns: [],
    breaches,
  }
}

fn breach(limit: Size, at: Int) -> Breach {
  Breach { overrun: Overrun { time: at, late_step: 0, origin: 0 }, limit }
}

test "the audit refuses a broken minimum, and a broken maximum that wasn't reported" {
  expect accepts(ending_at(8, ready: 8), work: 8)
  expect not accepts(ending_at(9, ready: 9), work: 9)
  expect not accepts(ending_at(9, ready: 9, [breach(minimum, at: 8)]), work: 9)
  expect accepts(ending_at(9, ready: 9, [breach(maximum, at: 8)]), work: 9)
  expect not accepts(ending_at(4, ready: 4), work: 4)
  expect not accepts(ending_at(4, ready: 4, [breach(minimum, at: 3)]), work: 4)
}

test "the audit refuses a step that ended before its cook was ready" {
  expect accepts(ending_at(7, ready: 6), work: 6)
  expect not accepts(ending_at(6, ready: 7), work: 7)
  expect not accepts(ending_at(6, ready: 6), work: 7)
}

test "the audit refuses food that's held past its longest time, except until a minimum is met" {
  expect not accepts(ending_at(10, ready: 9, [breach(maximum, at: 8)]), work: 9)

  written = parser.parse("cook a\nstep sear 5s..8s\ngap service -> sear.end 11s..")
  compiled = compile(written)
  duration = compiled.limits.find_where(limit => limit.is_maximum) else panic("it has a range")
  time = each(11, 12)
  expect passes(ending_at(time, ready: 9, [breach(duration, at: 8)]), written, compiled, [9])
    == (time == 11)
}

test "the audit refuses a limit that's given up twice, or while nobody is late" {
  expect not accepts(ending_at(9, ready: 9, [breach(maximum, at: 8), breach(maximum, at: 8)]), 9)
  expect not accepts(ending_at(9, ready: 5, [breach(maximum, at: each(0..10))]), work: 5)
  expect not accepts(ending_at(9, ready: 9, [breach(maximum, at: each(4, 9))]), work: 9)
}

test "the audit refuses an overrun by a step that wasn't due yet, or was ready" {
  var timeline = ending_at(9, ready: 9, [breach(maximum, at: 8)])
  time = each(4, 5, 8, 9)
  timeline.overruns.push(Overrun { time, late_step: 0, origin: 0 })
  expect accepts(timeline, work: 9) == (time is 5 | 8)
}

test "the audit refuses a row that's missing, repeated, mistimed or outside its window" {
  var timeline = ending_at(6, ready: 6)
  last = timeline.happenings[1]
  timeline.happenings = timeline.happenings[..1] + each(
    List<Happening>(),
    [last, last],
    [Happening { ..last, time: 7 }],
    [Happening { ..last, window: Window { earliest: 5, latest: 5 } }],
  )

  expect not accepts(timeline, work: 6)
}

test "the audit passes every real rehearsal" (seed: u32) {
  for trial in random_trials(seed, 0.5) {
    expect passes(trial.outcome, trial.written, compile(trial.written), trial.work)
  }
}
