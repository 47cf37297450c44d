// Random rehearsals, for the tests of the dispatcher and of its reports.
import random
import ./model { Bound }
import ./network { compile }
import ./plan { Gap, Plan, Range }
import ./solver { Timetable }
import ./timeline { Timeline }
import ./unthreaded { rehearse }
import ./windows { Window }

// A random rehearsal, with what the model needs to judge it.
pub data Trial {
  written: Plan,
  work: List<Int>,
  timetable: Timetable,
  outcome: Timeline,
  bounds: List<Bound>,
  given_up: List<Bound>,  // for each breach
}

pub fn random_trials(seed: u32, chance_of_delay: F64) -> List<Trial> {
  var rng = random.new(seed), trials = List<Trial>()
  while trials.size < 16 {
    written = match trials.size {
      0..=7 => model.random_plan(edit rng)
      8..=11 => model.table_plan(edit rng)
      else => model.waiting_plan(edit rng)
    }

    work = written.steps.map(step => {
      step.duration.least + if rng.chance(chance_of_delay) { rng.below(25) } else { 0 }
    })

    trials.push(trial_of(written, work) else continue)
  }

  trials
}

// Up to four steps take turns to run a second later, each within its own range, until a limit
// breaks. So it often takes several delays together, where a long one would break it alone.
pub fn barely_broken_trials(seed: u32) -> List<Trial> {
  var rng = random.new(seed), trials = List<Trial>()
  while trials.size < 40 {
    written = if rng.chance(0.5) { model.table_plan(edit rng) } else { model.random_plan(edit rng) }
    var work = written.steps.map(step => Int(step.duration.least))
    late_steps = List.filled_by(4, _ => rng.below(work.size))
    for _ in 0..40 {
      step = late_steps[rng.below(4)]
      if written.steps[step].duration.most == work[step] { continue }
      work[step] += 1
      outcome = rehearse(written, work) else break
      if outcome.breaches.is_empty() { continue }
      trials.push(trial_of(written, work) else panic("it was possible"))
      break
    }
  }

  trials
}

// These plans have no maximums but deadlines, so nothing is held, and each event comes as soon as
// the cooks and the minimums let it.
pub fn deadline_trials(seed: u32) -> List<Trial> {
  var rng = random.new(seed), trials = List<Trial>()
  while trials.size < 16 {
    var written = model.random_plan(edit rng)
    written.togethers.clear()
    for edit step in written.steps { step.duration.most = none }
    for edit gap in written.gaps { gap.range.most = none }
    soonest = model.earliest_times(written.event_count(), model.bounds_of(written)) else continue
    for line in 100..103 {
      later = rng.between(1, soonest.size - 1)
      range = Range { least: 0, most: soonest[later] + rng.below(9) }
      written.gaps.push(Gap { earlier: 0, later, range, line })
    }

    // No more steps are late than a line of the report has room for.
    var work = written.steps.map(step => Int(step.duration.least))
    for _ in 0..5 { work[rng.below(work.size)] += rng.below(25) }
    trials.push(trial_of(written, work) else panic("the soonest times keep every deadline"))
  }

  trials
}

// Returns none if the plan is impossible.
pub fn trial_of(written: Plan, work: [Int]) -> Trial? {
  outcome = try rehearse(written, work)
  compiled = compile(written)
  :possible(timetable) = solver.solve(compiled) else panic("it was possible")
  given_up = outcome.breaches.map(breach => {
    limit = compiled.limits[breach.limit]
    Bound { a: limit.to, b: limit.from, most: -limit.offset, line: limit.line, is_maximum: true }
  })

  Trial { written, work: copy work, timetable, outcome, bounds: model.bounds_of(written), given_up }
}

// Returns how many limits had been given up by the end of this second.
pub fn Trial.breach_count_by(self, time: Int) -> Size {
  @outcome.breaches.count(breach => breach.overrun.time <= time)
}

// Returns the bounds that are left after the first `breach_count` breaches.
pub fn Trial.bounds_left(self, breach_count: Size) -> List<Bound> {
  @bounds.filter(bound => not @given_up[..breach_count].has(bound))
}

// Returns what was known at `now`: the past, that the rest is still to come, and which steps
// couldn't end in that second.
pub fn Trial.known_at(self, now: Int) -> List<Bound> {
  var bounds = List<Bound>()
  for event, time in @outcome.times {
    if time < now {
      bounds.append(model.happened_at(event, time))
    } else {
      bounds.push(Bound { a: event, b: 0, most: -now, line: 0 })
    }
  }

  for step, work in @work {
    start = @outcome.times[2 * step + 1]
    if start < now < start + work {
      bounds.push(Bound { a: 2 * step + 2, b: 0, most: -(now + 1), line: 0 })
    }
  }

  bounds
}

// Says that each step whose duration isn't among `left` ends as soon as it has had its longest
// time, and its cook and the minimums let it, by what was known at `now`.
pub fn Trial.overcooked_ends(self, left: [Bound], now: Int) -> List<Bound> {
  times = @outcome.times
  kept = @bounds_left(@breach_count_by(now))
  soonest = model.earliest_times(times.size, model.without_waits(@written, kept) + @known_at(now))
    else panic("a duration was kept for too long")
  lost = model.without_waits(@written, @bounds).filter(bound => not left.has(bound))
  lost.map(duration => {
    due = max(times[duration.a] + duration.most, soonest[duration.b])
    Bound { a: 0, b: duration.b, most: due, line: 0 }
  })
}

// Returns the model's window for each event, just before and just after each happening.
pub fn Trial.windows_around(self) -> List<(List<Window>, List<Window>)> {
  var around = List<(List<Window>, List<Window>)>(), history = List<Bound>(), breach_count = 0
  for happening in @outcome.happenings {
    due_count = @breach_count_by(happening.time)
    if due_count > breach_count {
      // Giving up a limit doesn't open a window any earlier.
      for event, window in @windows_under(@bounds_left(breach_count) + history) {
        history.push(Bound { a: event, b: 0, most: -window.earliest, line: 0 })
      }

      breach_count = due_count
    }

    bounds = @bounds_left(breach_count)
    before = @windows_under(bounds + history)
    history.append(model.happened_at(happening.event, happening.time))
    around.push((before, @windows_under(bounds + history)))
  }

  around
}

fn Trial.windows_under(self, bounds: [Bound]) -> List<Window> {
  count = @written.event_count()
  opens = model.earliest_times(count, bounds) else panic("a dead end")
  closes = model.closing_times(count, bounds)
  List.filled_by(count, event => Window { earliest: opens[event], latest: closes[event] })
}

pub fn Trial.delay_of(self, step: Size) -> Int { @work[step] - @written.steps[step].duration.least }

// Returns the soonest time of each event by the minimums alone, if one step needs `extra` seconds.
pub fn Trial.soonest_with(self, step: Size, extra: Int) -> List<Int> {
  var bounds = @bounds.filter(bound => not bound.is_maximum)
  for index, work in @work {
    seconds = if index == step { work + extra } else { work }
    bounds.push(Bound { a: 2 * index + 2, b: 2 * index + 1, most: -seconds, line: 0 })
  }

  model.earliest_times(@written.event_count(), bounds) else panic("minimums can always be met")
}

// Returns whether this step's delay, with no other, is enough to move an event from its planned
// time to its real one, if every wish of the timetable slides along.
pub fn Trial.accounts_for(self, step: Size, event: Size) -> Bool {
  var bounds = List<Bound>()
  for id, limit in compile(@written).limits {
    if limit.to == 0 { continue }  // Nothing moves the start of service.
    bounds.push(Bound { a: limit.from, b: limit.to, most: -@timetable.wishes[id], line: 0 })
  }

  push = -model.longest_after(2 * step + 2, @written.event_count(), bounds)[event]
  ready_at = @outcome.times[2 * step + 1] + @work[step]
  @delay_of(step) > 0 and @timetable.times[event] < @outcome.times[event] <= ready_at + push
}
