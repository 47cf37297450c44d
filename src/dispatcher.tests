import ./model { Bound }
import ./network { compile }
import ./parser
import ./trials { Trial, random_trials }
import ./unthreaded { rehearse }
import ./windows { Window }

// `broken` has the time, the late step and the limit's line for each breach.
data Summary { times: List<Int>, broken: List<(Int, Size, Size)> = [] }

fn summary(text: Str, work: [Int]) -> Summary {
  written = parser.parse(text)
  limits = compile(written).limits
  outcome = rehearse(written, work) else panic("the plan is possible")
  broken = outcome.breaches.map(
    breach => (breach.overrun.time, breach.overrun.late_step, limits[breach.limit].line)
  )
  Summary { times: outcome.times, broken }
}

const two_plates = """
  cook grill
    step steak 100s..
  cook sauces
    step sauce 10s..20s
  together 30s steak sauce
  """

test "with no delay, service follows the timetable" {
  expect summary(two_plates, [100, 10]) == Summary { times: [0, 0, 100, 90, 100] }
}

test "a step that's ready is held for a late neighbor, but not past its own range" {
  expect summary(two_plates, [105, 10]) == Summary { times: [0, 0, 105, 90, 105] }
  expect summary(two_plates, [140, 10]) == Summary { times: [0, 0, 140, 90, 110] }
}

test "one second more breaks the limit, and service goes on" {
  expect summary(two_plates, [141, 10])
    == Summary { times: [0, 0, 141, 90, 110], broken: [(140, 0, 5)] }
}

test "a step can break its own range" {
  expect summary(two_plates, [100, 21])
    == Summary { times: [0, 0, 111, 90, 111], broken: [(110, 1, 4)] }
}

test "a deadline is reported as soon as it's lost, long before it passes" {
  text = "cook a\nstep sear 10s..\nstep rest 50s\ngap service -> rest.end ..70s"
  expect summary(text, [30, 50]) == Summary { times: [0, 0, 30, 30, 80], broken: [(20, 0, 4)] }
}

test "food waits rather than overcooks" {
  text = two_plates.replace("together 30s", "together 0s")
  expect summary(text, [200, 10]) == Summary { times: [0, 0, 200, 90, 110], broken: [(110, 0, 5)] }
}

test "two steps that are late together can still land together" {
  text = two_plates.replace("together 30s", "together 0s")
  expect summary(text, [200, 110]) == Summary { times: [0, 0, 200, 90, 200], broken: [(110, 1, 4)] }
}

test "two plates that land together keep their limit, though a third is late for both" {
  text = """
    cook grill
      step steak 100s..
    cook fish
      step sole 10s..20s
    cook veg
      step beans 10s..20s
    together 0s steak sole beans
    """
  expect summary(text, [200, 10, 10])
    == Summary { times: [0, 0, 200, 90, 110, 90, 110], broken: [(110, 0, 7), (110, 0, 7)] }
}

test "a limit isn't given up for one late step if another's overrun makes room for it anyway" {
  text = """
    cook grill
      step steak 20s..
    cook fish
      step sole 10s..20s
    cook sauces
      step sauce 20s..
    gap service -> sole 0
    gap sauce -> sole.end
    together 0s steak sole
    """
  expect summary(text, [30, 10, 30])
    == Summary { times: [0, 0, 30, 0, 30, 0, 30], broken: [(20, 2, 4)] }
}

test "a delay of years passes at once" {
  expect summary(two_plates, [1_000_000_000, 10]).times == [0, 0, 1_000_000_000, 90, 110]
}

test "an overcooked step ends once it's ready, even if it was to land with a late one" {
  text = two_plates.replace("together 30s", "together 0s")
  expect summary(text, [200, 21])
    == Summary { times: [0, 0, 200, 90, 111], broken: [(110, 1, 4), (111, 0, 5)] }
  expect summary(text, [1_000_000_000, 500_000_000]).times == [0, 0, 1_000_000_000, 90, 500_000_090]
}

test "a sauce isn't held for a late steak, if an overcooked sole is waiting for the sauce" {
  text = """
    cook grill
      step steak 100s..
    cook sauces
      step sauce 100s..
    cook fish
      step sole 100s..110s
    gap sauce.end -> sole.end
    together 30s steak sauce
    """
  expect summary(text, [200, 100, 111])
    == Summary { times: [0, 0, 200, 0, 111, 0, 111], broken: [(110, 2, 6), (141, 0, 8)] }
}

test "an overcooked step doesn't leap to where a neighbor had been wishing it" {
  text = """
    cook grill
      step sear 100s..
      step plate 15s
    cook sauces
      step sauce 20s..25s
      step wipe 1s
    together 30s plate sauce
    """
  expect summary(text, [122, 15, 26, 1])
    == Summary { times: [0, 0, 122, 122, 137, 95, 121, 121, 122], broken: [(120, 2, 5)] }
}

test "a limit on an overcooked step is reported as soon as it's lost, before that step ends" {
  text = """
    cook grill
      step steak 2s..
    cook fish
      step sole 10s
    cook veg
      step beans 6s..
      step plate 4s
    gap service -> sole 0
    gap steak.end -> sole.end 8s..
    together 0s sole plate
    """
  expect summary(text, [6, 10, 10, 4])
    == Summary { times: [0, 0, 6, 0, 14, 0, 10, 10, 14], broken: [(2, 0, 4)] }
  expect summary(text, [6, 10, 11, 4])
    == Summary { times: [0, 0, 6, 0, 14, 0, 11, 11, 15], broken: [(2, 0, 4), (10, 2, 10)] }
}

test "an overcooked step that outlasts its minimum isn't held for a neighbor either" {
  text = """
    cook grill
      step steak 2s..
    cook fish
      step sole 10s
    cook veg
      step beans 6s..
      step plate 4s
    gap service -> sole 0
    gap steak.end -> sole.end 8s..
    together 30s sole plate
    """
  expect summary(text, [6, 16, 20, 4])
    == Summary { times: [0, 0, 6, 0, 16, 0, 20, 20, 24], broken: [(2, 0, 4)] }
}

expect summary("cook idle", []) == Summary { times: [0] }

// Returns whether these bounds could still be kept at `now`, by what was known then.
fn Trial.can_keep(self, bounds: [Bound], now: Int) -> Bool {
  all_bounds = bounds + @known_at(now) + @overcooked_ends(bounds, now)
  model.latest_times(@outcome.times.size, all_bounds) is not none
}

test "every step is done once, and in full" (seed: u32) {
  for trial in random_trials(seed, 0.5) {
    times = trial.outcome.times
    expect trial.outcome.happenings.map(each => each.event).sorted()
      == List<Size>.filled_by(times.size - 1, index => index + 1)
    expect trial.outcome.happenings.all(each => each.time == times[each.event])
    for step, work in trial.work {
      expect times[2 * step + 1] + work == trial.outcome.ready_at[step] <= times[2 * step + 2]
    }
  }
}

test "if nobody is late, no limit breaks" (seed: u32) {
  for trial in random_trials(seed, 0.0) {
    expect trial.outcome.breaches.is_empty()
    expect trial.bounds.all(bound => bound.holds(trial.outcome.times))
  }
}

test "prerequisites always hold, and so does each maximum that isn't reported" (seed: u32) {
  for trial in random_trials(seed, 0.5) {
    for bound in trial.bounds {
      expect bound.holds(trial.outcome.times) or (bound.is_maximum and trial.given_up.has(bound))
    }
  }
}

test "food that's ready is held past its longest time only for a minimum" (seed: u32) {
  for trial in random_trials(seed, each(0.15, 0.5, 0.8)) {
    Timeline { times, ready_at, .. } = trial.outcome
    for index, step in trial.written.steps {
      (most, end) = (step.duration.most else continue, 2 * index + 2)
      if times[end] <= max(times[end - 1] + most, ready_at[index]) { continue }

      // It ends in the very second that a minimum is met.
      expect trial.bounds.any(bound => {
        not bound.is_maximum and bound.a == end and times[bound.b] - times[end] == bound.most
      })

      // That minimum was waiting for a cook, and not for food that was being held in its turn.
      after_end =
        model.longest_after(end, times.size, model.without_waits(trial.written, trial.bounds))
      expect List
        .filled_by(ready_at.size, other => other)
        .any(other => { ready_at[other] - after_end[2 * other + 2] >= times[end] })
    }
  }
}

test "a limit is given up in the very second that a late step dooms the plan" (seed: u32) {
  for trial in random_trials(seed, 0.5) {
    for index, breach in trial.outcome.breaches {
      Overrun { time, late_step, .. } = breach.overrun
      expect not trial.can_keep(trial.bounds_left(index), time)
      start = trial.outcome.times[2 * late_step + 1]
      due = start + trial.written.steps[late_step].duration.least
      expect due <= time < start + trial.work[late_step]
    }

    for now in 0..=(trial.outcome.times.max() else 0) {
      expect trial.can_keep(trial.bounds_left(trial.breach_count_by(now)), now)
    }
  }
}

test "no limit is given up that could be kept once the rest of that second's are" (seed: u32) {
  for trial in random_trials(seed, each(0.15, 0.5)) {
    for index, breach in trial.outcome.breaches {
      left = trial.bounds_left(trial.breach_count_by(breach.overrun.time))
      expect not trial.can_keep(left + [trial.given_up[index]], breach.overrun.time)
    }
  }
}

test "everything happens in its window, which is the model's" (seed: u32) {
  for trial in random_trials(seed, 0.3) {
    for index, (before, _) in trial.windows_around() {
      happening = trial.outcome.happenings[index]
      window = before[happening.event]
      expect happening.window == window
      expect window.earliest <= happening.time <= (window.latest else happening.time)
    }
  }
}

fn left_at(time: Int, window: Window) -> Window {
  if window.earliest < time { Window { ..window, earliest: time } } else { window }
}

test "an end lists just the later neighbors whose windows it changed" (seed: u32) {
  for trial in random_trials(seed, 0.3) {
    for index, (before, after) in trial.windows_around() {
      Happening { event, time, tightened, .. } = trial.outcome.happenings[index]
      var expected = List<Neighbor>()
      for other, due in trial.outcome.times {
        is_tied = trial.bounds.any(bound => {
          (bound.a, bound.b) == (event, other) or (bound.a, bound.b) == (other, event)
        })

        window = left_at(time, after[other])
        if event % 2 == 0 and is_tied and due > time and window != left_at(time, before[other]) {
          expected.push(Neighbor { event: other, window })
        }
      }

      expect tightened == expected
    }
  }
}

// When two late steps put an event back equally, either may be named for it.
fn without_causes(evidence: Evidence) -> List<(Bool, Size, Event)> {
  evidence.traces.map(trace => (trace.put_back_by is none, trace.moved_after, trace.anchor))
}

test "jumping the clock changes nothing" (seed: u32) {
  for trial in random_trials(seed, 0.5) {
    ticked = rehearse(trial.written, trial.work, every_second: true) else panic("it was possible")

    expect Timeline { ..ticked, evidence: trial.outcome.evidence } == trial.outcome
    expect without_causes(ticked.evidence) == without_causes(trial.outcome.evidence)
  }
}

test "an event is put back only by a step that was late, and had started by then" (seed: u32) {
  for trial in random_trials(seed, 0.5) {
    for event, time in trial.outcome.times {
      expect (trial.outcome.evidence.traces[event].put_back_by is none)
        == (time == trial.timetable.times[event])
      step = trial.outcome.evidence.traces[event].put_back_by else continue
      expect trial.work[step] > trial.written.steps[step].duration.least
      expect trial.outcome.times[2 * step + 1] < time
      expect trial.accounts_for(step, event)
    }
  }
}

test "a limit that's given up was closing the late step's window, from its origin" (seed: u32) {
  for trial in random_trials(seed, 0.5) {
    times = trial.outcome.times
    for index, breach in trial.outcome.breaches {
      (bounds, lost) = (trial.bounds_left(index), trial.given_up[index])
      Overrun { time, late_step, origin } = breach.overrun
      expect bounds.has(lost)
      onward = lost.most + model.longest_after(lost.b, times.size, bounds)[2 * late_step + 2]

      // That's a past event, or else the end of an overcooked step.
      var since = times[origin]
      if since < time {
        expect breach.pinned_at is none
      } else {
        due = trial.overcooked_ends(bounds, time).first_where(end => end.b == origin)
        since = due?.most else panic("the origin is still to come, and isn't overcooked")
        expect breach.pinned_at == since
      }

      expect since + model.longest_after(origin, times.size, bounds)[lost.a] + onward == time
    }
  }
}
