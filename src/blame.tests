import ./network { compile }
import ./trials { Trial, random_trials }

test "bisection finds just the steps that are needed" {
  steps = List<Size>.filled_by(5, step => step)
  wanted = steps.filter(_ => each(false, true))
  expect needed_among(steps, chosen => wanted.all(step => chosen.has(step))).sorted() == wanted
}

test "each earlier delay put back the step before it, and none is left out" (seed: u32) {
  for trial in random_trials(seed, 0.5) {
    times = trial.outcome.times
    overruns = trial.outcome.overruns + trial.outcome.breaches.map(breach => breach.overrun)
    for overrun in overruns {
      var start = 2 * overrun.late_step + 1
      var slip = times[start] - trial.timetable.times[start]
      for step in earlier_delays(trial.outcome, overrun) {
        expect trial.accounts_for(step, start)
        expect times[2 * step + 1] < times[start]
        start = 2 * step + 1
        slip = min(slip, times[start] - trial.timetable.times[start])
      }

      // What the named delays don't account for had put back the limit's origin as well.
      expect slip <= times[overrun.origin] - trial.timetable.times[overrun.origin]
    }
  }
}

// Returns the delays that tracing finds for a breach, and for the first, any that it missed.
pub fn found_for(trial: Trial, index: Size) -> List<Size> {
  Trial { written, timetable, work, outcome, .. } = trial
  var steps = earlier_delays(outcome, outcome.breaches[index].overrun)
  if index == 0 {
    steps.extend(missed_delays(written, compile(written), timetable, work, outcome))
  }

  steps
}
