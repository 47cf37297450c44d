import ./trials { random_trials }

test "each earlier delay put back the step before it, and none is left out" (seed: u32) {
  for trial in random_trials(seed, 0.5) {
    times = trial.outcome.times
    overruns = trial.outcome.overruns + trial.outcome.breaches.map(breach => breach.overrun)
    for overrun in overruns {
      var start = 2 * overrun.late_step + 1
      var slip = times[start] - trial.timetable.times[start]
      for step in trial.outcome.earlier_delays(overrun) {
        expect trial.accounts_for(step, start)
        expect times[2 * step + 1] < times[start]
        start = 2 * step + 1
        slip = min(slip, times[start] - trial.timetable.times[start])
      }

      // What the named delays don't account for had put back the limit's origin as well.
      expect slip <= times[overrun.origin] - trial.timetable.times[overrun.origin]
    }
  }
}
