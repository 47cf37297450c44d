import ./trials { random_trials }

test "each earlier delay put back the step before it, and none is left out" (seed: u32) {
  for trial in random_trials(seed, 0.5) {
    Timeline { times, ready_at, .. } = trial.outcome
    for breach in trial.outcome.breaches {
      var start = 2 * breach.late_step + 1
      for step in trial.outcome.earlier_delays(breach) {
        expect trial.accounts_for(step, start)
        expect breach.since < min(ready_at[step], times[start])
        expect times[2 * step + 1] < times[start]
        start = 2 * step + 1
      }

      // The trail stops at a start that was on time, or put back before the limit began to run.
      steps = List.filled_by(ready_at.size, step => step)
      expect times[start] == trial.timetable.times[start]
        or times[start] <= breach.since
        or steps.any(step => ready_at[step] <= breach.since and trial.accounts_for(step, start))
    }
  }
}
