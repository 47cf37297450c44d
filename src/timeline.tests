import ./trials { random_trials }

test "the audit refuses a broken minimum, and a broken maximum that wasn't reported" {
  rest = Limit { from: 0, to: 1, offset: 5, wish: 5, is_maximum: false, source: :gap, line: 1 }
  limits = [rest, Limit { ..rest, from: 1, to: 0, offset: -8, is_maximum: true }]
  expect ending_at(8, reported: []).passes_audit(limits)
  expect not ending_at(9, reported: []).passes_audit(limits)
  expect not ending_at(9, reported: [0]).passes_audit(limits)
  expect ending_at(9, reported: [1]).passes_audit(limits)
  expect not ending_at(4, reported: [0]).passes_audit(limits)
}

fn ending_at(time: Int, reported: [LimitId]) -> Timeline {
  breaches = reported.map(limit => Breach { time, late_step: 0, limit, since: 0 })
  Timeline { times: [0, time], ready_at: [], put_back_by: [], happenings: [], breaches }
}

test "each earlier delay put back the step before it, and none is left out" (seed: u32) {
  for trial in random_trials(seed, 0.5) {
    Timeline { times, ready_at, .. } = trial.outcome
    for breach in trial.outcome.breaches {
      var start = 2 * breach.late_step + 1
      for step in trial.outcome.earlier_delays(breach) {
        expect trial.accounts_for(step, start)
        expect breach.since < min(ready_at[step], times[start])
        expect times[2 * step + 1] < times[start]
        start = 2 * step + 1
      }

      // The trail stops at a start that was on time, or put back before the limit began to run.
      steps = List.filled_by(ready_at.size, step => step)
      expect times[start] == trial.timetable.times[start]
        or times[start] <= breach.since
        or steps.any(step => ready_at[step] <= breach.since and trial.accounts_for(step, start))
    }
  }
}
