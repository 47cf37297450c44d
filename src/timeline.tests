test "the audit refuses a broken minimum, and a broken maximum that wasn't reported" {
  rest = Limit { from: 0, to: 1, offset: 5, wish: 5, is_maximum: false, source: :gap, line: 1 }
  limits = [rest, Limit { ..rest, from: 1, to: 0, offset: -8, is_maximum: true }]
  expect ending_at(8, reported: []).passes_audit(limits)
  expect not ending_at(9, reported: []).passes_audit(limits)
  expect not ending_at(9, reported: [0]).passes_audit(limits)
  expect ending_at(9, reported: [1]).passes_audit(limits)
  expect not ending_at(4, reported: [0]).passes_audit(limits)
}

fn ending_at(time: Int, reported: [LimitId]) -> Timeline {
  breaches = reported.map(limit => Breach { time, late_step: 0, limit, since: 0 })
  Timeline { times: [0, time], ready_at: [], put_back_by: [], happenings: [], breaches }
}
