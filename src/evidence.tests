import ./parser
import ./plan { end_of, start_of }
import ./unthreaded

test "a late steak puts back a wipe, by way of a sole that's held as long as it can be" {
  written = parser.parse("""
    cook grill
      step steak 20s..
    cook fish
      step sole 20s..25s
      step wipe 5s
    together 1m steak sole
    """)
  (steak, sole, wipe) = (0, 1, 2)
  outcome = unthreaded.rehearse(written, [40, 20, 5]) else panic("the plan is possible")
  traces = outcome.evidence.traces
  expect traces[start_of(sole)] == Trace { anchor: start_of(sole) }
  expect traces[end_of(steak)] == Trace { put_back_by: steak, anchor: end_of(steak) }
  expect traces[end_of(sole)]
    == Trace { put_back_by: steak, pulled: end_of(sole), anchor: start_of(sole) }
  expect traces[start_of(wipe)]
    == Trace { put_back_by: steak, pulled: end_of(sole), anchor: start_of(wipe) }
}
