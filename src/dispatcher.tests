import ./network { compile }
import ./parser

// Rehearses with no threads, where each step needs `work[step]` seconds. With `every_second`, it
// ignores `wake_at`. Returns none if the plan is impossible.
fn rehearse(written: Plan, work: [Int], every_second: Bool = false) -> Timeline? {
  compiled = compile(written)
  :possible(timetable) = solver.solve(compiled) else return none
  var dispatcher = Dispatcher.new(written, compiled, timetable), now = 0
  var alarms = List<(Size, Int)>()
  loop {
    orders = dispatcher.advance(now, alarms.filter(alarm => alarm.1 == now).map(alarm => alarm.0))
    if dispatcher.is_done() { return dispatcher.finish() }
    for step in orders.released { alarms.push((step, now + work[step])) }
    var wakes = alarms.map(alarm => alarm.1).filter(time => time > now)
    if orders.wake_at is some(time) { wakes.push(time) }
    next = wakes.min() else panic("everyone is waiting for someone else")
    expect next > now
    now = if every_second { now + 1 } else { next }
  }
}

// `broken` has the time, the late step and the limit's line for each breach.
data Summary { times: List<Int>, broken: List<(Int, Size, Size)> = [] }

fn summary(text: Str, work: [Int]) -> Summary {
  written = parser.parse(text)
  limits = compile(written).limits
  outcome = rehearse(written, work) else panic("the plan is possible")
  broken = outcome.breaches.map(each => (each.time, each.late_step, limits[each.limit].line))
  Summary { times: outcome.times, broken }
}

const two_plates = """
  cook grill
    step steak 100s..
  cook sauces
    step sauce 10s..20s
  together 30s steak sauce
  """

test "with no delay, service follows the timetable" {
  expect summary(two_plates, [100, 10]) == Summary { times: [0, 0, 100, 90, 100] }
}

test "a step that's ready is held for a late neighbor, but not past its own range" {
  expect summary(two_plates, [105, 10]) == Summary { times: [0, 0, 105, 90, 105] }
  expect summary(two_plates, [140, 10]) == Summary { times: [0, 0, 140, 90, 110] }
}

test "one second more breaks the limit, and service goes on" {
  expect summary(two_plates, [141, 10])
    == Summary { times: [0, 0, 141, 90, 110], broken: [(140, 0, 5)] }
}

test "a step can break its own range" {
  expect summary(two_plates, [100, 21])
    == Summary { times: [0, 0, 111, 90, 111], broken: [(110, 1, 4)] }
}

test "a deadline is reported as soon as it's lost, long before it passes" {
  text = "cook a\nstep sear 10s..\nstep rest 50s\ngap service -> rest.end ..70s"
  expect summary(text, [30, 50]) == Summary { times: [0, 0, 30, 30, 80], broken: [(20, 0, 4)] }
}

test "food waits rather than overcooks" {
  text = two_plates.replace("together 30s", "together 0s")
  expect summary(text, [200, 10]) == Summary { times: [0, 0, 200, 90, 110], broken: [(110, 0, 5)] }
}

test "a delay of years passes at once" {
  expect summary(two_plates, [1_000_000_000, 10]).times == [0, 0, 1_000_000_000, 90, 110]
}

expect summary("cook idle", []) == Summary { times: [0] }
