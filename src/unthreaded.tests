// Drives the dispatcher from a plain loop, in place of the kitchen's threads.
import ./dispatcher { Dispatcher }
import ./network { compile }
import ./plan { Plan }
import ./solver
import ./timeline { Timeline }

// Rehearses with no threads, where each step needs `work[step]` seconds. With `every_second`, it
// ignores `wake_at`. Returns none if the plan is impossible.
pub fn rehearse(written: Plan, work: [Int], every_second: Bool = false) -> Timeline? {
  compiled = compile(written)
  :possible(timetable) = solver.solve(compiled) else return none
  var dispatcher = Dispatcher.new(written, compiled, timetable), now = 0
  var alarms = List<(Size, Int)>()
  loop {
    reply = dispatcher.advance(now, alarms.filter(alarm => alarm.1 == now).map(alarm => alarm.0))
    if dispatcher.is_done() { return dispatcher.finish() }
    for step in reply.released { alarms.push((step, now + work[step])) }
    var wakes = alarms.map(alarm => alarm.1).filter(time => time > now)
    if reply.wake_at is some(time) { wakes.push(time) }
    next = wakes.min() else panic("everyone is waiting for someone else")
    expect next > now
    now = if every_second { now + 1 } else { next }
  }
}
