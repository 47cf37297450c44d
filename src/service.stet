// Drives the dispatcher from a plain loop. A proof can't follow threads, so it's here that service
// is proved to come to an end, however long the cooks take. The tests compare it with the kitchen.
import ./dispatcher { Dispatcher }
import ./network { Network }
import ./plan { Plan }
import ./seconds { plus }
import ./solver { Timetable }
import ./timeline { Timeline }

pub fn serve(plan: Plan, network: Network, timetable: Timetable, work: [Int]) -> Timeline {
  proved require plan.is_well_formed() and network.is_compiled_from(plan)
  proved require timetable.fits(network)
  proved require work.size == plan.steps.size and every needed in work { needed > 0 }
  claim terminates
  claim never panics except [plus, seconds.minus]

  var dispatcher = Dispatcher.new(plan, network, timetable), now = 0
  var alarms = List.filled(work.size, 0)  // by step: when its cook will be ready, once it has begun
  loop {
    // Each call after the first either lets an event happen, or is nearer to a cook's alarm.
    decreases (
      if dispatcher.last_call < 0 { 1 } else { 0 },
      dispatcher.events_left(),
      alarms.sum(alarm => max(alarm - dispatcher.last_call, 0)),
    )
    invariant dispatcher.is_between_calls()
      and dispatcher.network == network
      and alarms.size == work.size
    invariant dispatcher.last_call < now <= (dispatcher.wake_at else now)
    invariant every step in dispatcher.working { step < alarms.size and alarms[step] >= now }
    invariant dispatcher.last_call < 0
      or not dispatcher.working.is_empty()
      or dispatcher.is_due(now)

    spec before = dispatcher
    spec alarms_before = alarms
    reply = dispatcher.advance(now, dispatcher.working.filter(step => alarms[step] == now))
    if dispatcher.is_done() { return dispatcher.finish() }
    for at, step in reply.released {
      invariant alarms.size == work.size and if at == 0 { alarms == alarms_before }
      invariant every other in dispatcher.working {
        alarms[other] > now or reply.released[at..].has(other)
      }

      alarms[step] = plus(now, work[step])
    }

    prove dispatcher.events_left() >= 0 and alarms.sum(alarm => max(alarm - now, 0)) >= 0
    prove if reply.released.is_empty() and not before.working.is_empty() {
      alarms.sum(alarm => max(alarm - now, 0))
        < alarms_before.sum(alarm => max(alarm - before.last_call, 0))
    } by {
      comes_nearer(alarms, before.working[0], before.last_call, now)
    }

    var wakes = dispatcher.working.map(step => alarms[step])
    if reply.wake_at is some(time) { wakes.push(time) }
    now = wakes.min() else panic("everyone is waiting for someone else")
  }
}

proof fn comes_nearer(alarms: [Int], step: Int, then: Int, now: Int) {
  require 0 <= step < alarms.size, then < now <= alarms[step]
  claim alarms.sum(alarm => max(alarm - now, 0)) < alarms.sum(alarm => max(alarm - then, 0))
}
