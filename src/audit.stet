// Checks a finished rehearsal against the plan, and against the time that each cook really needed.
import ./meaning { Timing, end, start }
import ./network { Limit, Network }
import ./plan { Plan, end_of, service_begins, start_of }
import ./timeline { Overrun, Timeline }
import ./verify

pub spec fn is_honest(timeline: Timeline, plan: Plan, limits: [Limit]) -> Bool {
  meaning.is_timing_for(plan, timeline.times, excused: given_up(timeline, limits))
    and lists_every_event(timeline)
    and (every step in 0..plan.steps.size { came_off_in_time(step, timeline, plan, limits) })
    and (every breach in timeline.breaches { was_late(breach.overrun, timeline, plan) })
    and every overrun in timeline.overruns { was_late(overrun, timeline, plan) }
}

pub spec fn given_up(timeline: Timeline, limits: [Limit]) -> [Limit] {
  timeline.breaches.filter_map(breach => limits.get(breach.limit))
}

// The rows that are printed have each start and end once, at its real time and in its window.
pub spec fn lists_every_event(timeline: Timeline) -> Bool {
  (every event in 1..timeline.times.size {
    timeline.happenings.count(happening => happening.event == event) == 1
  })
    and every happening in timeline.happenings {
      timeline.times.get(happening.event) == happening.time and happening.window.has(happening.time)
    }
}

// The step that's blamed had had its shortest time, and its cook still wasn't ready.
pub spec fn was_late(overrun: Overrun, timeline: Timeline, plan: Plan) -> Bool {
  plan.steps.get(overrun.late_step) is some(step)
    and timeline.times.get(start(overrun.late_step)) is some(started)
    and timeline.ready_at.get(overrun.late_step) is some(ready)
    and started + step.duration.least <= overrun.time < ready
}

// The step wasn't held past its longest time, or else it ended in the second that a minimum was
// met.
pub spec fn came_off_in_time(step: Int, timeline: Timeline, plan: Plan, limits: [Limit]) -> Bool {
  plan.steps.get(step) is some(written)
    and timeline.times.get(start(step)) is some(started)
    and timeline.times.get(end(step)) is some(ended)
    and timeline.ready_at.get(step) is some(ready)
    and if written.duration.most is some(most) {
      ended <= max(started + most, ready) or any limit in limits {
        not limit.is_maximum
          and limit.to == end(step)
          and timeline.times.get(limit.from) is some(since)
          and ended == since + limit.offset
      }
    }
}

// Each cook got all the time that they needed.
pub spec fn waited_for_cooks(timeline: Timeline, work: [Int]) -> Bool {
  timeline.ready_at.size == work.size
    and timeline.times.size == 2 * work.size + 1
    and every step, seconds in work {
      timeline.times[start(step)] + seconds == timeline.ready_at[step]
        and timeline.ready_at[step] <= timeline.times[end(step)]
    }
}

pub fn passes(timeline: Timeline, plan: Plan, network: Network, work: [Int]) -> Bool {
  proved require network.is_compiled_from(plan)
  claim if result {
    is_honest(timeline, plan, network.limits) and waited_for_cooks(timeline, work)
  }

  // If nobody is late, no limit is given up.
  claim if result and every index, step in plan.steps { work.get(index) == step.duration.least } {
    timeline.breaches.is_empty()
  }

  timeline.times.size == network.event_count
    and timeline.times[service_begins] == 0
    and has_full_steps(timeline, work)
    and has_every_event(timeline)
    and holds_nothing_too_long(timeline, plan, network)
    and keeps_or_reports(timeline, network.limits)
    and timeline.breaches.all(breach => is_late(breach.overrun, timeline, plan))
    and timeline.overruns.all(overrun => is_late(overrun, timeline, plan))
}

fn has_full_steps(timeline: Timeline, work: [Int]) -> Bool {
  claim if result { waited_for_cooks(timeline, work) }

  if timeline.ready_at.size != work.size or timeline.times.size != 2 * work.size + 1 {
    return false
  }

  for step, ready in timeline.ready_at {
    if ready != timeline.times[start_of(step)] + work[step] { return false }
    if timeline.times[end_of(step)] < ready { return false }
  }

  true
}

fn has_every_event(timeline: Timeline) -> Bool {
  claim if result { lists_every_event(timeline) }

  var counts = List.filled(timeline.times.size, 0)
  for at, happening in timeline.happenings {
    invariant counts.size == timeline.times.size and every event, count in counts {
      count == timeline.happenings[..at].count(done => done.event == event)
    }

    if happening.time != timeline.times[happening.event] { return false }
    if not happening.window.has(happening.time) { return false }
    counts[happening.event] += 1
  }

  counts[1..].all(count => count == 1)
}

fn holds_nothing_too_long(timeline: Timeline, plan: Plan, network: Network) -> Bool {
  proved require timeline.times.size == 2 * plan.steps.size + 1
    and timeline.ready_at.size == plan.steps.size
  claim if result {
    every step in 0..plan.steps.size { came_off_in_time(step, timeline, plan, network.limits) }
  }

  for index, step in plan.steps {
    most = step.duration.most else continue
    ended = timeline.times[end_of(index)]
    if ended <= max(timeline.times[start_of(index)] + most, timeline.ready_at[index]) { continue }
    had_to_wait = network.limits_to(end_of(index)).any(id => {
      limit = network.limits[id]
      not limit.is_maximum and ended == timeline.times[limit.from] + limit.offset
    })

    if not had_to_wait { return false }
  }

  true
}

// Returns whether every minimum was kept, and every maximum was kept or reported. Only a maximum
// may be reported, and only once.
fn keeps_or_reports(timeline: Timeline, limits: [Limit]) -> Bool {
  claim if result {
    Timing { times: timeline.times, excused: given_up(timeline, limits) }.keeps_limits(limits)
  }

  reported = Set.of(timeline.breaches.map(breach => breach.limit))
  if reported.size < timeline.breaches.size { return false }
  for id, limit in limits {
    is_sound = if reported.has(id) { limit.is_maximum } else { verify.keeps(limit, timeline.times) }
    if not is_sound { return false }
  }

  true
}

fn is_late(overrun: Overrun, timeline: Timeline, plan: Plan) -> Bool {
  claim if result { was_late(overrun, timeline, plan) }

  (step, time) = (overrun.late_step, overrun.time)
  timeline.times[start_of(step)] + plan.steps[step].duration.least <= time < timeline.ready_at[step]
}
