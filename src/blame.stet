// Makes sure that the delays which are blamed for the first breach are enough to cause one.
//
// Tracing back from the late step now and then misses a delay, such as one that widened a window
// and so let another delay through. Rehearsing again with only some of the delays finds it.
import ./network { Network }
import ./plan { Plan, start_of }
import ./service
import ./solver { Timetable }
import ./timeline { Timeline }

// Returns the steps that have to be named as well as the first breach's `earlier_delays`.
pub fn missed_delays(
  plan: Plan,
  network: Network,
  timetable: Timetable,
  work: [Int],
  timeline: Timeline,
) -> List<Size> {
  proved require plan.is_well_formed() and network.is_compiled_from(plan)
  proved require timetable.fits(network)
  proved require work.size == plan.steps.size and every needed in work { needed > 0 }

  breach = timeline.breaches.first() else return []
  traced = Set.of(timeline.earlier_delays(breach.overrun) + [breach.overrun.late_step])
  others = List<Size>.filled_by(work.size, step => step).filter(step => {
    work[step] > plan.steps[step].duration.least
      and timeline.times[start_of(step)] < breach.overrun.time
      and not traced.has(step)
  })

  needed_among(others, chosen => {
    var trial = plan.steps.map(step => Int(step.duration.least))
    for step in traced.keys() + chosen { trial[step] = work[step] }
    again = service.serve(plan, network, timetable, trial)
    again.overruns.any(overrun => traced.has(overrun.late_step))
  })
}

// All of the steps together have to be enough. This returns a few that are, found by bisection.
fn needed_among(steps: [Size], is_enough: fn([Size]) -> Bool) -> List<Size> {
  var needed = List<Size>(), enough = steps.size
  while enough > 0 and not is_enough(needed) {
    var too_few = 0
    while enough - too_few > 1 {
      middle = (too_few + enough) / 2
      if is_enough(copy needed + steps[..middle]) { enough = middle } else { too_few = middle }
    }

    enough -= 1
    needed.push(steps[enough])
  }

  needed
}
