// Decides how long each step really takes in a rehearsal.
import random
import ./plan { Plan }
import ./seconds

pub data BadDelay { message: Text }

// A step takes its shortest time, or with a seed, any time in its range. Then come the `delays`
// that name it, such as "sear=90s".
pub fn work_for(plan: Plan, delays: [Text], seed: u64? = none) -> List<Int> {
  claim if succeeds {
    result.size == plan.steps.size
      and every index, step in plan.steps { result[index] >= step.duration.least }
  }

  var work = plan.steps.map(step => Int(step.duration.least))
  if seed is some(number) {
    var rng = random.new(number)
    for index, step in plan.steps {
      if step.duration.most is some(most) and most > work[index] {
        work[index] = rng.between(work[index], most)
      }
    }
  }

  for delay in delays {
    (name, some(time)) = delay.cut('=')
      else fail BadDelay { message: "{delay}: expected STEP=TIME" }
    step = plan.steps.find_where(step => step.name == name)
      else fail BadDelay { message: "{delay}: there's no step named '{name}'" }
    extra = seconds.parse(time)
      else fail BadDelay { message: "{delay}: '{time}' isn't {seconds.expected_form}" }
    work[step] += extra
  }

  work
}
