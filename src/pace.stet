// Decides how long each step really takes in a rehearsal.
import ./plan { Plan }
import ./seconds

pub data BadDelay { message: Text }

// A step takes its shortest time, plus any `delays` that name it, such as "sear=90s".
pub fn work_for(plan: Plan, delays: [Text]) -> List<Int> {
  var work = plan.steps.map(step => Int(step.duration.least))
  for delay in delays {
    (name, some(time)) = delay.cut('=')
      else fail BadDelay { message: "{delay}: expected STEP=TIME" }
    step = plan.steps.find_where(step => step.name == name)
      else fail BadDelay { message: "{delay}: there's no step named '{name}'" }
    extra = seconds.parse(time)
      else fail BadDelay { message: "{delay}: '{time}' isn't {seconds.expected_form}" }
    work[step] += extra
  }

  work
}
