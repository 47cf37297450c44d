// Reads a printed plan back as `check` would, to see that the fitter and the printer got it right.
import ./meaning
import ./network
import ./parser
import ./plan { Plan, end_of }
import ./solver
import ./windows { Windows }

// Says that a table's plates can all end by `time`, which is what the fitter found for the table
// before it fitted any later one.
pub data Landing { plates: List<Text>, time: Int }

pub spec fn Landing.is_kept(self, written: Plan, times: [Int]) -> Bool {
  every plate in @plates {
    any index, step in written.steps {
      step.name == plate and times.get(meaning.end(index)) is some(end) and end <= @time
    }
  }
}

// One timing keeps every limit of the plan, and every landing.
pub spec fn can_keep(written: Plan, landings: [Landing]) -> Bool {
  any times: List<Int> {
    meaning.is_timing_for(written, times, excused: [])
      and every landing in landings { landing.is_kept(written, times) }
  }
}

pub fn passes(text: Str, landings: [Landing]) -> Bool {
  claim if result { can_keep(parser.parse(text), landings) }

  written = parser.parse(text) catch _ { return false }
  compiled = network.compile(written)
  :possible(timetable) = solver.solve(compiled) else return false
  soonest = Windows.new(compiled, timetable.times).earliest
  prove meaning.is_timing_for(written, soonest, excused: [])
  are_kept(landings, written, soonest)
}

fn are_kept(landings: [Landing], written: Plan, times: [Int]) -> Bool {
  claim if result {
    every landing in landings { landing.is_kept(written, times) }
  }

  var steps = Map<Text, Size>()
  for index, step in written.steps {
    invariant every name, at in steps { at < index and written.steps[at].name == name }

    steps[step.name] = index
  }

  landings.all(landing => landing.plates.all(plate => {
    steps.get(plate) is some(step) and times[end_of(step)] <= landing.time
  }))
}
