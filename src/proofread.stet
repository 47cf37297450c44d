// Reads a printed plan back as `check` would, to see that the fitter and the printer got it right.
import ./meaning
import ./network
import ./parser
import ./plan { Plan, end_of }
import ./solver
import ./windows { Windows }

// Says that a table's plates can all end by `landing`, which is what the fitter found for the table
// before it fitted any later one.
pub data Promise { plates: List<Text>, landing: Int }

pub spec fn Promise.is_kept(self, written: Plan, times: [Int]) -> Bool {
  every plate in @plates {
    any index, step in written.steps {
      step.name == plate and times.get(meaning.end(index)) is some(time) and time <= @landing
    }
  }
}

// One timing keeps every limit of the plan, and every promise.
pub spec fn can_keep(written: Plan, promises: [Promise]) -> Bool {
  any times: List<Int> {
    meaning.is_timing_for(written, times, excused: [])
      and every promise in promises { promise.is_kept(written, times) }
  }
}

pub fn passes(text: Str, promises: [Promise]) -> Bool {
  claim if result { can_keep(parser.parse(text), promises) }

  written = parser.parse(text) catch _ { return false }
  compiled = network.compile(written)
  :possible(timetable) = solver.solve(compiled) else return false
  soonest = Windows.new(compiled, timetable.times).earliest
  prove meaning.is_timing_for(written, soonest, excused: [])
  are_kept(promises, written, soonest)
}

fn are_kept(promises: [Promise], written: Plan, times: [Int]) -> Bool {
  claim if result {
    every promise in promises { promise.is_kept(written, times) }
  }

  var steps = Map<Text, Size>()
  for index, step in written.steps {
    invariant every name, at in steps { at < index and written.steps[at].name == name }

    steps[step.name] = index
  }

  promises.all(promise => promise.plates.all(plate => {
    steps.get(plate) is some(step) and times[end_of(step)] <= promise.landing
  }))
}
