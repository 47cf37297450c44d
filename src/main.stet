// The command line. README.md lists the exit codes.
import cli
import io
import system
import ./blame
import ./deadlines
import ./fitter { ImpossibleDish, ImpossibleTable }
import ./kitchen
import ./network { Network }
import ./orders
import ./pace
import ./parser
import ./plan { Plan }
import ./printer
import ./remark { Remark }
import ./report
import ./seconds { Seconds }
import ./solver { Timetable }
import ./ties
import ./windows { Windows }

// Rehearses a kitchen's service on a simulated clock.
type Command =
  | check(plan: cli.FileOrDash)  // print each step's windows, or why the plan is impossible
  | run(plan: cli.FileOrDash, RunOptions)  // rehearse the service, and print its timeline
  | plan(orders: cli.FileOrDash, PlanOptions)  // write the night's plan from its dishes and tables

data RunOptions {
  delays: List<Text>,  // make a step take longer, as in sear=90s
  seed: u64?,          // draw each step's time from its range, where it would be the shortest
}

data PlanOptions {
  promise: Text?,  // give each table's plates a deadline, this long after its order
}

Command is cli.Cli
RunOptions is cli.Cli { delays as "-d --delay STEP=TIME", seed as "--seed N" }
PlanOptions is cli.Cli { promise as "--promise TIME" }

const all_is_well: u8 = 0
const broken_limit: u8 = 1
const bad_input: u8 = 2
const impossible_plan: u8 = 3
const lost_output: u8 = 4
const closed_pipe: u8 = 141  // as for a program that SIGPIPE ends

data Answer { text: Text, exit_code: u8, warnings: List<Remark> = [] }
data BadInput { message: Text }

fn main() -> u8 {
  command = cli.read<Command>("plates") catch e { return cli.report(e) }
  file_name = command.file().text()
  answer = carry_out(command) catch e {
    return match e {
      BadInput(input) => complain(bad_input, input.message)
      Remark(mistake) => complain(bad_input, mistake.in_file(file_name))
      ImpossibleTable(refusal) => complain(impossible_plan, refusal.reason.in_file(file_name))
      ImpossibleDish(dish) => {
        io.print_error(dish.circle.trim_end())
        impossible_plan
      }
    }
  }

  io.write_stdout(answer.text) catch e {
    if e.reason is :closed { return closed_pipe }
    return io.report(lost_output, "plates: the output is incomplete: {e}")
  }

  for warning in answer.warnings {
    Log.line("plates: {system.unquoted_line(warning.in_file(file_name))}")
  }

  answer.exit_code
}

fn Command.file(self) -> cli.FileOrDash {
  match self {
    :check(file) | :run(file, _) | :plan(file, _) => file
  }
}

fn complain(exit_code: u8, message: Str) -> u8 {
  io.report(exit_code, "plates: {system.unquoted_line(message)}")
}

fn carry_out(command: Command) -> Answer {
  match command {
    :check(file) => check(read_plan(file))
    :run(file, options) => run(read_plan(file), options)
    :plan(file, options) => write_plan(file, read_promise(options))
  }
}

fn read_plan(file: cli.FileOrDash) -> Plan {
  claim if succeeds { result.is_well_formed() and not result.steps.is_empty() }

  text = read_text(file, called: "the plan")
  plan = parser.parse(text)
  if plan.steps.is_empty() {
    fail BadInput { message: "{file.text()}: the plan has no steps" }
  }

  plan
}

fn read_text(file: cli.FileOrDash, called: Str) -> Text {
  bytes = io.reader_or_stdin(file.path()).read_all() catch e {
    fail BadInput { message: e.unquoted() }
  }

  bytes.into_text() else fail BadInput { message: "{file.text()}: {called} isn't UTF-8" }
}

fn check(plan: Plan) -> Answer {
  proved require plan.is_well_formed() and not plan.steps.is_empty()

  if_possible(plan, (compiled, timetable) => {
    windows = Windows.new(compiled, timetable.times)
    Answer { text: report.timetable(plan, timetable.times, windows), exit_code: all_is_well }
  })
}

fn run(plan: Plan, options: RunOptions) -> Answer {
  proved require plan.is_well_formed() and not plan.steps.is_empty()

  work = pace.work_for(plan, options.delays, options.seed) catch e {
    fail BadInput { message: "--delay {e.message}" }
  }

  if_possible(plan, (compiled, timetable) => {
    timeline = kitchen.rehearse(plan, compiled, timetable, work)
    findings = blame.findings(plan, compiled, timetable, work, timeline)
    Answer {
      text: report.rehearsal(plan, compiled, timeline, findings),
      exit_code: if timeline.breaches.is_empty() { all_is_well } else { broken_limit },
    }
  })
}

fn read_promise(options: PlanOptions) -> Seconds? {
  word = try options.promise
  seconds.parse(word)
    else fail BadInput { message: "--promise: '{word}' isn't {seconds.expected_form}" }
}

// Its refusals are failures, which go to standard error and so can't be taken for a plan.
fn write_plan(file: cli.FileOrDash, promise: Seconds?) -> Answer {
  text = read_text(file, called: "the file")
  tonight = orders.parse(text)
  if tonight.tables.is_empty() {
    fail BadInput { message: "{file.text()}: there are no tables" }
  }

  night = fitter.fit(tonight)
  var warnings = ties.warnings(tonight)
  if promise is some(wait) { warnings.append(deadlines.warnings(tonight, night, wait)) }
  Answer { text: printer.plan_text(tonight, night, promise), exit_code: all_is_well, warnings }
}

inline fn if_possible(plan: Plan, answer: fn(Network, Timetable) -> Answer) -> Answer {
  proved require plan.is_well_formed() and not plan.steps.is_empty()

  compiled = network.compile(plan)
  match solver.solve(compiled) {
    :possible(timetable) => answer(compiled, timetable)
    :impossible(circle) => {
      Answer { text: report.refusal(plan, compiled, circle), exit_code: impossible_plan }
    }
  }
}
