// The command line. README.md lists the exit codes.
import cli
import io
import system
import ./network
import ./parser
import ./plan { Plan }
import ./report
import ./solver
import ./windows { Windows }

// Rehearses a kitchen's service on a simulated clock.
type Command =
  | check(plan: cli.FileOrDash)  // print each step's windows, or why the plan is impossible

Command is cli.Cli

const all_is_well: u8 = 0
const bad_input: u8 = 2
const impossible_plan: u8 = 3
const lost_output: u8 = 4

data Answer { text: Text, exit_code: u8 }
data BadInput { message: Text }

fn main() -> u8 {
  command = cli.read<Command>("plates") catch e { return cli.report(e) }
  answer = carry_out(command) catch e {
    return io.report(bad_input, "plates: {system.unquoted_line(e.message)}")
  }

  io.write_stdout(answer.text) catch e {
    return io.report(lost_output, "plates: the output is incomplete: {e}")
  }

  answer.exit_code
}

fn carry_out(command: Command) -> Answer {
  match command {
    :check(file) => check(read_plan(file))
  }
}

fn read_plan(file: cli.FileOrDash) -> Plan {
  bytes = io.reader_or_stdin(file.path()).read_all() catch e {
    fail BadInput { message: e.unquoted() }
  }

  text = bytes.utf8() else fail BadInput { message: "{file.text()}: the plan isn't UTF-8" }
  parser.parse(text) catch mistake {
    fail BadInput { message: "{file.text()}: line {mistake.line}: {mistake.message}" }
  }
}

fn check(plan: Plan) -> Answer {
  compiled = network.compile(plan)
  match solver.solve(compiled) {
    :possible(timetable) => {
      windows = Windows.new(compiled, timetable.times)
      Answer { text: report.timetable(plan, timetable.times, windows), exit_code: all_is_well }
    }
    :impossible(circle) => {
      Answer { text: report.refusal(plan, compiled, circle), exit_code: impossible_plan }
    }
  }
}
