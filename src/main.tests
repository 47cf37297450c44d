// Runs the real main on a simulated machine. Each command's own tests are in commands/.
import server/scenarios { CommandResult, run_command, start_command }

const table4: [u8] = embed "../examples/table4.plan"

pub fn with_tool(scene: fn()) {
  scenarios.run(main, autostart: false, files: [("table4.plan", table4)], scene)
}

pub fn complaint(message: Str) -> CommandResult {
  CommandResult { exit_code: 2, stderr: "plates: {message}\n" }
}

pub const steak_with_jus = """
  cook grill
    step sear 4m..6m
    step plate 30s..1m
  cook sauces
    step jus 1m..2m
  gap sear -> plate 5m..8m
  gap jus -> plate ..45s
  gap service -> plate.end ..12m
  """

test "a reader that goes away ends the tool quietly" with scenarios {
  with_tool(() => {
    process = start_command("run table4.plan")
    process.close_output()
    expect process.wait_for_exit(1m) == 141
  })
}

const bistro: [u8] = embed "../examples/bistro.orders"

test "the bistro's orders give a plan that can be rehearsed" with scenarios {
  with_tool(() => {
    written = run_command("plan -", input: bistro).stdout
    expect run_command("run -", input: written).stdout
      .ends_with("Service took 19m35s, and kept every limit.\n")
  })
}

const readme: [u8] = embed "../README.md"
const first_orders: [u8] = embed "../examples/first.orders"

// Returns whether the README has this text as an indented block.
fn is_in_readme(text: Str) -> Bool {
  block = text.lines().map(line => if line.is_empty() { "\n" } else { "    {line}\n" }).join("")
  readme.contains("\n\n{block}\n")
}

test "the README's first rehearsal runs as it's shown" with scenarios {
  with_tool(() => {
    scenarios.write_file("first.orders", first_orders)
    planned = run_command("plan first.orders --promise 11m")
    delays = "--delay t1/steak/sear=80s --delay t1/steak/plate=20s"
    rehearsed = run_command("run - {delays}", input: planned.stdout)
    expect (planned.exit_code, rehearsed.exit_code, planned.stderr + rehearsed.stderr) == (0, 1, "")
    expect readme.contains("first.orders --promise 11m >")
      and readme.contains("first.plan {delays}\n")
    expect is_in_readme(first_orders.utf8_lossy())
    expect is_in_readme(planned.stdout) and is_in_readme(rehearsed.stdout)
  })
}
