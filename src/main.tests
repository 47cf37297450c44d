// Runs the real main on a simulated machine. Each command's own tests are in commands/.
import server/scenarios { CommandResult, run_command, start_command }

const table4: [u8] = embed "../examples/table4.plan"

pub fn with_tool(scene: fn()) {
  scenarios.run(main, autostart: false, files: [("table4.plan", table4)], scene)
}

pub fn complaint(message: Str) -> CommandResult {
  CommandResult { exit_code: 2, stderr: "plates: {message}\n" }
}

pub const steak_with_jus = """
  cook grill
    step sear 4m..6m
    step plate 30s..1m
  cook sauces
    step jus 1m..2m
  gap sear -> plate 5m..8m
  gap jus -> plate ..45s
  gap service -> plate.end ..12m
  """

test "a reader that goes away ends the tool quietly" with scenarios {
  with_tool(() => {
    process = start_command("run table4.plan")
    process.close_output()
    expect process.wait_for_exit(1m) == 141
  })
}

const bistro: [u8] = embed "../examples/bistro.orders"

test "the README's orders give a plan that can be rehearsed" with scenarios {
  with_tool(() => {
    written = run_command("plan -", input: bistro).stdout
    expect run_command("run -", input: written).stdout
      .ends_with("Service took 19m35s, and kept every limit.\n")
  })
}
