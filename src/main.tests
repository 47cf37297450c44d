// These tests run the real main on a simulated machine.
import server/scenarios { CommandResult, run_command }

const table4: [u8] = embed "../examples/table4.plan"

fn with_tool(scene: fn()) {
  scenarios.run(main, autostart: false, files: [("table4.plan", table4)], scene)
}

test "check lists each step's windows" with scenarios {
  expected = """
    cook    step         planned        may start    may end
    grill   sear         0:00 to 4:00   0:00..4:45   4:00..8:45
    grill   carve        9:00 to 9:45   9:00..13:45  9:45..14:30
    grill   plate-steak  9:45 to 10:15  9:45..14:30  10:15..15:00
    sauces  reduce       0:00 to 3:00   0:00..9:30   3:00..12:30
    sauces  bearnaise    7:45 to 9:45   6:00..12:30  9:00..14:30
    fish    fry-sole     6:45 to 9:45   4:25..11:50  8:25..14:50
    fish    plate-sole   9:45 to 10:15  8:55..14:50  9:55..15:20

    The plan is possible. Service should take 10m15s.

    """
  with_tool(() => {
    expect run_command("check table4.plan") == CommandResult { stdout: expected }
  })
}

const impossible = """
  cook grill
    step sear 4m..6m
    step wipe 10m
    step carve 1m
  gap sear -> carve 5m..8m
  """

const its_circle = """
  The plan is impossible. These limits form a circle:
    line 3: wipe.start waits for sear.end
    line 3: wipe.end is at least 10m after wipe.start
    line 4: carve.start waits for wipe.end
    line 5: carve.start is at most 8m after sear.end
  Together they put sear.end 2m after itself.

  """

test "an impossible plan is refused with its circle" with scenarios {
  with_tool(() => {
    expect run_command("check -", input: impossible)
      == CommandResult { exit_code: 3, stdout: its_circle }
  })
}

fn complaint(message: Str) -> CommandResult {
  CommandResult { exit_code: 2, stderr: "plates: {message}\n" }
}

test "a plan that can't be read" with scenarios {
  with_tool(() => {
    expect run_command("check nope") == complaint("nope: no such file or folder")
    expect run_command("check -", input: [0xff]) == complaint("-: the plan isn't UTF-8")
    expect run_command("check -", input: "\ncook") == complaint("-: line 2: expected: cook NAME")
  })
}
