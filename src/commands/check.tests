// Tests of `plates check`, and of the refusals that `run` shares with it.
import server/scenarios { CommandResult, run_command }
import ../main { complaint, steak_with_jus, with_tool }

test "check lists each step's windows" with scenarios {
  expected = """
    cook    step         planned        may start    may end
    grill   sear         0:00 to 4:00   0:00..4:45   4:00..8:45
    grill   carve        9:00 to 9:45   9:00..13:45  9:45..14:30
    grill   plate-steak  9:45 to 10:15  9:45..14:30  10:15..15:00
    sauces  reduce       0:00 to 3:00   0:00..9:30   3:00..12:30
    sauces  bearnaise    7:45 to 9:45   6:00..12:30  9:00..14:30
    fish    fry-sole     6:45 to 9:45   4:25..11:50  8:25..14:50
    fish    plate-sole   9:45 to 10:15  8:55..14:50  9:55..15:20

    The plan is possible. Service should take 10m15s.

    """
  with_tool(() => {
    expect run_command("check table4.plan") == CommandResult { stdout: expected }
  })
}

test "a deadline closes every window that leads to it" with scenarios {
  expected = """
    cook    step   planned       may start    may end
    grill   sear   0:00 to 4:00  0:00..2:30   4:00..6:30
    grill   plate  9:00 to 9:30  9:00..11:30  9:30..12:00
    sauces  jus    8:00 to 9:00  6:15..10:30  8:15..11:30

    The plan is possible. Service should take 9m30s.

    """
  with_tool(() => {
    expect run_command("check -", input: steak_with_jus) == CommandResult { stdout: expected }
  })
}

const impossible = """
  cook grill
    step sear 4m..6m
    step wipe 10m
    step carve 1m
  gap sear -> carve 5m..8m
  """

const its_circle = """
  The plan is impossible. These limits form a circle:
    line 3: wipe.start waits for sear.end
    line 3: wipe.end is at least 10m after wipe.start
    line 4: carve.start waits for wipe.end
    line 5: carve.start is at most 8m after sear.end
  Together they put sear.end 2m after itself.

  """

test "an impossible plan is refused with its circle" with scenarios {
  with_tool(() => {
    expect run_command(each("check -", "run -"), input: impossible)
      == CommandResult { exit_code: 3, stdout: its_circle }
  })
}

test "a deadline that's too soon is refused with a circle through service" with scenarios {
  circle = """
    The plan is impossible. These limits form a circle:
      line 2: sear.start waits for service
      line 2: sear.end is at least 4m after sear.start
      line 6: plate.start is at least 5m after sear.end
      line 3: plate.end is at least 30s after plate.start
      line 8: plate.end is at most 9m after service
    Together they put service 30s after itself.

    """
  with_tool(() => {
    expect run_command(each("check -", "run -"), input: steak_with_jus.replace("..12m", "..9m"))
      == CommandResult { exit_code: 3, stdout: circle }
  })
}

test "a plan that can't be read" with scenarios {
  with_tool(() => {
    expect run_command("check nope") == complaint("nope: no such file or folder")
    expect run_command("check -", input: [0xff]) == complaint("-: the plan isn't UTF-8")
    expect run_command("check -", input: "\ncook") == complaint("-: line 2: expected: cook NAME")
  })
}

test "a plan with no steps is refused" with scenarios {
  with_tool(() => {
    command = each("check", "run")
    text = each("", "# Tonight\ncook grill\ncook fish\n", "# Tonight\rcook grill\rstep sear 4m\r")
    expect run_command("{command} -", input: text) == complaint("-: the plan has no steps")
    scenarios.write_file("dinner.plan", text)
    expect run_command("{command} dinner.plan") == complaint("dinner.plan: the plan has no steps")
  })
}

test "a mistake on a line is reported before the lack of steps" with scenarios {
  with_tool(() => {
    expect run_command(each("check -", "run -"), input: "cook grill\ngap sear -> carve")
      == complaint("-: line 2: there's no step named 'sear'")
  })
}

test "a cook with no steps is fine beside one who has some" with scenarios {
  with_tool(() => {
    text = "cook idle\ncook grill\nstep sear 4m\ncook spare"
    expect run_command(each("check -", "run -"), input: text).exit_code == 0
  })
}
