// These tests run the real main on a simulated machine.
import server/scenarios { CommandResult, run_command, start_command }

const table4: [u8] = embed "../examples/table4.plan"

fn with_tool(scene: fn()) {
  scenarios.run(main, autostart: false, files: [("table4.plan", table4)], scene)
}

test "check lists each step's windows" with scenarios {
  expected = """
    cook    step         planned        may start    may end
    grill   sear         0:00 to 4:00   0:00..4:45   4:00..8:45
    grill   carve        9:00 to 9:45   9:00..13:45  9:45..14:30
    grill   plate-steak  9:45 to 10:15  9:45..14:30  10:15..15:00
    sauces  reduce       0:00 to 3:00   0:00..9:30   3:00..12:30
    sauces  bearnaise    7:45 to 9:45   6:00..12:30  9:00..14:30
    fish    fry-sole     6:45 to 9:45   4:25..11:50  8:25..14:50
    fish    plate-sole   9:45 to 10:15  8:55..14:50  9:55..15:20

    The plan is possible. Service should take 10m15s.

    """
  with_tool(() => {
    expect run_command("check table4.plan") == CommandResult { stdout: expected }
  })
}

const impossible = """
  cook grill
    step sear 4m..6m
    step wipe 10m
    step carve 1m
  gap sear -> carve 5m..8m
  """

const its_circle = """
  The plan is impossible. These limits form a circle:
    line 3: wipe.start waits for sear.end
    line 3: wipe.end is at least 10m after wipe.start
    line 4: carve.start waits for wipe.end
    line 5: carve.start is at most 8m after sear.end
  Together they put sear.end 2m after itself.

  """

test "an impossible plan is refused with its circle" with scenarios {
  with_tool(() => {
    expect run_command(each("check -", "run -"), input: impossible)
      == CommandResult { exit_code: 3, stdout: its_circle }
  })
}

fn complaint(message: Str) -> CommandResult {
  CommandResult { exit_code: 2, stderr: "plates: {message}\n" }
}

test "a plan that can't be read" with scenarios {
  with_tool(() => {
    expect run_command("check nope") == complaint("nope: no such file or folder")
    expect run_command("check -", input: [0xff]) == complaint("-: the plan isn't UTF-8")
    expect run_command("check -", input: "\ncook") == complaint("-: line 2: expected: cook NAME")
  })
}

test "a plan with no steps is refused" with scenarios {
  with_tool(() => {
    command = each("check", "run")
    text = each("", "# Tonight\ncook grill\ncook fish\n", "# Tonight\rcook grill\rstep sear 4m\r")
    expect run_command("{command} -", input: text) == complaint("-: the plan has no steps")
    scenarios.write_file("dinner.plan", text)
    expect run_command("{command} dinner.plan") == complaint("dinner.plan: the plan has no steps")
  })
}

test "a mistake on a line is reported before the lack of steps" with scenarios {
  with_tool(() => {
    expect run_command(each("check -", "run -"), input: "cook grill\ngap sear -> carve")
      == complaint("-: line 2: there's no step named 'sear'")
  })
}

test "a cook with no steps is fine beside one who has some" with scenarios {
  with_tool(() => {
    text = "cook idle\ncook grill\nstep sear 4m\ncook spare"
    expect run_command(each("check -", "run -"), input: text).exit_code == 0
  })
}

test "a delay that can't be read" with scenarios {
  with_tool(() => {
    expect run_command("run table4.plan --delay soup=1m")
      == complaint("--delay soup=1m: there's no step named 'soup'")
    expect run_command("run table4.plan -d sear") == complaint("--delay sear: expected STEP=TIME")
  })
}

const two_plates = """
  cook grill
    step steak 4m..6m
  cook fish
    step sole 1m..1m30s
  together 20s steak sole
  """

test "a step's end shows the windows that it tightened" with scenarios {
  with_tool(() => {
    expect run_command("run table4.plan -d sear=30s").stdout
      .contains("4:00..6:00    delayed 30s; carve.start now 9:30..12:30\n")
  })
}

test "a seed repeats its rehearsal" with scenarios {
  with_tool(() => {
    first = run_command("run table4.plan --seed 7")
    expect first.stdout.contains("delayed") and run_command("run table4.plan --seed 7") == first
    expect run_command("run table4.plan --seed 8") != first
  })
}

test "a delay that fits is absorbed" with scenarios {
  expected = """
    time  cook   what          window      notes
    0:00  grill  starts steak  0:00..
    3:00  fish   starts sole   2:10..5:20
    4:30  fish   ends sole     4:00..4:30  held 30s
    4:50  grill  ends steak    4:10..4:50  delayed 50s

    Service took 4m50s, and kept every limit.

    """
  with_tool(() => {
    expect run_command("run - -d steak=50s", input: two_plates)
      == CommandResult { stdout: expected }
  })
}

test "a delay that breaks a limit is named, and every cook still finishes" with scenarios {
  expected = """
    time  cook   what            window      notes
    0:00  grill  starts steak    0:00..
    3:00  fish   starts sole     2:10..5:20
    4:30  fish   ends sole       4:00..4:30  held 30s
    4:50  grill  overruns steak              BREAKS line 5: steak.end is at most 20s after sole.end
    4:51  grill  ends steak      4:10..6:00  delayed 51s

    Service took 4m51s, and gave up 1 limit.

    At 4:50, a delay of 51s in steak made the plan impossible.
      Gave up line 5: steak.end is at most 20s after sole.end. It came to 21s.

    """
  with_tool(() => {
    expect run_command("run - -d steak=51s", input: two_plates)
      == CommandResult { exit_code: 1, stdout: expected }
  })
}

fn expect_broken(plan: Str, delays: Str, expected: Str) {
  with_tool(() => {
    expect run_command("run - {delays}", input: plan)
      == CommandResult { exit_code: 1, stdout: expected }
  })
}

// Tracing back from the wipe finds only the steak. It takes a second rehearsal to find the fillet.
test "run names every delay that it took to break the first limit" with scenarios {
  plan = """
    cook grill
      step steak 10s..
    cook fish
      step fillet 5s..
      step sole 5s..10s
      step wipe 5s..
    together 1m steak sole
    gap service -> wipe.end ..24s
    """
  expected = """
    time  cook   what           window      notes
    0:00  grill  starts steak   0:00..1:09
    0:00  fish   starts fillet  0:00..0:09
    0:09  fish   ends fillet    0:05..0:14  delayed 4s
    0:09  fish   starts sole    0:09..0:14
    0:19  fish   ends sole      0:14..0:19  held 5s
    0:19  fish   starts wipe    0:19..0:19
    0:20  grill  ends steak     0:10..1:19  delayed 10s
    0:24  fish   overruns wipe              BREAKS line 8: wipe.end is at most 24s after service
    0:25  fish   ends wipe      0:24..      delayed 1s

    Service took 25s, and gave up 1 limit.

    At 0:24, a delay of 1s in wipe made the plan impossible.
      Gave up line 8: wipe.end is at most 24s after service. It came to 25s.
      Earlier delays had put it back: 10s in steak, 4s in fillet.

    """
  expect_broken(plan, "-d steak=10s -d fillet=4s -d wipe=1s", expected)
}

test "a step that breaks its own longest time is blamed alone" with scenarios {
  plan = """
    cook grill
      step sear 4m..6m
      step carve 45s..
    cook sauces
      step bearnaise 2m
      step nap 15s..40s
    gap bearnaise -> nap ..45s
    gap carve -> nap
    """
  expected = """
    time  cook    what              window      notes
    0:00  grill   starts sear       0:00..
    2:45  sauces  starts bearnaise  2:00..
    4:00  grill   ends sear         4:00..4:45
    4:00  grill   starts carve      4:00..4:45
    4:45  sauces  ends bearnaise    4:45..4:45
    5:30  grill   ends carve        4:45..5:30  delayed 45s
    5:30  sauces  starts nap        5:30..5:30
    6:10  sauces  overruns nap                  BREAKS line 6: nap.end is at most 40s after nap.start
    6:45  sauces  ends nap          5:45..      delayed 1m

    Service took 6m45s, and gave up 1 limit.

    At 6:10, a delay of 1m in nap made the plan impossible.
      Gave up line 6: nap.end is at most 40s after nap.start. It came to 1m15s.

    """
  expect_broken(plan, "-d carve=45s -d nap=1m", expected)
}

const sole_and_steak = """
  cook grill
    step steak 6m..30m
  cook fish
    step sole 5m..6m
    step wipe 1m
  together 20s steak sole
  """

test "an overcooked sole ends once it's ready, and the late steak is named" with scenarios {
  expected = """
     time  cook   what            window       notes
     0:00  grill  starts steak    0:00..
     1:00  fish   starts sole     0:00..25:20
     7:00  fish   overruns sole                BREAKS line 4: sole.end is at most 6m after sole.start
     7:01  fish   ends sole       6:00..30:20  delayed 1m1s; steak.end now 7:01..7:21
     7:01  fish   starts wipe     7:01..
     7:21  grill  overruns steak               BREAKS line 6: steak.end is at most 20s after sole.end
     8:01  fish   ends wipe       8:01..8:01
    26:00  grill  ends steak      6:41..30:00  delayed 20m

    Service took 26m, and gave up 2 limits.

    At 7:00, a delay of 1m1s in sole made the plan impossible.
      Gave up line 4: sole.end is at most 6m after sole.start. It came to 6m1s.

    At 7:21, a delay of 20m in steak made the plan impossible.
      Gave up line 6: steak.end is at most 20s after sole.end. It came to 18m59s.

    """
  expect_broken(sole_and_steak, "-d steak=20m -d sole=61s", expected)
}

test "a steak that just catches up with an overcooked sole keeps its limit" with scenarios {
  expected = """
    time  cook   what           window       notes
    0:00  grill  starts steak   0:00..
    1:00  fish   starts sole    0:00..25:20
    7:00  fish   overruns sole               BREAKS line 4: sole.end is at most 6m after sole.start
    7:01  fish   ends sole      6:00..30:20  delayed 1m1s; steak.end now 7:01..7:21
    7:01  fish   starts wipe    7:01..
    7:21  grill  ends steak     6:41..7:21   delayed 1m21s
    8:01  fish   ends wipe      8:01..8:01

    Service took 8m1s, and gave up 1 limit.

    At 7:00, a delay of 1m1s in sole made the plan impossible.
      Gave up line 4: sole.end is at most 6m after sole.start. It came to 6m1s.

    """
  expect_broken(sole_and_steak, "-d steak=81s -d sole=61s", expected)
}

test "a steak that's ready is held for an overcooked sole" with scenarios {
  expected = """
    time  cook   what           window       notes
    0:00  grill  starts steak   0:00..
    1:00  fish   starts sole    0:00..25:20
    7:00  fish   overruns sole               BREAKS line 4: sole.end is at most 6m after sole.start
    7:01  grill  ends steak     6:00..30:00  held 1m1s
    7:01  fish   ends sole      6:41..7:21   delayed 1m1s
    7:01  fish   starts wipe    7:01..
    8:01  fish   ends wipe      8:01..8:01

    Service took 8m1s, and gave up 1 limit.

    At 7:00, a delay of 1m1s in sole made the plan impossible.
      Gave up line 4: sole.end is at most 6m after sole.start. It came to 6m1s.

    """
  expect_broken(sole_and_steak, "-d sole=61s", expected)
}

test "a minimum holds an overcooked sole only until it's met" with scenarios {
  plan = """
    cook grill
      step steak 6m..30m
    cook fish
      step sole 5m..6m
    cook garnish
      step beans 6m..30m
    gap steak.end -> sole.end
    together 20s sole beans
    """
  expected = """
     time  cook     what            window        notes
     0:00  grill    starts steak    0:00..
     0:00  garnish  starts beans    0:00..
     1:00  fish     starts sole     0:00..25:20
     7:00  grill    overruns steak                BREAKS line 4: sole.end is at most 6m after sole.start
    10:00  grill    ends steak      6:00..30:00   delayed 4m
    10:00  fish     ends sole       10:00..30:20  held 4m; beans.end now 10:00..10:20
    10:20  garnish  overruns beans                BREAKS line 8: beans.end is at most 20s after sole.end
    26:00  garnish  ends beans      9:40..30:00   delayed 20m

    Service took 26m, and gave up 2 limits.

    At 7:00, a delay of 4m in steak made the plan impossible.
      Gave up line 4: sole.end is at most 6m after sole.start. It came to 9m.

    At 10:20, a delay of 20m in beans made the plan impossible.
      Gave up line 8: beans.end is at most 20s after sole.end. It came to 16m.

    """
  expect_broken(plan, "-d steak=4m -d beans=20m", expected)
}

test "a reader that goes away ends the tool quietly" with scenarios {
  with_tool(() => {
    process = start_command("run table4.plan")
    process.close_output()
    expect process.wait_for_exit(1m) == 141
  })
}
