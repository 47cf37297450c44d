// Tests of `plates run`: its options, its timeline, and what becomes of food that's overcooked.
import server/scenarios { CommandResult, run_command }
import ../main { complaint, steak_with_jus, with_tool }

test "a delay that can't be read" with scenarios {
  with_tool(() => {
    expect run_command("run table4.plan --delay soup=1m")
      == complaint("--delay soup=1m: there's no step named 'soup'")
    expect run_command("run table4.plan -d sear") == complaint("--delay sear: expected STEP=TIME")
  })
}

const two_plates = """
  cook grill
    step steak 4m..6m
  cook fish
    step sole 1m..1m30s
  together 20s steak sole
  """

test "a step's end shows the windows that it tightened" with scenarios {
  with_tool(() => {
    expect run_command("run table4.plan -d sear=30s").stdout
      .contains("4:00..6:00    delayed 30s; carve.start now 9:30..12:30\n")
  })
}

test "a seed repeats its rehearsal" with scenarios {
  with_tool(() => {
    first = run_command("run table4.plan --seed 7")
    expect first.stdout.contains("delayed") and run_command("run table4.plan --seed 7") == first
    expect run_command("run table4.plan --seed 8") != first
  })
}

test "a delay that fits is absorbed" with scenarios {
  expected = """
    time  cook   what          window      notes
    0:00  grill  starts steak  0:00..
    3:00  fish   starts sole   2:10..5:20
    4:30  fish   ends sole     4:00..4:30  held 30s
    4:50  grill  ends steak    4:10..4:50  delayed 50s

    Service took 4m50s, and kept every limit.

    """
  with_tool(() => {
    expect run_command("run - -d steak=50s", input: two_plates)
      == CommandResult { stdout: expected }
  })
}

test "two delays for one step add up" with scenarios {
  expected = """
     time  cook    what          window        notes
     0:00  grill   starts sear   0:00..2:30
     4:45  grill   ends sear     4:00..6:00    delayed 45s; plate.start now 9:45..11:30
     8:45  sauces  starts jus    7:00..10:30
     9:45  sauces  ends jus      9:45..10:45
     9:45  grill   starts plate  9:45..10:30
    10:25  grill   ends plate    10:15..10:45  delayed 10s

    Service took 10m25s, and kept every limit.

    """
  with_tool(() => {
    expect run_command("run - -d sear=30s -d sear=15s -d plate=10s", input: steak_with_jus)
      == CommandResult { stdout: expected }
  })
}

test "a delay that breaks a limit is named, and every cook still finishes" with scenarios {
  expected = """
    time  cook   what            window      notes
    0:00  grill  starts steak    0:00..
    3:00  fish   starts sole     2:10..5:20
    4:30  fish   ends sole       4:00..4:30  held 30s
    4:50  grill  overruns steak              BREAKS line 5: steak.end is at most 20s after sole.end
    4:51  grill  ends steak      4:10..6:00  delayed 51s

    Service took 4m51s, and gave up 1 limit.

    At 4:50, a delay of 51s in steak made the plan impossible.
      Gave up line 5: steak.end is at most 20s after sole.end. It came to 21s.

    """
  with_tool(() => {
    expect run_command("run - -d steak=51s", input: two_plates)
      == CommandResult { exit_code: 1, stdout: expected }
  })
}

pub fn expect_broken(plan: Str, delays: Str, expected: Str) {
  with_tool(() => {
    expect run_command("run - {delays}", input: plan)
      == CommandResult { exit_code: 1, stdout: expected }
  })
}

const sole_and_steak = """
  cook grill
    step steak 6m..30m
  cook fish
    step sole 5m..6m
    step wipe 1m
  together 20s steak sole
  """

test "an overcooked sole ends once it's ready, and the late steak is named" with scenarios {
  expected = """
     time  cook   what            window       notes
     0:00  grill  starts steak    0:00..
     1:00  fish   starts sole     0:00..25:20
     7:00  fish   overruns sole                BREAKS line 4: sole.end is at most 6m after sole.start
     7:01  fish   ends sole       6:00..30:20  delayed 1m1s; steak.end now 7:01..7:21
     7:01  fish   starts wipe     7:01..
     7:21  grill  overruns steak               BREAKS line 6: steak.end is at most 20s after sole.end
     8:01  fish   ends wipe       8:01..8:01
    26:00  grill  ends steak      6:41..30:00  delayed 20m

    Service took 26m, and gave up 2 limits.

    At 7:00, a delay of 1m1s in sole made the plan impossible.
      Gave up line 4: sole.end is at most 6m after sole.start. It came to 6m1s.

    At 7:21, a delay of 20m in steak made the plan impossible.
      Gave up line 6: steak.end is at most 20s after sole.end. It came to 18m59s.

    """
  expect_broken(sole_and_steak, "-d steak=20m -d sole=61s", expected)
}

test "a steak that just catches up with an overcooked sole keeps its limit" with scenarios {
  expected = """
    time  cook   what           window       notes
    0:00  grill  starts steak   0:00..
    1:00  fish   starts sole    0:00..25:20
    7:00  fish   overruns sole               BREAKS line 4: sole.end is at most 6m after sole.start
    7:01  fish   ends sole      6:00..30:20  delayed 1m1s; steak.end now 7:01..7:21
    7:01  fish   starts wipe    7:01..
    7:21  grill  ends steak     6:41..7:21   delayed 1m21s
    8:01  fish   ends wipe      8:01..8:01

    Service took 8m1s, and gave up 1 limit.

    At 7:00, a delay of 1m1s in sole made the plan impossible.
      Gave up line 4: sole.end is at most 6m after sole.start. It came to 6m1s.

    """
  expect_broken(sole_and_steak, "-d steak=81s -d sole=61s", expected)
}

test "a steak that's ready is held for an overcooked sole" with scenarios {
  expected = """
    time  cook   what           window       notes
    0:00  grill  starts steak   0:00..
    1:00  fish   starts sole    0:00..25:20
    7:00  fish   overruns sole               BREAKS line 4: sole.end is at most 6m after sole.start
    7:01  grill  ends steak     6:00..30:00  held 1m1s
    7:01  fish   ends sole      6:41..7:21   delayed 1m1s
    7:01  fish   starts wipe    7:01..
    8:01  fish   ends wipe      8:01..8:01

    Service took 8m1s, and gave up 1 limit.

    At 7:00, a delay of 1m1s in sole made the plan impossible.
      Gave up line 4: sole.end is at most 6m after sole.start. It came to 6m1s.

    """
  expect_broken(sole_and_steak, "-d sole=61s", expected)
}

test "a minimum holds an overcooked sole only until it's met" with scenarios {
  plan = """
    cook grill
      step steak 6m..30m
    cook fish
      step sole 5m..6m
    cook garnish
      step beans 6m..30m
    gap steak.end -> sole.end
    together 20s sole beans
    """
  expected = """
     time  cook     what            window        notes
     0:00  grill    starts steak    0:00..
     0:00  garnish  starts beans    0:00..
     1:00  fish     starts sole     0:00..25:20
     7:00  grill    overruns steak                BREAKS line 4: sole.end is at most 6m after sole.start
    10:00  grill    ends steak      6:00..30:00   delayed 4m
    10:00  fish     ends sole       10:00..30:20  held 4m; beans.end now 10:00..10:20
    10:20  garnish  overruns beans                BREAKS line 8: beans.end is at most 20s after sole.end
    26:00  garnish  ends beans      9:40..30:00   delayed 20m

    Service took 26m, and gave up 2 limits.

    At 7:00, a delay of 4m in steak made the plan impossible.
      Gave up line 4: sole.end is at most 6m after sole.start. It came to 9m.

    At 10:20, a delay of 20m in beans made the plan impossible.
      Gave up line 8: beans.end is at most 20s after sole.end. It came to 16m.

    """
  expect_broken(plan, "-d steak=4m -d beans=20m", expected)
}
