// These tests run the real main on a simulated machine.
import random
import server/scenarios { CommandResult, run_command, start_command }
import ./night_model

const table4: [u8] = embed "../examples/table4.plan"

fn with_tool(scene: fn()) {
  scenarios.run(main, autostart: false, files: [("table4.plan", table4)], scene)
}

test "check lists each step's windows" with scenarios {
  expected = """
    cook    step         planned        may start    may end
    grill   sear         0:00 to 4:00   0:00..4:45   4:00..8:45
    grill   carve        9:00 to 9:45   9:00..13:45  9:45..14:30
    grill   plate-steak  9:45 to 10:15  9:45..14:30  10:15..15:00
    sauces  reduce       0:00 to 3:00   0:00..9:30   3:00..12:30
    sauces  bearnaise    7:45 to 9:45   6:00..12:30  9:00..14:30
    fish    fry-sole     6:45 to 9:45   4:25..11:50  8:25..14:50
    fish    plate-sole   9:45 to 10:15  8:55..14:50  9:55..15:20

    The plan is possible. Service should take 10m15s.

    """
  with_tool(() => {
    expect run_command("check table4.plan") == CommandResult { stdout: expected }
  })
}

const steak_with_jus = """
  cook grill
    step sear 4m..6m
    step plate 30s..1m
  cook sauces
    step jus 1m..2m
  gap sear -> plate 5m..8m
  gap jus -> plate ..45s
  gap service -> plate.end ..12m
  """

test "a deadline closes every window that leads to it" with scenarios {
  expected = """
    cook    step   planned       may start    may end
    grill   sear   0:00 to 4:00  0:00..2:30   4:00..6:30
    grill   plate  9:00 to 9:30  9:00..11:30  9:30..12:00
    sauces  jus    8:00 to 9:00  6:15..10:30  8:15..11:30

    The plan is possible. Service should take 9m30s.

    """
  with_tool(() => {
    expect run_command("check -", input: steak_with_jus) == CommandResult { stdout: expected }
  })
}

test "a deadline that's too soon is refused with a circle through service" with scenarios {
  circle = """
    The plan is impossible. These limits form a circle:
      line 2: sear.start waits for service
      line 2: sear.end is at least 4m after sear.start
      line 6: plate.start is at least 5m after sear.end
      line 3: plate.end is at least 30s after plate.start
      line 8: plate.end is at most 9m after service
    Together they put service 30s after itself.

    """
  with_tool(() => {
    expect run_command(each("check -", "run -"), input: steak_with_jus.replace("..12m", "..9m"))
      == CommandResult { exit_code: 3, stdout: circle }
  })
}

const impossible = """
  cook grill
    step sear 4m..6m
    step wipe 10m
    step carve 1m
  gap sear -> carve 5m..8m
  """

const its_circle = """
  The plan is impossible. These limits form a circle:
    line 3: wipe.start waits for sear.end
    line 3: wipe.end is at least 10m after wipe.start
    line 4: carve.start waits for wipe.end
    line 5: carve.start is at most 8m after sear.end
  Together they put sear.end 2m after itself.

  """

test "an impossible plan is refused with its circle" with scenarios {
  with_tool(() => {
    expect run_command(each("check -", "run -"), input: impossible)
      == CommandResult { exit_code: 3, stdout: its_circle }
  })
}

fn complaint(message: Str) -> CommandResult {
  CommandResult { exit_code: 2, stderr: "plates: {message}\n" }
}

test "a plan that can't be read" with scenarios {
  with_tool(() => {
    expect run_command("check nope") == complaint("nope: no such file or folder")
    expect run_command("check -", input: [0xff]) == complaint("-: the plan isn't UTF-8")
    expect run_command("check -", input: "\ncook") == complaint("-: line 2: expected: cook NAME")
  })
}

test "a plan with no steps is refused" with scenarios {
  with_tool(() => {
    command = each("check", "run")
    text = each("", "# Tonight\ncook grill\ncook fish\n", "# Tonight\rcook grill\rstep sear 4m\r")
    expect run_command("{command} -", input: text) == complaint("-: the plan has no steps")
    scenarios.write_file("dinner.plan", text)
    expect run_command("{command} dinner.plan") == complaint("dinner.plan: the plan has no steps")
  })
}

test "a mistake on a line is reported before the lack of steps" with scenarios {
  with_tool(() => {
    expect run_command(each("check -", "run -"), input: "cook grill\ngap sear -> carve")
      == complaint("-: line 2: there's no step named 'sear'")
  })
}

test "a cook with no steps is fine beside one who has some" with scenarios {
  with_tool(() => {
    text = "cook idle\ncook grill\nstep sear 4m\ncook spare"
    expect run_command(each("check -", "run -"), input: text).exit_code == 0
  })
}

test "a delay that can't be read" with scenarios {
  with_tool(() => {
    expect run_command("run table4.plan --delay soup=1m")
      == complaint("--delay soup=1m: there's no step named 'soup'")
    expect run_command("run table4.plan -d sear") == complaint("--delay sear: expected STEP=TIME")
  })
}

const two_plates = """
  cook grill
    step steak 4m..6m
  cook fish
    step sole 1m..1m30s
  together 20s steak sole
  """

test "a step's end shows the windows that it tightened" with scenarios {
  with_tool(() => {
    expect run_command("run table4.plan -d sear=30s").stdout
      .contains("4:00..6:00    delayed 30s; carve.start now 9:30..12:30\n")
  })
}

test "a seed repeats its rehearsal" with scenarios {
  with_tool(() => {
    first = run_command("run table4.plan --seed 7")
    expect first.stdout.contains("delayed") and run_command("run table4.plan --seed 7") == first
    expect run_command("run table4.plan --seed 8") != first
  })
}

test "a delay that fits is absorbed" with scenarios {
  expected = """
    time  cook   what          window      notes
    0:00  grill  starts steak  0:00..
    3:00  fish   starts sole   2:10..5:20
    4:30  fish   ends sole     4:00..4:30  held 30s
    4:50  grill  ends steak    4:10..4:50  delayed 50s

    Service took 4m50s, and kept every limit.

    """
  with_tool(() => {
    expect run_command("run - -d steak=50s", input: two_plates)
      == CommandResult { stdout: expected }
  })
}

test "two delays for one step add up" with scenarios {
  expected = """
     time  cook    what          window        notes
     0:00  grill   starts sear   0:00..2:30
     4:45  grill   ends sear     4:00..6:00    delayed 45s; plate.start now 9:45..11:30
     8:45  sauces  starts jus    7:00..10:30
     9:45  sauces  ends jus      9:45..10:45
     9:45  grill   starts plate  9:45..10:30
    10:25  grill   ends plate    10:15..10:45  delayed 10s

    Service took 10m25s, and kept every limit.

    """
  with_tool(() => {
    expect run_command("run - -d sear=30s -d sear=15s -d plate=10s", input: steak_with_jus)
      == CommandResult { stdout: expected }
  })
}

test "a delay that breaks a limit is named, and every cook still finishes" with scenarios {
  expected = """
    time  cook   what            window      notes
    0:00  grill  starts steak    0:00..
    3:00  fish   starts sole     2:10..5:20
    4:30  fish   ends sole       4:00..4:30  held 30s
    4:50  grill  overruns steak              BREAKS line 5: steak.end is at most 20s after sole.end
    4:51  grill  ends steak      4:10..6:00  delayed 51s

    Service took 4m51s, and gave up 1 limit.

    At 4:50, a delay of 51s in steak made the plan impossible.
      Gave up line 5: steak.end is at most 20s after sole.end. It came to 21s.

    """
  with_tool(() => {
    expect run_command("run - -d steak=51s", input: two_plates)
      == CommandResult { exit_code: 1, stdout: expected }
  })
}

fn expect_broken(plan: Str, delays: Str, expected: Str) {
  with_tool(() => {
    expect run_command("run - {delays}", input: plan)
      == CommandResult { exit_code: 1, stdout: expected }
  })
}

// Tracing back from the wipe finds only the steak. It takes a second rehearsal to find the fillet.
test "run names every delay that it took to break the first limit" with scenarios {
  plan = """
    cook grill
      step steak 10s..
    cook fish
      step fillet 5s..
      step sole 5s..10s
      step wipe 5s..
    together 1m steak sole
    gap service -> wipe.end ..24s
    """
  expected = """
    time  cook   what           window      notes
    0:00  grill  starts steak   0:00..1:09
    0:00  fish   starts fillet  0:00..0:09
    0:09  fish   ends fillet    0:05..0:14  delayed 4s
    0:09  fish   starts sole    0:09..0:14
    0:19  fish   ends sole      0:14..0:19  held 5s
    0:19  fish   starts wipe    0:19..0:19
    0:20  grill  ends steak     0:10..1:19  delayed 10s
    0:24  fish   overruns wipe              BREAKS line 8: wipe.end is at most 24s after service
    0:25  fish   ends wipe      0:24..      delayed 1s

    Service took 25s, and gave up 1 limit.

    At 0:24, a delay of 1s in wipe made the plan impossible.
      Gave up line 8: wipe.end is at most 24s after service. It came to 25s.
      Earlier delays had put it back: 10s in steak, 4s in fillet.

    """
  expect_broken(plan, "-d steak=10s -d fillet=4s -d wipe=1s", expected)
}

test "a limit that holds after all is still reported" with scenarios {
  plan = """
    cook grill
      step steak 6m..
      step garnish 30s
    cook sauces
      step sauce 6m30s
    together 0s garnish sauce
    """
  expected = """
    time  cook    what            window      notes
    0:00  grill   starts steak    0:00..
    0:00  sauces  starts sauce    0:00..
    6:00  grill   overruns steak              BREAKS line 6: garnish.end is at most 0s after sauce.end
    6:10  grill   ends steak      6:00..      delayed 10s
    6:10  grill   starts garnish  6:10..
    6:30  sauces  overruns sauce              BREAKS line 5: sauce.end is at most 6m30s after sauce.start
    6:40  sauces  overruns sauce              BREAKS line 6: sauce.end is at most 0s after garnish.end
    6:40  grill   ends garnish    6:40..6:40
    8:30  sauces  ends sauce      6:30..      delayed 2m

    Service took 8m30s, and gave up 3 limits.

    At 6:00, a delay of 10s in steak made the plan impossible.
      Gave up line 6: garnish.end is at most 0s after sauce.end. Another delay made it hold after all.

    At 6:30, a delay of 2m in sauce made the plan impossible.
      Gave up line 5: sauce.end is at most 6m30s after sauce.start. It came to 8m30s.

    At 6:40, a delay of 2m in sauce made the plan impossible.
      Gave up line 6: sauce.end is at most 0s after garnish.end. It came to 1m50s.

    """
  expect_broken(plan, "-d steak=10s -d sauce=2m", expected)
}

test "a step that runs out of time is named, though it costs no further limit" with scenarios {
  plan = """
    cook grill
      step sear 4m..
      step plate 30s..
    cook sauces
      step jus 4m..
    gap jus -> plate
    gap service -> plate.end ..330s
    """
  expected = """
    time  cook    what           window      notes
    0:00  grill   starts sear    0:00..1:00
    0:00  sauces  starts jus     0:00..1:00
    5:00  grill   overruns sear              BREAKS line 7: plate.end is at most 5m30s after service
    5:00  sauces  overruns jus
    5:30  sauces  ends jus       4:00..      delayed 1m30s
    6:00  grill   ends sear      4:00..      delayed 2m
    6:00  grill   starts plate   6:00..
    6:30  grill   ends plate     6:30..

    Service took 6m30s, and gave up 1 limit.

    At 5:00, a delay of 2m in sear made the plan impossible.
      Gave up line 7: plate.end is at most 5m30s after service. It came to 6m30s.

    At 5:00, a delay of 1m30s in jus made the plan impossible.
      No further limit had to be given up.

    """
  expect_broken(plan, "-d sear=2m -d jus=90s", expected)
}

test "a step that breaks its own longest time is blamed alone" with scenarios {
  plan = """
    cook grill
      step sear 4m..6m
      step carve 45s..
    cook sauces
      step bearnaise 2m
      step nap 15s..40s
    gap bearnaise -> nap ..45s
    gap carve -> nap
    """
  expected = """
    time  cook    what              window      notes
    0:00  grill   starts sear       0:00..
    2:45  sauces  starts bearnaise  2:00..
    4:00  grill   ends sear         4:00..4:45
    4:00  grill   starts carve      4:00..4:45
    4:45  sauces  ends bearnaise    4:45..4:45
    5:30  grill   ends carve        4:45..5:30  delayed 45s
    5:30  sauces  starts nap        5:30..5:30
    6:10  sauces  overruns nap                  BREAKS line 6: nap.end is at most 40s after nap.start
    6:45  sauces  ends nap          5:45..      delayed 1m

    Service took 6m45s, and gave up 1 limit.

    At 6:10, a delay of 1m in nap made the plan impossible.
      Gave up line 6: nap.end is at most 40s after nap.start. It came to 1m15s.

    """
  expect_broken(plan, "-d carve=45s -d nap=1m", expected)
}

const sole_and_steak = """
  cook grill
    step steak 6m..30m
  cook fish
    step sole 5m..6m
    step wipe 1m
  together 20s steak sole
  """

test "an overcooked sole ends once it's ready, and the late steak is named" with scenarios {
  expected = """
     time  cook   what            window       notes
     0:00  grill  starts steak    0:00..
     1:00  fish   starts sole     0:00..25:20
     7:00  fish   overruns sole                BREAKS line 4: sole.end is at most 6m after sole.start
     7:01  fish   ends sole       6:00..30:20  delayed 1m1s; steak.end now 7:01..7:21
     7:01  fish   starts wipe     7:01..
     7:21  grill  overruns steak               BREAKS line 6: steak.end is at most 20s after sole.end
     8:01  fish   ends wipe       8:01..8:01
    26:00  grill  ends steak      6:41..30:00  delayed 20m

    Service took 26m, and gave up 2 limits.

    At 7:00, a delay of 1m1s in sole made the plan impossible.
      Gave up line 4: sole.end is at most 6m after sole.start. It came to 6m1s.

    At 7:21, a delay of 20m in steak made the plan impossible.
      Gave up line 6: steak.end is at most 20s after sole.end. It came to 18m59s.

    """
  expect_broken(sole_and_steak, "-d steak=20m -d sole=61s", expected)
}

test "a steak that just catches up with an overcooked sole keeps its limit" with scenarios {
  expected = """
    time  cook   what           window       notes
    0:00  grill  starts steak   0:00..
    1:00  fish   starts sole    0:00..25:20
    7:00  fish   overruns sole               BREAKS line 4: sole.end is at most 6m after sole.start
    7:01  fish   ends sole      6:00..30:20  delayed 1m1s; steak.end now 7:01..7:21
    7:01  fish   starts wipe    7:01..
    7:21  grill  ends steak     6:41..7:21   delayed 1m21s
    8:01  fish   ends wipe      8:01..8:01

    Service took 8m1s, and gave up 1 limit.

    At 7:00, a delay of 1m1s in sole made the plan impossible.
      Gave up line 4: sole.end is at most 6m after sole.start. It came to 6m1s.

    """
  expect_broken(sole_and_steak, "-d steak=81s -d sole=61s", expected)
}

test "a steak that's ready is held for an overcooked sole" with scenarios {
  expected = """
    time  cook   what           window       notes
    0:00  grill  starts steak   0:00..
    1:00  fish   starts sole    0:00..25:20
    7:00  fish   overruns sole               BREAKS line 4: sole.end is at most 6m after sole.start
    7:01  grill  ends steak     6:00..30:00  held 1m1s
    7:01  fish   ends sole      6:41..7:21   delayed 1m1s
    7:01  fish   starts wipe    7:01..
    8:01  fish   ends wipe      8:01..8:01

    Service took 8m1s, and gave up 1 limit.

    At 7:00, a delay of 1m1s in sole made the plan impossible.
      Gave up line 4: sole.end is at most 6m after sole.start. It came to 6m1s.

    """
  expect_broken(sole_and_steak, "-d sole=61s", expected)
}

test "a minimum holds an overcooked sole only until it's met" with scenarios {
  plan = """
    cook grill
      step steak 6m..30m
    cook fish
      step sole 5m..6m
    cook garnish
      step beans 6m..30m
    gap steak.end -> sole.end
    together 20s sole beans
    """
  expected = """
     time  cook     what            window        notes
     0:00  grill    starts steak    0:00..
     0:00  garnish  starts beans    0:00..
     1:00  fish     starts sole     0:00..25:20
     7:00  grill    overruns steak                BREAKS line 4: sole.end is at most 6m after sole.start
    10:00  grill    ends steak      6:00..30:00   delayed 4m
    10:00  fish     ends sole       10:00..30:20  held 4m; beans.end now 10:00..10:20
    10:20  garnish  overruns beans                BREAKS line 8: beans.end is at most 20s after sole.end
    26:00  garnish  ends beans      9:40..30:00   delayed 20m

    Service took 26m, and gave up 2 limits.

    At 7:00, a delay of 4m in steak made the plan impossible.
      Gave up line 4: sole.end is at most 6m after sole.start. It came to 9m.

    At 10:20, a delay of 20m in beans made the plan impossible.
      Gave up line 8: beans.end is at most 20s after sole.end. It came to 16m.

    """
  expect_broken(plan, "-d steak=4m -d beans=20m", expected)
}

const steak_after_sauce = """
  cook sauces
    step sauce 3m..14m
  cook grill
    step steak 12m..14m
  gap sauce.end -> steak.end 9m..
  """

test "a steak is named for its own hour, though a sauce had already cost it its duration"
    with scenarios {
  expected = """
       time  cook    what            window       notes
       0:00  sauces  starts sauce    0:00..
       0:00  grill   starts steak    0:00..
       5:00  sauces  overruns sauce               BREAKS line 4: steak.end is at most 14m after steak.start
       6:00  sauces  ends sauce      3:00..14:00  delayed 3m; steak.end now 15:00..
    1:12:00  grill   ends steak      15:00..      delayed 1h

    Service took 1h12m, and gave up 1 limit.

    At 5:00, a delay of 3m in sauce made the plan impossible.
      Gave up line 4: steak.end is at most 14m after steak.start. It came to 1h12m.
      Later delays made it worse: 1h in steak.

    """
  expect_broken(steak_after_sauce, "-d sauce=3m -d steak=1h", expected)
}

test "a sauce that costs a steak its duration has its own earlier delays listed" with scenarios {
  plan = """
    cook sauces
      step chop 1m..
      step sauce 2m..14m
    cook grill
      step steak 12m..14m
    gap sauce.end -> steak.end 9m..
    """
  expected = """
       time  cook    what            window       notes
       0:00  sauces  starts chop     0:00..
       0:00  grill   starts steak    0:00..
       2:00  sauces  ends chop       1:00..3:00   delayed 1m
       2:00  sauces  starts sauce    2:00..3:00
       5:00  sauces  overruns sauce               BREAKS line 5: steak.end is at most 14m after steak.start
       6:00  sauces  ends sauce      4:00..16:00  delayed 2m; steak.end now 15:00..
    1:12:00  grill   ends steak      15:00..      delayed 1h

    Service took 1h12m, and gave up 1 limit.

    At 5:00, a delay of 2m in sauce made the plan impossible.
      Gave up line 5: steak.end is at most 14m after steak.start. It came to 1h12m.
      Earlier delays had put it back: 1m in chop.
      Later delays made it worse: 1h in steak.

    """
  expect_broken(plan, "-d chop=1m -d sauce=2m -d steak=1h", expected)
}

test "a steak that overruns isn't named if a minimum held it longer anyway" with scenarios {
  expected = """
     time  cook    what            window       notes
     0:00  sauces  starts sauce    0:00..
     0:00  grill   starts steak    0:00..
     5:00  sauces  overruns sauce               BREAKS line 4: steak.end is at most 14m after steak.start
     6:00  sauces  ends sauce      3:00..14:00  delayed 3m; steak.end now 15:00..
    15:00  grill   ends steak      15:00..      delayed 2m30s; held 30s

    Service took 15m, and gave up 1 limit.

    At 5:00, a delay of 3m in sauce made the plan impossible.
      Gave up line 4: steak.end is at most 14m after steak.start. It came to 15m.

    """
  expect_broken(steak_after_sauce, "-d sauce=3m -d steak=150s", expected)
}

test "the delays that made a broken deadline worse are named after the earlier ones"
    with scenarios {
  plan = """
    cook garnish
      step wash 1m..
      step chop 1m..
      step toss 1m..
      step plate 1m..
      step wipe 1m..
    gap service -> plate.end ..270s
    """
  expected = """
       time  cook     what           window      notes
       0:00  garnish  starts wash    0:00..0:30
       1:10  garnish  ends wash      1:00..1:30  delayed 10s
       1:10  garnish  starts chop    1:10..1:30
       2:30  garnish  overruns chop              BREAKS line 7: plate.end is at most 4m30s after service
       2:31  garnish  ends chop      2:10..      delayed 21s
       2:31  garnish  starts toss    2:31..
       3:51  garnish  ends toss      3:31..      delayed 20s
       3:51  garnish  starts plate   3:51..
    1:04:51  garnish  ends plate     4:51..      delayed 1h
    1:04:51  garnish  starts wipe    1:04:51..
    3:05:51  garnish  ends wipe      1:05:51..   delayed 2h

    Service took 3h5m51s, and gave up 1 limit.

    At 2:30, a delay of 21s in chop made the plan impossible.
      Gave up line 7: plate.end is at most 4m30s after service. It came to 1h4m51s.
      Earlier delays had put it back: 10s in wash.
      Later delays made it worse: 1h in plate, 20s in toss.

    """
  expect_broken(plan, "-d wash=10s -d chop=21s -d toss=20s -d plate=1h -d wipe=2h", expected)
}

test "a later delay that a longer one hid isn't named" with scenarios {
  plan = """
    cook grill
      step sear 4m..
      step carve 1m..
    cook sauces
      step sauce 1m..
    cook pass
      step plate 30s..
    gap carve -> plate
    gap sauce -> plate
    gap sear -> sauce
    gap service -> plate.end ..6m
    """
  expected = """
     time  cook    what           window      notes
     0:00  grill   starts sear    0:00..0:30
     4:30  grill   overruns sear              BREAKS line 11: plate.end is at most 6m after service
     5:00  grill   ends sear      4:00..      delayed 1m
     5:00  grill   starts carve   5:00..
     5:00  sauces  starts sauce   5:00..
    11:00  sauces  ends sauce     6:00..      delayed 5m
    16:00  grill   ends carve     6:00..      delayed 10m
    16:00  pass    starts plate   16:00..
    16:30  pass    ends plate     16:30..

    Service took 16m30s, and gave up 1 limit.

    At 4:30, a delay of 1m in sear made the plan impossible.
      Gave up line 11: plate.end is at most 6m after service. It came to 16m30s.
      Later delays made it worse: 10m in carve.

    """
  expect_broken(plan, "-d sear=1m -d carve=10m -d sauce=5m", expected)
}

test "of many later delays, only the longest are named" with scenarios {
  plan = """
    cook prep
      step a 1m..
      step b 1m..
      step c 1m..
      step d 1m..
      step e 1m..
      step f 1m..
      step g 1m..
      step h 1m..
    gap service -> h.end ..8m
    """
  expected = """
     time  cook  what        window      notes
     0:00  prep  starts a    0:00..0:00
     1:00  prep  overruns a              BREAKS line 10: h.end is at most 8m after service
     1:01  prep  ends a      1:00..      delayed 1s
     1:01  prep  starts b    1:01..
     2:21  prep  ends b      2:01..      delayed 20s
     2:21  prep  starts c    2:21..
     4:31  prep  ends c      3:21..      delayed 1m10s
     4:31  prep  starts d    4:31..
     5:41  prep  ends d      5:31..      delayed 10s
     5:41  prep  starts e    5:41..
     7:21  prep  ends e      6:41..      delayed 40s
     7:21  prep  starts f    7:21..
     9:21  prep  ends f      8:21..      delayed 1m
     9:21  prep  starts g    9:21..
    10:51  prep  ends g      10:21..     delayed 30s
    10:51  prep  starts h    10:51..
    12:41  prep  ends h      11:51..     delayed 50s

    Service took 12m41s, and gave up 1 limit.

    At 1:00, a delay of 1s in a made the plan impossible.
      Gave up line 10: h.end is at most 8m after service. It came to 12m41s.
      Later delays made it worse: 1m10s in c, 1m in f, 50s in h, 40s in e, 30s in g, and 2 more.

    """
  expect_broken(
    plan,
    "-d a=1s -d b=20s -d c=70s -d d=10s -d e=40s -d f=60s -d g=30s -d h=50s",
    expected,
  )
}

test "a reader that goes away ends the tool quietly" with scenarios {
  with_tool(() => {
    process = start_command("run table4.plan")
    process.close_output()
    expect process.wait_for_exit(1m) == 141
  })
}

// Expects these orders to give a plan that `check` accepts, and that `run` keeps every limit of.
// It tries them from a file and from standard input, with the options after them and before.
fn expect_plan(text: Str, expected: Str, options: Str = "", warnings: [Str] = []) {
  with_tool(() => {
    scenarios.write_file("tonight", text)
    for (file, arguments) in [("tonight", "tonight {options}"), ("-", "{options} -")] {
      stderr = warnings.map(warning => "plates: {file}: {warning}\n").join("")
      input = if file == "-" { text } else { "" }
      expect run_command("plan {arguments}", input) == CommandResult { stdout: expected, stderr }
    }

    expect run_command("check -", input: expected).exit_code == 0
    expect run_command("run -", input: expected).exit_code == 0
  })
}

// Returns five lines of orders, for a steak that has to rest.
fn steak(sear: Str = "4m..6m") -> Text {
  """
    dish steak
      cook grill
        step sear {sear}
        step plate 30s..1m
      gap sear -> plate 5m..8m

    """
}

const three_steaks = steak() + """
  table t1 at 0 together 20s steak
  table t2 at 1m together 20s steak
  table t3 at 2m together 20s steak
  """

test "the grill sears the next steak while one rests" with scenarios {
  expected = """
    cook grill
      step t1/steak/sear 4m..6m
      step t2/steak/sear 4m..6m
      step t1/steak/plate 30s..1m
      step t2/steak/plate 30s..1m
      step t3/steak/sear 4m..6m
      step t3/steak/plate 30s..1m

    # t1 can land at 9:30
    gap service -> t1/steak/sear 0..
    gap t1/steak/sear -> t1/steak/plate 5m..8m

    # t2 can land at 13:30
    gap service -> t2/steak/sear 1m..
    gap t2/steak/sear -> t2/steak/plate 5m..8m

    # t3 can land at 23:00
    gap service -> t3/steak/sear 2m..
    gap t3/steak/sear -> t3/steak/plate 5m..8m

    """
  expect_plan(three_steaks, expected)
}

test "a later table goes first where there's time to spare" with scenarios {
  text = """
    # Tonight
    table bar at 55m together 30s salad salad   # two salads, one batch
    table window at 50m together 30s steak salad
    table door at 55m together 30s salad

    dish sorbet   # nobody orders this
      cook pastry
        step plate 20s
    dish salad
      cook garnish
        step toss   60s..2m
        step plate  15s..30s
      gap toss -> plate ..1m   # it wilts

    """
    + steak()
  expected = """
    cook garnish
      step bar/salad/toss 60s..2m
      step bar/salad/plate 15s..30s
      step door/salad/toss 60s..2m
      step door/salad/plate 15s..30s
      step window/salad/toss 60s..2m
      step window/salad/plate 15s..30s
    cook grill
      step window/steak/sear 4m..6m
      step window/steak/plate 30s..1m

    # window can land at 59:30
    gap service -> window/steak/sear 50m..
    gap window/steak/sear -> window/steak/plate 5m..8m
    gap service -> window/salad/toss 50m..
    gap window/salad/toss -> window/salad/plate ..1m
    together 30s window/steak/plate window/salad/plate

    # bar can land at 56:15
    gap service -> bar/salad/toss 55m..
    gap bar/salad/toss -> bar/salad/plate ..1m

    # door can land at 57:30
    gap service -> door/salad/toss 55m..
    gap door/salad/toss -> door/salad/plate ..1m

    """
  expect_plan(text, expected)
}

test "a table's dishes take turns on the cook that they share" with scenarios {
  text = """
    dish sole
      cook fish
        step fry 3m..4m
        step plate 30s..1m
      gap fry -> plate ..1m
    dish mussels
      cook fish
        step sweat 1m..2m
        step plate 20s..40s
      gap sweat -> plate 4m..6m
    table t1 at 0 together 30s sole mussels
    """
  expected = """
    cook fish
      step t1/mussels/sweat 1m..2m
      step t1/sole/fry 3m..4m
      step t1/sole/plate 30s..1m
      step t1/mussels/plate 20s..40s

    # t1 can land at 5:20
    gap service -> t1/sole/fry 0..
    gap t1/sole/fry -> t1/sole/plate ..1m
    gap service -> t1/mussels/sweat 0..
    gap t1/mussels/sweat -> t1/mussels/plate 4m..6m
    together 30s t1/sole/plate t1/mussels/plate

    """
  expect_plan(text, expected)
}

test "a dish may have several cooks, and steps after its plate" with scenarios {
  text = """
    dish duck
      cook sauces
        step reduce 1m..2m
        step nap 15s..30s
      cook grill
        step render 3m..4m
        step plate 30s..1m
        step wipe 20s
      gap render -> plate 6m..10m
      together 10s nap plate
      gap render.start -> reduce
    table t1 at 0 together 20s duck
    table t2 at 2m together 20s duck
    """
  expected = """
    cook sauces
      step t1/duck/reduce 1m..2m
      step t1/duck/nap 15s..30s
      step t2/duck/reduce 1m..2m
      step t2/duck/nap 15s..30s
    cook grill
      step t1/duck/render 3m..4m
      step t2/duck/render 3m..4m
      step t1/duck/plate 30s..1m
      step t1/duck/wipe 20s
      step t2/duck/plate 30s..1m
      step t2/duck/wipe 20s

    # t1 can land at 9:30
    gap service -> t1/duck/reduce 0..
    gap service -> t1/duck/render 0..
    gap t1/duck/render -> t1/duck/plate 6m..10m
    together 10s t1/duck/nap t1/duck/plate
    gap t1/duck/render.start -> t1/duck/reduce

    # t2 can land at 12:30
    gap service -> t2/duck/reduce 2m..
    gap service -> t2/duck/render 2m..
    gap t2/duck/render -> t2/duck/plate 6m..10m
    together 10s t2/duck/nap t2/duck/plate
    gap t2/duck/render.start -> t2/duck/reduce

    """
  expect_plan(text, expected)
}

test "a table goes after an earlier one that it would put back" with scenarios {
  text = """
    dish braise
      cook stove
        step plate 10m..12m
    dish soup
      cook pass
        step plate 30s..1m
    dish tartare
      cook pass
        step plate 30s..1m
    dish oysters
      cook pass
        step plate 2m..3m
    table t1 at 0 together 30s braise tartare soup
    table t2 at 1m together 0s oysters
    table t3 at 9m together 0s oysters
    """
  expected = """
    cook stove
      step t1/braise/plate 10m..12m
    cook pass
      step t2/oysters/plate 2m..3m
      step t1/tartare/plate 30s..1m
      step t1/soup/plate 30s..1m
      step t3/oysters/plate 2m..3m

    # t1 can land at 10:00
    gap service -> t1/braise/plate 0..
    gap service -> t1/tartare/plate 0..
    gap service -> t1/soup/plate 0..
    together 30s t1/braise/plate t1/tartare/plate t1/soup/plate

    # t2 can land at 3:00
    gap service -> t2/oysters/plate 1m..

    # t3 can land at 12:00
    gap service -> t3/oysters/plate 9m..

    """
  expect_plan(text, expected)
}

const untied_steak = """
  dish steak
    cook grill
      step sear 4m..6m
      step carve 45s..1m
    cook sauces
      step sauce 10s..1m
    cook pass
      step plate 20s..1m
    gap sear -> carve 5m..8m
    gap sauce -> plate ..2m
  table t1 at 0 together 20s steak
  """

test "a cook that nothing ties to the plate gets a warning" with scenarios {
  expected = """
    cook grill
      step t1/steak/sear 4m..6m
      step t1/steak/carve 45s..1m
    cook sauces
      step t1/steak/sauce 10s..1m
    cook pass
      step t1/steak/plate 20s..1m

    # t1 can land at 0:30
    gap service -> t1/steak/sear 0..
    gap service -> t1/steak/sauce 0..
    gap service -> t1/steak/plate 0..
    gap t1/steak/sear -> t1/steak/carve 5m..8m
    gap t1/steak/sauce -> t1/steak/plate ..2m

    """
  warning = "line 3: nothing ties sear to the plate of steak"
  expect_plan(untied_steak, expected, warnings: [warning])
}

test "just the cooks who aren't tied to an ordered plate get warnings" (seed: u32) with scenarios {
  var rng = random.new(seed)
  menu = List.filled_by(4, _ => night_model.loose_dish(edit rng))
  parties = List.filled_by(3, index => {
    night_model.Party { name: "t{index}", at: 0, together: 999, dishes: [rng.below(4)] }
  })

  evening = night_model.Evening { menu, parties }
  with_tool(() => {
    answer = run_command("plan -", input: evening.text())
    expect answer.exit_code == 0
    expect answer.stderr == evening.untied_warnings().map(line => "plates: -: {line}\n").join("")
  })
}

fn expect_refusal(text: Str, exit_code: u8, stderr: Str) {
  with_tool(() => {
    scenarios.write_file("tonight", text)
    expect run_command("plan tonight") == CommandResult { exit_code, stderr }
  })
}

test "an impossible dish is refused with its circle, even if nobody orders it" with scenarios {
  text = steak() + """
    table t1 at 0 together 20s steak
    dish souffle
      cook pastry
        step whisk 2m
        step plate 30s
      gap whisk -> plate.end ..20s
    """
  circle = """
    The plan is impossible. These limits form a circle:
      line 10: plate.start waits for whisk.end
      line 10: plate.end is at least 30s after plate.start
      line 11: plate.end is at most 20s after whisk.end
    Together they put whisk.end 10s after itself.

    """
  expect_refusal(text, 3, circle)
}

test "a table that no sequence can serve is refused" with scenarios {
  text = """
    dish soup
      cook pass
        step plate 30s..1m
    dish tartare
      cook pass
        step plate 30s..1m
    table t1 at 0 together 30s soup tartare
    table t2 at 5m together 29s soup tartare
    """
  expect_refusal(text, 3, "plates: tonight: line 8: no sequence of steps can serve t2\n")
}

test "a mistake in the orders is refused with its line" with scenarios {
  text = steak() + """
    table t1 at 0 together 20s steak
    table t2 at 5m together 20s steak sole
    """
  expect_refusal(text, 2, "plates: tonight: line 7: there's no dish named 'sole'\n")
}

test "of several reasons to refuse the orders, the first kind is given" with scenarios {
  menu = "dish a\ncook pass\nstep plate 1m\ndish b\ncook pass\nstep plate 1m\n"
  tables = "table late at 1m together 0 a b\ntable early at 0 together 0 a b\n"
  bad_dishes = "dish c\ncook pass\nstep plate 2s..1s\ndish d\ncook pass\nstep plate 3s..1s\n"
  with_tool(() => {
    expect run_command("plan -", input: [0xff]) == complaint("-: the file isn't UTF-8")
    expect run_command("plan -", input: bad_dishes + "dish")
      == complaint("-: line 7: expected: dish NAME")
    expect run_command("plan -", input: bad_dishes) == complaint("-: there are no tables")
    expect run_command("plan -", input: "") == complaint("-: there are no tables")
    expect run_command("plan -", input: menu + tables + bad_dishes).stderr
      .contains("line 11: plate.end is at least 2s after plate.start")
    expect run_command("plan -", input: menu + tables).stderr
      == "plates: -: line 8: no sequence of steps can serve early\n"
  })
}

const bistro: [u8] = embed "../examples/bistro.orders"

test "the README's orders give a plan that can be rehearsed" with scenarios {
  with_tool(() => {
    written = run_command("plan -", input: bistro).stdout
    expect run_command("run -", input: written).stdout
      .ends_with("Service took 19m35s, and kept every limit.\n")
  })
}

const one_steak = steak() + "table t4 at 12m together 20s steak"

test "a promise gives a table's plate a deadline" with scenarios {
  expected = """
    cook grill
      step t4/steak/sear 4m..6m
      step t4/steak/plate 30s..1m

    # t4 can land at 21:30, and is due at 32:00
    gap service -> t4/steak/sear 12m..
    gap t4/steak/sear -> t4/steak/plate 5m..8m
    gap service -> t4/steak/plate.end ..32m

    """
  expect_plan(one_steak, expected, "--promise 20m")
}

test "each of a table's dishes gets one deadline, after the table's other lines" with scenarios {
  text = steak() + """
    dish salad
      cook garnish
        step toss 1m..2m
        step plate 15s..30s
      gap toss -> plate ..1m
    table bar at 55m together 30s salad salad
    table window at 50m together 30s salad steak salad
    table door at 45m together 30s salad
    """
  expected = """
    cook grill
      step window/steak/sear 4m..6m
      step window/steak/plate 30s..1m
    cook garnish
      step door/salad/toss 1m..2m
      step door/salad/plate 15s..30s
      step bar/salad/toss 1m..2m
      step bar/salad/plate 15s..30s
      step window/salad/toss 1m..2m
      step window/salad/plate 15s..30s

    # door can land at 46:15, and is due at 1:00:00
    gap service -> door/salad/toss 45m..
    gap door/salad/toss -> door/salad/plate ..1m
    gap service -> door/salad/plate.end ..1h

    # window can land at 59:30, and is due at 1:05:00
    gap service -> window/salad/toss 50m..
    gap window/salad/toss -> window/salad/plate ..1m
    gap service -> window/steak/sear 50m..
    gap window/steak/sear -> window/steak/plate 5m..8m
    together 30s window/salad/plate window/steak/plate
    gap service -> window/salad/plate.end ..1h5m
    gap service -> window/steak/plate.end ..1h5m

    # bar can land at 56:15, and is due at 1:10:00
    gap service -> bar/salad/toss 55m..
    gap bar/salad/toss -> bar/salad/plate ..1m
    gap service -> bar/salad/plate.end ..1h10m

    """
  expect_plan(text, expected, "--promise 15m")
}

test "only a plate gets a deadline, whose time is written as the reports would" with scenarios {
  text = """
    dish duck
      cook grill
        step render 3m..4m
        step slice 30s..1m
      cook sauces
        step reduce 1m..2m
        step jus 30s..1m
      cook pass
        step plate 20s..40s
        step wipe 20s
      gap render -> slice 6m..10m
      gap slice -> plate ..1m
      gap jus -> plate ..2m
    table t1 at 90s together 1m duck
    """
  expected = """
    cook grill
      step t1/duck/render 3m..4m
      step t1/duck/slice 30s..1m
    cook sauces
      step t1/duck/reduce 1m..2m
      step t1/duck/jus 30s..1m
    cook pass
      step t1/duck/plate 20s..40s
      step t1/duck/wipe 20s

    # t1 can land at 11:20, and is due at 16:30
    gap service -> t1/duck/render 90s..
    gap service -> t1/duck/reduce 90s..
    gap service -> t1/duck/plate 90s..
    gap t1/duck/render -> t1/duck/slice 6m..10m
    gap t1/duck/slice -> t1/duck/plate ..1m
    gap t1/duck/jus -> t1/duck/plate ..2m
    gap service -> t1/duck/plate.end ..16m30s

    """
  expect_plan(text, expected, "--promise 900s")
}

test "each table is due by its own order" with scenarios {
  expected = """
    cook grill
      step t1/steak/sear 4m..6m
      step t2/steak/sear 4m..6m
      step t1/steak/plate 30s..1m
      step t2/steak/plate 30s..1m
      step t3/steak/sear 4m..6m
      step t3/steak/plate 30s..1m

    # t1 can land at 9:30, and is due at 25:00
    gap service -> t1/steak/sear 0..
    gap t1/steak/sear -> t1/steak/plate 5m..8m
    gap service -> t1/steak/plate.end ..25m

    # t2 can land at 13:30, and is due at 26:00
    gap service -> t2/steak/sear 1m..
    gap t2/steak/sear -> t2/steak/plate 5m..8m
    gap service -> t2/steak/plate.end ..26m

    # t3 can land at 23:00, and is due at 27:00
    gap service -> t3/steak/sear 2m..
    gap t3/steak/sear -> t3/steak/plate 5m..8m
    gap service -> t3/steak/plate.end ..27m

    """
  expect_plan(three_steaks, expected, "--promise 25m")
}

test "a rehearsal names the delay that breaks a promise" with scenarios {
  plan = """
    cook grill
      step t4/steak/sear 4m..6m
      step t4/steak/plate 30s..1m

    # t4 can land at 21:30, and is due at 23:00
    gap service -> t4/steak/sear 12m..
    gap t4/steak/sear -> t4/steak/plate 5m..8m
    gap service -> t4/steak/plate.end ..23m

    """
  expected = """
     time  cook   what                    window        notes
    12:00  grill  starts t4/steak/sear    12:00..13:30
    17:30  grill  overruns t4/steak/sear                BREAKS line 8: t4/steak/plate.end is at most 23m after service
    18:00  grill  ends t4/steak/sear      16:00..18:00  delayed 2m; t4/steak/plate.start now 23:00..26:00
    23:00  grill  starts t4/steak/plate   23:00..26:00
    23:30  grill  ends t4/steak/plate     23:30..24:00

    Service took 23m30s, and gave up 1 limit.

    At 17:30, a delay of 2m in t4/steak/sear made the plan impossible.
      Gave up line 8: t4/steak/plate.end is at most 23m after service. It came to 23m30s.

    """
  with_tool(() => {
    expect run_command("plan - --promise 11m", input: one_steak).stdout == plan
    expect run_command("run - --delay t4/steak/sear=2m", input: plan)
      == CommandResult { exit_code: 1, stdout: expected }
  })
}

test "a promise that can't be read is refused before the orders are" with scenarios {
  with_tool(() => {
    scenarios.write_file("tonight", one_steak + " sole")
    word = each("20", "-5m", "..20m", "1000000001s")
    expect run_command("plan {each("tonight", "nope")} --promise {word}") == complaint(
      "--promise: '{word}' isn't a time such as 45s, 4m or 1h2m3s, of at most 1000000000s"
    )
  })
}

test "orders with no tables are refused under a promise too" with scenarios {
  with_tool(() => {
    scenarios.write_file("tonight", steak())
    expect run_command("plan tonight --promise 20m") == complaint("tonight: there are no tables")
  })
}

test "a table that's sure to be late gets its deadline when it can land" with scenarios {
  text = steak(sear: "4m..") + "table t4 at 12m together 20s steak"
  expected = """
    cook grill
      step t4/steak/sear 4m..
      step t4/steak/plate 30s..1m

    # t4 can land at 21:30, and is due at 21:00
    gap service -> t4/steak/sear 12m..
    gap t4/steak/sear -> t4/steak/plate 5m..8m
    gap service -> t4/steak/plate.end ..21m30s

    """
  warning = "line 6: t4 will be late: it's due at 21:00, but can't land until 21:30"
  expect_plan(text, expected, "--promise 9m", [warning])
  with_tool(() => {
    rehearsal = run_command("run - --delay t4/steak/sear=1h", input: expected)
    expect rehearsal.exit_code == 1
    expect rehearsal.stdout.contains("a delay of 1h in t4/steak/sear made the plan impossible")
  })
}

test "all of a late table's plates get that deadline, even one that could be ready" with scenarios {
  text = steak(sear: "4m..") + """
    dish salad
      cook garnish
        step plate 1m..2m
    table t1 at 0 together 20s steak
    table t2 at 1m together 20m salad steak
    """
  expected = """
    cook grill
      step t1/steak/sear 4m..
      step t2/steak/sear 4m..
      step t1/steak/plate 30s..1m
      step t2/steak/plate 30s..1m
    cook garnish
      step t2/salad/plate 1m..2m

    # t1 can land at 9:30, and is due at 9:30
    gap service -> t1/steak/sear 0..
    gap t1/steak/sear -> t1/steak/plate 5m..8m
    gap service -> t1/steak/plate.end ..9m30s

    # t2 can land at 13:30, and is due at 10:30
    gap service -> t2/salad/plate 1m..
    gap service -> t2/steak/sear 1m..
    gap t2/steak/sear -> t2/steak/plate 5m..8m
    together 20m t2/salad/plate t2/steak/plate
    gap service -> t2/salad/plate.end ..13m30s
    gap service -> t2/steak/plate.end ..13m30s

    """
  warning = "line 10: t2 will be late: it's due at 10:30, but can't land until 13:30"
  expect_plan(text, expected, "--promise 570s", [warning])
}

test "only a table that can't land by its due time is called late" with scenarios {
  text = """
    dish braise
      cook stove
        step plate 10m
    dish soup
      cook pass
        step plate 30s
    table t1 at 0 together 10m braise
    table t2 at 1m together 20m soup braise
    table t3 at 2m together 10m soup
    """
  expected = """
    cook stove
      step t1/braise/plate 10m
      step t2/braise/plate 10m
    cook pass
      step t2/soup/plate 30s
      step t3/soup/plate 30s

    # t1 can land at 10:00, and is due at 10:00
    gap service -> t1/braise/plate 0..
    gap service -> t1/braise/plate.end ..10m

    # t2 can land at 20:00, and is due at 11:00
    gap service -> t2/soup/plate 1m..
    gap service -> t2/braise/plate 1m..
    together 20m t2/soup/plate t2/braise/plate
    gap service -> t2/soup/plate.end ..20m
    gap service -> t2/braise/plate.end ..20m

    # t3 can land at 2:30, and is due at 12:00
    gap service -> t3/soup/plate 2m..
    gap service -> t3/soup/plate.end ..12m

    """
  warning = "line 8: t2 will be late: it's due at 11:00, but can't land until 20:00"
  expect_plan(text, expected, "--promise 10m", [warning])
}

test "a promise of no time is read, though no table can meet it" with scenarios {
  with_tool(() => {
    expect run_command("plan - --promise 0", input: one_steak).stderr
      == "plates: -: line 6: t4 will be late: it's due at 12:00, but can't land until 21:30\n"
  })
}

test "a table that's due later than a plan can state is named too" with scenarios {
  with_tool(() => {
    answer = run_command("plan - --promise 1000000000s", input: one_steak)
    expect answer.exit_code == 0 and answer.stdout.contains(", and is due at 277777:58:40\n")
    expect answer.stderr
      == "plates: -: line 6: t4 gets no deadline: it's due after 1000000000s, which a plan can't state\n"
    expect run_command("check -", input: answer.stdout).exit_code == 0
  })
}

test "a late table gets no deadline if it lands later than a plan can state" with scenarios {
  with_tool(() => {
    text = one_steak.replace("at 12m", "at 999999999s")
    answer = run_command("plan - --promise 0", input: text)
    expect answer.exit_code == 0 and not answer.stdout.contains("plate.end")
    expect answer.stderr
      == "plates: -: line 6: t4 gets no deadline: "
        + "it's due at 277777:46:39, but can't land until 277777:56:09\n"
    expect run_command("check -", input: answer.stdout).exit_code == 0
  })
}

test "a dish's warnings come before the tables', and only with a plan" with scenarios {
  with_tool(() => {
    late_first = "table t0 at 0 together 0 steak\n" + untied_steak.cut_text("table").0
    expect run_command("plan - --promise 0", input: late_first).stderr == """
      plates: -: line 4: nothing ties sear to the plate of steak
      plates: -: line 1: t0 will be late: it's due at 0:00, but can't land until 0:30

      """
    unserved = "dish soup\ncook pass\nstep plate 1m\ntable t2 at 1m together 0 steak soup"
    expect run_command("plan -", input: "{untied_steak}\n{unserved}").stderr
      == "plates: -: line 15: no sequence of steps can serve t2\n"
  })
}

test "a table can be due at the largest time that a plan can state" with scenarios {
  text = """
    dish soup
      cook pass
        step plate 1m
    table t1 at 0 together 0 soup
    table t2 at 1s together 0 soup
    """
  expected = """
    cook pass
      step t1/soup/plate 1m
      step t2/soup/plate 1m

    # t1 can land at 1:00, and is due at 277777:46:40
    gap service -> t1/soup/plate 0..
    gap service -> t1/soup/plate.end ..277777h46m40s

    # t2 can land at 2:00, and is due at 277777:46:41
    gap service -> t2/soup/plate 1s..

    """
  warning = "line 5: t2 gets no deadline: it's due after 1000000000s, which a plan can't state"
  expect_plan(text, expected, "--promise 1000000000s", [warning])
}

test "each untied cook gets a warning, even one who's tied to another" with scenarios {
  text = """
    table t1 at 0 together 1m duck
    dish duck
      cook garnish
        step chop 1m
      cook grill
        step render 3m..4m
      cook sauces
        step jus 1m..2m
      cook pastry
        step crumb 20s
      cook pass
        step plate 20s..40s
      together 30s render jus
      gap jus -> plate ..2m
      gap chop -> crumb
    """
  expected = """
    cook garnish
      step t1/duck/chop 1m
    cook grill
      step t1/duck/render 3m..4m
    cook sauces
      step t1/duck/jus 1m..2m
    cook pastry
      step t1/duck/crumb 20s
    cook pass
      step t1/duck/plate 20s..40s

    # t1 can land at 2:50, and is due at 2:00
    gap service -> t1/duck/chop 0..
    gap service -> t1/duck/render 0..
    gap service -> t1/duck/jus 0..
    gap service -> t1/duck/crumb 0..
    gap service -> t1/duck/plate 0..
    together 30s t1/duck/render t1/duck/jus
    gap t1/duck/jus -> t1/duck/plate ..2m
    gap t1/duck/chop -> t1/duck/crumb
    gap service -> t1/duck/plate.end ..2m50s

    """
  warnings = [
    "line 4: nothing ties chop to the plate of duck",
    "line 10: nothing ties crumb to the plate of duck",
    "line 1: t1 will be late: it's due at 2:00, but can't land until 2:50",
  ]
  expect_plan(text, expected, "--promise 2m", warnings)
}
