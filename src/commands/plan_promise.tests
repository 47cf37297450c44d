// Tests of `plates plan --promise`.
import server/scenarios { CommandResult, run_command }
import ../main { complaint, with_tool }
import ./plan { expect_plan, steak, three_steaks, untied_steak }

const one_steak = steak() + "table t4 at 12m together 20s steak"

test "a promise gives a table's plate a deadline" with scenarios {
  expected = """
    cook grill
      step t4/steak/sear 4m..6m
      step t4/steak/plate 30s..1m

    # t4 can land at 21:30, and is due at 32:00
    gap service -> t4/steak/sear 12m..
    gap t4/steak/sear -> t4/steak/plate 5m..8m
    gap service -> t4/steak/plate.end ..32m

    """
  expect_plan(one_steak, expected, "--promise 20m")
}

test "each of a table's dishes gets one deadline, after the table's other lines" with scenarios {
  text = steak() + """
    dish salad
      cook garnish
        step toss 1m..2m
        step plate 15s..30s
      gap toss -> plate ..1m
    table bar at 55m together 30s salad salad
    table window at 50m together 30s salad steak salad
    table door at 45m together 30s salad
    """
  expected = """
    cook grill
      step window/steak/sear 4m..6m
      step window/steak/plate 30s..1m
    cook garnish
      step door/salad/toss 1m..2m
      step door/salad/plate 15s..30s
      step bar/salad/toss 1m..2m
      step bar/salad/plate 15s..30s
      step window/salad/toss 1m..2m
      step window/salad/plate 15s..30s

    # door can land at 46:15, and is due at 1:00:00
    gap service -> door/salad/toss 45m..
    gap door/salad/toss -> door/salad/plate ..1m
    gap service -> door/salad/plate.end ..1h

    # window can land at 59:30, and is due at 1:05:00
    gap service -> window/salad/toss 50m..
    gap window/salad/toss -> window/salad/plate ..1m
    gap service -> window/steak/sear 50m..
    gap window/steak/sear -> window/steak/plate 5m..8m
    together 30s window/salad/plate window/steak/plate
    gap service -> window/salad/plate.end ..1h5m
    gap service -> window/steak/plate.end ..1h5m

    # bar can land at 56:15, and is due at 1:10:00
    gap service -> bar/salad/toss 55m..
    gap bar/salad/toss -> bar/salad/plate ..1m
    gap service -> bar/salad/plate.end ..1h10m

    """
  expect_plan(text, expected, "--promise 15m")
}

test "only a plate gets a deadline, whose time is written as the reports would" with scenarios {
  text = """
    dish duck
      cook grill
        step render 3m..4m
        step slice 30s..1m
      cook sauces
        step reduce 1m..2m
        step jus 30s..1m
      cook pass
        step plate 20s..40s
        step wipe 20s
      gap render -> slice 6m..10m
      gap slice -> plate ..1m
      gap jus -> plate ..2m
    table t1 at 90s together 1m duck
    """
  expected = """
    cook grill
      step t1/duck/render 3m..4m
      step t1/duck/slice 30s..1m
    cook sauces
      step t1/duck/reduce 1m..2m
      step t1/duck/jus 30s..1m
    cook pass
      step t1/duck/plate 20s..40s
      step t1/duck/wipe 20s

    # t1 can land at 11:20, and is due at 16:30
    gap service -> t1/duck/render 90s..
    gap service -> t1/duck/reduce 90s..
    gap service -> t1/duck/plate 90s..
    gap t1/duck/render -> t1/duck/slice 6m..10m
    gap t1/duck/slice -> t1/duck/plate ..1m
    gap t1/duck/jus -> t1/duck/plate ..2m
    gap service -> t1/duck/plate.end ..16m30s

    """
  expect_plan(text, expected, "--promise 900s")
}

test "each table is due by its own order" with scenarios {
  expected = """
    cook grill
      step t1/steak/sear 4m..6m
      step t2/steak/sear 4m..6m
      step t1/steak/plate 30s..1m
      step t2/steak/plate 30s..1m
      step t3/steak/sear 4m..6m
      step t3/steak/plate 30s..1m

    # t1 can land at 9:30, and is due at 25:00
    gap service -> t1/steak/sear 0..
    gap t1/steak/sear -> t1/steak/plate 5m..8m
    gap service -> t1/steak/plate.end ..25m

    # t2 can land at 13:30, and is due at 26:00
    gap service -> t2/steak/sear 1m..
    gap t2/steak/sear -> t2/steak/plate 5m..8m
    gap service -> t2/steak/plate.end ..26m

    # t3 can land at 23:00, and is due at 27:00
    gap service -> t3/steak/sear 2m..
    gap t3/steak/sear -> t3/steak/plate 5m..8m
    gap service -> t3/steak/plate.end ..27m

    """
  expect_plan(three_steaks, expected, "--promise 25m")
}

test "a rehearsal names the delay that breaks a promise" with scenarios {
  plan = """
    cook grill
      step t4/steak/sear 4m..6m
      step t4/steak/plate 30s..1m

    # t4 can land at 21:30, and is due at 23:00
    gap service -> t4/steak/sear 12m..
    gap t4/steak/sear -> t4/steak/plate 5m..8m
    gap service -> t4/steak/plate.end ..23m

    """
  expected = """
     time  cook   what                    window        notes
    12:00  grill  starts t4/steak/sear    12:00..13:30
    17:30  grill  overruns t4/steak/sear                BREAKS line 8: t4/steak/plate.end is at most 23m after service
    18:00  grill  ends t4/steak/sear      16:00..18:00  delayed 2m; t4/steak/plate.start now 23:00..26:00
    23:00  grill  starts t4/steak/plate   23:00..26:00
    23:30  grill  ends t4/steak/plate     23:30..24:00

    Service took 23m30s, and gave up 1 limit.

    At 17:30, a delay of 2m in t4/steak/sear made the plan impossible.
      Gave up line 8: t4/steak/plate.end is at most 23m after service. It came to 23m30s.

    """
  with_tool(() => {
    expect run_command("plan - --promise 11m", input: one_steak).stdout == plan
    expect run_command("run - --delay t4/steak/sear=2m", input: plan)
      == CommandResult { exit_code: 1, stdout: expected }
  })
}

test "a promise that can't be read is refused before the orders are" with scenarios {
  with_tool(() => {
    scenarios.write_file("tonight", one_steak + " sole")
    word = each("20", "-5m", "..20m", "1000000001s")
    expect run_command("plan {each("tonight", "nope")} --promise {word}") == complaint(
      "--promise: '{word}' isn't a time such as 45s, 4m or 1h2m3s, of at most 1000000000s"
    )
  })
}

test "orders with no tables are refused under a promise too" with scenarios {
  with_tool(() => {
    scenarios.write_file("tonight", steak())
    expect run_command("plan tonight --promise 20m") == complaint("tonight: there are no tables")
  })
}

test "a table that's sure to be late gets its deadline when it can land" with scenarios {
  text = steak(sear: "4m..") + "table t4 at 12m together 20s steak"
  expected = """
    cook grill
      step t4/steak/sear 4m..
      step t4/steak/plate 30s..1m

    # t4 can land at 21:30, and is due at 21:00
    gap service -> t4/steak/sear 12m..
    gap t4/steak/sear -> t4/steak/plate 5m..8m
    gap service -> t4/steak/plate.end ..21m30s

    """
  warning = "line 6: t4 will be late: it's due at 21:00, but can't land until 21:30"
  expect_plan(text, expected, "--promise 9m", [warning])
  with_tool(() => {
    rehearsal = run_command("run - --delay t4/steak/sear=1h", input: expected)
    expect rehearsal.exit_code == 1
    expect rehearsal.stdout.contains("a delay of 1h in t4/steak/sear made the plan impossible")
  })
}

test "all of a late table's plates get that deadline, even one that could be ready" with scenarios {
  text = steak(sear: "4m..") + """
    dish salad
      cook garnish
        step plate 1m..2m
    table t1 at 0 together 20s steak
    table t2 at 1m together 20m salad steak
    """
  expected = """
    cook grill
      step t1/steak/sear 4m..
      step t2/steak/sear 4m..
      step t1/steak/plate 30s..1m
      step t2/steak/plate 30s..1m
    cook garnish
      step t2/salad/plate 1m..2m

    # t1 can land at 9:30, and is due at 9:30
    gap service -> t1/steak/sear 0..
    gap t1/steak/sear -> t1/steak/plate 5m..8m
    gap service -> t1/steak/plate.end ..9m30s

    # t2 can land at 13:30, and is due at 10:30
    gap service -> t2/salad/plate 1m..
    gap service -> t2/steak/sear 1m..
    gap t2/steak/sear -> t2/steak/plate 5m..8m
    together 20m t2/salad/plate t2/steak/plate
    gap service -> t2/salad/plate.end ..13m30s
    gap service -> t2/steak/plate.end ..13m30s

    """
  warning = "line 10: t2 will be late: it's due at 10:30, but can't land until 13:30"
  expect_plan(text, expected, "--promise 570s", [warning])
}

test "only a table that can't land by its due time is called late" with scenarios {
  text = """
    dish braise
      cook stove
        step plate 10m
    dish soup
      cook pass
        step plate 30s
    table t1 at 0 together 10m braise
    table t2 at 1m together 20m soup braise
    table t3 at 2m together 10m soup
    """
  expected = """
    cook stove
      step t1/braise/plate 10m
      step t2/braise/plate 10m
    cook pass
      step t2/soup/plate 30s
      step t3/soup/plate 30s

    # t1 can land at 10:00, and is due at 10:00
    gap service -> t1/braise/plate 0..
    gap service -> t1/braise/plate.end ..10m

    # t2 can land at 20:00, and is due at 11:00
    gap service -> t2/soup/plate 1m..
    gap service -> t2/braise/plate 1m..
    together 20m t2/soup/plate t2/braise/plate
    gap service -> t2/soup/plate.end ..20m
    gap service -> t2/braise/plate.end ..20m

    # t3 can land at 2:30, and is due at 12:00
    gap service -> t3/soup/plate 2m..
    gap service -> t3/soup/plate.end ..12m

    """
  warning = "line 8: t2 will be late: it's due at 11:00, but can't land until 20:00"
  expect_plan(text, expected, "--promise 10m", [warning])
}

test "a promise of no time is read, though no table can meet it" with scenarios {
  with_tool(() => {
    expect run_command("plan - --promise 0", input: one_steak).stderr
      == "plates: -: line 6: t4 will be late: it's due at 12:00, but can't land until 21:30\n"
  })
}

test "a table can be due at the largest time that a plan can state" with scenarios {
  text = """
    dish soup
      cook pass
        step plate 1m
    table t1 at 0 together 0 soup
    table t2 at 1s together 0 soup
    """
  expected = """
    cook pass
      step t1/soup/plate 1m
      step t2/soup/plate 1m

    # t1 can land at 1:00, and is due at 277777:46:40
    gap service -> t1/soup/plate 0..
    gap service -> t1/soup/plate.end ..277777h46m40s

    # t2 can land at 2:00, and is due at 277777:46:41
    gap service -> t2/soup/plate 1s..

    """
  warning = "line 5: t2 gets no deadline: it's due after 1000000000s, which a plan can't state"
  expect_plan(text, expected, "--promise 1000000000s", [warning])
}

test "a table that's due later than a plan can state is named too" with scenarios {
  with_tool(() => {
    answer = run_command("plan - --promise 1000000000s", input: one_steak)
    expect answer.exit_code == 0 and answer.stdout.contains(", and is due at 277777:58:40\n")
    expect answer.stderr
      == "plates: -: line 6: t4 gets no deadline: it's due after 1000000000s, which a plan can't state\n"
    expect run_command("check -", input: answer.stdout).exit_code == 0
  })
}

test "a late table gets no deadline if it lands later than a plan can state" with scenarios {
  with_tool(() => {
    text = one_steak.replace("at 12m", "at 999999999s")
    answer = run_command("plan - --promise 0", input: text)
    expect answer.exit_code == 0 and not answer.stdout.contains("plate.end")
    expect answer.stderr
      == "plates: -: line 6: t4 gets no deadline: "
        + "it's due at 277777:46:39, but can't land until 277777:56:09\n"
    expect run_command("check -", input: answer.stdout).exit_code == 0
  })
}

test "a dish's warnings come before the tables', and only with a plan" with scenarios {
  with_tool(() => {
    late_first = "table t0 at 0 together 0 steak\n" + untied_steak.cut_text("table").0
    expect run_command("plan - --promise 0", input: late_first).stderr == """
      plates: -: line 4: nothing ties sear to the plate of steak
      plates: -: line 1: t0 will be late: it's due at 0:00, but can't land until 0:30

      """
    unserved = "dish soup\ncook pass\nstep plate 1m\ntable t2 at 1m together 0 steak soup"
    expect run_command("plan -", input: "{untied_steak}\n{unserved}").stderr
      == "plates: -: line 15: no sequence of steps can serve t2\n"
  })
}

test "each untied cook gets a warning, even one who's tied to another" with scenarios {
  text = """
    table t1 at 0 together 1m duck
    dish duck
      cook garnish
        step chop 1m
      cook grill
        step render 3m..4m
      cook sauces
        step jus 1m..2m
      cook pastry
        step crumb 20s
      cook pass
        step plate 20s..40s
      together 30s render jus
      gap jus -> plate ..2m
      gap chop -> crumb
    """
  expected = """
    cook garnish
      step t1/duck/chop 1m
    cook grill
      step t1/duck/render 3m..4m
    cook sauces
      step t1/duck/jus 1m..2m
    cook pastry
      step t1/duck/crumb 20s
    cook pass
      step t1/duck/plate 20s..40s

    # t1 can land at 2:50, and is due at 2:00
    gap service -> t1/duck/chop 0..
    gap service -> t1/duck/render 0..
    gap service -> t1/duck/jus 0..
    gap service -> t1/duck/crumb 0..
    gap service -> t1/duck/plate 0..
    together 30s t1/duck/render t1/duck/jus
    gap t1/duck/jus -> t1/duck/plate ..2m
    gap t1/duck/chop -> t1/duck/crumb
    gap service -> t1/duck/plate.end ..2m50s

    """
  warnings = [
    "line 4: nothing ties chop to the plate of duck",
    "line 10: nothing ties crumb to the plate of duck",
    "line 1: t1 will be late: it's due at 2:00, but can't land until 2:50",
  ]
  expect_plan(text, expected, "--promise 2m", warnings)
}
