// Tests of `plates plan`: its sequences, its warnings of untied cooks, and its refusals.
import random
import server/scenarios { CommandResult, run_command }
import ../main { complaint, with_tool }
import ../night_model

// Expects these orders to give a plan that `check` accepts, and that `run` keeps every limit of.
// It tries them from a file and from standard input, with the options after them and before.
pub fn expect_plan(text: Str, expected: Str, options: Str = "", warnings: [Str] = []) {
  with_tool(() => {
    scenarios.write_file("tonight", text)
    for (file, arguments) in [("tonight", "tonight {options}"), ("-", "{options} -")] {
      stderr = warnings.map(warning => "plates: {file}: {warning}\n").join("")
      input = if file == "-" { text } else { "" }
      expect run_command("plan {arguments}", input) == CommandResult { stdout: expected, stderr }
    }

    expect run_command("check -", input: expected).exit_code == 0
    expect run_command("run -", input: expected).exit_code == 0
  })
}

// Returns five lines of orders, for a steak that has to rest.
pub fn steak(sear: Str = "4m..6m") -> Text {
  """
    dish steak
      cook grill
        step sear {sear}
        step plate 30s..1m
      gap sear -> plate 5m..8m

    """
}

pub const three_steaks = steak() + """
  table t1 at 0 together 20s steak
  table t2 at 1m together 20s steak
  table t3 at 2m together 20s steak
  """

test "the grill sears the next steak while one rests" with scenarios {
  expected = """
    cook grill
      step t1/steak/sear 4m..6m
      step t2/steak/sear 4m..6m
      step t1/steak/plate 30s..1m
      step t2/steak/plate 30s..1m
      step t3/steak/sear 4m..6m
      step t3/steak/plate 30s..1m

    # t1 can land at 9:30
    gap service -> t1/steak/sear 0..
    gap t1/steak/sear -> t1/steak/plate 5m..8m

    # t2 can land at 13:30
    gap service -> t2/steak/sear 1m..
    gap t2/steak/sear -> t2/steak/plate 5m..8m

    # t3 can land at 23:00
    gap service -> t3/steak/sear 2m..
    gap t3/steak/sear -> t3/steak/plate 5m..8m

    """
  expect_plan(three_steaks, expected)
}

test "a later table goes first where there's time to spare" with scenarios {
  text = """
    # Tonight
    table bar at 55m together 30s salad salad   # two salads, one batch
    table window at 50m together 30s steak salad
    table door at 55m together 30s salad

    dish sorbet   # nobody orders this
      cook pastry
        step plate 20s
    dish salad
      cook garnish
        step toss   60s..2m
        step plate  15s..30s
      gap toss -> plate ..1m   # it wilts

    """
    + steak()
  expected = """
    cook garnish
      step bar/salad/toss 60s..2m
      step bar/salad/plate 15s..30s
      step door/salad/toss 60s..2m
      step door/salad/plate 15s..30s
      step window/salad/toss 60s..2m
      step window/salad/plate 15s..30s
    cook grill
      step window/steak/sear 4m..6m
      step window/steak/plate 30s..1m

    # window can land at 59:30
    gap service -> window/steak/sear 50m..
    gap window/steak/sear -> window/steak/plate 5m..8m
    gap service -> window/salad/toss 50m..
    gap window/salad/toss -> window/salad/plate ..1m
    together 30s window/steak/plate window/salad/plate

    # bar can land at 56:15
    gap service -> bar/salad/toss 55m..
    gap bar/salad/toss -> bar/salad/plate ..1m

    # door can land at 57:30
    gap service -> door/salad/toss 55m..
    gap door/salad/toss -> door/salad/plate ..1m

    """
  expect_plan(text, expected)
}

test "a table's dishes take turns on the cook that they share" with scenarios {
  text = """
    dish sole
      cook fish
        step fry 3m..4m
        step plate 30s..1m
      gap fry -> plate ..1m
    dish mussels
      cook fish
        step sweat 1m..2m
        step plate 20s..40s
      gap sweat -> plate 4m..6m
    table t1 at 0 together 30s sole mussels
    """
  expected = """
    cook fish
      step t1/mussels/sweat 1m..2m
      step t1/sole/fry 3m..4m
      step t1/sole/plate 30s..1m
      step t1/mussels/plate 20s..40s

    # t1 can land at 5:20
    gap service -> t1/sole/fry 0..
    gap t1/sole/fry -> t1/sole/plate ..1m
    gap service -> t1/mussels/sweat 0..
    gap t1/mussels/sweat -> t1/mussels/plate 4m..6m
    together 30s t1/sole/plate t1/mussels/plate

    """
  expect_plan(text, expected)
}

test "a dish may have several cooks, and steps after its plate" with scenarios {
  text = """
    dish duck
      cook sauces
        step reduce 1m..2m
        step nap 15s..30s
      cook grill
        step render 3m..4m
        step plate 30s..1m
        step wipe 20s
      gap render -> plate 6m..10m
      together 10s nap plate
      gap render.start -> reduce
    table t1 at 0 together 20s duck
    table t2 at 2m together 20s duck
    """
  expected = """
    cook sauces
      step t1/duck/reduce 1m..2m
      step t1/duck/nap 15s..30s
      step t2/duck/reduce 1m..2m
      step t2/duck/nap 15s..30s
    cook grill
      step t1/duck/render 3m..4m
      step t2/duck/render 3m..4m
      step t1/duck/plate 30s..1m
      step t1/duck/wipe 20s
      step t2/duck/plate 30s..1m
      step t2/duck/wipe 20s

    # t1 can land at 9:30
    gap service -> t1/duck/reduce 0..
    gap service -> t1/duck/render 0..
    gap t1/duck/render -> t1/duck/plate 6m..10m
    together 10s t1/duck/nap t1/duck/plate
    gap t1/duck/render.start -> t1/duck/reduce

    # t2 can land at 12:30
    gap service -> t2/duck/reduce 2m..
    gap service -> t2/duck/render 2m..
    gap t2/duck/render -> t2/duck/plate 6m..10m
    together 10s t2/duck/nap t2/duck/plate
    gap t2/duck/render.start -> t2/duck/reduce

    """
  expect_plan(text, expected)
}

test "a table goes after an earlier one that it would put back" with scenarios {
  text = """
    dish braise
      cook stove
        step plate 10m..12m
    dish soup
      cook pass
        step plate 30s..1m
    dish tartare
      cook pass
        step plate 30s..1m
    dish oysters
      cook pass
        step plate 2m..3m
    table t1 at 0 together 30s braise tartare soup
    table t2 at 1m together 0s oysters
    table t3 at 9m together 0s oysters
    """
  expected = """
    cook stove
      step t1/braise/plate 10m..12m
    cook pass
      step t2/oysters/plate 2m..3m
      step t1/tartare/plate 30s..1m
      step t1/soup/plate 30s..1m
      step t3/oysters/plate 2m..3m

    # t1 can land at 10:00
    gap service -> t1/braise/plate 0..
    gap service -> t1/tartare/plate 0..
    gap service -> t1/soup/plate 0..
    together 30s t1/braise/plate t1/tartare/plate t1/soup/plate

    # t2 can land at 3:00
    gap service -> t2/oysters/plate 1m..

    # t3 can land at 12:00
    gap service -> t3/oysters/plate 9m..

    """
  expect_plan(text, expected)
}

pub const untied_steak = """
  dish steak
    cook grill
      step sear 4m..6m
      step carve 45s..1m
    cook sauces
      step sauce 10s..1m
    cook pass
      step plate 20s..1m
    gap sear -> carve 5m..8m
    gap sauce -> plate ..2m
  table t1 at 0 together 20s steak
  """

test "a cook that nothing ties to the plate gets a warning" with scenarios {
  expected = """
    cook grill
      step t1/steak/sear 4m..6m
      step t1/steak/carve 45s..1m
    cook sauces
      step t1/steak/sauce 10s..1m
    cook pass
      step t1/steak/plate 20s..1m

    # t1 can land at 0:30
    gap service -> t1/steak/sear 0..
    gap service -> t1/steak/sauce 0..
    gap service -> t1/steak/plate 0..
    gap t1/steak/sear -> t1/steak/carve 5m..8m
    gap t1/steak/sauce -> t1/steak/plate ..2m

    """
  warning = "line 3: nothing ties sear to the plate of steak"
  expect_plan(untied_steak, expected, warnings: [warning])
}

test "just the cooks who aren't tied to an ordered plate get warnings" (seed: u32) with scenarios {
  var rng = random.new(seed)
  menu = List.filled_by(4, _ => night_model.loose_dish(edit rng))
  tables = List.filled_by(3, index => {
    night_model.Table { name: "t{index}", at: 0, together: 999, dishes: [rng.below(4)] }
  })

  evening = night_model.Evening { menu, tables }
  with_tool(() => {
    answer = run_command("plan -", input: evening.text())
    expect answer.exit_code == 0
    expect answer.stderr == evening.untied_warnings().map(line => "plates: -: {line}\n").join("")
  })
}

fn expect_refusal(text: Str, exit_code: u8, stderr: Str) {
  with_tool(() => {
    scenarios.write_file("tonight", text)
    expect run_command("plan tonight") == CommandResult { exit_code, stderr }
  })
}

test "an impossible dish is refused with its circle, even if nobody orders it" with scenarios {
  text = steak() + """
    table t1 at 0 together 20s steak
    dish souffle
      cook pastry
        step whisk 2m
        step plate 30s
      gap whisk -> plate.end ..20s
    """
  circle = """
    The plan is impossible. These limits form a circle:
      line 10: plate.start waits for whisk.end
      line 10: plate.end is at least 30s after plate.start
      line 11: plate.end is at most 20s after whisk.end
    Together they put whisk.end 10s after itself.

    """
  expect_refusal(text, 3, circle)
}

test "a table that no sequence can serve is refused" with scenarios {
  text = """
    dish soup
      cook pass
        step plate 30s..1m
    dish tartare
      cook pass
        step plate 30s..1m
    table t1 at 0 together 30s soup tartare
    table t2 at 5m together 29s soup tartare
    """
  expect_refusal(text, 3, "plates: tonight: line 8: no sequence of steps can serve t2\n")
}

test "a mistake in the orders is refused with its line" with scenarios {
  text = steak() + """
    table t1 at 0 together 20s steak
    table t2 at 5m together 20s steak sole
    """
  expect_refusal(text, 2, "plates: tonight: line 7: there's no dish named 'sole'\n")
}

test "of several reasons to refuse the orders, the first kind is given" with scenarios {
  menu = "dish a\ncook pass\nstep plate 1m\ndish b\ncook pass\nstep plate 1m\n"
  tables = "table late at 1m together 0 a b\ntable early at 0 together 0 a b\n"
  bad_dishes = "dish c\ncook pass\nstep plate 2s..1s\ndish d\ncook pass\nstep plate 3s..1s\n"
  with_tool(() => {
    expect run_command("plan -", input: [0xff]) == complaint("-: the file isn't UTF-8")
    expect run_command("plan -", input: bad_dishes + "dish")
      == complaint("-: line 7: expected: dish NAME")
    expect run_command("plan -", input: bad_dishes) == complaint("-: there are no tables")
    expect run_command("plan -", input: "") == complaint("-: there are no tables")
    expect run_command("plan -", input: menu + tables + bad_dishes).stderr
      .contains("line 11: plate.end is at least 2s after plate.start")
    expect run_command("plan -", input: menu + tables).stderr
      == "plates: -: line 8: no sequence of steps can serve early\n"
  })
}
