const sample = """
  table bar at 55m together 30s salad steak salad  # two salads, one batch
  dish steak
    cook grill
      step sear 4m..6m
      step plate 30s..1m
    gap sear -> plate 5m..8m
  dish salad
    cook grill
      step plate 15s
  table door at 55m together 0 salad
  table window at 3000s together 1m steak
  """

test "a dish is a plan of its own, which cites the file's lines" {
  [steak, salad] = parse(sample).dishes else panic("expected two dishes")
  expect (steak.name, steak.plate, salad.name, salad.plate) == ("steak", 1, "salad", 0)
  expect steak.recipe == parser.parse(
    "\n\ncook grill\nstep sear 4m..6m\nstep plate 30s..1m\ngap sear -> plate 5m..8m"
  )
  expect salad.recipe == parser.parse("\n".repeat(7) + "cook grill\nstep plate 15s")
}

test "a dish keeps its own wording, and the order of its limits" {
  text = """
    dish soup
      gap heat.end -> plate
      together 60s plate heat
      cook stove
        step heat 90s..
        step plate 0m10s
      gap heat -> plate 0..2m
    """
  expect parse(text).dishes[0].wording == Wording {
    durations: ["90s..", "0m10s"],
    limits: [
      :gap("heat.end", "plate", none),
      :together("60s", ["plate", "heat"]),
      :gap("heat", "plate", "0..2m"),
    ],
  }
}

test "dishes that name the same cook share that cook" {
  expect parse("dish tea\ncook idle\ncook bar\nstep plate 1s\n" + sample).cooks
    == ["idle", "bar", "grill"]
}

test "tables are sorted by their time, and then by their line" {
  expect parse(sample).tables.map(table => table.line) == [11, 1, 10]
}

test "a table may name a dish that's defined below it, and counts it once" {
  expect parse(sample).tables[1] == Table {
    name: "bar",
    at: Time { seconds: 3300, as_written: "55m" },
    together: Time { seconds: 30, as_written: "30s" },
    dishes: [1, 0],
    line: 1,
  }
}

test "only a step can't be named service" {
  expect parse(
    "dish service\ncook service\nstep plate 1s\ntable service at 0 together 0 service"
  ) succeeds
}

// Returns what's wrong with lines that follow a table and its dish, from line 5 on.
fn mistake_in(lines: Str) -> Text {
  text = "table t1 at 0 together 0 soup\ndish soup\ncook pass\nstep plate 1m\n{lines}"
  _ = parse(text) catch mistake { return "{mistake.line}: {mistake.message}" }
  "nothing"
}

test mistake_in {
  "dish"                                     => "5: expected: dish NAME"
  "dish pea soup"                            => "5: expected: dish NAME"
  "dish soup"                                => "5: there's already a dish named 'soup'"
  "dish tea"                                 => "5: 'tea' has no step named 'plate'"
  "dish tea\ncook bar\nstep pour 1s"         => "5: 'tea' has no step named 'plate'"
  "dish tea\nstep plate 1s"                  => "6: a step needs a cook above it"
  "dish a/b"                                 => "5: a name can't contain '/'"
  "cook a/b"                                 => "5: a name can't contain '/'"
  "step a/b 1s"                              => "5: a name can't contain '/'"
  "table a/b at 0 together 0 soup"           => "5: a name can't contain '/'"
  "dish a.b"                                 => "5: a name can't contain '.', '=' or a control character"
  "table a=b at 0 together 0 soup"           => "5: a name can't contain '.', '=' or a control character"
  "cook pass"                                => "5: there's already a cook named 'pass'"
  "gap service -> plate"                     => "5: a dish can't mention 'service'"
  "gap plate -> service ..1m"                => "5: a dish can't mention 'service'"
  "gap service.end -> plate"                 => "5: there's no step named 'service'"
  "table t1 at 0 together 0 soup"            => "5: there's already a table named 't1'"
  "table t2 at 0 together 0"                 => "5: expected: table NAME at TIME together TIME DISH..."
  "table t2 at 0 soup soup soup"             => "5: expected: table NAME at TIME together TIME DISH..."
  "table t2 at 0 together 0 soup tea"        => "5: there's no dish named 'tea'"
  "table t2 at 0 together 0 soup\nstep x 1s" => "6: expected dish or table, but found 'step'"
  "table t2 at 0 together 0 tea\ndish"       => "5: there's no dish named 'tea'"
  "table t2 at 0 together 0 tea\ndish tea x" => "6: expected: dish NAME"
  "table t2 at 5 together 0 soup"            => "5: '5' isn't {seconds.expected_form}"
  "table t2 at 0 together ..1m soup"         => "5: '..1m' isn't {seconds.expected_form}"
}
