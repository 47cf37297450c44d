import random
import ./model

const sample = """
  # A gap may come before its steps.
  gap sear -> carve 5m..8m
  cook grill
    step sear 4m..6m  # both sides
    step carve 45s

  cook sauces
    step béarnaise 2m..
  gap béarnaise.start -> carve.end
  gap service -> carve.end ..20m
  together 30s carve béarnaise
  """

test "reads every kind of line" {
  expect parse(sample) == Plan {
    cooks: [
      Cook { name: "grill", first_step: 0, step_count: 2 },
      Cook { name: "sauces", first_step: 2, step_count: 1 },
    ],
    steps: [
      Step { name: "sear", cook: 0, duration: Range { least: 240, most: 360 }, line: 4 },
      Step { name: "carve", cook: 0, duration: Range { least: 45, most: 45 }, line: 5 },
      Step { name: "béarnaise", cook: 1, duration: Range { least: 120, most: none }, line: 8 },
    ],
    gaps: [
      Gap { earlier: 2, later: 3, range: Range { least: 300, most: 480 }, line: 2 },
      Gap { earlier: 5, later: 4, range: Range { least: 0, most: none }, line: 9 },
      Gap { earlier: 0, later: 4, range: Range { least: 0, most: 1200 }, line: 10 },
    ],
    togethers: [Together { steps: [1, 2], spread: 30, line: 11 }],
  }
}

test "a random plan reads back as it was written" (seed: u32) {
  var rng = random.new(seed)
  (text, written) = model.written_out(model.random_plan(edit rng))
  expect parse(text) == written
}

test "events have the names that a plan gives them" {
  read_plan = parse(sample)
  expect [0, 1, 4].map(event => read_plan.event_name(event))
    == ["service", "sear.start", "carve.end"]
}

test "a file from Windows reads the same" {
  expect parse("\u{feff}" + sample.replace("\n", "\r\n")) == parse(sample)
}

expect parse("") == Plan {}
expect parse("step sear 4m") fails Remark { line: 1, message: "a step needs a cook above it" }

// Returns what's wrong with a line that follows one cook with one step.
fn mistake_in(line: Str) -> Text {
  _ = parse("cook grill\nstep sear 4m\n{line}") catch mistake {
    expect mistake.line == 3
    return mistake.message
  }

  "nothing"
}

test mistake_in {
  "fry eggs"               => "expected cook, step, gap or together, but found 'fry'"
  "cook"                   => "expected: cook NAME"
  "cook grill"             => "there's already a cook named 'grill'"
  "cook a\u{1b}"           => "a name can't contain '.', '=' or a control character"
  "step rest"              => "expected: step NAME RANGE"
  "step sear 1m"           => "there's already a step named 'sear'"
  "step service 1m"        => "'service' names the start of service, not a step"
  "step a.b 1m"            => "a name can't contain '.', '=' or a control character"
  "step rest ..1m"         => "a step needs a shortest time of 1s or more"
  "step rest 1m..5"        => "'5' isn't a time such as 45s, 4m or 1h2m3s, of at most 1000000000s"
  "gap sear sear"          => "expected: gap EARLIER -> LATER [RANGE]"
  "gap sear -> rest"       => "there's no step named 'rest'"
  "gap sear.mid -> sear"   => "expected sear.start or sear.end, but found 'sear.mid'"
  "together 30s sear"      => "expected: together TIME STEP STEP..."
  "together 30s sear sear" => "a step is named twice"
}
