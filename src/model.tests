// Random plans, and a slow model of their limits that shares no code with the program.
import random
import ./plan { Cook, Gap, Plan, Range, Step, Together }
import ./seconds { Seconds }

// Its times are short, so that many of them tie.
pub fn random_plan(edit rng: random.Rng) -> Plan {
  if rng.chance(0.5) { small_plan(edit rng) } else { crowded_plan(edit rng) }
}

// Makes a plan with up to 3 cooks and 9 steps, whose limits are drawn blindly.
fn small_plan(edit rng: random.Rng) -> Plan {
  var made = Plan {}, line = 0
  for cook in 0..rng.between(1, 3) {
    step_count = rng.between(if cook == 0 { 1 } else { 0 }, 3)
    made.cooks.push(Cook { name: "cook{cook}", first_step: made.steps.size, step_count })
    for _ in 0..step_count {
      line += 1
      made.steps.push(Step { name: "step{line}", cook, duration: random_range(edit rng, 1), line })
    }
  }

  for _ in 0..rng.below(4) {
    line += 1
    events = 2 * made.steps.size + 1
    earlier = rng.below(events)
    made.gaps.push(Gap {
      earlier,
      later: rng.below(events),
      range: random_range(edit rng, 0),
      line,
    })
  }

  if made.steps.size > 1 and rng.chance(0.5) {
    all_steps = List<Size>.filled_by(made.steps.size, step => step)
    steps = rng.sample(all_steps, rng.between(2, min(3, all_steps.size)))
    made.togethers.push(Together { steps, spread: rng.below(9), line: line + 1 })
  }

  made
}

// Makes a plan with up to 6 cooks, 12 gaps and 4 `together` lines of 6 plates. So many blind limits
// would nearly always clash, so they're drawn around a timing. A few are a second too tight for it.
fn crowded_plan(edit rng: random.Rng) -> Plan {
  var made = Plan {}, line = 0, times: List<Int> = [0]
  for cook in 0..rng.between(2, 6) {
    step_count = rng.between(if cook < 2 { 1 } else { 0 }, 4)
    made.cooks.push(Cook { name: "cook{cook}", first_step: made.steps.size, step_count })
    var free_at = 0
    for _ in 0..step_count {
      line += 1
      (start, length) = (free_at + rng.below(4), rng.between(1, 5))
      free_at = start + length
      times.extend([start, free_at])
      duration = range_around(edit rng, length, lowest: 1)
      made.steps.push(Step { name: "step{line}", cook, duration, line })
    }
  }

  for _ in 0..rng.between(0, 12) {
    line += 1
    ends = List.filled_by(2, _ => rng.below(times.size)).sorted_by(event => times[event])
    range = range_around(edit rng, times[ends[1]] - times[ends[0]], lowest: 0)
    made.gaps.push(Gap { earlier: ends[0], later: ends[1], range, line })
  }

  all_steps = List<Size>.filled_by(made.steps.size, step => step)
  for _ in 0..rng.between(0, 4) {
    line += 1
    steps = rng.sample(all_steps, rng.between(2, min(6, all_steps.size)))
    landings = steps.map(step => times[2 * step + 2]).sorted()
    spread = max(landings[landings.size - 1] - landings[0] + random_room(edit rng), 0)
    made.togethers.push(Together { steps, spread, line })
  }

  made
}

// Makes a plan for one table: up to 4 cooks, whose last steps land together, often in one second.
pub fn table_plan(edit rng: random.Rng) -> Plan {
  var made = Plan {}, line = 0, plates = List<Size>()
  for cook in 0..rng.between(2, 4) {
    step_count = rng.between(1, 3)
    made.cooks.push(Cook { name: "cook{cook}", first_step: made.steps.size, step_count })
    for _ in 0..step_count {
      line += 1
      duration = range_around(edit rng, rng.between(1, 12), lowest: 1)
      made.steps.push(Step { name: "step{line}", cook, duration, line })
    }

    plates.push(made.steps.size - 1)
  }

  for _ in 0..rng.below(4) {
    line += 1
    (earlier, later) = (rng.below(made.event_count()), rng.between(1, made.event_count() - 1))
    made.gaps.push(Gap { earlier, later, range: random_range(edit rng, 0), line })
  }

  spread = [0, 0, 2, 8][rng.below(4)]
  made.togethers.push(Together { steps: plates, spread, line: line + 1 })
  made
}

// Makes a plan for one table, with long minimums that may keep a step in its pan.
pub fn waiting_plan(edit rng: random.Rng) -> Plan {
  var made = table_plan(edit rng)
  for index in 0..rng.between(1, 3) {
    (earlier, later) = (rng.below(made.event_count()), 2 * rng.between(1, made.steps.size))
    range = Range { least: rng.below(12), most: none }
    made.gaps.push(Gap { earlier, later, range, line: made.togethers[0].line + 1 + index })
  }

  made
}

fn range_around(edit rng: random.Rng, length: Int, lowest: Int) -> Range {
  least = max(length - random_room(edit rng), lowest)
  most: Seconds? = if rng.chance(0.2) { none } else { max(length + random_room(edit rng), 0) }
  Range { least, most }
}

fn random_room(edit rng: random.Rng) -> Int {
  if rng.chance(0.03) { -1 } else { random_width(edit rng) }
}

test "the random plans include crowded ones, both possible and impossible" {
  var rng = random.new(1)
  crowded = List.filled_by(400, _ => random_plan(edit rng)).filter(made => {
    made.cooks.size > 3
      and made.gaps.size > 3
      and made.togethers.any(together => together.steps.size > 3)
      and shares_a_plate(made.togethers)
  })

  possible = crowded.count(made => latest_times(made.event_count(), bounds_of(made)) is not none)
  expect possible >= 20 and crowded.size - possible >= 5
}

fn shares_a_plate(togethers: [Together]) -> Bool {
  plates = togethers.flat_map(together => together.steps)
  Set.of(plates).size < plates.size
}

fn random_range(edit rng: random.Rng, lowest: Int) -> Range {
  least = rng.between(lowest, 4)
  most: Seconds? = if rng.chance(0.2) { none } else { least + random_width(edit rng) }
  Range { least, most }
}

fn random_width(edit rng: random.Rng) -> Int { [0, 1, 2, 4, 8, 16][rng.below(6)] }

// Returns a plan's text, and the plan with the line numbers that it has there.
pub fn written_out(made: Plan) -> (Text, Plan) {
  var lines = List<Text>(), numbered = copy made
  for cook in made.cooks {
    lines.push("cook {cook.name}")
    for index in cook.first_step..cook.first_step + cook.step_count {
      lines.push("step {made.steps[index].name} {range_text(made.steps[index].duration)}")
      numbered.steps[index].line = lines.size
    }
  }

  for edit gap in numbered.gaps {
    (earlier, later) = (name_of(made, gap.earlier), name_of(made, gap.later))
    lines.push("gap {earlier} -> {later} {range_text(gap.range)}")
    gap.line = lines.size
  }

  for edit together in numbered.togethers {
    names = together.steps.map(step => made.steps[step].name)
    lines.push("together {together.spread}s {names.join(" ")}")
    together.line = lines.size
  }

  (lines.join("\n"), numbered)
}

pub fn name_of(made: Plan, event: Int) -> Text {
  if event == 0 { return "service" }
  made.steps[(event - 1) / 2].name + [".end", ".start"][event % 2]
}

fn range_text(range: Range) -> Text {
  most = range.most else return "{range.least}s.."
  if most == range.least { "{most}s" } else { "{range.least}s..{most}s" }
}

// Says that event `b` comes at most `most` seconds after event `a`, because of this line.
pub data Bound { a: Int, b: Int, most: Int, line: Int, is_maximum: Bool = false }

pub fn bounds_of(written: Plan) -> List<Bound> {
  var bounds = List<Bound>()
  for cook in written.cooks {
    var previous_end = 0
    for index in cook.first_step..cook.first_step + cook.step_count {
      step = written.steps[index]
      bounds.push(Bound { a: 2 * index + 1, b: previous_end, most: 0, line: step.line })
      bounds.append(range_bounds(2 * index + 1, 2 * index + 2, step.duration, step.line))
      previous_end = 2 * index + 2
    }
  }

  for gap in written.gaps {
    bounds.append(range_bounds(gap.earlier, gap.later, gap.range, gap.line))
  }

  for together in written.togethers {
    for x in together.steps {
      for y in together.steps {
        (a, b) = (2 * x + 2, 2 * y + 2)
        bounds.push(Bound { a, b, most: together.spread, line: together.line, is_maximum: true })
      }
    }
  }

  bounds
}

fn range_bounds(earlier: Int, later: Int, range: Range, line: Int) -> List<Bound> {
  var bounds: List<Bound> = [Bound { a: later, b: earlier, most: -range.least, line }]
  if range.most is some(most) {
    bounds.push(Bound { a: earlier, b: later, most, line, is_maximum: true })
  }

  bounds
}

// Returns the minimums and the durations, which are the bounds that don't limit a wait.
pub fn without_waits(written: Plan, bounds: [Bound]) -> List<Bound> {
  bounds.filter(bound => not bound.is_maximum or written.steps.any(step => step.line == bound.line))
}

pub fn Bound.holds(self, times: [Int]) -> Bool { times[@b] - times[@a] <= @most }

// Returns the latest time of each event, by Bellman-Ford, or none if the bounds contradict each
// other. An event that nothing bounds gets a huge time, which `closing_times` turns into none.
pub fn latest_times(event_count: Size, bounds: [Bound]) -> List<Int>? {
  var latest = List.filled(event_count, unbounded)
  latest[0] = 0
  for _ in 0..=event_count {
    if bounds.all(bound => bound.holds(latest)) { return latest }
    for bound in bounds {
      latest[bound.b] = min(latest[bound.b], latest[bound.a] + bound.most)
    }
  }

  none
}

const unbounded = 1_000_000

// Returns when each event's window closes, or none for one that never does.
pub fn closing_times(event_count: Size, bounds: [Bound]) -> List<Int?> {
  latest = latest_times(event_count, bounds) else panic("the bounds contradict each other")

  // Minimums bring an unbounded time down a little, but never by half.
  latest.map(time => if time > unbounded / 2 { none } else { time })
}

// Returns the earliest time of each event, which is its latest with time running backward.
pub fn earliest_times(event_count: Size, bounds: [Bound]) -> List<Int>? {
  mirrored = bounds.map(bound => Bound { ..bound, a: bound.b, b: bound.a })
  (try latest_times(event_count, mirrored)).map(time => -time)
}

pub fn happened_at(event: Int, time: Int) -> List<Bound> {
  [Bound { a: 0, b: event, most: time, line: 0 }, Bound { a: event, b: 0, most: -time, line: 0 }]
}

// Returns the longest that each event can come after `origin`, by these bounds alone.
pub fn longest_after(origin: Int, event_count: Size, bounds: [Bound]) -> List<Int> {
  renumbered = bounds.map(bound => Bound { ..bound, a: bound.a + 1, b: bound.b + 1 })
  latest = latest_times(event_count + 1, renumbered + happened_at(origin + 1, 0))
    else panic("the bounds contradict each other")
  copy latest[1..]
}
