// Random orders, and a slow model that fits them by trying every sequence. It's written from the
// rules in README.md, and shares no code with the program.
import random
import ./model { Bound }
import ./plan { Cook, Gap, Plan, Range, Step, Together }

// Its times are in seconds, and its dishes are positions in the menu.
pub data Table { name: Text, at: Int, together: Int, dishes: List<Size> }

// The dishes are named d0, d1 and so on.
pub data Evening { menu: List<Plan>, tables: List<Table> }

// Every dish is possible. Times are short and cooks are few, so that many sequences tie.
pub fn random_evening(edit rng: random.Rng, table_count: Size, most_steps: Size) -> Evening {
  var menu = List<Plan>(), tables = List<Table>()
  while menu.size < 4 {
    dish = random_dish(edit rng)
    if model.latest_times(dish.event_count(), model.bounds_of(dish)) is not none { menu.push(dish) }
  }

  while tables.size < table_count {
    dishes = rng.sample(List<Size>.filled_by(4, dish => dish), rng.between(1, 3))
    if dishes.sum(dish => menu[dish].steps.size) > most_steps { continue }
    (at, together) = (rng.below(3 * table_count), [0, 2, 3, 4, 8, 30][rng.below(6)])
    tables.push(Table { name: "t{tables.size}", at, together, dishes })
  }

  Evening { menu, tables }
}

fn random_dish(edit rng: random.Rng) -> Plan {
  var dish = Plan {}
  while dish.steps.is_empty() or dish.steps.size > 3 {
    dish = Plan {}
    for cook, number in rng.sample([0, 1, 2], rng.between(1, 2)) {
      step_count = rng.below(4)
      dish.cooks.push(Cook { name: "c{number}", first_step: dish.steps.size, step_count })
      for _ in 0..step_count {
        duration = random_range(edit rng, 1, 4)
        dish.steps.push(Step { name: "s{dish.steps.size}", cook, duration, line: 0 })
      }
    }
  }

  count = dish.steps.size
  dish.steps[if rng.chance(0.6) { count - 1 } else { rng.below(count) }].name = "plate"
  for _ in 0..rng.below(3) {
    (earlier, later) = (rng.between(1, 2 * count), rng.between(1, 2 * count))
    dish.gaps.push(Gap { earlier, later, range: random_range(edit rng, 0, 9), line: 0 })
  }

  if count > 1 and rng.chance(0.2) {
    dish.togethers.push(Together { steps: [count - 1, 0], spread: rng.below(9), line: 0 })
  }

  dish
}

fn random_range(edit rng: random.Rng, lowest: Int, highest: Int) -> Range {
  least = rng.between(lowest, highest)
  if rng.chance(0.3) { return Range { least, most: none } }
  Range { least, most: least + [0, 1, 3, 8][rng.below(4)] }
}

// The tables come first, so a table's line is one more than its position.
pub fn Evening.text(self) -> Text {
  var lines = @tables.map(table => {
    dishes = table.dishes.map(dish => "d{dish}").join(" ")
    "table {table.name} at {table.at}s together {table.together}s {dishes}"
  })

  for index, dish in @menu { lines.push("dish d{index}\n{model.written_out(dish).0}") }
  lines.join("\n")
}

// `lists` has the steps of cooks c0, c1 and c2, and `plates` has the events that end each table's
// plates. A table that's `refused` ends the night.
pub data Fitted {
  cook_of: List<Size> = [],
  bounds: List<Bound> = [],
  plates: List<List<Size>> = [],
  lists: List<List<Size>> = [[], [], []],
  landings: List<Int> = [],
  refused: Text? = none,
}

pub fn Evening.fitted(self) -> Fitted {
  var night = Fitted {}
  for table in @tables.sorted_by(table => table.at) {
    first_step = night.cook_of.size
    night.add(table, @menu)
    var best: Fitted? = none
    night.try_every_place(first_step, edit best)
    night = best else return Fitted { ..night, refused: table.name }
  }

  night
}

fn Fitted.add(edit self, table: Table, menu: [Plan]) {
  var plates = List<Size>()
  for index in table.dishes {
    shift = 2 * @cook_of.size
    for bound in model.bounds_of(menu[index]) {
      if bound.b != 0 {
        @bounds.push(Bound { ..bound, a: bound.a + shift, b: bound.b + shift })
      }
    }

    for step in menu[index].steps {
      start = 2 * @cook_of.size + 1
      @bounds.push(Bound { a: start, b: 0, most: -table.at, line: 0 })
      if step.name == "plate" { plates.push(start + 1) }
      @cook_of.push(number_of(menu[index].cooks[step.cook]))
    }
  }

  for a in plates {
    for b in plates { @bounds.push(Bound { a, b, most: table.together, line: 0 }) }
  }

  @plates.push(plates)
}

// Later places are tried first, so of the sequences that tie, the first one found wins.
fn Fitted.try_every_place(self, step: Size, edit best: Fitted?) {
  // Placing more steps only adds limits, so it can't mend either of these.
  landings = @can_land() else return
  if landings[..@landings.size] != @landings { return }

  if step == @cook_of.size {
    if best is some(other) and other.landings <= landings { return }
    best = Fitted { ..self, landings }
    return
  }

  for place in reverse 0..@lists[@cook_of[step]].size + 1 {
    var next = copy self
    next.lists[@cook_of[step]].insert(place, step)
    next.try_every_place(step + 1, edit best)
  }
}

// Returns when each table can land, or none if the limits can't all hold.
fn Fitted.can_land(self) -> List<Int>? {
  var bounds = copy @bounds
  for list in @lists {
    for at in 1..list.size {
      bounds.push(Bound { a: 2 * list[at] + 1, b: 2 * list[at - 1] + 2, most: 0, line: 0 })
    }
  }

  times = try model.earliest_times(2 * @cook_of.size + 1, bounds)
  @plates.map(plates => plates.map(plate => times[plate]).max() else panic("it has a plate"))
}

// Returns the plan that should be printed. It takes every time to be within the first hour.
pub fn Evening.printed(self, night: Fitted, promise: Int? = none) -> Text {
  var steps = List<Text>(), limits = List<Text>()
  for index, table in @tables.sorted_by(table => table.at) {
    landing = night.landings[index]
    due = promise.map(wait => table.at + wait)
    when_due = if due is some(time) { ", and is due at {clock(time)}" } else { "" }
    limits.push("\n# {table.name} can land at {clock(landing)}{when_due}")
    for number in table.dishes {
      var dish = copy @menu[number]
      for edit step in dish.steps { step.name = "{table.name}/d{number}/{step.name}" }
      for cook in dish.cooks.filter(cook => cook.step_count > 0) {
        limits.push("gap service -> {dish.steps[cook.first_step].name} {table.at}s..")
      }

      text = model.written_out(dish).0
      for line in text.lines() {
        if line.starts_with("step") { steps.push("  {line}") }
        if line.starts_with("gap") or line.starts_with("together") { limits.push(line) }
      }
    }

    plates = table.dishes.map(number => "{table.name}/d{number}/plate")
    if plates.size > 1 { limits.push("together {table.together}s {plates.join(" ")}") }
    if due is some(time) {
      deadline = if landing <= time { time } else { landing }
      for plate in plates {
        limits.push("gap service -> {plate}.end ..{length(deadline)}")
      }
    }
  }

  var lines = List<Text>()
  for cook in @menu.flat_map(dish => dish.cooks) {
    list = night.lists[number_of(cook)]
    if list.is_empty() or lines.has("cook {cook.name}") { continue }
    lines.push("cook {cook.name}")
    lines.append(list.map(step => steps[step]))
  }

  (lines + limits).join("\n") + "\n"
}

// Makes a dish with up to 6 cooks, whose limits are so loose that it's always possible.
pub fn loose_dish(edit rng: random.Rng) -> Plan {
  var dish = Plan {}
  for cook in 0..rng.between(1, 6) {
    step_count = rng.between(if cook == 0 { 1 } else { 0 }, 2)
    dish.cooks.push(Cook { name: "c{cook}", first_step: dish.steps.size, step_count })
    for _ in 0..step_count {
      duration = Range { least: 1, most: none }
      dish.steps.push(Step { name: "s{dish.steps.size}", cook, duration, line: 0 })
    }
  }

  steps = List<Size>.filled_by(dish.steps.size, step => step)
  dish.steps[rng.below(steps.size)].name = "plate"
  for _ in 0..rng.below(4) {
    events = List.filled_by(2, _ => rng.between(1, 2 * steps.size)).sorted()
    range = Range { least: 0, most: none }
    dish.gaps.push(Gap { earlier: events[0], later: events[1], range, line: 0 })
  }

  if steps.size > 2 and rng.chance(0.5) {
    dish.togethers.push(Together {
      steps: rng.sample(steps, rng.between(2, 3)),
      spread: 99,
      line: 0,
    })
  }

  dish
}

// Returns a warning for each cook of an ordered dish who isn't tied to its plate, by line.
pub fn Evening.untied_warnings(self) -> List<Text> {
  var warnings = List<Text>(), heading_line = @tables.size + 1
  for number, made in @menu {
    (text, dish) = model.written_out(made)
    is_ordered = @tables.any(table => table.dishes.has(number))
    tied = tied_to_plate(dish)
    for cook in dish.cooks {
      if not is_ordered or cook.step_count == 0 or tied.has(cook.first_step) { continue }
      Step { name, line, .. } = dish.steps[cook.first_step]
      warnings.push("line {heading_line + line}: nothing ties {name} to the plate of d{number}")
    }

    heading_line += 1 + text.lines().size
  }

  warnings
}

// Every bound ties the steps at its two ends, unless it counts from service.
fn tied_to_plate(dish: Plan) -> Set<Int> {
  var tied = Set<Int>()
  tied.add(dish.steps.find_where(step => step.name == "plate") else panic("it has a plate"))
  for _ in dish.steps {
    for bound in model.bounds_of(dish).filter(bound => bound.b != 0) {
      ends = [(bound.a - 1) / 2, (bound.b - 1) / 2]
      if ends.any(step => tied.has(step)) { tied.extend(ends) }
    }
  }

  tied
}

fn clock(time: Int) -> Text { "{time / 60}:{(time % 60).zero_pad(2)}" }

fn length(time: Int) -> Text {
  if time < 60 { return "{time}s" }
  if time % 60 == 0 { "{time / 60}m" } else { "{time / 60}m{time % 60}s" }
}

fn number_of(cook: Cook) -> Size { cook.name[1..].to_int() else panic("it's c and a number") }
