// Writes a fitted night as an ordinary plan, with its times as the orders have them.
import ./deadlines
import ./fitter { Night, OrderedStep }
import ./orders { Dish, Orders, Table, WrittenLimit }
import ./parser
import ./proofread { Landing }
import ./seconds { Seconds, as_clock, as_length }

pub fn plan_text(orders: Orders, night: Night, promise: Seconds? = none) -> Text {
  // This holds because the text is checked before it's returned.
  claim proofread.can_keep(parser.parse(result), landings(orders, night))

  text = write_out(orders, night, promise)
  if not proofread.passes(text, landings(orders, night)) { panic("the plan failed its check") }
  text
}

fn landings(orders: Orders, night: Night) -> List<Landing> {
  List.filled_by(orders.tables.size, index => {
    Landing { plates: plates_of(orders, orders.tables[index]), time: night.landings[index] }
  })
}

fn write_out(orders: Orders, night: Night, promise: Seconds?) -> Text {
  var text = ""
  for cook, list in night.lists {
    if not list.is_empty() { text.add("cook {orders.cooks[cook]}\n") }
    for step in list { text.add(step_line(night.steps[step])) }
  }

  for index, table in orders.tables {
    landing = night.landings[index]
    text.add("\n{comment(table, landing, promise)}\n")
    for dish in table.dishes { text.add(dish_lines(table, orders.dishes[dish])) }
    if table.dishes.size > 1 {
      text.add("together {table.together.as_written} {plates_of(orders, table).join(" ")}\n")
    }

    if promise is some(wait) and deadlines.for_table(table, wait, landing) is some(deadline) {
      for plate in plates_of(orders, table) {
        text.add("gap service -> {plate}.end ..{as_length(deadline)}\n")
      }
    }
  }

  text
}

fn comment(table: Table, landing: Int, promise: Seconds?) -> Text {
  text = "# {table.name} can land at {as_clock(landing)}"
  wait = promise else return text
  "{text}, and is due at {as_clock(deadlines.due(table, wait))}"
}

fn step_line(ordered: OrderedStep) -> Text {
  OrderedStep { table, dish, in_recipe } = ordered
  name = full_name(table, dish, dish.recipe.steps[in_recipe].name)
  "  step {name} {dish.wording.durations[in_recipe]}\n"
}

fn dish_lines(table: Table, dish: Dish) -> Text {
  var text = ""
  for cook in dish.recipe.cooks {
    if cook.step_count == 0 { continue }
    first = full_name(table, dish, dish.recipe.steps[cook.first_step].name)
    text.add("gap service -> {first} {table.at.as_written}..\n")
  }

  for limit in dish.wording.limits { text.add("{limit_line(table, dish, limit)}\n") }
  text
}

fn limit_line(table: Table, dish: Dish, limit: WrittenLimit) -> Text {
  match limit {
    :gap(earlier, later, range) => {
      line = "gap {full_name(table, dish, earlier)} -> {full_name(table, dish, later)}"
      if range is some(word) { "{line} {word}" } else { line }
    }
    :together(spread, steps) => {
      "together {spread} {steps.map(step => full_name(table, dish, step)).join(" ")}"
    }
  }
}

fn plates_of(orders: Orders, table: Table) -> List<Text> {
  table.dishes.map(dish => full_name(table, orders.dishes[dish], "plate"))
}

// A gap's `step` may end in ".start" or ".end", which is kept.
fn full_name(table: Table, dish: Dish, step: Str) -> Text { "{table.name}/{dish.name}/{step}" }
