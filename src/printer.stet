// Writes a fitted night as an ordinary plan, with its times as the orders have them.
import ./deadlines
import ./fitter { Night, OrderedStep }
import ./orders { Dish, Orders, Table, WrittenLimit }
import ./parser
import ./proofread { Landing }
import ./seconds { Seconds, as_clock, as_length }

pub fn plan_text(orders: Orders, night: Night, promise: Seconds? = none) -> Text {
  // This holds because the text is checked before it's returned.
  claim proofread.can_keep(parser.parse(result), landings(orders, night))

  text = write_out(orders, night, promise)
  if not proofread.passes(text, landings(orders, night)) { panic("the plan failed its check") }
  text
}

fn landings(orders: Orders, night: Night) -> List<Landing> {
  List.filled_by(orders.tables.size, index => {
    Landing { plates: plates_of(orders, orders.tables[index]), time: night.landings[index] }
  })
}

fn write_out(orders: Orders, night: Night, promise: Seconds?) -> Text {
  var text = ""
  for cook, list in night.lists {
    if not list.is_empty() { text.add("cook {orders.cooks[cook]}\n") }
    for step in list { text.add(step_line(night.steps[step])) }
  }

  for index, party in orders.tables {
    landing = night.landings[index]
    text.add("\n{comment(party, landing, promise)}\n")
    for dish in party.dishes { text.add(dish_lines(party, orders.dishes[dish])) }
    if party.dishes.size > 1 {
      text.add("together {party.together.as_written} {plates_of(orders, party).join(" ")}\n")
    }

    if promise is some(wait) and deadlines.for_table(party, wait, landing) is some(deadline) {
      for plate in plates_of(orders, party) {
        text.add("gap service -> {plate}.end ..{as_length(deadline)}\n")
      }
    }
  }

  text
}

fn comment(party: Table, landing: Int, promise: Seconds?) -> Text {
  text = "# {party.name} can land at {as_clock(landing)}"
  wait = promise else return text
  "{text}, and is due at {as_clock(deadlines.due(party, wait))}"
}

fn step_line(ordered: OrderedStep) -> Text {
  OrderedStep { party, dish, in_recipe } = ordered
  name = full_name(party, dish, dish.recipe.steps[in_recipe].name)
  "  step {name} {dish.wording.durations[in_recipe]}\n"
}

fn dish_lines(party: Table, dish: Dish) -> Text {
  var text = ""
  for cook in dish.recipe.cooks {
    if cook.step_count == 0 { continue }
    first = full_name(party, dish, dish.recipe.steps[cook.first_step].name)
    text.add("gap service -> {first} {party.at.as_written}..\n")
  }

  for limit in dish.wording.limits { text.add("{limit_line(party, dish, limit)}\n") }
  text
}

fn limit_line(party: Table, dish: Dish, limit: WrittenLimit) -> Text {
  match limit {
    :gap(earlier, later, range) => {
      line = "gap {full_name(party, dish, earlier)} -> {full_name(party, dish, later)}"
      if range is some(word) { "{line} {word}" } else { line }
    }
    :together(spread, steps) => {
      "together {spread} {steps.map(step => full_name(party, dish, step)).join(" ")}"
    }
  }
}

fn plates_of(orders: Orders, party: Table) -> List<Text> {
  party.dishes.map(dish => full_name(party, orders.dishes[dish], "plate"))
}

// A gap's `step` may end in ".start" or ".end", which is kept.
fn full_name(party: Table, dish: Dish, step: Str) -> Text { "{party.name}/{dish.name}/{step}" }
