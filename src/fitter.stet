// Fits a night's tables into the cooks' lists, one table at a time.
import ./network
import ./orders { Dish, Orders, Table }
import ./plan { Event, end_of, service_begins }
import ./remark { Remark }
import ./report
import ./roster { Lists, Roster, Solution }
import ./solver

// `lists` has positions in `steps`, and `landings` says when each table can land.
pub data Night { steps: List<OrderedStep>, lists: Lists, landings: List<Int> }

// One step of a dish's recipe, as it's done for one table.
pub data OrderedStep { table: read Table, dish: read Dish, in_recipe: Size }

// A dish's own limits can't all hold. `circle` is what `check` would print for it.
pub data ImpossibleDish { circle: Text }

pub data ImpossibleTable { reason: Remark }

pub fn fit(orders: Orders) -> Night {
  for dish in orders.dishes { refuse_if_impossible(dish) }

  var roster = Roster.new(orders.cooks.size), steps = List<OrderedStep>(), landings = List<Int>()
  for table in orders.tables {
    if not can_serve(orders, table) {
      message = "no sequence of steps can serve {table.name}"
      fail ImpossibleTable { reason: Remark { line: table.line, message } }
    }

    fitting = add_table(edit roster, orders, table)
    best = fitting.land_soonest(edit roster)
    landing = fitting.landing(best)

    // These deadlines stay for the rest of the night, so no later table can put this one back.
    if not fitting.hold_between(edit roster, landing, landing) { panic("it has just landed then") }
    roster.place_late(best)
    steps.extend(fitting.steps)
    landings.push(landing)
  }

  Night { steps, lists: roster.lists, landings }
}

fn refuse_if_impossible(dish: Dish) {
  compiled = network.compile(dish.recipe)
  if solver.solve(compiled) is :impossible(circle) {
    fail ImpossibleDish { circle: report.refusal(dish.recipe, compiled, circle) }
  }
}

// A dish can't mention service, so it has no deadline. What an empty kitchen can serve, a full one
// can serve after all its other work. And it can land at any later time, so only one has to be
// tried.
fn can_serve(orders: Orders, table: Table) -> Bool {
  var empty = Roster.new(orders.cooks.size)
  fitting = add_table(edit empty, orders, table)
  fitting.land_between(edit empty, fitting.horizon, fitting.horizon) is not none
}

// The table that's being fitted. If it can be served, it can land by `horizon`.
data Fitting { steps: List<OrderedStep>, plates: List<Event>, spread: Int, horizon: Int }

// Adds a table's steps and limits to the roster, but gives the steps no places.
fn add_table(edit roster: Roster, orders: Orders, table: Table) -> Fitting {
  from orders, table

  var steps = List<OrderedStep>(), plates = List<Event>(), sum_of_minimums = 0
  for index in table.dishes {
    dish = orders.dishes[index]
    plates.push(end_of(roster.step_count() + dish.plate))
    steps.append(add_dish(edit roster, orders, table, dish))
    sum_of_minimums += dish.recipe.steps.sum(step => Int(step.duration.least))
    sum_of_minimums += dish.recipe.gaps.sum(gap => Int(gap.range.least))
  }

  for plate in plates {
    for other in plates {
      if not roster.limits.add(plate, other, -table.together.seconds) {
        panic("nothing else ties one dish to another")
      }
    }
  }

  all_done = roster.limits.earliest.max() else panic("service itself has a time")
  Fitting { steps, plates, spread: table.together.seconds, horizon: all_done + sum_of_minimums }
}

// Returns the steps in the order that the roster has numbered them.
fn add_dish(edit roster: Roster, orders: Orders, table: Table, dish: Dish) -> List<OrderedStep> {
  from table, dish

  shift = 2 * roster.step_count()
  var added = List<OrderedStep>()
  for in_recipe, step in dish.recipe.steps {
    cook = orders.cooks.find(dish.recipe.cooks[step.cook].name) else panic("every cook is listed")
    roster.add_step(cook, step.duration.least)
    added.push(OrderedStep { table, dish, in_recipe })
  }

  // The limits that count from service are those on each cook's first step.
  for limit in network.compile(dish.recipe).limits {
    (from, offset) = if limit.from == service_begins {
      (service_begins, table.at.seconds)
    } else {
      (limit.from + shift, limit.offset)
    }

    if not roster.limits.add(from, limit.to + shift, offset) { panic("the dish is possible") }
  }

  added
}

// Closes in from the soonest landing that isn't ruled out and the best one so far. Showing that a
// near miss is impossible is the slow part, and halving alone would do that many times over. So
// every other turn only asks whether the best can be beaten at all.
fn Fitting.land_soonest(self, edit roster: Roster) -> Solution {
  var soonest = @last_plate(roster.limits.earliest)
  var best =
    @land_between(edit roster, soonest, @horizon) else panic("it can follow all the other work")
  var is_halving = true
  while soonest < @landing(best) {
    sooner = @landing(best) - 1
    deadline = if is_halving { (soonest + sooner) / 2 } else { sooner }
    is_halving = not is_halving
    if @land_between(edit roster, soonest, deadline) is some(found) {
      best = found
    } else {
      soonest = deadline + 1
    }
  }

  best
}

fn Fitting.land_between(self, edit roster: Roster, soonest: Int, deadline: Int) -> Solution? {
  mark = roster.limits.mark()
  found = if @hold_between(edit roster, soonest, deadline) { roster.solve() } else { none }
  roster.limits.take_back(mark)
  found
}

// If the table lands no sooner than `soonest`, no plate can end long before that. Saying so loses
// no sequence, and it narrows the windows that the search goes by.
fn Fitting.hold_between(self, edit roster: Roster, soonest: Int, deadline: Int) -> Bool {
  for plate in @plates {
    if not roster.limits.add_deadline(plate, deadline) { return false }
    if not roster.limits.add(service_begins, plate, soonest - @spread) { return false }
  }

  true
}

fn Fitting.landing(self, solution: Solution) -> Int { @last_plate(solution.earliest) }

fn Fitting.last_plate(self, times: [Int]) -> Int {
  @plates.map(plate => times[plate]).max() else panic("a table has a dish")
}
