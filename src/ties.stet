// Finds the cooks whose steps nothing ties to their dish's plate. A gap was probably forgotten, so
// the dish could be plated before they're done.
import graph { UnionFind }
import ./orders { Dish, Orders }
import ./plan { Step, step_of }
import ./remark { Remark }

// The dishes and their cooks are in the order that they're written in, so these go by line.
pub fn warnings(orders: Orders) -> List<Remark> {
  ordered = Set.of(orders.tables.flat_map(table => table.dishes))
  var remarks = List<Remark>()
  for index, dish in orders.dishes {
    if not ordered.has(index) { continue }
    for step in untied_first_steps(dish) {
      message = "nothing ties {step.name} to the plate of {dish.name}"
      remarks.push(Remark { line: step.line, message })
    }
  }

  remarks
}

// One cook's steps are tied to each other, so it's the cooks that are joined. A dish's gap can't
// mention service, so both of its events are in steps.
fn untied_first_steps(dish: Dish) -> List<Step> {
  steps = dish.recipe.steps
  var crews = UnionFind.new()
  for gap in dish.recipe.gaps {
    _ = crews.union(steps[step_of(gap.earlier)].cook, steps[step_of(gap.later)].cook)
  }

  for together in dish.recipe.togethers {
    for step in together.steps {
      _ = crews.union(steps[together.steps[0]].cook, steps[step].cook)
    }
  }

  var untied = List<Step>()
  for index, cook in dish.recipe.cooks {
    if cook.step_count > 0 and crews.find(index) != crews.find(steps[dish.plate].cook) {
      untied.push(steps[cook.first_step])
    }
  }

  untied
}
