// Reads a night's dishes and tables. README.md describes the format.
import ./parser { Line }
import ./plan { Plan }
import ./seconds { Seconds }

// `recipe` is the dish as a plan of its own.
pub type Dish {
  pub readonly name: Str,
  pub readonly recipe: Plan,
  pub readonly plate: Size,
  pub readonly wording: Wording,
}
  claim @recipe.is_well_formed() and @plate < @recipe.steps.size

// The printed plan repeats a dish in the sous chef's own words, which its recipe doesn't keep. A
// recipe can't tell "60s" from "1m" or "sear" from "sear.end", or whether a gap came before a
// `together`.
pub data Wording {
  durations: List<Str> = [],        // by step of the recipe
  limits: List<WrittenLimit> = [],  // in the order of their lines
}

pub type WrittenLimit =
  | gap(earlier: Str, later: Str, range: Str?)
  | together(spread: Str, steps: List<Str>)

pub data Time { seconds: Seconds, as_written: Str }

// `dishes` are positions in the orders' list, with none repeated.
pub data Table { name: Str, at: Time, together: Time, dishes: List<Size>, line: Size }

// The cooks are in order of first mention, and the tables in the order that they're fitted in.
pub data Orders { cooks: List<Text> = [], dishes: List<Dish> = [], tables: List<Table> = [] }

pub fn parse(text: Str) -> Orders {
  lines = parser.lines_of(text)

  // The menu is read first, so that a table can name a dish that's defined below it.
  var menu = Map<Text, Size>()
  for line in lines {
    if line.words is ["dish", name, ..] and not menu.has(name) { menu.put(name, menu.size) }
  }

  var orders = Orders {}, table_names = Set<Text>(), next = 0
  while lines.get(next) is some(line) {
    next += 1
    match line.words[0] {
      "dish" => {
        rest = lines[next..]
        body = rest[..rest.find_where(later => later.words[0] is "dish" | "table") else rest.size]
        orders.dishes.push(read_dish(line, body, orders.dishes))
        next += body.size
      }
      "table" => orders.tables.push(read_table(line, menu, edit table_names))
      else => fail line.mistake("expected dish or table, but found '{line.words[0]}'")
    }
  }

  for dish in orders.dishes {
    for cook in dish.recipe.cooks { orders.cooks.push_unique(cook.name) }
  }

  orders.tables.sort_by_int(table => table.at.seconds)
  orders
}

fn read_dish(heading: Line, lines: [Line], earlier: [Dish]) -> Dish {
  from heading, lines

  [_, name] = heading.words else fail heading.mistake("expected: dish NAME")
  check_name(heading, name)
  if earlier.any(dish => dish.name == name) {
    fail heading.mistake("there's already a dish named '{name}'")
  }

  recipe = parser.parse_lines(lines)
  for line in lines {
    match line.words {
      ["cook" | "step", own_name, ..] => check_name(line, own_name)
      ["gap", ..] if line.words.has("service") =>
        fail line.mistake("a dish can't mention 'service'")
      else => {}
    }
  }

  plate = recipe.steps.find_where(step => step.name == "plate")
    else fail heading.mistake("'{name}' has no step named 'plate'")
  Dish { name, recipe, plate, wording: wording_of(lines) }
}

// The parser has accepted these lines, and numbers the steps in the order of theirs.
fn wording_of(lines: [Line]) -> Wording {
  var wording = Wording {}
  for line in lines {
    match line.words {
      ["step", _, duration] => wording.durations.push(duration)
      ["gap", earlier, "->", later, ..] =>
        wording.limits.push(:gap(earlier, later, line.words.get(4)))
      ["together", spread, ..] => wording.limits.push(:together(spread, copy line.words[2..]))
      else => {}
    }
  }

  wording
}

fn read_table(line: Line, menu: Map<Text, Size>, edit names: Set<Text>) -> Table {
  from line

  [_, name, "at", at, "together", together, _, ..] =
    line.words else fail line.mistake("expected: table NAME at TIME together TIME DISH...")
  check_name(line, name)
  if names.has(name) { fail line.mistake("there's already a table named '{name}'") }
  names.add(name)

  var table = Table {
    name,
    at: Time { seconds: line.time(at), as_written: at },
    together: Time { seconds: line.time(together), as_written: together },
    dishes: [],
    line: line.number,
  }

  for dish in line.words[6..] {
    table.dishes.push_unique(
      menu.get(dish) else fail line.mistake("there's no dish named '{dish}'")
    )
  }

  table
}

// The printed plan joins names with '/', and no two of its steps may come out the same.
fn check_name(line: Line, name: Str) {
  line.check_name(name)
  if name.has('/') { fail line.mistake("a name can't contain '/'") }
}
