import random
import ./model
import ./network
import ./night_model { Evening, Fitted }
import ./unthreaded

fn printed(text: Str, promise: Seconds? = none) -> Text {
  read_orders = orders.parse(text)
  plan_text(read_orders, fitter.fit(read_orders), promise)
}

// Returns random orders and the model's night for them, or none if it refuses a table.
fn served_evening(seed: u32) -> (Evening, Fitted)? {
  var rng = random.new(seed)
  evening = night_model.random_evening(edit rng, table_count: 3, most_steps: 5)
  night = evening.fitted()
  if night.refused is none { (evening, night) } else { none }
}

test "the plan has every ordered step once, and every limit" (seed: u32) {
  (evening, night) = served_evening(seed) else return
  expect printed(evening.text()) == evening.printed(night)
}

// These are each table's exact wait, a second either side of it, and one that every table can meet.
fn close_promises(evening: Evening, night: Fitted) -> List<Seconds> {
  var promises: List<Seconds> = [180]
  for index, table in evening.tables.sorted_by(table => table.at) {
    wait = night.landings[index] - table.at
    promises.extend([wait - 1, wait, wait + 1])
  }

  promises
}

test "a promise adds each table's due time and deadlines" (seed: u32) {
  (evening, night) = served_evening(seed) else return
  for promise in close_promises(evening, night) {
    expect printed(evening.text(), promise) == evening.printed(night, promise)
  }
}

test "no rehearsal serves a table later than it had to without naming a delay" (seed: u32) {
  (evening, night) = served_evening(seed) else return
  var rng = random.new(u64(seed) + 1)  // for the delays
  for promise in close_promises(evening, night) {
    written = parser.parse(printed(evening.text(), promise))
    compiled = network.compile(written)
    work = written.steps.map(step => step.duration.least + [0, 0, 1, 60][rng.below(4)])
    outcome = unthreaded.rehearse(written, work) else panic("check accepts every printed plan")
    for index, table in evening.tables.sorted_by(table => table.at) {
      for number, step in written.steps {
        if not step.name.starts_with("{table.name}/") or not step.name.ends_with("/plate") {
          continue
        }

        end = 2 * number + 2
        if outcome.times[end] <= max(table.at + promise, night.landings[index]) { continue }
        expect outcome.breaches.any(breach => {
          compiled.limits[breach.limit].from == end and compiled.limits[breach.limit].to == 0
        })
      }
    }
  }
}

test "no promise changes a cook's sequence, or how soon anything can happen" (seed: u32) {
  (evening, night) = served_evening(seed) else return
  plain = parser.parse(printed(evening.text()))
  soonest = model.earliest_times(plain.event_count(), model.bounds_of(plain))
  expect soonest is not none
  for promise in close_promises(evening, night) {
    promised = parser.parse(printed(evening.text(), promise))
    expect promised.cooks == plain.cooks and promised.steps == plain.steps
    expect model.earliest_times(promised.event_count(), model.bounds_of(promised)) == soonest
  }
}

test "times and events stay as they were written, and cooks go by their first mention" {
  text = """
    dish tea  # Nobody orders this.
      cook pass
      cook bar
        step plate 1s
    dish soup
      gap   heat.end  ->  plate.start  0..90s
      cook stove
        step heat 3600s..
      cook idle
      cook pass
        step plate 0m10s
    table t1 at 0m together 1m soup soup
    """
  expect printed(text) == """
    cook pass
      step t1/soup/plate 0m10s
    cook stove
      step t1/soup/heat 3600s..

    # t1 can land at 1:00:10
    gap service -> t1/soup/heat 0m..
    gap service -> t1/soup/plate 0m..
    gap t1/soup/heat.end -> t1/soup/plate.start 0..90s

    """
}
