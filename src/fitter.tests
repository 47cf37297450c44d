import random
import ./night_model

test "it chooses the sequence that trying every one does" (seed: u32) {
  var rng = random.new(seed)
  evening = night_model.random_evening(edit rng, table_count: 5, most_steps: 6)
  (text, expected) = (evening.text(), evening.fitted())
  read_orders = orders.parse(text)
  night = fit(read_orders) catch ImpossibleTable(refusal) {
    name = expected.refused else panic("the model serves every table")
    expect refusal.reason.message == "no sequence of steps can serve {name}"
    return
  }

  expect expected.refused is none and night.landings == expected.landings
  for cook, list in expected.lists {
    found = read_orders.cooks.find("c{cook}")
    expect list == if found is some(at) { night.lists[at] } else { [] }
  }
}

test "the random evenings include refusals, and tables that land before earlier ones" {
  var rng = random.new(1)
  nights = List.filled_by(60, _ => {
    night_model.random_evening(edit rng, table_count: 5, most_steps: 6).fitted()
  })

  served = nights.filter(night => night.refused is none)
  expect nights.size - served.size >= 5
  expect served.count(night => not night.landings.is_sorted()) >= 10
}

test "an impossible dish is refused before any table is fitted" {
  text = "dish soup\ngap plate -> plate\ncook pass\nstep plate 1s\ntable t1 at 0 together 1m soup"
  expect fit(orders.parse(text)) fails ImpossibleDish { .. }
}
