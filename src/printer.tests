import random
import ./night_model

fn printed(text: Str) -> Text {
  read_orders = orders.parse(text)
  plan_text(read_orders, fitter.fit(read_orders))
}

test "the plan has every ordered step once, and every limit" (seed: u32) {
  var rng = random.new(seed)
  evening = night_model.random_evening(edit rng, party_count: 3, most_steps: 5)
  expected = evening.fitted()
  if expected.refused is none { expect printed(evening.text()) == evening.printed(expected) }
}

test "times and events stay as they were written, and cooks go by their first mention" {
  text = """
    dish tea  # Nobody orders this.
      cook pass
      cook bar
        step plate 1s
    dish soup
      gap   heat.end  ->  plate.start  0..90s
      cook stove
        step heat 3600s..
      cook idle
      cook pass
        step plate 0m10s
    table t1 at 0m together 1m soup soup
    """
  expect printed(text) == """
    cook pass
      step t1/soup/plate 0m10s
    cook stove
      step t1/soup/heat 3600s..

    # t1 can land at 1:00:10
    gap service -> t1/soup/heat 0m..
    gap service -> t1/soup/plate 0m..
    gap t1/soup/heat.end -> t1/soup/plate.start 0..90s

    """
}
