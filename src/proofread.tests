const two_tables = """
  cook pass
    step soup 1m
    step salad 30s
  cook grill
    step steak 2m
  together 10s salad steak
  """

fn landings(first: Int, second: Int) -> List<Landing> {
  [Landing { plates: ["soup"], time: first }, Landing { plates: ["salad", "steak"], time: second }]
}

test "a plan passes only if every table can land by its time" {
  expect passes(two_tables, landings(60, 120))
  expect not passes(two_tables, landings(59, 120)) and not passes(two_tables, landings(60, 119))
  expect not passes(two_tables, [Landing { plates: ["sole"], time: 120 }])
}

test "a plan that `check` refuses doesn't pass" {
  expect not passes(two_tables + each("\ngap steak -> soup", "\nstep steak 1m"), [])
}
