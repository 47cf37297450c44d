const two_tables = """
  cook pass
    step soup 1m
    step salad 30s
  cook grill
    step steak 2m
  together 10s salad steak
  """

fn promises(first: Int, second: Int) -> List<Promise> {
  [
    Promise { plates: ["soup"], landing: first },
    Promise { plates: ["salad", "steak"], landing: second },
  ]
}

test "a plan passes only if every table can land as promised" {
  expect passes(two_tables, promises(60, 120))
  expect not passes(two_tables, promises(59, 120)) and not passes(two_tables, promises(60, 119))
  expect not passes(two_tables, [Promise { plates: ["sole"], landing: 120 }])
}

test "a plan that `check` refuses doesn't pass" {
  expect not passes(two_tables + each("\ngap steak -> soup", "\nstep steak 1m"), [])
}
