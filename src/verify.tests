import ./plan { Event }

fn edge(from: Event, to: Event, offset: Int) -> Limit {
  Limit { from, to, offset, wish: offset, is_maximum: offset < 0, source: :gap, line: 1 }
}

test "a limit is kept to the second" {
  expect keeps(edge(0, 1, 5), [0, 5]) and not keeps(edge(0, 1, 5), [0, 4])
  expect keeps(edge(1, 0, -5), [0, 5]) and not keeps(edge(1, 0, -5), [0, 6])
}

test "a contradiction is unbroken, closed, and at least a second too long" {
  limits = [edge(0, 1, 3), edge(1, 2, 3), edge(2, 0, -5), edge(2, 0, -6)]
  expect is_contradiction(limits, [0, 1, 2])
  expect not is_contradiction(limits, [0, 1, 3])
  expect not is_contradiction(limits, [0, 1])
  expect not is_contradiction(limits, [0, 0, 1, 2])
  expect not is_contradiction(limits, [])
}
