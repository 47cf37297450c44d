import random

// Makes a roster for one cook, whose steps each have a length, a soonest start and a deadline.
fn roster_of(steps: [(Int, Int, Int)]) -> Roster {
  var made = Roster.new(1)
  for step, (length, soonest, deadline) in steps {
    made.add_step(0, length)
    expect made.limits.add(start_of(step), end_of(step), length)
    expect made.limits.add(0, start_of(step), soonest)
    expect made.limits.add_deadline(end_of(step), deadline)
  }

  made
}

test "finds the one sequence that keeps every limit, and leaves the roster as it was" {
  var made = roster_of([(5, 0, 13), (3, 1, 4), (4, 2, 8)])
  limits = copy made.limits
  expect made.solve() == Solution { lists: [[1, 2, 0]], earliest: [0, 8, 13, 1, 4, 4, 8] }
  expect made.limits == limits and made.lists == [[]] and made.unplaced == [0, 1, 2]
}

test "finds nothing if every sequence is a second too long" {
  var made = roster_of([(5, 0, 12), (3, 1, 4), (4, 2, 8)])
  expect made.solve() is none
}

fn placed_late(steps: [(Int, Int, Int)]) -> Lists {
  var made = roster_of(steps)
  made.place_late(made.solve() else panic("expected a solution"))
  made.lists
}

test "each step goes as late as leaves room for the rest" {
  expect placed_late([(2, 0, 9), (2, 0, 9), (2, 0, 9)]) == [[0, 1, 2]]
  expect placed_late([(2, 0, 9), (2, 0, 9), (2, 0, 4)]) == [[0, 2, 1]]

  // The second step could follow the first, but then the third would have no time.
  expect placed_late([(2, 1, 5), (1, 0, 4), (2, 1, 3)]) == [[1, 2, 0]]
  expect placed_late([(2, 1, 3), (1, 0, 4), (2, 3, 5)]) == [[1, 0, 2]]
}

test "a step is held to the places that are long enough for it" {
  var made = roster_of([(2, 2, 4), (2, 7, 9), (2, 11, 13), (3, 0, 14)])
  for step in 0..3 { expect made.put(step, step) is not none }
  expect made.open_places(3) == [1] and made.narrow()
  expect made.limits.earliest[start_of(3)] == 4 and made.limits.latest[end_of(3)] == 7
}

test "a cook with a second too much to do is seen without trying every sequence" {
  var made = roster_of(List.filled(20, (5, 0, 99)))
  expect made.solve() is none
}

test "a search that has to begin again misses no solution" (seed: u32) {
  var rng = random.new(seed)
  steps = List.filled_by(6, _ => {
    (length, soonest) = (rng.between(1, 4), rng.below(12))
    (length, soonest, soonest + length + rng.below(10))
  })

  var hasty = roster_of(steps), patient = roster_of(steps)
  expect (hasty.solve(first_allowance: 1) is none) == (patient.solve(first_allowance: 9999) is none)
}

test "a step that has to start in time isn't left for last, even if it may end at any time" {
  var made = Roster.new(1)
  for step in 0..2 {
    made.add_step(0, 5)
    expect made.limits.add(start_of(step), end_of(step), 5)
  }

  expect made.limits.add_deadline(start_of(1), 3) and made.ease(1) < made.ease(0)
}
