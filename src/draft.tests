import random
import ./model { Bound }

fn draft_of(event_count: Size) -> Draft {
  var made = Draft.new()
  for _ in 1..event_count { made.add_event() }
  made
}

test "a circle is refused at once, however far off the deadline is" {
  var made = draft_of(3)
  expect made.add_deadline(2, 1_000_000_000_000) and made.add(1, 2, 5)
  before = copy made
  expect not made.add(2, 1, -4) and made == before
  expect not made.add(1, 1, 1) and made == before
}

test "its times are the model's, as limits are added and taken back" (seed: u32) {
  var rng = random.new(seed), made = draft_of(6), marks = List<(Mark, Size)>()
  var bounds = List.filled_by(6, event => Bound { a: event, b: 0, most: 0, line: 0 })
  for _ in 0..40 {
    if rng.chance(0.2) and marks.pop() is some((mark, bound_count)) {
      made.take_back(mark)
      bounds.truncate(bound_count)
    } else {
      if rng.chance(0.4) { marks.push((made.mark(), bounds.size)) }
      (from, to, offset) = (rng.below(6), rng.below(6), rng.between(-12, 5))
      bounds.push(Bound { a: to, b: from, most: -offset, line: 0 })
      is_possible = model.latest_times(6, bounds) is not none
      expect made.add(from, to, offset) == is_possible
      if not is_possible { _ = bounds.pop() }
    }

    expect model.earliest_times(6, bounds) == made.earliest
    expect made.latest == model.closing_times(6, bounds).map(time => time else no_deadline)
  }
}
