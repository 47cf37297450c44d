import random

test "work is too much exactly when some span of time can't hold all that's within it" (seed: u32) {
  var rng = random.new(seed)
  works = List.filled_by(rng.below(7), _ => {
    (opens, length) = (rng.below(12), rng.between(1, 4))
    Work { opens, closes: opens + length + rng.below(8), length }
  })

  is_overfull = works.any(first => works.any(last => {
    within = works.filter(work => first.opens <= work.opens and work.closes <= last.closes)
    not within.is_empty() and within.sum(work => work.length) > last.closes - first.opens
  }))

  expect is_too_much(works) == is_overfull
}
