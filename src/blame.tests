test "bisection finds just the steps that are needed" {
  steps = List<Size>.filled_by(5, step => step)
  wanted = steps.filter(_ => each(false, true))
  expect needed_among(steps, chosen => wanted.all(step => chosen.has(step))).sorted() == wanted
}
