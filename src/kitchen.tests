import random
import ./model
import ./network { compile }
import ./parser
import ./service
import ./unthreaded

// `rehearse` returns only once every cook has gone home, and a deadlock fails the test.
fn expect_same_as_unthreaded(written: Plan, work: [Int], max_threads: Int) {
  compiled = compile(written)
  :possible(timetable) = solver.solve(compiled) else return
  expected = unthreaded.rehearse(written, work)
  expect service.serve(written, compiled, timetable, work) == expected
  simulate(only: [], () => {
    expect rehearse(written, compiled, timetable, work, max_threads) == expected
  })
}

test "cooks who act at the same time get the same timeline in any order" {
  written = parser.parse("""
    cook a
      step a1 2s..3s
      step a2 2s..3s
    cook b
      step b1 2s..3s
      step b2 2s..3s
    cook c
      step c1 2s..3s
    cook idle
    together 1s a2 b2
    gap c1 -> a2 ..1s
    """)
  work = each([2, 2, 2, 2, 2], [9, 2, 9, 9, 9])
  expect_same_as_unthreaded(written, work, max_threads: each(1, 3, 4))
}

test "threads change nothing in a random service" (seed: u32) {
  var rng = random.new(seed)
  written = model.random_plan(edit rng)
  work = written.steps.map(step => step.duration.least + [0, 0, 1, 20][rng.below(4)])
  expect_same_as_unthreaded(written, work, max_threads: 3)
}

test "a kitchen with no cooks closes at once" { expect_same_as_unthreaded(Plan {}, [], 3) }
