import ./network { compile }
import ./parser

test "a sauce follows a late steak as far as its own window lets it" {
  compiled = compile(parser.parse("""
    cook grill
      step steak 100s..
    cook sauces
      step sauce 10s..20s
    together 30s steak sauce
    """))
  :possible(timetable) = solver.solve(compiled) else panic("the plan is possible")
  var aims = Aims.new(timetable), open = Windows.new(compiled, timetable.times)
  open.fix(compiled, 1, 0)

  expect aims.postpone(compiled, open, [0], 100) == []

  // The sauce hasn't been started, so all of it moves.
  expect aims.postpone(compiled, open, [0], 105) == [2, 4, 3]
  expect aims.times == [0, 0, 105, 95, 105]

  // Now it has, and it can stay in its pan for only 20s.
  open.fix(compiled, 3, 95)
  expect aims.postpone(compiled, open, [0], 130) == [2, 4]
  expect aims.times == [0, 0, 130, 95, 115]
}
