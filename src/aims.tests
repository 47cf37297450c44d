import ./network { compile }
import ./parser

test "a sauce follows a late steak as far as its own window lets it" {
  compiled = compile(parser.parse("""
    cook grill
      step steak 100s..
    cook sauces
      step sauce 10s..20s
    together 30s steak sauce
    """))
  :possible(timetable) = solver.solve(compiled) else panic("the plan is possible")
  var aims = Aims.new(timetable), open = Windows.new(compiled, timetable.times)
  var noted = Evidence.new(compiled.event_count)
  open.fix(compiled, 1, 0)

  expect aims.postpone(compiled, open, [0], 100, edit noted) == []

  // The sauce hasn't been started, so all of it moves.
  expect aims.postpone(compiled, open, [0], 105, edit noted) == [2, 4, 3]
  expect aims.times == [0, 0, 105, 95, 105]

  // Now it has, and it can stay in its pan for only 20s.
  open.fix(compiled, 3, 95)
  expect aims.postpone(compiled, open, [0], 130, edit noted) == [2, 4]
  expect aims.times == [0, 0, 130, 95, 115]
}

test "a sauce that's cut loose moves no faster than the clock, once its duration is given up" {
  compiled = compile(parser.parse("""
    cook grill
      step sear 100s..
      step plate 15s
    cook sauces
      step sauce 20s..25s
    together 30s plate sauce
    """))
  :possible(timetable) = solver.solve(compiled) else panic("the plan is possible")
  var aims = Aims.new(timetable), open = Windows.new(compiled, timetable.times)
  var noted = Evidence.new(compiled.event_count)
  open.fix(compiled, 1, 0)
  open.fix(compiled, 5, 95)

  // The sauce wishes to land with the plate, but falls 15s short.
  _ = aims.postpone(compiled, open, [0], 120, edit noted)
  expect aims.times == [0, 0, 120, 120, 135, 95, 120]

  open.give_up(compiled, open.closing_duration(compiled, 6) else panic("the sauce has begun"))
  is_cut_loose = each(false, true)
  if is_cut_loose { aims.cut_loose(compiled, open, [6]) }
  aims.wait_for(6, 2)
  _ = aims.postpone(compiled, open, [0, 2], 121, edit noted)
  expect aims.times == [0, 0, 121, 121, 136, 95, if is_cut_loose { 121 } else { 136 }]
  expect noted.traces[6].put_back_by == 2
}
