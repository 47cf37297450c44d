import random
import ./model
import ./network { compile }
import ./parser
import ./solver

test "the end of a step tightens the windows after it" {
  compiled = compile(parser.parse("""
    cook grill
      step sear 4s..6s
      step carve 1s..2s
    gap sear -> carve 5s..8s
    """))
  var windows = Windows.new(compiled, [0, 0, 4, 9, 10])
  expect windows.of(3) == Window { earliest: 9, latest: none }

  windows.fix(compiled, 1, 0)
  expect windows.of(3) == Window { earliest: 9, latest: 14 }

  windows.fix(compiled, 2, 5)
  expect windows.of(3) == Window { earliest: 10, latest: 13 }
  expect windows.of(4) == Window { earliest: 11, latest: 15 }
}

test "a window includes both of its ends" {
  window = Window { earliest: 2, latest: 4 }
  expect [1, 2, 4, 5].map(time => window.has(time)) == [false, true, true, false]
  expect Window { earliest: 2, latest: none }.has(1 << 60)
}

test "windows match the model's, whichever times are picked from them" (seed: u32) {
  var rng = random.new(seed)
  for _ in 0..20 {
    written = model.random_plan(edit rng)
    compiled = compile(written)
    :possible(timetable) = solver.solve(compiled) else continue
    count = written.event_count()
    var windows = Windows.new(compiled, timetable.times), bounds = model.bounds_of(written)
    for _ in 0..count {
      picked = rng.below(count)
      window = windows.of(picked)
      time = rng.between(window.earliest, window.latest else (window.earliest + 9))
      windows.fix(compiled, picked, time)
      bounds.append(model.happened_at(picked, time))

      earliest = model.earliest_times(count, bounds) else panic("a window allowed a dead end")
      closes = model.closing_times(count, bounds)
      for event in 0..count {
        expect windows.of(event) == Window { earliest: earliest[event], latest: closes[event] }
      }
    }
  }
}

test "a window that a given-up limit was closing falls back on the next tightest" {
  compiled = compile(parser.parse("""
    cook grill
      step sear 4s..6s
      step carve 1s..2s
    gap sear -> carve 5s..8s
    gap service -> carve.end ..30s
    """))
  var windows = Windows.new(compiled, [0, 0, 4, 9, 10])
  windows.fix(compiled, 1, 0)
  windows.fix(compiled, 2, 5)
  chain = windows.closing_chain(compiled, 4)
  expect chain.map(id => compiled.limits[id].line) == [3, 4]

  windows.give_up(compiled, chain[1])
  expect windows.of(3) == Window { earliest: 10, latest: 29 }
  expect windows.of(4) == Window { earliest: 11, latest: 30 }
  expect windows.closing_chain(compiled, 3).map(id => compiled.limits[id].line) == [3, 5]
}

test "pins close the windows that the model's bounds do, until they're taken out" (seed: u32) {
  var rng = random.new(seed)
  for _ in 0..20 {
    written = model.random_plan(edit rng)
    compiled = compile(written)
    :possible(timetable) = solver.solve(compiled) else continue
    (count, times) = (written.event_count(), timetable.times)
    var windows = Windows.new(compiled, times)
    var pins = List<Event>.filled_by(count - 1, index => index + 1).filter(_ => rng.chance(0.3))
    opens = copy windows.earliest
    windows.pin(compiled, pins, times)
    loop {
      bounds = pins.map(event => model.Bound { a: 0, b: event, most: times[event], line: 0 })
      closes = model.closing_times(count, model.bounds_of(written) + bounds)
      for event in 0..count {
        expect windows.of(event) == Window { earliest: opens[event], latest: closes[event] }
      }

      if pins.is_empty() { break }
      windows.unpin(compiled, pins.split_off(rng.below(pins.size)))
    }
  }
}
