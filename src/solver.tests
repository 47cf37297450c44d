import random
import ./model
import ./network { compile }
import ./parser

// Returns the timetable's times, which is empty if the plan is impossible.
fn times_for(text: Str) -> List<Int> {
  if solve(compile(parser.parse(text))) is :possible(timetable) { timetable.times } else { [] }
}

// Returns the lines that the plan's circle comes from, which is empty if the plan is possible.
fn circle_lines(text: Str) -> List<Size> {
  compiled = compile(parser.parse(text))
  :impossible(circle) = solve(compiled) else return []
  circle.map(id => compiled.limits[id].line).sorted()
}

const steak_and_sauce = "cook a\nstep steak 100s..200s\ncook b\nstep sauce 10s..20s\n"

test "steps that nothing ties start at once" {
  expect times_for(steak_and_sauce) == [0, 0, 100, 0, 10]
}

test "a sauce that can't wait is started just in time" {
  expect times_for(steak_and_sauce + "together 30s steak sauce") == [0, 0, 100, 90, 100]
}

test "wishes that can't all be granted give way in proportion" {
  // Both start at once, so the sauce has 90s to make up: 10s in its pan, and 80s on the pass.
  pinned = "gap service -> sauce 0\ntogether 80s steak sauce"
  expect times_for(steak_and_sauce + pinned) == [0, 0, 100, 0, 20]

  // With twice the room, each gives up half of what it has.
  loose = "gap service -> sauce 0\ntogether 170s steak sauce"
  expect times_for(steak_and_sauce + loose) == [0, 0, 100, 0, 15]
}

test "a plan that's one second too tight is refused with the limits at fault" {
  expect circle_lines(steak_and_sauce + "gap steak -> sauce\ngap service -> sauce.end ..110s") == []
  expect circle_lines(steak_and_sauce + "gap steak -> sauce\ngap service -> sauce.end ..109s")
    == [2, 2, 4, 5, 6]
}

test "the smallest circles" {
  expect circle_lines("cook a\nstep x 5s..4s") == [2, 2]
  expect circle_lines("cook a\nstep x 5s\ngap x -> x") == [2, 3]
  expect circle_lines("cook a\nstep x 5s\ngap x.start -> x.start 1s..") == [3]
}

test "the check refuses a timetable that's too tight, too short or doesn't begin at 0" {
  compiled = compile(parser.parse("cook a\nstep x 5s..6s"))
  :possible(timetable) = solve(compiled) else panic("the plan is possible")
  expect timetable.passes_check(compiled)
  times: List<Int> = each([0, 0, 4], [0, 0, 7], [0, 0], [1, 1, 6])
  expect not Timetable { ..timetable, times }.passes_check(compiled)

  wishes = compiled.limits.map(limit => limit.offset - 1)
  expect not Timetable { ..timetable, wishes }.passes_check(compiled)
}

expect times_for("") == [0]

test "a plan is refused exactly when the model finds it impossible" (seed: u32) {
  var rng = random.new(seed)
  for _ in 0..50 {
    written = model.random_plan(edit rng)
    bounds = model.bounds_of(written)
    is_possible = model.latest_times(written.event_count(), bounds) is not none
    match solve(compile(written)) {
      :possible(timetable) => {
        expect is_possible and timetable.times[0] == 0
        expect bounds.all(bound => bound.holds(timetable.times))
      }
      :impossible(_) => { expect not is_possible }
    }
  }
}
