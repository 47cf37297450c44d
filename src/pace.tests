import ./parser

fn three_steps() -> Plan {
  parser.parse("cook c\nstep a 10s..12s\nstep b 20s..\nstep c 30s")
}

test "a step takes its shortest time, and its delays add up" {
  expect work_for(three_steps(), []) == [10, 20, 30]
  expect work_for(three_steps(), ["c=1m", "a=1s", "c=5s"]) == [11, 20, 95]
}

test "a seed picks from the whole of each range, and delays come on top" {
  plan = three_steps()
  picked = List.filled_by(50, seed => work_for(plan, ["c=1s"], u64(seed)))
  expect Set.of(picked).keys().sorted() == [[10, 20, 31], [11, 20, 31], [12, 20, 31]]
}

test "a delay needs a step and a time" {
  expect work_for(three_steps(), [each("a", "=1s", "d=1s", "a=", "a=-1s")]) fails BadDelay { .. }
}
