import ./parser

fn three_steps() -> Plan {
  parser.parse("cook c\nstep a 10s..12s\nstep b 20s..\nstep c 30s")
}

test "a step takes its shortest time, and its delays add up" {
  expect work_for(three_steps(), []) == [10, 20, 30]
  expect work_for(three_steps(), ["c=1m", "a=1s", "c=5s"]) == [11, 20, 95]
}

test "a delay needs a step and a time" {
  expect work_for(three_steps(), [each("a", "=1s", "d=1s", "a=", "a=-1s")]) fails BadDelay { .. }
}
