import ./orders { Time }

fn table_at(at: Seconds) -> Table {
  time = Time { seconds: at, as_written: "" }
  Table { name: "t1", at: time, together: time, dishes: [0], line: 1 }
}

test "a table that can land in the very second that it's due gets its deadline" {
  expect for_table(table_at(60), promise: 30, landing: 90) == :at(90)
  expect for_table(table_at(60), promise: 30, landing: 91) == :too_soon
}

test "a deadline is no larger than a plan can state" {
  expect for_table(table_at(60), promise: 999_999_940, landing: 90) == :at(1_000_000_000)
  expect for_table(table_at(60), promise: 999_999_941, landing: 90) == :too_large
}
