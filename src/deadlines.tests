import ./orders { Time }

fn table_at(at: Seconds) -> Table {
  time = Time { seconds: at, as_written: "" }
  Table { name: "t1", at: time, together: time, dishes: [0], line: 1 }
}

test "a deadline is when the table is due, or when it can land if that's later" {
  expect for_table(table_at(60), promise: 30, landing: 89) == 90
  expect for_table(table_at(60), promise: 30, landing: 90) == 90
  expect for_table(table_at(60), promise: 30, landing: 91) == 91
}

test "a deadline is no larger than a plan can state" {
  expect for_table(table_at(60), promise: 999_999_940, landing: 90) == 1_000_000_000
  expect for_table(table_at(60), promise: 999_999_941, landing: 90) is none
  expect for_table(table_at(60), promise: 30, landing: 1_000_000_000) == 1_000_000_000
  expect for_table(table_at(60), promise: 30, landing: 1_000_000_001) is none
}
