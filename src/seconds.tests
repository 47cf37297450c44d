test parse {
  "0"           => 0
  "45s"         => 45
  "4m"          => 240
  "90m"         => 5400
  "1h2m3s"      => 3723
  "1000000000s" => 1_000_000_000
}

test "anything else isn't a time" {
  expect parse(each("", "5", "m", "1.5s", "-1s", "+1s", "1s1m", "1m30", "1m1m", "1 s")) is none
}

test "a time that's too large is refused" {
  expect parse(each("1000000001s", "277777h47m", "99999999999999999999h")) is none
}

test as_length {
  0    => "0s"
  60   => "1m"
  90   => "1m30s"
  3601 => "1h1s"
}

test as_clock {
  0    => "0:00"
  245  => "4:05"
  3599 => "59:59"
  3845 => "1:04:05"
}

test "a length reads back as it was written" (seconds: Seconds) {
  expect parse(as_length(seconds)) == seconds
}
