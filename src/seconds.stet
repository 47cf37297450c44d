// Reads and writes times, which are always whole seconds.

// About 31 years. It's far from what any kitchen needs, and keeps sums of times within an Int.
pub const max_seconds = 1_000_000_000

pub type Seconds = Int where 0 <= it <= max_seconds

// The dispatcher's sums that could overflow go through these two. That would take billions of steps
// or delays, and it's the one way to panic that service.stet doesn't rule out.
pub fn plus(a: Int, b: Int) -> Int { a + b }

pub fn minus(a: Int, b: Int) -> Int { a - b }

// For messages about a time that can't be read.
pub const expected_form = "a time such as 45s, 4m or 1h2m3s, of at most {max_seconds}s"

table Unit | letter: u8 | seconds: Seconds {
  hour     | 'h'        | 3600
  minute   | 'm'        | 60
  second   | 's'        | 1
}

// Reads a time such as "45s", "4m" or "1h2m3s". A bare number could mean minutes or seconds, so
// only "0" goes without a unit.
pub fn parse(text: Str) -> Seconds? {
  if text == "0" { return 0 }
  var rest = text, total: Seconds = 0
  for unit in Unit.all {
    (digits, some(after)) = rest.cut(unit.letter) else continue
    count = try Seconds.of(try digits.parse_digits(10))
    total = try Seconds.of(total + count * unit.seconds)
    rest = after
  }

  if rest.is_empty() and not text.is_empty() { total } else { none }
}

// Writes a length of time as a plan would, such as "1m30s".
pub fn as_length(seconds: Int) -> Text {
  require seconds >= 0

  if seconds == 0 { return "0s" }
  var text = "", rest = seconds
  for unit in Unit.all {
    if rest >= unit.seconds { text.add("{rest / unit.seconds}{Char(unit.letter)}") }
    rest %= unit.seconds
  }

  text
}

// Writes a time since service began as a clock would, such as "4:05" or "1:04:05".
pub fn as_clock(seconds: Int) -> Text {
  require seconds >= 0

  minutes = seconds / 60
  if minutes < 60 { return "{minutes}:{(seconds % 60).zero_pad(2)}" }
  "{minutes / 60}:{(minutes % 60).zero_pad(2)}:{(seconds % 60).zero_pad(2)}"
}
