import ./parser

// Lists a plan's limits as sorted inequalities, each with its wish if it has one.
fn inequalities(text: Str) -> List<Text> {
  read_plan = parser.parse(text)
  lines = compile(read_plan).limits.map(limit => {
    wish = if limit.wish == limit.offset { "" } else { ", wish {limit.wish}" }
    "{read_plan.event_name(limit.to)} - {read_plan.event_name(limit.from)} >= {limit.offset}{wish}"
  })

  lines.sorted()
}

test "a cook's steps come in order, and each lasts as long as its range says" {
  expect inequalities("cook c\nstep a 4s..6s\nstep b 1s..") == [
    "a.end - a.start >= 4",
    "a.start - a.end >= -6, wish -4",
    "a.start - service >= 0",
    "b.end - b.start >= 1",
    "b.start - a.end >= 0",
  ]
}

const two_cooks = "cook c\nstep a 1s..\ncook d\nstep b 1s..\n"

fn added_by(line: Str) -> List<Text> {
  before = inequalities(two_cooks)
  inequalities(two_cooks + line).filter(inequality => not before.has(inequality))
}

test added_by {
  "gap a -> b"                 => ["b.start - a.end >= 0"]
  "gap a -> b 5s..8s"          => ["a.end - b.start >= -8, wish -5", "b.start - a.end >= 5"]
  "gap a -> b 8s..5s"          => ["a.end - b.start >= -5", "b.start - a.end >= 8"]
  "gap service -> b.end ..20s" => ["b.end - service >= 0", "service - b.end >= -20"]
  "together 3s a b"            => ["a.end - b.end >= -3, wish 0", "b.end - a.end >= -3, wish 0"]
}

test "each limit is listed under both of its events" {
  network = compile(parser.parse(two_cooks + "gap a -> b 5s..8s\ntogether 3s a b"))
  for id, limit in network.limits {
    expect network.limits_from(limit.from).has(id)
    expect network.limits_to(limit.to).has(id)
  }
}

test "of one cook's plates, only the first and the last wish to be close" {
  lines = inequalities("cook c\nstep a 1s..\nstep b 1s..\nstep c 1s..\ntogether 9s c a b")
  expect lines.count(line => line.contains(">= -9")) == 6
  expect lines.filter(line => line.contains("wish")) == ["a.end - c.end >= -9, wish 0"]
}

test "the solver skips only a banquet's limits, and not those from a cook's first plate to a last" {
  count = each(50, 51)
  names = List.filled_by(count, index => "p{index}")
  steps = names.map(name => "step {name} 1s..\n")
  text = "cook c\n{steps[..20].join("")}cook d\n{steps[20..].join("")}together 9m {names.join(" ")}"
  written = parser.parse(text)
  kept = compile(written).limits
    .filter(limit => limit.source is :together and not limit.is_skipped_by_solver)
  pairs = kept.map(limit => (step_of(limit.to), step_of(limit.from))).sorted()
  if count == 50 {
    expect pairs.size == 50 * 49
  } else {
    expect pairs == [(0, 19), (0, 50), (20, 19), (20, 50)]
  }
}
