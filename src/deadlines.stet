// Decides what the house's promise asks of a table that has been fitted.
import ./fitter { Night }
import ./orders { Orders, Table }
import ./seconds { Seconds, as_clock, max_seconds }

// `check` would refuse the whole plan for a deadline that can't be met, or that's too large to
// read. So a table that's due at such a time gets none.
pub type Deadline = at(Seconds) | too_soon | too_large

pub fn due(party: Table, promise: Seconds) -> Int { party.at.seconds + promise }

pub fn for_table(party: Table, promise: Seconds, landing: Int) -> Deadline {
  time = due(party, promise)
  if time < landing { return :too_soon }
  :at(Seconds.of(time) else return :too_large)
}

// Names each table that gets no deadlines, since a rehearsal will never say that it was late.
pub fn warnings(orders: Orders, night: Night, promise: Seconds) -> List<Text> {
  var lines = List<Text>()
  for index, party in orders.tables {
    landing = night.landings[index]
    reason = match for_table(party, promise, landing) {
      :at(_) => continue
      :too_soon =>
        "it's due at {as_clock(due(party, promise))}, but can't land until {as_clock(landing)}"
      :too_large => "it's due after {max_seconds}s, which a plan can't state"
    }

    lines.push("line {party.line}: {party.name} gets no deadline: {reason}")
  }

  lines
}
