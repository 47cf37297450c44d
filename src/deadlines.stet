// Decides what the house's promise asks of a table that has been fitted.
import ./orders { Table }
import ./seconds { Seconds }

// `check` would refuse the whole plan for a deadline that can't be met, or that's too large to
// read. So a table that's due at such a time gets none.
pub type Deadline = at(Seconds) | too_soon | too_large

pub fn due(party: Table, promise: Seconds) -> Int { party.at.seconds + promise }

pub fn for_table(party: Table, promise: Seconds, landing: Int) -> Deadline {
  time = due(party, promise)
  if time < landing { return :too_soon }
  :at(Seconds.of(time) else return :too_large)
}
