// Decides what the house's promise asks of a table that has been fitted.
import ./fitter { Night }
import ./orders { Orders, Table }
import ./remark { Remark }
import ./seconds { Seconds, as_clock, max_seconds }

pub fn due(table: Table, promise: Seconds) -> Int { table.at.seconds + promise }

// `check` would refuse the whole plan for a deadline that can't be met, or that's too large to
// read. So a deadline is never before the landing, and is none if a plan can't state it.
pub fn for_table(table: Table, promise: Seconds, landing: Int) -> Seconds? {
  Seconds.of(max(due(table, promise), landing))
}

// Names each table whose deadlines don't hold it to the promise.
pub fn warnings(orders: Orders, night: Night, promise: Seconds) -> List<Remark> {
  var remarks = List<Remark>()
  for index, table in orders.tables {
    (time, landing) = (due(table, promise), night.landings[index])
    deadline = for_table(table, promise, landing)
    if deadline == time { continue }
    problem = if deadline is none { "gets no deadline" } else { "will be late" }
    reason = if time < landing {
      "it's due at {as_clock(time)}, but can't land until {as_clock(landing)}"
    } else {
      "it's due after {max_seconds}s, which a plan can't state"
    }

    remarks.push(Remark { line: table.line, message: "{table.name} {problem}: {reason}" })
  }

  remarks
}
