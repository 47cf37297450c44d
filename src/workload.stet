// Tells when a cook has more to do than there's time for, whatever the sequence.

// `length` seconds of work, which have to be done between `opens` and `closes`.
pub data Work { opens: Int, closes: Int, length: Int }

// Returns whether some work would be late even if the cook could break off at any time. Such a
// cook does best by always turning to what's due soonest.
pub fn is_too_much(take works: List<Work>) -> Bool {
  works.sort_by_int(work => work.opens)
  var waiting = Heap<Work>(), now = 0
  for index, newest in works {
    now = newest.opens
    waiting.push(newest, is_due_sooner)
    next_opens = works.get(index + 1)?.opens else Int.max_value()
    while now < next_opens and waiting.pop(is_due_sooner) is some(work) {
      if now + work.length > work.closes { return true }
      done = min(work.length, next_opens - now)
      now += done
      if done < work.length {
        waiting.push(Work { ..work, length: work.length - done }, is_due_sooner)
      }
    }
  }

  false
}

fn is_due_sooner(a: Work, b: Work) -> Bool { a.closes < b.closes }
