// Keeps the time that the dispatcher aims at for each event, which is always in its window.
//
// The aims begin as the timetable. When a step runs late, the events tied to it slide later too, so
// as to keep their wishes, but none slides past the end of its window. So the aims always keep
// every limit that hasn't been given up.
import ./frontier { Frontier, Move }
import ./network { Network }
import ./plan { Event, end_of, step_of }
import ./solver { Timetable }
import ./windows { Windows }

pub type Aims {
  pub readonly times: List<Int>,
  pub readonly put_back_by: List<Size?>,  // by event: the late step that last moved it
  timetable: Timetable,
  frontier: Frontier,
}

pub fn Aims.new(timetable: Timetable) -> Aims {
  put_back_by = List<Size?>.filled(timetable.times.size, none)
  Aims { times: timetable.times, put_back_by, timetable, frontier: Frontier.new() }
}

// Aims to end these steps no sooner than `time`, and returns the events that moved.
pub fn Aims.postpone(
  edit self,
  network: Network,
  windows: Windows,
  steps: [Size],
  time: Int,
) -> List<Event> {
  for step in steps { @propose(windows, Move { event: end_of(step), time }) }

  var moved = List<Event>()
  while @frontier.next() is some(move) {
    if move.time <= @times[move.event] { continue }
    @times[move.event] = move.time
    @put_back_by[move.event] = match move.via {
      some(id) => @put_back_by[network.limits[id].from]
      none => step_of(move.event)
    }

    moved.push(move.event)
    for id in network.limits_from(move.event) {
      if windows.is_given_up[id] { continue }
      wished = move.time + @timetable.wishes[id]
      @propose(windows, Move { event: network.limits[id].to, time: wished, via: id })
    }
  }

  moved
}

fn Aims.propose(edit self, windows: Windows, move: Move) {
  time = min(move.time, windows.of(move.event).latest else move.time)
  if time > @times[move.event] { @frontier.raise(Move { ..move, time }, @timetable.times) }
}
