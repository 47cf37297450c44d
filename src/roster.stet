// Each cook's list of steps, and a search for places in those lists for the steps that have none.
import ./draft { Draft, Mark }
import ./plan { end_of, start_of }

// By cook: that cook's steps, in the sequence that they're done.
pub type Lists = List<List<Size>>

// A place for every step, and the earliest time of each event that follows from it.
pub data Solution { lists: Lists, earliest: List<Int> }

data Job { cook: Size }

// `limits` has the limits that make each listed step wait for the one before it. The caller adds
// the rest. Steps and their events are numbered as in a plan.
pub type Roster {
  pub limits: Draft,
  pub readonly lists: Lists,
  jobs: List<Job>,
  unplaced: List<Size>,
}

pub fn Roster.new(cook_count: Size) -> Roster {
  Roster { limits: Draft.new(), lists: List.filled(cook_count, []), jobs: [], unplaced: [] }
}

pub fn Roster.step_count(self) -> Size { @jobs.size }

// Adds a step that has no place yet.
pub fn Roster.add_step(edit self, cook: Size) {
  @unplaced.push(@jobs.size)
  @jobs.push(Job { cook })
  @limits.add_event()
  @limits.add_event()
}

// Finds places for the unplaced steps that keep every limit, or returns none if there are none.
// Either way, it leaves the lists and the limits as they were.
pub fn Roster.solve(edit self) -> Solution? {
  step = @unplaced.first() else return Solution { lists: @lists, earliest: @limits.earliest }
  for place in @open_places(step) {
    mark = @put(step, place) else continue
    found = @solve()
    @take_out(step, place, mark)
    if found is not none { return found }
  }

  none
}

// Takes the unplaced steps in the order that they were added, and puts each as late in its list as
// still leaves places for the rest. `known` is any solution.
pub fn Roster.place_late(edit self, take known: Solution) {
  while @unplaced.first() is some(step) {
    known_place = @place_in(known, step)
    for _, place in reverse @open_places(step) {
      mark = @put(step, place) else continue
      if place == known_place { break }
      if @solve() is some(found) {
        known = found
        break
      }

      @take_out(step, place, mark)
    }

    if @unplaced.has(step) { panic("the known solution had a place for every step") }
  }
}

// Returns how many of the steps that are placed already come before this one in a solution.
fn Roster.place_in(self, solution: Solution, step: Size) -> Size {
  list = solution.lists[@jobs[step].cook]
  at = list.find(step) else panic("a solution lists every step")
  list[..at].count(other => not @unplaced.has(other))
}

// Returns the places that a step might take. A place is the number of steps that go before it.
fn Roster.open_places(self, step: Size) -> List<Size> {
  List<Size>.filled_by(@lists[@jobs[step].cook].size + 1, place => place)
}

// Returns the mark that `take_out` needs, or none if the limits rule this place out.
fn Roster.put(edit self, step: Size, place: Size) -> Mark? {
  (cook, mark) = (@jobs[step].cook, @limits.mark())
  (before, after) = (@lists[cook].get(place - 1), @lists[cook].get(place))
  if not (@make_wait(before, step) and @make_wait(step, after)) {
    @limits.take_back(mark)
    return none
  }

  @lists[cook].insert(place, step)
  @unplaced.retain(other => other != step)
  mark
}

fn Roster.take_out(edit self, step: Size, place: Size, mark: Mark) {
  @limits.take_back(mark)
  _ = @lists[@jobs[step].cook].remove(place)
  @unplaced.insert(@unplaced.partition_point(other => other < step), step)
}

// Makes one step wait for another, if there are both. Returns false if it can't.
fn Roster.make_wait(edit self, earlier: Size?, later: Size?) -> Bool {
  (some(first), some(second)) = (earlier, later) else return true
  @limits.add(end_of(first), start_of(second), 0)
}
