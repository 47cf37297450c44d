// Each cook's list of steps, and a search for places in those lists for the steps that have none.
//
// The search tries every place that the limits leave open, so it misses no solution. The rest only
// saves time: it rules places out early, and begins with the steps that are hardest to place.
import ./draft { Draft, Mark }
import ./plan { end_of, start_of }
import ./workload { Work }

// By cook: that cook's steps, in the sequence that they're done.
pub type Lists = List<List<Size>>

// A place for every step, and the earliest time of each event that follows from it.
pub data Solution { lists: Lists, earliest: List<Int> }

// `setbacks` counts the times that the search has found no place for this step.
data Job { cook: Size, shortest: Int, setbacks: Int = 0 }

// `limits` has the limits that make each listed step wait for the one before it. The caller adds
// the rest. Steps and their events are numbered as in a plan.
pub type Roster {
  pub limits: Draft,
  pub readonly lists: Lists,
  jobs: List<Job>,
  unplaced: List<Size>,
}

pub fn Roster.new(cook_count: Size) -> Roster {
  Roster { limits: Draft.new(), lists: List.filled(cook_count, []), jobs: [], unplaced: [] }
}

pub fn Roster.step_count(self) -> Size { @jobs.size }

// Adds a step that has no place yet. Its limits have to make it take `shortest` or longer.
pub fn Roster.add_step(edit self, cook: Size, shortest: Int) {
  @unplaced.push(@jobs.size)
  @jobs.push(Job { cook, shortest })
  @limits.add_event()
  @limits.add_event()
}

// Finds places for the unplaced steps that keep every limit, or returns none if there are none.
// Either way, it leaves the lists and the limits as they were.
pub fn Roster.solve(edit self, first_allowance: Size = 200) -> Solution? {
  require first_allowance > 0

  // A poor first choice can take very long to undo. So a search that drags on begins again, with
  // more tries, and with the steps that it has found to be hard.
  var allowance = first_allowance
  loop {
    var tries_left = allowance
    found = @search(edit tries_left)
    if found is not none or tries_left > 0 { return found }
    allowance *= 4
  }
}

// If this uses up its tries, it may have missed a solution.
fn Roster.search(edit self, edit tries_left: Size) -> Solution? {
  tries_left -= 1
  mark = @limits.mark()
  found = if @narrow() and @has_time_enough() { @place_hardest(edit tries_left) } else { none }
  @limits.take_back(mark)
  found
}

fn Roster.place_hardest(edit self, edit tries_left: Size) -> Solution? {
  at = @unplaced.find_min_by(step => @ease(step))
    else return Solution { lists: @lists, earliest: @limits.earliest }
  step = @unplaced[at]
  var places = @open_places(step)

  // A step with no deadline, such as wiping down, is in nobody's way at the end of its list.
  if not @has_deadline(step) { places.reverse() }
  for place in places {
    if tries_left == 0 { return none }
    mark = @put(step, place) else continue
    found = @search(edit tries_left)
    @take_out(step, place, mark)
    if found is not none { return found }
  }

  @jobs[step].setbacks += 1
  none
}

// A step is hard to place if it has few places, is long, or has often had none. One that has no
// choice goes first, and one with no deadline goes last until it has had a setback. The weights
// were found by timing random nights.
fn Roster.ease(self, step: Size) -> F64 {
  if not @has_deadline(step) and @jobs[step].setbacks == 0 { return F64.infinity() }
  (job, place_count) = (@jobs[step], @open_places(step).size)
  if place_count == 1 { return 0.0 }
  F64(place_count) / (F64(job.shortest) * F64(job.setbacks + 1).powi(2))
}

// A step with no longest time may have to start by some time, though nothing limits its end.
fn Roster.has_deadline(self, step: Size) -> Bool {
  @limits.latest[start_of(step)] != draft.no_deadline
}

// Holds each unplaced step between its first and last open places. That can close other places, so
// it repeats until nothing changes. Returns false if a step is left with none.
fn Roster.narrow(edit self) -> Bool {
  loop {
    before = @limits.mark()
    for at in 0..@unplaced.size {
      step = @unplaced[at]
      if not @confine(step) {
        @jobs[step].setbacks += 1
        return false
      }
    }

    if @limits.mark() == before { return true }
  }
}

fn Roster.confine(edit self, step: Size) -> Bool {
  (cook, places) = (@jobs[step].cook, @open_places(step))
  (some(first), some(last)) = (places.first(), places.last()) else return false
  (before, after) = (@lists[cook].get(first - 1), @lists[cook].get(last))
  if @would_narrow(before, step) and not @make_wait(before, step) { return false }
  not @would_narrow(step, after) or @make_wait(step, after)
}

// Returns whether a window would change if one step had to wait for another.
fn Roster.would_narrow(self, earlier: Size?, later: Size?) -> Bool {
  (some(first), some(second)) = (earlier, later) else return false
  (end, start) = (end_of(first), start_of(second))
  @limits.earliest[end] > @limits.earliest[start] or @limits.latest[end] > @limits.latest[start]
}

// Takes the unplaced steps in the order that they were added, and puts each as late in its list as
// still leaves places for the rest. `known` is any solution.
pub fn Roster.place_late(edit self, take known: Solution) {
  while @unplaced.first() is some(step) {
    known_place = @place_in(known, step)
    for _, place in reverse @open_places(step) {
      mark = @put(step, place) else continue
      if place == known_place { break }
      if @solve() is some(found) {
        known = found
        break
      }

      @take_out(step, place, mark)
    }

    if @unplaced.has(step) { panic("the known solution had a place for every step") }
  }
}

// Returns how many of the steps that are placed already come before this one in a solution.
fn Roster.place_in(self, solution: Solution, step: Size) -> Size {
  list = solution.lists[@jobs[step].cook]
  at = list.find(step) else panic("a solution lists every step")
  list[..at].count(other => not @unplaced.has(other))
}

// Without this, it would take every sequence of a busy cook's steps to show that none is in time.
fn Roster.has_time_enough(edit self) -> Bool {
  for cook in 0..@lists.size {
    steps = @unplaced.filter(step => @jobs[step].cook == cook)
    if steps.size > 1 and workload.is_too_much(@work_around(steps, @lists[cook])) {
      for step in steps { @jobs[step].setbacks += 1 }
      return false
    }
  }

  true
}

// Returns the work of these steps, and of the listed ones that may be done among them.
fn Roster.work_around(self, steps: [Size], list: [Size]) -> List<Work> {
  var works = steps.map(step => @work_of(step))
  opens = works.map(work => work.opens).min() else return []
  closes = works.map(work => work.closes).max() else return []
  first = list.partition_point(other => @limits.latest[end_of(other)] <= opens)
  for other in list[first..] {
    if @limits.earliest[start_of(other)] >= closes { break }
    works.push(@work_of(other))
  }

  works
}

fn Roster.work_of(self, step: Size) -> Work {
  (opens, closes) = (@limits.earliest[start_of(step)], @limits.latest[end_of(step)])
  Work { opens, closes, length: @jobs[step].shortest }
}

// Returns the places that the windows leave open to a step, though the limits may still rule some
// out. A place is the number of steps that go before it.
fn Roster.open_places(self, step: Size) -> List<Size> {
  (job, earliest, latest) = (@jobs[step], @limits.earliest[..], @limits.latest[..])
  list = @lists[job.cook]
  first = list.partition_point(other => latest[start_of(other)] < earliest[end_of(step)])
  last = list.partition_point(other => earliest[end_of(other)] <= latest[start_of(step)])
  var places = List<Size>()
  for place in first..=last {
    var start = earliest[start_of(step)], end = latest[end_of(step)]
    if list.get(place - 1) is some(before) { start = max(start, earliest[end_of(before)]) }
    if list.get(place) is some(after) { end = min(end, latest[start_of(after)]) }
    if start + job.shortest <= end { places.push(place) }
  }

  places
}

// Returns the mark that `take_out` needs, or none if the limits rule this place out.
fn Roster.put(edit self, step: Size, place: Size) -> Mark? {
  (cook, mark) = (@jobs[step].cook, @limits.mark())
  (before, after) = (@lists[cook].get(place - 1), @lists[cook].get(place))
  if not (@make_wait(before, step) and @make_wait(step, after)) {
    @limits.take_back(mark)
    return none
  }

  @lists[cook].insert(place, step)
  @unplaced.retain(other => other != step)
  mark
}

fn Roster.take_out(edit self, step: Size, place: Size, mark: Mark) {
  @limits.take_back(mark)
  _ = @lists[@jobs[step].cook].remove(place)
  @unplaced.insert(@unplaced.partition_point(other => other < step), step)
}

// Makes one step wait for another, if there are both. Returns false if it can't.
fn Roster.make_wait(edit self, earlier: Size?, later: Size?) -> Bool {
  (some(first), some(second)) = (earlier, later) else return true
  @limits.add(end_of(first), start_of(second), 0)
}
