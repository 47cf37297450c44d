// A network that's still being written. It gains a limit at a time, keeps each event's earliest and
// latest time up to date, and can take back its newest limits, so that a search can try them out.
import ./plan { Event, service_begins }

// The latest time of an event that no deadline bears on.
pub const no_deadline = Int.max_value()

// A limit, as seen from one of its ends.
data Link { other: Event, offset: Int }

type Change = raised(Event, was: Int) | lowered(Event, was: Int) | linked(from: Event, to: Event)

// How far a draft had got.
pub type Mark { change_count: Size }

// At first, its only event is the start of service.
pub type Draft {
  pub readonly earliest: List<Int> = [0],
  pub readonly latest: List<Int> = [0],
  outward: List<List<Link>> = [[]],
  inward: List<List<Link>> = [[]],
  changes: List<Change> = [],
}

pub fn Draft.new() -> Draft { Draft {} }

// Adds an event that may come at any time in the service.
pub fn Draft.add_event(edit self) {
  @earliest.push(0)
  @latest.push(no_deadline)
  @outward.push([])
  @inward.push([])
}

// Requires that `time of to >= time of from + offset`. If the limits couldn't all hold then, it
// changes nothing and returns false.
pub fn Draft.add(edit self, from: Event, to: Event, offset: Int) -> Bool {
  mark = @mark()
  if not @raise(to, @earliest[from] + offset, cause: from) {
    @take_back(mark)
    return false
  }

  if @latest[to] != no_deadline { @lower(from, @latest[to] - offset) }
  @outward[from].push(Link { other: to, offset })
  @inward[to].push(Link { other: from, offset })
  @changes.push(:linked(from, to))
  true
}

pub fn Draft.add_deadline(edit self, event: Event, time: Int) -> Bool {
  @add(event, service_begins, -time)
}

pub fn Draft.mark(self) -> Mark { Mark { change_count: @changes.size } }

// Removes the limits that were added since the mark.
pub fn Draft.take_back(edit self, mark: Mark) {
  while @changes.size > mark.change_count and @changes.pop() is some(change) {
    match change {
      :raised(event, was) => @earliest[event] = was
      :lowered(event, was) => @latest[event] = was
      :linked(from, to) => {
        _ = @outward[from].pop()
        _ = @inward[to].pop()
      }
    }
  }
}

// Puts an event back, along with all that has to follow it. Returns false if that closes a window,
// or leads in a circle to `cause`.
fn Draft.raise(edit self, first: Event, soonest: Int, cause: Event) -> Bool {
  if soonest <= @earliest[first] { return true }
  var next = @changes.size
  if not @raise_one(first, soonest, cause) { return false }

  // The changes serve as the queue of events whose limits are still to be followed.
  while @changes.get(next) is some(:raised(event, _)) {
    next += 1
    for at in 0..@outward[event].size {
      link = @outward[event][at]
      time = @earliest[event] + link.offset
      if time > @earliest[link.other] and not @raise_one(link.other, time, cause) { return false }
    }
  }

  true
}

fn Draft.raise_one(edit self, event: Event, time: Int, cause: Event) -> Bool {
  if event == cause or time > @latest[event] { return false }
  @changes.push(:raised(event, @earliest[event]))
  @earliest[event] = time
  true
}

// The earliest times keep every limit, so this can't close a window.
fn Draft.lower(edit self, first: Event, deadline: Int) {
  var next = @changes.size
  @lower_one(first, deadline)
  while @changes.get(next) is some(:lowered(event, _)) {
    next += 1
    for at in 0..@inward[event].size {
      link = @inward[event][at]
      @lower_one(link.other, @latest[event] - link.offset)
    }
  }
}

fn Draft.lower_one(edit self, event: Event, time: Int) {
  if time >= @latest[event] { return }
  @changes.push(:lowered(event, @latest[event]))
  @latest[event] = time
}
