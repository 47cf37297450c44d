// Finds a timetable for a network, or the circle of limits that makes one impossible.
//
// Starting every step as early as it may would use up each maximum: the sauce would already have
// waited as long as it can when the meat is due, and one second's delay would spoil it. So limits
// are added at their wishes, and a wish only gives way where a circle of them can't hold.
import ./frontier { Frontier, Move }
import ./network { LimitId, Network }
import ./plan { Event, service_begins }
import ./verify

// `wishes` has the offset that each limit was granted, and `times` is the earliest timing of the
// events that keeps them all.
pub data Timetable { times: List<Int>, wishes: List<Int> }

pub spec fn Timetable.fits(self, network: Network) -> Bool {
  @times.size == network.event_count
    and @times.first() == 0
    and (every time in @times { time >= 0 })
    and verify.are_all_kept(network.limits, @times)
    and @wishes.size == network.limits.size
    and every id, limit in network.limits { @wishes[id] >= limit.offset }
}

fn Timetable.passes_check(self, network: Network) -> Bool {
  claim if result { @fits(network) }

  if @times.size != network.event_count or @times[service_begins] != 0 { return false }
  if @wishes.size != network.limits.size or @times.any(time => time < 0) { return false }
  for id, limit in network.limits {
    if @wishes[id] < limit.offset or not verify.keeps(limit, @times) { return false }
  }

  true
}

// Each limit of a circle leads to the next, and the last leads to the first.
pub type Outcome = possible(Timetable) | impossible(circle: List<LimitId>)

pub fn solve(network: Network) -> Outcome {
  // These hold because the answer is checked before it's returned.
  claim if result is :impossible(_) { verify.is_impossible(network.limits) }
  claim if result is :impossible(circle) { verify.is_impossible_alone(network.limits, circle) }
  claim if result is :possible(timetable) { timetable.fits(network) }

  outcome = search(network)
  is_sound = match outcome {
    :possible(timetable) => timetable.passes_check(network)
    :impossible(circle) => verify.is_contradiction(network.limits, circle)
  }

  if not is_sound { panic("the solver's answer failed its check") }
  outcome
}

type Solver {
  times: List<Int>,  // These keep the wish of each limit that has been added.
  wishes: List<Int>,
  added: List<List<LimitId>>,  // by event: the limits from it that have been added
  moved_by: List<LimitId>,
  old_times: List<(Event, Int)> = [],
  frontier: Frontier = Frontier.new(),
}

fn search(network: Network) -> Outcome {
  var solver = Solver {
    times: List.filled(network.event_count, 0),
    wishes: network.limits.map(limit => limit.wish),
    added: List.filled(network.event_count, List<LimitId>()),
    moved_by: List<LimitId>.filled(network.event_count, 0),
  }

  for id, limit in network.limits {
    if limit.is_skipped_by_solver { continue }
    while solver.add(network, id) is some(circle) {
      if not solver.give_way(network, circle) { return :impossible(circle) }
    }
  }

  :possible(Timetable { times: solver.earliest_times(network), wishes: solver.wishes })
}

// Moves events later until this limit holds, along with those before it. If that would move the
// limit's own `from`, it changes no times and returns the circle that led back there.
fn Solver.add(edit self, network: Network, newest: LimitId) -> List<LimitId>? {
  @old_times.clear()
  @follow(network, newest)
  while @frontier.next() is some(move) {
    if move.time <= @times[move.event] { continue }
    @moved_by[move.event] = move.via else panic("follow names its limit")
    if move.event == network.limits[newest].from {
      @frontier.clear()
      for (event, time) in @old_times { @times[event] = time }
      return @circle_through(network, newest)
    }

    @old_times.push((move.event, @times[move.event]))
    @times[move.event] = move.time
    for at in 0..@added[move.event].size { @follow(network, @added[move.event][at]) }
  }

  @added[network.limits[newest].from].push(newest)
  none
}

fn Solver.follow(edit self, network: Network, id: LimitId) {
  limit = network.limits[id]
  time = @times[limit.from] + @wishes[id]
  if time > @times[limit.to] {
    @frontier.raise(Move { event: limit.to, time, via: id }, @times)
  }
}

fn Solver.circle_through(self, network: Network, newest: LimitId) -> List<LimitId> {
  var circle = List<LimitId>(), id = newest
  loop {
    id = @moved_by[network.limits[id].from]
    circle.push(id)
    if id == newest { return circle.reversed() }
  }
}

// Loosens a circle's wishes just enough for it to hold, each in proportion to the room it has.
// Returns false if even the limits themselves are too tight.
fn Solver.give_way(edit self, network: Network, circle: [LimitId]) -> Bool {
  var excess = circle.sum(id => @wishes[id])
  var room = excess - circle.sum(id => network.limits[id].offset)
  if excess > room { return false }
  for id in circle {
    own_room = @wishes[id] - network.limits[id].offset
    if own_room == 0 { continue }
    share = excess.mul_div(own_room, room, :half_even) else panic("a share is at most the excess")
    @wishes[id] -= share
    excess -= share
    room -= own_room
  }

  true
}

// `times` may be later than it has to be, where a wish moved an event and then gave way.
fn Solver.earliest_times(self, network: Network) -> List<Int> {
  var earliest = List.filled(network.event_count, -1), queue = Frontier.new()
  queue.raise(Move { event: service_begins, time: 0 }, @times)
  while queue.next() is some(move) {
    if move.time <= earliest[move.event] { continue }
    earliest[move.event] = move.time
    for id in network.limits_from(move.event) {
      next = Move { event: network.limits[id].to, time: move.time + @wishes[id] }
      if next.time > earliest[next.event] { queue.raise(next, @times) }
    }
  }

  earliest
}
