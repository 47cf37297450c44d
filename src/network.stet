// Compiles a plan into a simple temporal network: a graph whose nodes are events, and whose edges
// are limits on the difference between two events' times.
import ./meaning { Timing }
import ./plan { Event, Plan, Range, Together, end_of, service_begins, start_of, step_of }

// The part of the plan that a limit comes from. `turn` makes a step wait for its cook.
pub type Source = duration | turn | gap | together

// Says that `time of to >= time of from + offset`. A minimum points from the earlier event to the
// later one. A maximum points back from the later event, and its offset is negated.
pub data Limit {
  from: Event,
  to: Event,
  offset: Int,
  // The offset that we'd like to keep too, since it leaves the most room for delays. For a maximum
  // that's the bottom of its range: the sauce doesn't wait at all, and the plates land at once.
  wish: Int,
  is_maximum: Bool,
  source: Source,
  line: Size,
  is_skipped_by_solver: Bool = false,  // Other limits imply it, but a rehearsal still keeps it.
} where wish >= offset

// Returns whether this limits how long food waits, and not how long it cooks.
pub fn Limit.is_on_waiting(self) -> Bool { @is_maximum and @source is not :duration }

// A position in a network's `limits`.
pub type LimitId = Size

pub type Network {
  pub readonly event_count: Size,
  pub readonly limits: List<Limit>,
  outward: List<List<LimitId>>,
  inward: List<List<LimitId>>,
}
  claim every limit in @limits { limit.from < @event_count and limit.to < @event_count }
  claim every limit in @limits { limit.is_maximum or limit.offset >= 0 }
  claim @outward.size == @event_count and is_index(@outward, @limits.map(limit => limit.from))
  claim @inward.size == @event_count and is_index(@inward, @limits.map(limit => limit.to))

pub inline fn Network.limits_from(self, event: Event) -> [LimitId] {
  claim every id in result { id < @limits.size and @limits[id].from == event }
  claim every id, limit in @limits {
    if limit.from == event { result.has(id) }
  }

  @outward[event]
}

pub fn Network.limits_to(self, event: Event) -> [LimitId] {
  claim every id in result { id < @limits.size and @limits[id].to == event }
  claim every id, limit in @limits {
    if limit.to == event { result.has(id) }
  }

  @inward[event]
}

// Says that each id is listed under `events[id]`, and nowhere else.
spec fn is_index(lists: [List<LimitId>], events: [Event]) -> Bool {
  (every event, ids in lists {
    every id in ids { events.get(id) == event }
  }) and every id, event in events { event < lists.size and lists[event].has(id) }
}

// No limit was dropped, turned around or made up.
pub spec fn Network.is_compiled_from(self, plan: Plan) -> Bool {
  @event_count == 2 * plan.steps.size + 1
    and (every timing: Timing { timing.keeps_limits(@limits) == timing.keeps_plan(plan) })
    and (every limit in @limits { meaning.is_written_in(plan, limit) })
    and every step in 0..plan.steps.size { is_in_turn(plan, step, @limits) }
}

// Says that a step waits for its cook, and takes at least a second.
pub spec fn is_in_turn(plan: Plan, step: Int, limits: [Limit]) -> Bool {
  has_minimum(limits, meaning.cook_is_free(plan, step), meaning.start(step), least: 0)
    and has_minimum(limits, meaning.start(step), meaning.end(step), least: 1)
}

pub spec fn has_minimum(limits: [Limit], from: Int, to: Int, least: Int) -> Bool {
  any limit in limits {
    not limit.is_maximum and limit.from == from and limit.to == to and limit.offset >= least
  }
}

pub fn compile(plan: Plan) -> Network {
  proved require plan.is_well_formed()
  claim result.is_compiled_from(plan)

  var limits = limits_of(plan)

  // The solver adds limits one at a time. In this order, few events lie beyond the ones it moves.
  limits.sort_by_int(limit => max(progress(plan, limit.from), progress(plan, limit.to)))

  event_count = plan.event_count()
  ids = List<LimitId>.filled_by(limits.size, id => id)
  outward = index_by(limits.map(limit => limit.from), event_count, ids)
  inward = index_by(limits.map(limit => limit.to), event_count, outward.flat_map(list => list))
  Network { event_count, limits, outward, inward }
}

// Lists the ids under their events. `order` settles which of two equally tight limits is followed.
fn index_by(events: [Event], event_count: Size, order: [LimitId]) -> List<List<LimitId>> {
  proved require every id in 0..events.size { order.has(id) }
  claim result.size == event_count and is_index(result, events)

  var lists = List.filled(event_count, List<LimitId>())
  for id in order { lists[events[id]].push(id) }

  lists
}

fn limits_of(plan: Plan) -> List<Limit> {
  proved require plan.is_well_formed()
  claim every timing: Timing { timing.keeps_limits(result) == timing.keeps_plan(plan) }
  claim every limit in result { meaning.is_written_in(plan, limit) }
  claim every step in 0..plan.steps.size { is_in_turn(plan, step, result) }

  var limits = List<Limit>()
  for index, step in plan.steps {
    invariant every done in 0..index { is_in_turn(plan, done, limits) }
    invariant every timing: Timing {
      timing.keeps_limits(limits) == every done in 0..index { timing.keeps_step(plan, done) }
    }

    is_first = index == plan.cooks[step.cook].first_step
    cook_is_free = if is_first { service_begins } else { end_of(index - 1) }
    limits.push(minimum(cook_is_free, start_of(index), 0, :turn, step.line))
    add_range(edit limits, start_of(index), end_of(index), step.duration, :duration, step.line)
  }

  spec of_steps = limits
  for index, gap in plan.gaps {
    invariant every timing: Timing {
      timing.keeps_limits(limits)
        == (timing.keeps_limits(of_steps) and every done in plan.gaps[..index] {
          timing.keeps_range(done.earlier, done.later, done.range, done.line)
        })
    }

    add_range(edit limits, gap.earlier, gap.later, gap.range, :gap, gap.line)
  }

  spec of_steps_and_gaps = limits
  for index, together in plan.togethers {
    invariant every timing: Timing {
      timing.keeps_limits(limits)
        == (timing.keeps_limits(of_steps_and_gaps)
          and every done in plan.togethers[..index] { timing.keeps_together(done) })
    }

    add_together(edit limits, plan, together)
  }

  limits
}

// Leaving limits out changes which wishes give way, and so can move planned times. Up to this many
// plates, the solver is quick without that.
const most_plates_solved_in_full = 50

// Each pair of plates gets a limit. But a cook's plates land in order, so it's enough to wish that
// each cook's last is close to each cook's first. Those outer pairs imply the rest, which at a
// banquet would cost the solver a circle or more each.
fn add_together(edit limits: List<Limit>, plan: Plan, together: Together) {
  claim (old limits).is_prefix_of(limits)
  claim every timing: Timing {
    timing.keeps_limits(limits)
      == (timing.keeps_limits(old limits) and timing.keeps_together(together))
  }

  claim every limit in limits {
    (old limits).has(limit) or (limit.source is :together and meaning.is_pair_of(limit, together))
  }

  // Steps are numbered cook by cook. So once they're sorted, each cook's plates are side by side,
  // in the order that they land.
  steps = together.steps.sorted()
  cooks = steps.map(step => plan.steps[step].cook)
  is_banquet = steps.size > most_plates_solved_in_full
  for i, earlier in steps {
    invariant every timing: Timing {
      timing.keeps_limits(limits)
        == (timing.keeps_limits(old limits)
          and every a in 0..i { timing.lands_near(steps[a], steps, together) })
    }

    spec before = limits
    for j, later in steps {
      invariant every limit in limits {
        (old limits).has(limit)
          or (limit.source is :together and meaning.is_pair_of(limit, together))
      }

      invariant every timing: Timing {
        timing.keeps_limits(limits)
          == (timing.keeps_limits(before) and timing.lands_near(earlier, steps[..j], together))
      }

      if i == j { continue }
      is_outer_pair = is_cooks_first(cooks, i) and is_cooks_last(cooks, j)
      wish = if is_outer_pair { 0 } else { together.spread }
      limit =
        maximum(end_of(earlier), end_of(later), together.spread, wish, :together, together.line)
      limits.push(Limit { ..limit, is_skipped_by_solver: is_banquet and not is_outer_pair })
    }
  }
}

fn is_cooks_first(cooks: [Size], at: Size) -> Bool { at == 0 or cooks[at - 1] != cooks[at] }

fn is_cooks_last(cooks: [Size], at: Size) -> Bool {
  at == cooks.size - 1 or cooks[at + 1] != cooks[at]
}

fn add_range(
  edit limits: List<Limit>,
  earlier: Event,
  later: Event,
  range: Range,
  source: Source,
  line: Size,
) {
  limits.push(minimum(earlier, later, range.least, source, line))
  most = range.most else return

  // The start of service can't be put off to suit a later event, so a deadline has no wish.
  wish = if earlier == service_begins { most } else { min(range.least, most) }
  limits.push(maximum(earlier, later, most, wish, source, line))
}

fn minimum(earlier: Event, later: Event, least: Int, source: Source, line: Size) -> Limit {
  Limit { from: earlier, to: later, offset: least, wish: least, is_maximum: false, source, line }
}

fn maximum(
  earlier: Event,
  later: Event,
  most: Int,
  wish: Int,
  source: Source,
  line: Size,
) -> Limit {
  Limit { from: later, to: earlier, offset: -most, wish: -wish, is_maximum: true, source, line }
}

// Guesses how late in the service an event comes, from how far it is down its cook's list.
fn progress(plan: Plan, event: Event) -> Int {
  if event == service_begins { return 0 }
  cook = plan.cooks[plan.steps[step_of(event)].cook]
  (event - 2 * cook.first_step) * plan.steps.size / cook.step_count
}
