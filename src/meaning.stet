// What a plan asks of a timing, in the sous chef's terms. Only claims use this, and it shares no
// code with the compiler in network.stet, which is proved against it.
import ./network { Limit }
import ./plan { Plan, Range, Together }

// A time for each event, and the maximums that it's excused from keeping.
pub spec data Timing { times: List<Int>, excused: List<Limit> }

pub spec fn start(step: Int) -> Int { 2 * step + 1 }

pub spec fn end(step: Int) -> Int { 2 * step + 2 }

// A cook is free once their previous step has ended, or at first, once service has begun.
pub spec fn cook_is_free(plan: Plan, step: Int) -> Int {
  has_previous = 0 < step < plan.steps.size and plan.steps[step - 1].cook == plan.steps[step].cook
  if has_previous { end(step - 1) } else { 0 }
}

pub spec fn is_timing_for(plan: Plan, times: [Int], excused: [Limit]) -> Bool {
  times.size == 2 * plan.steps.size + 1 and Timing { times, excused }.keeps_plan(plan)
}

pub spec fn is_possible(plan: Plan) -> Bool {
  any times: List<Int> { is_timing_for(plan, times, excused: []) }
}

pub spec fn Timing.keeps_plan(self, plan: Plan) -> Bool {
  (every step in 0..plan.steps.size { @keeps_step(plan, step) })
    and (every gap in plan.gaps { @keeps_range(gap.earlier, gap.later, gap.range, gap.line) })
    and every together in plan.togethers { @keeps_together(together) }
}

pub spec fn Timing.keeps_step(self, plan: Plan, step: Int) -> Bool {
  0 <= step < plan.steps.size
    and @is_at_least(cook_is_free(plan, step), start(step), 0)
    and @keeps_range(start(step), end(step), plan.steps[step].duration, plan.steps[step].line)
}

pub spec fn Timing.keeps_together(self, together: Together) -> Bool {
  every step in together.steps { @lands_near(step, together.steps, together) }
}

pub spec fn Timing.lands_near(self, step: Int, others: [Size], together: Together) -> Bool {
  every other in others {
    @is_at_most(end(step), end(other), together.spread, together.line)
  }
}

pub spec fn Timing.keeps_range(self, earlier: Int, later: Int, range: Range, line: Int) -> Bool {
  @is_at_least(earlier, later, range.least)
    and if range.most is some(most) { @is_at_most(earlier, later, most, line) }
}

pub spec fn Timing.is_at_least(self, earlier: Int, later: Int, least: Int) -> Bool {
  @of(later) - @of(earlier) >= least
}

pub spec fn Timing.is_at_most(self, earlier: Int, later: Int, most: Int, line: Int) -> Bool {
  @of(later) - @of(earlier) <= most
    or any limit in @excused { says_at_most(limit, earlier, later, most, line) }
}

spec fn Timing.of(self, event: Int) -> Int { @times.get(event) else 0 }

// A limit is read here as a report reads it out.
pub spec fn Timing.keeps_limit(self, limit: Limit) -> Bool {
  if limit.is_maximum {
    @is_at_most(limit.to, limit.from, -limit.offset, limit.line)
  } else {
    @is_at_least(limit.from, limit.to, limit.offset)
  }
}

pub spec fn Timing.keeps_limits(self, limits: [Limit]) -> Bool {
  every limit in limits { @keeps_limit(limit) }
}

// Says that the limit's line of the plan does say what the limit does.
pub spec fn is_written_in(plan: Plan, limit: Limit) -> Bool {
  match limit.source {
    :turn => any index, step in plan.steps {
      says_at_least(limit, cook_is_free(plan, index), start(index), 0, step.line)
    }
    :duration => any index, step in plan.steps {
      is_part_of(limit, start(index), end(index), step.duration, step.line)
    }
    :gap => any gap in plan.gaps {
      is_part_of(limit, gap.earlier, gap.later, gap.range, gap.line)
    }
    :together => any together in plan.togethers { is_pair_of(limit, together) }
  }
}

pub spec fn is_part_of(limit: Limit, earlier: Int, later: Int, range: Range, line: Int) -> Bool {
  says_at_least(limit, earlier, later, range.least, line)
    or (range.most is some(most) and says_at_most(limit, earlier, later, most, line))
}

pub spec fn is_pair_of(limit: Limit, together: Together) -> Bool {
  any a in together.steps {
    any b in together.steps {
      says_at_most(limit, end(a), end(b), together.spread, together.line)
    }
  }
}

spec fn says_at_least(limit: Limit, earlier: Int, later: Int, least: Int, line: Int) -> Bool {
  not limit.is_maximum
    and limit.from == earlier
    and limit.to == later
    and limit.offset == least
    and limit.line == line
}

spec fn says_at_most(limit: Limit, earlier: Int, later: Int, most: Int, line: Int) -> Bool {
  limit.is_maximum
    and limit.to == earlier
    and limit.from == later
    and limit.offset == -most
    and limit.line == line
}
