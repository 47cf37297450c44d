// A plan for one service, as the sous chef wrote it.
import ./seconds { Seconds }

// A point in the service whose time matters. Events are numbered: first `service_begins`, and then
// the start and the end of each step.
pub type Event = Size

pub const service_begins: Event = 0

pub fn start_of(step: Size) -> Event { 2 * step + 1 }

pub fn end_of(step: Size) -> Event { 2 * step + 2 }

pub fn is_start(event: Event) -> Bool { event % 2 == 1 }

pub fn step_of(event: Event) -> Size {
  require event != service_begins

  (event - 1) / 2
}

// `most` may be below `least`. That's a contradiction like any other, and gets its circle.
pub data Range { least: Seconds, most: Seconds? }

// A cook does the steps in `first_step..first_step + step_count`, in order.
pub data Cook { name: Text, first_step: Size, step_count: Size }

pub data Step { name: Text, cook: Size, duration: Range, line: Size }
pub data Gap { earlier: Event, later: Event, range: Range, line: Size }

// No two of these steps may end more than `spread` apart.
pub data Together { steps: List<Size>, spread: Seconds, line: Size }

pub data Plan {
  cooks: List<Cook> = [],
  steps: List<Step> = [],
  gaps: List<Gap> = [],
  togethers: List<Together> = [],
}

// The cooks share out the steps in order, and every step takes time.
pub spec fn Plan.is_well_formed(self) -> Bool {
  (every index, step in @steps {
    step.duration.least > 0 and step.cook < @cooks.size and @cooks[step.cook].has(index)
  })
    and (every index, cook in @cooks {
      cook.steps_end() <= @steps.size
        and every later in index + 1..@cooks.size { cook.steps_end() <= @cooks[later].first_step }
    })
}

pub spec fn Cook.steps_end(self) -> Int { @first_step + @step_count }

pub spec fn Cook.has(self, step: Int) -> Bool { @first_step <= step < @steps_end() }

pub fn Plan.event_count(self) -> Size { 2 * @steps.size + 1 }

pub fn Plan.event_name(self, event: Event) -> Text {
  if event == service_begins { return "service" }
  "{@steps[step_of(event)].name}.{if is_start(event) { "start" } else { "end" }}"
}
