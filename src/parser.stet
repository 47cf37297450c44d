// Reads a plan's text. README.md describes the format.
import ./plan { Cook, Event, Gap, Plan, Range, Step, Together, end_of, service_begins, start_of }
import ./remark { Remark }
import ./seconds { Seconds }

// The words of a line that isn't blank, without its comment.
pub data Line { number: Size, words: List<Str> }

type Parser { plan: Plan = Plan {}, cook_names: Set<Text> = Set(), steps: Map<Text, Size> = Map() }
  claim @plan.is_well_formed()
  claim if @plan.cooks.last() is some(cook) { cook.steps_end() == @plan.steps.size }

pub fn parse(text: Str) -> Plan {
  claim if succeeds { result.is_well_formed() }

  parse_lines(lines_of(text))
}

pub fn lines_of(text: Str) -> List<Line> {
  var lines = List<Line>()
  for index, line in text.trim_prefix("\u{feff}").lines() {
    words = line.cut('#').0.words().list()
    if not words.is_empty() { lines.push(Line { number: index + 1, words }) }
  }

  lines
}

pub fn parse_lines(lines: [Line]) -> Plan {
  claim if succeeds { result.is_well_formed() }

  // Cooks and steps are read first, so that a gap can name a step that's listed below it.
  var parser = Parser {}
  for line in lines {
    match line.words[0] {
      "cook" => parser.add_cook(line)
      "step" => parser.add_step(line)
      "gap" | "together" => {}
      else => fail line.mistake("expected cook, step, gap or together, but found '{line.words[0]}'")
    }
  }

  for line in lines {
    if line.words[0] == "gap" { parser.add_gap(line) }
    if line.words[0] == "together" { parser.add_together(line) }
  }

  take parser.plan
}

fn Parser.add_cook(edit self, line: Line) {
  [_, name] = line.words else fail line.mistake("expected: cook NAME")
  line.check_name(name)
  if @cook_names.has(name) { fail line.mistake("there's already a cook named '{name}'") }
  @cook_names.add(name)
  @plan.cooks.push(Cook { name, first_step: @plan.steps.size, step_count: 0 })
}

fn Parser.add_step(edit self, line: Line) {
  [_, name, range] = line.words else fail line.mistake("expected: step NAME RANGE")
  cook = Size.of(@plan.cooks.size - 1) else fail line.mistake("a step needs a cook above it")
  line.check_name(name)
  if name == "service" {
    fail line.mistake("'service' names the start of service, not a step")
  }

  if @steps.has(name) { fail line.mistake("there's already a step named '{name}'") }
  duration = line.range(range)
  if duration.least == 0 {
    fail line.mistake("a step needs a shortest time of 1s or more")
  }

  @steps[name] = @plan.steps.size
  @plan.steps.push(Step { name, cook, duration, line: line.number })
  @plan.cooks[cook].step_count += 1
}

fn Parser.add_gap(edit self, line: Line) {
  (earlier, later, range) = match line.words {
    [_, earlier, "->", later] => (earlier, later, Range { least: 0, most: none })
    [_, earlier, "->", later, range] => (earlier, later, line.range(range))
    else => fail line.mistake("expected: gap EARLIER -> LATER [RANGE]")
  }

  @plan.gaps.push(Gap {
    earlier: @event(line, earlier, default_side: "end"),
    later: @event(line, later, default_side: "start"),
    range,
    line: line.number,
  })
}

fn Parser.add_together(edit self, line: Line) {
  [_, spread, _, _, ..] = line.words else fail line.mistake("expected: together TIME STEP STEP...")
  together = Together {
    spread: line.time(spread),
    steps: line.words[2..].map(name => @step(line, name)),
    line: line.number,
  }

  if Set.of(together.steps).size < together.steps.size {
    fail line.mistake("a step is named twice")
  }

  @plan.togethers.push(together)
}

fn Parser.event(self, line: Line, word: Str, default_side: Str) -> Event {
  if word == "service" { return service_begins }
  (name, side) = word.cut('.')
  match side else default_side {
    "start" => start_of(@step(line, name))
    "end" => end_of(@step(line, name))
    else => fail line.mistake("expected {name}.start or {name}.end, but found '{word}'")
  }
}

fn Parser.step(self, line: Line, name: Str) -> Size {
  @steps.get(name) else fail line.mistake("there's no step named '{name}'")
}

// Names are printed as they are, and are split from ".end" and from a delay's "=".
pub fn Line.check_name(self, name: Str) {
  if name.chars.any(c => c == '.' or c == '=' or c.is_unsafe_to_print()) {
    fail @mistake("a name can't contain '.', '=' or a control character")
  }
}

fn Line.range(self, word: Str) -> Range {
  (least, some(most)) = word.cut_text("..") else {
    exact = @time(word)
    return Range { least: exact, most: exact }
  }

  Range {
    least: if least.is_empty() { 0 } else { @time(least) },
    most: if most.is_empty() { none } else { @time(most) },
  }
}

pub fn Line.time(self, word: Str) -> Seconds {
  seconds.parse(word) else fail @mistake("'{word}' isn't {seconds.expected_form}")
}

pub fn Line.mistake(self, message: Str) -> Remark { Remark { line: @number, message } }
