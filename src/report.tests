import random
import ./model
import ./network { compile }
import ./parser
import ./unthreaded

fn report_of(text: Str, work: [Int]) -> Text {
  written = parser.parse(text)
  outcome = unthreaded.rehearse(written, work) else panic("the plan is possible")
  rehearsal(written, compile(written), outcome)
}

test "a limit that was given up may hold after all" {
  text = """
    cook grill
      step steak 10s..
      step garnish 5s
    cook sauces
      step sauce 15s
    together 0s garnish sauce
    """
  expect report_of(text, [11, 5, 30]).contains(
    "Gave up line 6: garnish.end is at most 0s after sauce.end. Another delay made it hold after all."
  )
}

test "a report names the late step and the line of every breach" (seed: u32) {
  var rng = random.new(seed)
  for _ in 0..20 {
    written = model.random_plan(edit rng)
    work = written.steps.map(step => step.duration.least + [0, 0, 3, 20][rng.below(4)])
    outcome = unthreaded.rehearse(written, work) else continue
    compiled = compile(written)
    text = rehearsal(written, compiled, outcome)
    expect text.contains("kept every limit") == outcome.breaches.is_empty()
    for breach in outcome.breaches {
      step = written.steps[breach.late_step]
      delay = work[breach.late_step] - step.duration.least
      expect text.contains("a delay of {delay}s in {step.name} made the plan impossible")
      expect text.contains("Gave up line {compiled.limits[breach.limit].line}:")
    }
  }
}
