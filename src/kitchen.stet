// Runs a service, with the dispatcher on this thread and each cook on another.
import cores
import tasks
import ./audit
import ./board { Board, Message }
import ./dispatcher { Dispatcher }
import ./network { Network }
import ./plan { Plan }
import ./solver { Timetable }
import ./timeline { Timeline }

// The board behind its lock. Each change rings the bell of whoever may be waiting for it.
type Kitchen { board: Board }

locked port Pass = Kitchen {
  now,
  is_quiet,
  hand_out,
  take_message,
  work_for,
  report_ready,
  take_ready,
  move_clock,
  close,
}

locked port Threads = cores.Crew<Size>

// A dispatcher that may be called. As a type's claim, that fact is simply handed to `dispatch`. As
// a `proved require`, it takes ten minutes to prove through the threads' closures.
type Idle { dispatcher: Dispatcher }
  claim @dispatcher.is_between_calls()

const dispatcher_bell = tasks.Notify.new()
const cook_bells = tasks.Notify.new()

// `work` has the seconds that each step really needs, which only the cooks get to see. Cooks beyond
// `max_threads`, or for whom the system has no thread, run as tasks on the dispatcher's.
pub fn rehearse(
  plan: Plan,
  network: Network,
  timetable: Timetable,
  work: [Int],
  max_threads: Int = cores.most_threads,
) -> Timeline {
  proved require plan.is_well_formed() and network.is_compiled_from(plan)
  proved require timetable.fits(network)

  // These hold because the timeline is audited before it's returned.
  claim if succeeds { audit.is_honest(result, plan, network.limits) }
  claim if succeeds { audit.waited_for_cooks(result, work) }

  idle = Idle { dispatcher: Dispatcher.new(plan, network, timetable) }
  outcome = run_threads(plan, idle, work, max_threads)
  if not audit.passes(outcome, plan, network, work) { panic("the timeline failed its audit") }
  outcome
}

// This is apart from `rehearse`, whose claims take many minutes to prove with the threads in view.
fn run_threads(plan: Plan, take idle: Idle, work: [Int], max_threads: Int) -> Timeline {
  cook_count = plan.cooks.size
  with Pass = Kitchen { board: Board.new(cook_count) },
      Threads = cores.Crew<Size>.new(max_threads) {
    cores.with_threads(
      Threads,
      () => {
        var threaded = 0
        while threaded < cook_count and Threads.start(threaded) { threaded += 1 }
        (finished, _) = tasks.all(
          () => dispatch(plan, idle),
          () => tasks.each_index(
            cook_count - threaded,
            i => cook_until_closing(threaded + i, work),
          ),
        )

        finished
      },
      cook => cook_until_closing(cook, work),
    )
  }
}

fn dispatch(plan: Plan, take idle: Idle) -> Timeline {
  claim if succeeds { Pass.close called }
  claim if succeeds {
    timeline.are_forced(result.breaches, (old idle).dispatcher.network.limits, result.times)
  }

  var dispatcher = take idle.dispatcher
  loop {
    (now, ready) = (Pass.now(), Pass.take_ready())
    if not dispatcher.expects(now, ready) { panic("the board and the dispatcher disagree") }
    reply = dispatcher.advance(now, ready)
    if dispatcher.is_done() { break }
    for step in reply.released { Pass.hand_out(plan.steps[step].cook, step) }
    wait_for_cooks()
    if not Pass.move_clock(reply.wake_at) { panic("steps are left, but nothing is due") }
    wait_for_cooks()
  }

  Pass.close()
  dispatcher.finish()
}

fn wait_for_cooks() {
  if not dispatcher_bell.wait_until(forever, () => Pass.is_quiet()) { panic("nothing cancels us") }
}

fn cook_until_closing(cook: Size, work: [Int]) {
  while next_message(cook) is :start(step) {
    Pass.work_for(cook, work[step])
    if next_message(cook) is not :time_is_up { return }
    Pass.report_ready(cook, step)
  }
}

fn next_message(cook: Size) -> Message {
  next = cook_bells.derive(cook).wait_for_item(() => Pass.take_message(cook))
  if next is :ok(message) { message } else { :go_home }
}

fn Kitchen.now(self) -> Int { @board.now }

fn Kitchen.is_quiet(self) -> Bool { @board.is_quiet() }

fn Kitchen.take_message(edit self, cook: Size) -> Message? { @board.take_message(cook) }

fn Kitchen.take_ready(edit self) -> List<Size> { @board.take_ready() }

fn Kitchen.hand_out(edit self, cook: Size, step: Size) {
  @board.hand_out(cook, step)
  cook_bells.derive(cook).wake_all()
}

fn Kitchen.work_for(edit self, cook: Size, seconds: Int) {
  @board.work_for(cook, seconds)
  if @board.is_quiet() { dispatcher_bell.wake_all() }
}

fn Kitchen.report_ready(edit self, cook: Size, step: Size) {
  @board.report_ready(cook, step)
  if @board.is_quiet() { dispatcher_bell.wake_all() }
}

// Returns false if there's nothing to wait for.
fn Kitchen.move_clock(edit self, wake_at: Int?) -> Bool {
  woken = @board.move_clock(wake_at) else return false
  for cook in woken { cook_bells.derive(cook).wake_all() }
  true
}

fn Kitchen.close(edit self) {
  @board.close()
  for cook in 0..@board.cooks.size { cook_bells.derive(cook).wake_all() }
}
