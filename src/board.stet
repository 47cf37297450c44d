// The simulated clock, and what each cook is doing. All the threads share one of these.
//
// Time stands still while any cook has something to do, so the order in which threads run can't
// change a rehearsal.

pub type Activity =
  | idle
  | has_step(step: Size)
  | working(until: Int)
  | woken
  | thinking  // The cook has taken a message, and has yet to answer.

pub type Message = start(step: Size) | time_is_up | go_home

pub type Board {
  pub readonly now: Int = 0,
  pub readonly cooks: List<Activity>,
  pub readonly busy_count: Int = 0,
  ready: List<Size> = [],
  is_closed: Bool = false,
}
  claim @busy_count == @cooks.count(activity => is_busy(activity))

  // The clock never runs past the moment when a cook should be woken.
  claim every activity in @cooks {
    if activity is :working(until) { until > @now }
  }
  claim every method { @now >= old @now and (@is_closed or not old @is_closed) }

fn is_busy(activity: Activity) -> Bool { activity is :has_step(_) | :woken | :thinking }

pub fn Board.new(cook_count: Size) -> Board {
  Board { cooks: List.filled(cook_count, Activity.idle) }
}

pub fn Board.is_quiet(self) -> Bool {
  claim result == @cooks.all(activity => activity is :idle | :working(_))

  @busy_count == 0
}

pub fn Board.hand_out(edit self, cook: Size, step: Size) {
  require @cooks[cook] is :idle

  @cooks[cook] = :has_step(step)
  @busy_count += 1
}

// Returns none if the cook has to wait.
pub fn Board.take_message(edit self, cook: Size) -> Message? {
  claim if @is_closed { result == :go_home }
  claim if not @is_closed and (old @cooks)[cook] is :has_step(step) { result == :start(step) }
  claim if not @is_closed and (old @cooks)[cook] is :woken { result == :time_is_up }

  if @is_closed { return :go_home }
  message: Message = match @cooks[cook] {
    :has_step(step) => :start(step)
    :woken => :time_is_up
    :idle | :working(_) | :thinking => return none
  }

  @cooks[cook] = :thinking
  message
}

pub fn Board.work_for(edit self, cook: Size, seconds: Int) {
  require @cooks[cook] is :thinking, seconds > 0
  claim @cooks[cook] is :working(until) and until == @now + seconds

  @cooks[cook] = :working(@now + seconds)
  @busy_count -= 1
}

pub fn Board.report_ready(edit self, cook: Size, step: Size) {
  require @cooks[cook] is :thinking

  @ready.push(step)
  @cooks[cook] = :idle
  @busy_count -= 1
}

// Returns the steps reported since the last call, sorted to hide which thread came first.
pub fn Board.take_ready(edit self) -> List<Size> { replace(edit @ready, []).sorted() }

// Moves the clock to the dispatcher's `wake_at` or the first cook's alarm, whichever is sooner.
// Returns the cooks that it woke, or none if there's nothing to wait for.
pub fn Board.move_clock(edit self, wake_at: Int?) -> List<Size>? {
  require @is_quiet(), (wake_at else (@now + 1)) > @now
  claim if result is not none { @now > old @now }
  claim every cook, activity in old @cooks {
    if activity is :working(until) {
      @now <= until and @cooks[cook] == if @now == until { :woken } else { activity }
    }
  }

  claim if wake_at is some(time) { result is not none and @now <= time }
  claim if (old @cooks).any(activity => activity is :working(_)) { result is not none }

  now = try soonest(@cooks, wake_at)
  var woken = List<Size>()
  for cook in 0..@cooks.size {
    if @cooks[cook] == :working(now) {
      @cooks[cook] = :woken
      @busy_count += 1
      woken.push(cook)
    }
  }

  @now = now
  woken
}

fn soonest(cooks: [Activity], wake_at: Int?) -> Int? {
  var time = wake_at
  for activity in cooks {
    if activity is :working(until) { time = min(time else until, until) }
  }

  time
}

pub fn Board.close(edit self) {
  claim @is_closed

  @is_closed = true
}
