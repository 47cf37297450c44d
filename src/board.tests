fn Board.start_work(edit self, cook: Size, step: Size, seconds: Int) {
  @hand_out(cook, step)
  expect not @is_quiet() and @take_message(cook) == :start(step)
  expect not @is_quiet()
  @work_for(cook, seconds)
}

test "the clock stops at each alarm, and wakes just the cooks who are due" {
  var board = Board.new(3)
  board.start_work(0, step: 4, seconds: 5)
  board.start_work(1, step: 6, seconds: 9)
  board.start_work(2, step: 8, seconds: 5)

  expect board.move_clock(3) == [] and board.now == 3
  expect board.move_clock(7) == [0, 2] and board.now == 5
  expect board.take_message(1) is none
  for (cook, step) in [(2, 8), (0, 4)] {
    expect board.take_message(cook) == :time_is_up
    board.report_ready(cook, step)
  }

  expect board.is_quiet() and board.take_ready() == [4, 8] and board.take_ready() == []
  expect board.move_clock(none) == [1] and board.now == 9
}

test "with no alarm, the clock has nowhere to go" {
  var board = Board.new(1)
  expect board.move_clock(none) is none
}

test "closing sends everyone home, even in the middle of a step" {
  var board = Board.new(2)
  board.start_work(0, step: 0, seconds: 5)
  board.close()
  expect board.take_message(0) == :go_home and board.take_message(1) == :go_home
}
