import ./drawn { varied_board }
import ./fixtures { book_card, book_home, cards_of, home, lorry_board, march, two_crane_board }
import ./planner { make_plan }

// Each clashing booking's day in March, and the day that it's offered.
fn offers(board: Board, today: Int = 1) -> List<(Int, Int)> {
  rebookings(board, march(today)).map(it => (Int(it.booking.day.day), Int(it.day.day)))
}

test "clashes come soonest first, and an ordinary Sunday isn't one" {
  var board = lorry_board([])
  for day in [25, 7, 2, 4] { book_home(edit board, :nicosia, day) }
  board.mark_busy(board.fleet()[0].id, march(3), march(4))
  expect offers(board) == [(4, 5), (25, 5)]
  board.close_days(march(5), march(7), "")
  expect offers(board) == [(4, 8), (7, 8), (25, 8)]
}

test "a booking can have all three obstacles, and another crane's busy day isn't one" {
  var board = two_crane_board([])
  for crane in 0..2 { book_home(edit board, :nicosia, 15, crane: crane) }
  board.mark_busy(board.fleet()[0].id, march(15), march(15))
  expect board.bookings.map(booking => obstacles_to(booking, board, march(1)))
    == [[:closed, :crane_busy, :too_few_crews], [:closed, :too_few_crews]]
}

test "today's booking clashes until a lift is ticked off, and a past one is only unticked" {
  var board = lorry_board([home(:paphos, 20), home(:tala, 20)])
  ids = board.unbooked.map(job => job.id)
  board.book(ids, board.fleet()[0].id, march(15), march(1))
  expect offers(board, today: 15) == [(15, 17)] and offers(board, today: 16) == []
  board.install(ids[0], march(15))
  expect offers(board, today: 15) == [] and unticked_bookings(board, march(15)) == []
  expect unticked_bookings(board, march(16)) == board.bookings
  board.install(ids[1], march(16))
  expect unticked_bookings(board, march(16)) == []
}

test "a booking that's ticked off still has its crew" {
  var board = two_crane_board([])
  for crane in 0..2 { book_home(edit board, :nicosia, 2, crane: crane) }
  board.install(board.bookings[0].group.jobs[0].id, march(2))
  expect rebookings(board, march(2)).map(it => it.booking) == [board.bookings[1]]
}

test "no job is added to a closed day's booking, even one that has begun" {
  var board = lorry_board([home(:paphos, 20), home(:tala, 20), home(:geroskipou, 20)])
  ids = board.unbooked[..2].map(job => job.id)
  board.settings.notice_days = 0
  board.book(ids, board.fleet()[0].id, march(2), march(1))
  board.install(ids[0], march(2))
  expect make_plan(board, march(2)).joins.size == 1
  match each(0..2) {
    0 => board.close_days(march(2), march(2), "")
    else => board.mark_busy(board.fleet()[0].id, march(2), march(2))
  }

  expect make_plan(board, march(2)).joins.is_empty()
}

test "taking the top offer each time clears every clash, and booking the plan then makes none" (
  seed: u64,
) {
  set_time_limit(120s)
  (drawn, today) = varied_board(seed)
  var board = drawn
  while rebookings(board, today).first() is some(top) {
    before = rebookings(board, today).size
    board.move_booking(top.booking.id, top.day, today)
    expect rebookings(board, today).size < before
  }

  for card in cards_of(make_plan(board, today)) { book_card(edit board, card, today) }
  expect rebookings(board, today) == []
}
