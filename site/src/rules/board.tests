import ./calendar { days_after }
import ./cards { cards_on }
import ./edits { Edit }
import ./fixtures {
  big_crane, board_with, booked_board, first_shares, march, ready_job, small, small_crane,
  weakened_crane,
}
import ./lifting { table_of }
import ./units { Kilograms }

// Booking and canceling.

test "a job joins a crane that's already coming, and the operator has to confirm again" {
  var board = booked_board()
  booking = board.book([3], small, march(3), march(1))
  expect board.bookings == [booking] and board.unbooked.is_empty() and not booking.is_confirmed
  expect booking.shares().map(share => share.amount) == [60, 60, 60]
}

test "only ready jobs are booked, once, under a crane that covers them and has the time" {
  var board = booked_board()
  board.save_job(Job { ..ready_job(4), readiness: :surveyed(none) }, march(1))
  for job in [ready_job(5, reach: 15), ready_job(6), ready_job(7)] { board.save_job(job, march(1)) }
  expect board.book([4], small, march(4), march(1)) fails :not_ready(_)
  expect board.book([1, 3], small, march(4), march(1)) fails :gone
  expect board.book([], small, march(3), march(1)) fails :no_jobs
  expect board.book([5], small, march(3), march(1)) fails :cannot_lift(_, _)
  expect board.book([3, 6, 7], small, march(3), march(1)) fails :day_full(_)
}

test "canceling frees the jobs that weren't installed" {
  var board = booked_board()
  expect board.install(1, march(2)) fails :not_due(_)
  board.install(1, march(3))
  board.cancel(board.bookings[0].id, march(3))
  expect board.unbooked.map(job => job.id) == [3, 2]
  expect board.bookings[0].shares().map(share => share.amount) == [180]
  board.unbook(1, march(3))
  expect board.bookings.is_empty()
}

// Overloads.

test "neither a booked job nor its crane can be edited into an overload" {
  var board = booked_board()
  expect board.save_job(ready_job(1, weight: 401), march(1)) fails :cannot_lift(_, _)
  expect board.save_crane(weakened_crane(), march(1)) fails :cannot_lift(_, _)
  expect board.remove_crane(small_crane(), march(1)) fails :crane_in_use(_)
  expect board == booked_board()
}

test "an old tank can be added, changed or cleared at any stage, unless it's an overload" {
  var board = booked_board()
  for id in 1..=each(0..3) { board.install(id, march(3)) }
  for old_tank in [some(Kilograms(120)), some(400), none] {
    board.set_confirmed(board.bookings[0].id, true)
    before = copy board
    expect board.save_job(ready_job(1, old_tank: 401), march(3)) fails :cannot_lift(_, _)
    expect board == before
    board.save_job(ready_job(1, old_tank: old_tank), march(3))
    expect board.bookings[0].group.jobs[0].old_tank == old_tank
    expect first_shares(board) == [90, 90] and not board.bookings[0].is_confirmed
  }
}

test "a crane's table can't be cut below an old tank that it's booked for" {
  var board = booked_board()
  board.save_job(ready_job(1, old_tank: 300), march(1))
  expect board.save_crane(
    Crane { ..small_crane(), lifting: table_of([(10, 299)]) },
    march(1),
  ) fails :cannot_lift(_, _)
}

// The operator's confirmation.

test "a confirmation outlasts only a save that changes nothing" {
  var board = booked_board()
  board.save_job(ready_job(1), march(1))
  board.save_crane(small_crane(), march(1))
  board.move_booking(board.bookings[0].id, march(3), march(1))
  expect board.bookings[0].is_confirmed

  match each(0..3) {
    0 => board.save_job(ready_job(1, weight: 400), march(1))
    1 => board.save_crane(Crane { ..small_crane(), minimum_fee: 200 }, march(1))
    else => board.move_booking(board.bookings[0].id, march(4), march(1))
  }

  expect not board.bookings[0].is_confirmed
}

test "a card that's corrected after its lift isn't confirmed when the lift is reopened" {
  var board = booked_board()
  for id in [1, 2] { board.install(id, march(3)) }
  board.save_job(ready_job(1, weight: 400), march(3))
  board.uninstall(1, march(3))
  expect not board.bookings[0].is_confirmed
}

// A booking's day.

test "a booking can't move to a day when its crane is taken" {
  var board = booked_board()
  other = board.book([3], small, march(4), march(1))
  expect board.move_booking(other.id, march(3), march(1)) fails :crane_taken(_)
}

test "a booking with an installed job moves only to today or earlier" {
  var board = booked_board()
  id = board.bookings[0].id
  board.install(2, march(4))
  expect board.move_booking(id, march(5), march(4)) fails :already_installed(Job { id: 2, .. })
  day = march(each(2, 4))
  board.move_booking(id, day, march(4))
  expect board.bookings[0].day == day
}

test "a board that was saved with a lift in the future opens, and can be put right" {
  var wrong = booked_board()
  wrong.install(1, march(3))
  wrong.bookings[0].day = march(9)
  var board = json.try_decode<Board>(json.encode(wrong)) else panic("it should open")
  id = board.bookings[0].id

  // The form sends the day even when only the invoice was changed.
  expect board.move_booking(id, march(9), march(3)) succeeds
  expect board.move_booking(id, march(8), march(3)) fails :already_installed(_)
  board.move_booking(id, march(3), march(3))
  expect board.bookings[0].day == march(3)
}

test "whatever is done, no card says that it was lifted on a day to come" (edits: List<Edit>) {
  var board = booked_board(), today = march(3)
  for next in edits {
    next.make(edit board, edit today) catch _ { continue }
    lifted_on = cards_on(board).filter(it => it.stage == :installed).filter_map(it => it.lift_day)
    expect lifted_on.all(day => day <= today)
  }
}

// The diary.

test "a closed range has from 1 to 366 days, and any other changes nothing" {
  var board = booked_board()
  expect board.close_days(march(12), march(each(10, 11)), "") fails :ends_before_start
  expect board.close_days(march(2), days_after(march(2), 366), "") fails :too_many_days
  expect board == booked_board()
  board.close_days(march(2), days_after(march(2), 365), "")
  expect [-1, 0, 365, 366].map(later => board.closures.has(days_after(march(2), later)))
    == [false, true, true, false]
  expect board.bookings == booked_board().bookings
  expect json.try_decode<Board>(json.encode(board)) == board
}

test "a crane's busy range has from 1 to 366 days, and one of them can be cleared" {
  var board = booked_board()
  expect board.mark_busy(small, march(12), march(11)) fails :ends_before_start
  expect board.mark_busy(small, march(2), days_after(march(2), 366)) fails :too_many_days
  expect board.mark_busy(999, march(2), march(2)) fails :gone
  expect board == booked_board()
  board.mark_busy(small, march(2), march(4))
  board.mark_busy(small, march(4), march(5))
  board.clear_busy(small, march(4))
  expect march(1).through(march(6)).filter(day => board.is_busy(small, day)).map(day => day.day)
    == [2, 3, 5]
  expect not board.is_busy(big_crane().id, march(3)) and board.bookings == booked_board().bookings
  expect json.try_decode<Board>(json.encode(board)) == board
}

test "a deleted crane takes its busy days with it" {
  var board = board_with([])
  for crane in board.fleet() { board.mark_busy(crane.id, march(2), march(2)) }
  board.remove_crane(big_crane(), march(1))
  expect board.busy_days.keys() == [(small, march(2))]
}
