// The three rules of a booking's price, as the board applies them.
import ./board { Board }
import ./edits { Edit }
import ./fixtures {
  big_crane, board_with, booked_board, first_shares, march, ready_job, small, small_crane,
  weakened_crane,
}
import ./lifting { table_of }
import ./units { Euros }

// A coming day.

test "an invoice is shared in place of the tariff" {
  var board = booked_board()
  board.set_invoice(board.bookings[0].id, 200.01)
  expect board.bookings[0].shares().map(share => share.amount) == [100.01, 100]
}

test "whatever is done, a booking that's still to come is shared by the cranes as they are now" (
  edits: List<Edit>,
) {
  var board = booked_board(), today = march(3)
  for next in edits {
    before = copy board
    next.make(edit board, edit today) catch _ { continue }
    for i, booking in board.bookings {
      is_to_come = booking.day >= today and not booking.is_finished()
      for share in booking.shares().filter(_ => is_to_come) {
        able = board.fleet().filter(crane => crane.can_lift(share.job))
        expect able.map(crane => crane.cost(1)).min() == share.alone
      }

      if next is :save_other_crane(_, _, _) | :remove_other_crane(_) {
        expect booking.is_confirmed == before.bookings[i].is_confirmed
        expect is_to_come or booking.shares() == before.bookings[i].shares()
      }
    }
  }
}

// A past day.

// Jobs 1 and 2 would pay €180 alone, and job 4 €400. On the 5th those become €300 and €600.
fn after_both_rise(day: Int = 3) -> Board {
  var board = board_with([ready_job(1), ready_job(2), ready_job(4, reach: 20)])
  board.book([1, 2, 4], big_crane().id, march(day), march(1))
  board.save_crane(Crane { ..small_crane(), minimum_fee: 300 }, march(5))
  board.save_crane(Crane { ..big_crane(), minimum_fee: 600 }, march(5))
  board
}

test "new fees apply from today on" {
  expect first_shares(after_both_rise(day: 4)) == [94.74, 94.74, 210.52]
  expect first_shares(after_both_rise(day: each(5, 6))) == [150, 150, 300]
}

test "a job that's taken off a past day leaves the rest at its fees, unless there's an invoice" {
  var board = after_both_rise()
  board.unbook(2, march(5))
  expect first_shares(board) == [124.14, 275.86]
  board.set_invoice(board.bookings[0].id, 580)
  expect first_shares(board) == [180, 400]
}

test "on a past day, an old tank changes a share only if it's the heavier, and at the old fees" {
  var board = after_both_rise()
  board.save_job(ready_job(1, old_tank: 401), march(5))
  expect first_shares(board) == [163.27, 73.47, 163.26]

  // Job 2 keeps its price alone, though the small crane no longer covers it.
  board.save_crane(weakened_crane(), march(5))
  board.save_job(ready_job(2, old_tank: 100), march(5))
  expect first_shares(board) == [163.27, 73.47, 163.26]
}

test "a past day that's moved to today takes the latest fees, even if it's ticked off" {
  var board = after_both_rise()
  if each(false, true) {
    for id in [1, 2, 4] { board.install(id, march(5)) }
  }

  board.move_booking(board.bookings[0].id, march(4), march(5))
  expect first_shares(board) == [94.74, 94.74, 210.52]
  board.move_booking(board.bookings[0].id, march(5), march(5))
  expect first_shares(board) == [150, 150, 300]
}

// The other edits could end the booking, bring it up to today, or add or delete a crane. README.md
// has the last among its known limits.
fn is_to_past_day_or_fees(drawn: Edit) -> Bool {
  drawn is :join(_)
    | :unbook(_)
    | :install(_)
    | :uninstall(_)
    | :move_back
    | :correct(_, _)
    | :charge(_, _, _)
}

// Job 4 stays on the booking throughout, and needs the big crane. The others could hire the small.
test "whatever is done to a day that has passed, it's priced as if no fee had changed" (
  edits: List<Edit>,
  is_begun: Bool,
) {
  var board = board_with([ready_job(1), ready_job(2), ready_job(3), ready_job(4, reach: 20)])
  board.book([1, 2, 4], big_crane().id, march(3), march(1))
  if is_begun {
    for id in [1, 4] { board.install(id, march(3)) }
  }

  var at_old_fees = copy board, today = march(5)
  for next in edits.filter(is_to_past_day_or_fees) {
    next.make(edit board, edit today) catch _ { continue }
    if next is not :charge(_, _, _) { next.make(edit at_old_fees, edit today) }
    expect board.bookings[0].shares() == at_old_fees.bookings[0].shares()
  }
}

// A finished day.

test "a finished booking keeps its price, and can't be reopened under a weaker table" {
  var board = booked_board()
  for id in [1, 2] { board.install(id, march(3)) }
  board.save_crane(Crane { ..weakened_crane(), minimum_fee: 500 }, march(3))
  board.save_job(Job { ..ready_job(1), customer: "Renamed" }, march(3))
  expect board.bookings[0].group.jobs[0].customer == "Renamed"
  expect board.bookings[0].cost() == 180
  expect board.uninstall(1, march(3)) fails :cannot_lift(_, _)
  board.remove_crane(board.cranes[small], march(3))
  expect board.fleet() == [big_crane()]
}

test "a day that's all ticked off keeps its table and its shares when a tank is corrected" {
  var board = board_with([ready_job(1), ready_job(4, reach: 20)])
  board.book([1, 4], big_crane().id, march(3), march(1))
  for id in [1, 4] { board.install(id, march(3)) }
  today = march(each(3, 5))
  board.save_crane(Crane { ..big_crane(), lifting: table_of([(30, 400)]) }, today)
  board.save_job(ready_job(1, old_tank: 500), today)
  expect first_shares(board) == [124.14, 275.86]
  expect board.save_job(ready_job(4, weight: 350, reach: 20), today) fails :cannot_lift(_, _)
}

test "a finished day can still move to today once its crane has been weakened or deleted" {
  var board = booked_board()
  for id in [1, 2] { board.install(id, march(3)) }
  board.save_crane(Crane { ..weakened_crane(), minimum_fee: 300 }, march(5))
  (is_deleted, cost) = each((false, Euros(300)), (true, Euros(180)))
  if is_deleted { board.remove_crane(board.cranes[small], march(5)) }
  board.move_booking(board.bookings[0].id, march(5), march(5))
  expect board.bookings[0].cost() == cost
}
