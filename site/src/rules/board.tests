import ./calendar { days_after }
import ./cards { cards_on }
import ./edits { Edit }
import ./fixtures { big_crane, board_with, march, ready_job, small, small_crane }
import ./lifting { table_of }
import ./units { Euros, Kilograms }

// Jobs 1 and 2 have the small crane on the 3rd, which its operator has confirmed. Job 3 is ready.
fn booked_board() -> Board {
  var board = board_with([ready_job(1), ready_job(2), ready_job(3)])
  board.set_confirmed(board.book([1, 2], small, march(3), march(1)).id, true)
  board
}

fn weakened_crane() -> Crane { Crane { ..small_crane(), lifting: table_of([(10, 99)]) } }

test "a job joins a crane that's already coming, and the operator has to confirm again" {
  var board = booked_board()
  booking = board.book([3], small, march(3), march(1))
  expect board.bookings == [booking] and board.unbooked.is_empty() and not booking.is_confirmed
  expect booking.shares().map(share => share.amount) == [60, 60, 60]
}

test "only ready jobs are booked, once, under a crane that covers them and has the time" {
  var board = booked_board()
  board.save_job(Job { ..ready_job(4), readiness: :surveyed(none) }, march(1))
  for job in [ready_job(5, reach: 15), ready_job(6), ready_job(7)] { board.save_job(job, march(1)) }
  expect board.book([4], small, march(4), march(1)) fails :not_ready(_)
  expect board.book([1, 3], small, march(4), march(1)) fails :gone
  expect board.book([], small, march(3), march(1)) fails :no_jobs
  expect board.book([5], small, march(3), march(1)) fails :cannot_lift(_, _)
  expect board.book([3, 6, 7], small, march(3), march(1)) fails :day_full(_)
}

test "neither a booked job nor its crane can be edited into an overload" {
  var board = booked_board()
  expect board.save_job(ready_job(1, weight: 401), march(1)) fails :cannot_lift(_, _)
  expect board.save_crane(weakened_crane(), march(1)) fails :cannot_lift(_, _)
  expect board.remove_crane(small_crane(), march(1)) fails :crane_in_use(_)
  expect board == booked_board()
}

test "an old tank can be added, changed or cleared at any stage, unless it's an overload" {
  var board = booked_board()
  for id in 1..=each(0..3) { board.install(id, march(3)) }
  for old_tank in [some(Kilograms(120)), some(400), none] {
    board.set_confirmed(board.bookings[0].id, true)
    before = copy board
    expect board.save_job(ready_job(1, old_tank: 401), march(3)) fails :cannot_lift(_, _)
    expect board == before
    board.save_job(ready_job(1, old_tank: old_tank), march(3))
    expect board.bookings[0].group.jobs[0].old_tank == old_tank
    expect amounts(board) == [90, 90] and not board.bookings[0].is_confirmed
  }
}

test "a crane's table can't be cut below an old tank that it's booked for" {
  var board = booked_board()
  board.save_job(ready_job(1, old_tank: 300), march(1))
  expect board.save_crane(
    Crane { ..small_crane(), lifting: table_of([(10, 299)]) },
    march(1),
  ) fails :cannot_lift(_, _)
}

test "a confirmation outlasts only a save that changes nothing" {
  var board = booked_board()
  board.save_job(ready_job(1), march(1))
  board.save_crane(small_crane(), march(1))
  board.move_booking(board.bookings[0].id, march(3), march(1))
  expect board.bookings[0].is_confirmed

  match each(0..3) {
    0 => board.save_job(ready_job(1, weight: 400), march(1))
    1 => board.save_crane(Crane { ..small_crane(), minimum_fee: 200 }, march(1))
    else => board.move_booking(board.bookings[0].id, march(4), march(1))
  }

  expect not board.bookings[0].is_confirmed
}

test "a booking can't move to a day when its crane is taken" {
  var board = booked_board()
  other = board.book([3], small, march(4), march(1))
  expect board.move_booking(other.id, march(3), march(1)) fails :crane_taken(_)
}

test "a booking with an installed job moves only to today or earlier" {
  var board = booked_board()
  id = board.bookings[0].id
  board.install(2, march(4))
  expect board.move_booking(id, march(5), march(4)) fails :already_installed(Job { id: 2, .. })
  day = march(each(2, 4))
  board.move_booking(id, day, march(4))
  expect board.bookings[0].day == day
}

test "a board that was saved with a lift in the future opens, and can be put right" {
  var wrong = booked_board()
  wrong.install(1, march(3))
  wrong.bookings[0].day = march(9)
  var board = json.try_decode<Board>(json.encode(wrong)) else panic("it should open")
  id = board.bookings[0].id

  // The form sends the day even when only the invoice was changed.
  expect board.move_booking(id, march(9), march(3)) succeeds
  expect board.move_booking(id, march(8), march(3)) fails :already_installed(_)
  board.move_booking(id, march(3), march(3))
  expect board.bookings[0].day == march(3)
}

test "canceling frees the jobs that weren't installed" {
  var board = booked_board()
  expect board.install(1, march(2)) fails :not_due(_)
  board.install(1, march(3))
  board.cancel(board.bookings[0].id, march(3))
  expect board.unbooked.map(job => job.id) == [3, 2]
  expect board.bookings[0].shares().map(share => share.amount) == [180]
  board.unbook(1, march(3))
  expect board.bookings.is_empty()
}

test "a finished booking keeps its price, and can't be reopened under a weaker table" {
  var board = booked_board()
  for id in [1, 2] { board.install(id, march(3)) }
  board.save_crane(Crane { ..weakened_crane(), minimum_fee: 500 }, march(3))
  board.save_job(Job { ..ready_job(1), customer: "Renamed" }, march(3))
  expect board.bookings[0].group.jobs[0].customer == "Renamed"
  expect board.bookings[0].cost() == 180
  expect board.uninstall(1, march(3)) fails :cannot_lift(_, _)
  board.remove_crane(board.cranes[small], march(3))
  expect board.fleet() == [big_crane()]
}

test "an invoice is shared in place of the tariff" {
  var board = booked_board()
  board.set_invoice(board.bookings[0].id, 200.01)
  expect board.bookings[0].shares().map(share => share.amount) == [100.01, 100]
}

test "a range has from 1 to 366 days, and any other changes nothing" {
  var board = booked_board()
  expect board.close_days(march(12), march(each(10, 11)), "") fails :ends_before_start
  expect board.close_days(march(2), days_after(march(2), 366), "") fails :too_many_days
  expect board == booked_board()
  board.close_days(march(2), days_after(march(2), 365), "")
  expect [-1, 0, 365, 366].map(later => board.closures.has(days_after(march(2), later)))
    == [false, true, true, false]
  expect board.bookings == booked_board().bookings
  expect json.try_decode<Board>(json.encode(board)) == board
}

test "so has a crane's busy range, of which one day can be cleared" {
  var board = booked_board()
  expect board.mark_busy(small, march(12), march(11)) fails :ends_before_start
  expect board.mark_busy(small, march(2), days_after(march(2), 366)) fails :too_many_days
  expect board.mark_busy(999, march(2), march(2)) fails :gone
  expect board == booked_board()
  board.mark_busy(small, march(2), march(4))
  board.mark_busy(small, march(4), march(5))
  board.clear_busy(small, march(4))
  expect march(1).through(march(6)).filter(day => board.is_busy(small, day)).map(day => day.day)
    == [2, 3, 5]
  expect not board.is_busy(big_crane().id, march(3)) and board.bookings == booked_board().bookings
  expect json.try_decode<Board>(json.encode(board)) == board
}

test "a deleted crane takes its busy days with it" {
  var board = board_with([])
  for crane in board.fleet() { board.mark_busy(crane.id, march(2), march(2)) }
  board.remove_crane(big_crane(), march(1))
  expect board.busy_days.keys() == [(small, march(2))]
}

test "a board reads back as it was saved" {
  expect json.try_decode<Board>(json.encode(booked_board())) == booked_board()
}

test "whatever is done, no card says that it was lifted on a day to come" (edits: List<Edit>) {
  var board = booked_board(), today = march(3)
  for next in edits {
    next.make(edit board, edit today) catch _ { continue }
    lifted_on = cards_on(board).filter(it => it.stage == :installed).filter_map(it => it.lift_day)
    expect lifted_on.all(day => day <= today)
  }
}

// The text of a board with one part replaced. Its cranes are 101 and 102. Jobs 1 and 2 are in
// booking 201 on the 3rd, job 3 is in booking 202 on the 4th, and jobs 4 and 5 are ready.
fn edited_save(part: Str, replacement: Str) -> Text {
  var board = booked_board()
  board.book([3], small, march(4), march(1))
  for id in [4, 5] { board.save_job(ready_job(id), march(1)) }
  json.encode(board).replace(part, replacement)
}

test "a saved board isn't read if a job is in two places, or two cards share an id" {
  (id, repeated) = each((5, 4), (5, 1), (3, 1), (2, 1))
  expect json.try_decode<Board>(edited_save("\"id\":{id},", "\"id\":9,")) is not none
  expect json.try_decode<Board>(edited_save("\"id\":{id},", "\"id\":{repeated},")) is none
}

test "nor if two bookings share an id, or a crane and a day" {
  (part, harmless, repeated) =
    each((`"id":202`, `"id":200`, `"id":201`), ("03-04", "03-05", "03-03"))
  expect json.try_decode<Board>(edited_save(part, harmless)) is not none
  expect json.try_decode<Board>(edited_save(part, repeated)) is none
}

test "nor if it would give out the id of a job, a booking or a crane again" {
  (part, replacement) = each(
    (`"id":5,`, `"id":203,`),
    (`"id":1,`, `"id":203,`),
    (`"id":202`, `"id":203`),
    ("102", "203"),
  )
  saved = edited_save(part, replacement)
  expect json.try_decode<Board>(saved) is none
  expect json.try_decode<Board>(saved.replace(`"last_id":202`, `"last_id":203`)) is not none
}

test "a card that's corrected after its lift isn't confirmed when the lift is reopened" {
  var board = booked_board()
  for id in [1, 2] { board.install(id, march(3)) }
  board.save_job(ready_job(1, weight: 400), march(3))
  board.uninstall(1, march(3))
  expect not board.bookings[0].is_confirmed
}

// The other edits could end the booking, bring it up to today, or add or delete a crane. README.md
// has the last among its known limits.
fn is_to_past_day_or_fees(drawn: Edit) -> Bool {
  drawn is :join(_)
    | :unbook(_)
    | :install(_)
    | :uninstall(_)
    | :move_back
    | :correct(_, _)
    | :charge(_, _, _)
}

// Job 4 stays on the booking throughout, and needs the big crane. The others could hire the small.
test "whatever is done to a day that has passed, it's priced as if no fee had changed" (
  edits: List<Edit>,
  is_begun: Bool,
) {
  var board = board_with([ready_job(1), ready_job(2), ready_job(3), ready_job(4, reach: 20)])
  board.book([1, 2, 4], big_crane().id, march(3), march(1))
  if is_begun {
    for id in [1, 4] { board.install(id, march(3)) }
  }

  var at_old_fees = copy board, today = march(5)
  for next in edits.filter(is_to_past_day_or_fees) {
    next.make(edit board, edit today) catch _ { continue }
    if next is not :charge(_, _, _) { next.make(edit at_old_fees, edit today) }
    expect board.bookings[0].shares() == at_old_fees.bookings[0].shares()
  }
}

fn amounts(board: Board) -> List<Euros> { board.bookings[0].shares().map(share => share.amount) }

// Jobs 1 and 2 would pay €180 alone, and job 4 €400. On the 5th those become €300 and €600.
fn after_both_rise(day: Int = 3) -> Board {
  var board = board_with([ready_job(1), ready_job(2), ready_job(4, reach: 20)])
  board.book([1, 2, 4], big_crane().id, march(day), march(1))
  board.save_crane(Crane { ..small_crane(), minimum_fee: 300 }, march(5))
  board.save_crane(Crane { ..big_crane(), minimum_fee: 600 }, march(5))
  board
}

test "new fees apply from today on" {
  expect amounts(after_both_rise(day: 4)) == [94.74, 94.74, 210.52]
  expect amounts(after_both_rise(day: each(5, 6))) == [150, 150, 300]
}

test "a job that's taken off a past day leaves the rest at its fees, unless there's an invoice" {
  var board = after_both_rise()
  board.unbook(2, march(5))
  expect amounts(board) == [124.14, 275.86]
  board.set_invoice(board.bookings[0].id, 580)
  expect amounts(board) == [180, 400]
}

test "on a past day, an old tank changes a share only if it's the heavier, and at the old fees" {
  var board = after_both_rise()
  board.save_job(ready_job(1, old_tank: 401), march(5))
  expect amounts(board) == [163.27, 73.47, 163.26]

  // Job 2 keeps its price alone, though the small crane no longer covers it.
  board.save_crane(weakened_crane(), march(5))
  board.save_job(ready_job(2, old_tank: 100), march(5))
  expect amounts(board) == [163.27, 73.47, 163.26]
}

test "a past day that's moved to today takes the latest fees, even if it's ticked off" {
  var board = after_both_rise()
  if each(false, true) {
    for id in [1, 2, 4] { board.install(id, march(5)) }
  }

  board.move_booking(board.bookings[0].id, march(4), march(5))
  expect amounts(board) == [94.74, 94.74, 210.52]
  board.move_booking(board.bookings[0].id, march(5), march(5))
  expect amounts(board) == [150, 150, 300]
}

test "a finished day can still move to today once its crane has been weakened or deleted" {
  var board = booked_board()
  for id in [1, 2] { board.install(id, march(3)) }
  board.save_crane(Crane { ..weakened_crane(), minimum_fee: 300 }, march(5))
  (is_deleted, cost) = each((false, Euros(300)), (true, Euros(180)))
  if is_deleted { board.remove_crane(board.cranes[small], march(5)) }
  board.move_booking(board.bookings[0].id, march(5), march(5))
  expect board.bookings[0].cost() == cost
}

// The version before `former_fees` saved this. Its crane has gone up to €300 since the lift.
const older_save = """
  \{"unbooked":[],"bookings":[\{"id":201,"day":"2027-03-02","group":\{"crane":\{"id":101,
  "name":"Small","operator":"Sam","lifting":\{"rows":[\{"reach":10.0,"capacity":400},\{"reach":14.0,
  "capacity":200}]},"minimum_fee":180.00,"lift_price":60.00,"lifts_per_day":4},"jobs":[\{"id":1,
  "customer":"Home 1","town":"limassol","weight":100,"reach":10.0,"promised":"2027-03-31",
  "readiness":\{"ready":"2027-03-01"},"has_hot_water":true,"site_notes":""}],
  "prices_alone":[180.00]},"installed_ids":[1],"is_confirmed":false}],"cranes":[[101,\{"id":101,
  "name":"Small","operator":"Sam","lifting":\{"rows":[\{"reach":10.0,"capacity":400},\{"reach":14.0,
  "capacity":200}]},"minimum_fee":300.00,"lift_price":60.00,"lifts_per_day":4}]],
  "settings":\{"nearby":20,"notice_days":1,"works_saturdays":true,"days_between_customers":10,
  "daily_waiting_cost":2.00},"last_id":201}
  """

test "a board from before fees were kept opens, and its finished days keep their price" {
  var board = json.try_decode<Board>(older_save) else panic("it should open")
  if each(false, true) {
    board.save_crane(Crane { ..small_crane(), minimum_fee: 500 }, march(5))
  }

  board.uninstall(1, march(5))
  expect amounts(board) == [180] and json.try_decode<Board>(json.encode(board)) == board
}

test "whatever is done, a booking that's still to come is shared by the cranes as they are now" (
  edits: List<Edit>,
) {
  var board = booked_board(), today = march(3)
  for next in edits {
    before = copy board
    next.make(edit board, edit today) catch _ { continue }
    for i, booking in board.bookings {
      is_to_come = booking.day >= today and not booking.is_finished()
      for share in booking.shares().filter(_ => is_to_come) {
        able = board.fleet().filter(crane => crane.can_lift(share.job))
        expect able.map(crane => crane.cost(1)).min() == share.alone
      }

      if next is :save_other_crane(_, _, _) | :remove_other_crane(_) {
        expect booking.is_confirmed == before.bookings[i].is_confirmed
        expect is_to_come or booking.shares() == before.bookings[i].shares()
      }
    }
  }
}

test "a day that's all ticked off keeps its table and its shares when a tank is corrected" {
  var board = board_with([ready_job(1), ready_job(4, reach: 20)])
  board.book([1, 4], big_crane().id, march(3), march(1))
  for id in [1, 4] { board.install(id, march(3)) }
  today = march(each(3, 5))
  board.save_crane(Crane { ..big_crane(), lifting: table_of([(30, 400)]) }, today)
  board.save_job(ready_job(1, old_tank: 500), today)
  expect amounts(board) == [124.14, 275.86]
  expect board.save_job(ready_job(4, weight: 350, reach: 20), today) fails :cannot_lift(_, _)
}
