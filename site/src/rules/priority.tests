// Homes that can't wait, for want of hot water or for a promise, come before any saving.
import time { Date }
import ./board { Board }
import ./cranes { Crane }
import ./drawn { Fee, Few, cold_board, varied_board }
import ./fixtures {
  big_crane, board_with, cards_of, groups_on, march, ready_job, small, small_crane,
}
import ./jobs { Job }
import ./lifting { table_of }
import ./planner { make_plan }
import ./units { Euros }

test "a home without hot water gets the first day, and a promise that's due gets another crane if it has a crew" {
  var board =
    board_with([ready_job(1, promised: 2), ready_job(2, town: :paphos, has_hot_water: false)])
  expect groups_on(board) == [("Small", [2], 2), ("Small", [1], 3)]
  board.settings.crews = 2
  expect groups_on(board) == [("Small", [2], 2), ("Big", [1], 2)]
}

// A dearer crane that can come sooner.

// A second lift costs €200 more under this big crane, and the small one costs €180 alone.
fn board_with_dear_lifts(jobs: [Job]) -> Board {
  var board = board_with((copy jobs) + [ready_job(9, town: :paphos)])
  board.save_crane(Crane { ..big_crane(), lift_price: 300 }, march(1))
  board.settings.crews = 2
  board.book([9], small, march(2), march(1))
  board
}

fn pressed_job(id: Int) -> Job {
  each(ready_job(id, has_hot_water: false), ready_job(id, promised: 2))
}

test "a home that can't wait joins tomorrow's crane, though a cheaper one is free later" {
  var board = board_with_dear_lifts([ready_job(1), pressed_job(2)])
  board.book([1], big_crane().id, march(2), march(1))
  expect make_plan(board, march(1)).joins.map(it => it.jobs()[0].id) == [2]
}

test "two neighbours who can't wait share tomorrow's crane, though a cheaper one is free later" {
  board = board_with_dear_lifts([ready_job(1, promised: 2, has_hot_water: false), pressed_job(2)])
  expect groups_on(board) == [("Big", [1, 2], 2)]
}

test "a home that can wait for the cheaper crane is left for it" {
  board = board_with_dear_lifts([ready_job(1, has_hot_water: false), ready_job(2, promised: 3)])
  expect groups_on(board) == [("Big", [1], 2), ("Small", [2], 3)]
}

type Soon = Int where 2 <= it <= 5

data Tariff { minimum_fee: Fee, lift_price: Fee }

fn Tariff.of(self, crane: Crane) -> Crane {
  Crane { ..crane, minimum_fee: Euros(100) * @minimum_fee, lift_price: Euros(100) * @lift_price }
}

// A booking of one job, in Limassol if it's near.
data Hire { is_small: Bool, day: Soon, is_near: Bool }

test "whatever cranes charge, no home is late or cold past the first that could take it" (
  tariffs: (Tariff, Tariff),
  hires: List<Hire>,
  homes: Few,
  promised: Soon,
  has_hot_water: Bool,
  crews: Few,
) {
  set_time_limit(120s)
  var board = board_with([])
  board.settings.crews = crews
  board.save_crane(tariffs.0.of(small_crane()), march(1))
  board.save_crane(tariffs.1.of(big_crane()), march(1))
  for hire in hires {
    crane_id = if hire.is_small { small } else { big_crane().id }
    if not board.is_free(crane_id, march(hire.day)) { continue }
    job = ready_job(board.new_id(), town: if hire.is_near { :limassol } else { :paphos })
    board.save_job(job, march(1))
    board.book([job.id], crane_id, march(hire.day), march(1))
  }

  for id in 0..homes {
    board.save_job(ready_job(id, promised: promised, has_hot_water: has_hot_water), march(1))
  }

  first = march(2)
    .through(march(6))
    .filter(day => {
      hired = board.bookings.filter(booking => booking.day == day)
      is_near = hired.any(booking => booking.group.jobs[0].town == :limassol)
      hired.size < min(2, crews) or (is_near and hired.size <= crews)
    })[0]

  latest = if has_hot_water { max(first, march(promised)) } else { first }
  days = cards_of(make_plan(board, march(1))).map(card => card.day)
  expect days.max() is some(last) and last <= latest
}

// A neighbour with hot water.

// The lift day that the plan gives each ready home without hot water, by its id.
fn days_of_cold_homes(board: Board, today: Date) -> Map<Int, Date> {
  var days = Map<Int, Date>()
  for card in cards_of(make_plan(board, today)) {
    for job in card.to_book.filter(job => not job.has_hot_water) { days[job.id] = card.day }
  }

  days
}

// The homes without hot water whose day is later than if no other home were left to book.
fn delayed_by_others(board: Board, today: Date) -> List<Int> {
  var only_cold = copy board
  for job in board.unbooked.filter(job => job.has_hot_water) { only_cold.remove_job(job) }
  (days, at_best) = (days_of_cold_homes(board, today), days_of_cold_homes(only_cold, today))
  expect days.size == at_best.size
  days.keys().filter(id => days[id] > at_best[id])
}

test "no home without hot water gets a later day because of the homes that have it" (seed: u64) {
  set_time_limit(120s)
  (board, today) = each((cold_board(seed), march(1)), varied_board(seed))
  expect delayed_by_others(board, today) == []
}

// Home 3 can only be lifted by the big crane. A third covers homes 1 and 2, for €20 more than that.
test "a neighbour with hot water shares a dearer crane, if the cheapest is needed elsewhere" {
  var board = board_with([
    ready_job(1, has_hot_water: false),
    ready_job(2, reach: 20),
    ready_job(3, town: :paphos, reach: 30, has_hot_water: false),
  ])
  board.settings.crews = 2
  third = Crane { ..big_crane(), id: 103, name: "Third", lifting: table_of([(20, 300)]) }
  board.save_crane(Crane { ..third, minimum_fee: 420 }, march(1))
  expect groups_on(board) == [("Third", [1, 2], 2), ("Big", [3], 2)]
}

test "a neighbour shares a cold home's crane, though one that's needed elsewhere would cost less" {
  var board = board_with([
    ready_job(1, has_hot_water: false),
    ready_job(2),
    ready_job(3, town: :paphos, reach: 30, has_hot_water: false),
  ])
  board.settings.crews = 2
  board.save_crane(Crane { ..small_crane(), lift_price: 150 }, march(1))
  board.save_crane(Crane { ..big_crane(), minimum_fee: 200 }, march(1))
  expect groups_on(board) == [("Small", [1, 2], 2), ("Big", [3], 2)]
  board.remove_job(board.unbooked[2])
  expect groups_on(board) == [("Big", [1, 2], 2)]
}
