// Boards that are drawn from a seed, for tests of what holds on every board.
import random
import time { Date }
import ./board { Board }
import ./calendar { Calendar, days_after }
import ./cranes { Crane }
import ./fixtures { big_crane, board_with, home, lorry_board, march, ready_job, small_crane }
import ./holidays { is_holiday }
import ./jobs { Job, Readiness }
import ./lifting { table_of }
import ./settings { Settings }
import ./towns { Town }
import ./units { Euros, Reach }

// With so few values, two draws often name the same job, day or price.
pub type Few = Int where 1 <= it <= 3
pub type Fee = Int where 1 <= it <= 9

const few_towns: List<Town> = [
  :limassol, :episkopi, :parekklisia, :paphos, :geroskipou, :larnaca, :nicosia, :paralimni,
]

// Fills in the diary for the `spread` days from today on, or else leaves nothing in the plan's way,
// not even a holiday. It has its own random numbers, so a seed draws the same homes either way.
fn draw_diary(edit board: Board, seed: u64, has_diary: Bool, today: Date, spread: Int) {
  var rng = random.new(~seed)
  for day in days_after(today, -15).through(days_after(today, 120)) {
    if is_holiday(day) and (not has_diary or rng.below(5) == 0) { board.reopen_day(day) }
  }

  board.settings.crews = if has_diary { [1, 1, 1, 2, 2, 3][rng.below(6)] } else { 5 }
  if not has_diary { return }
  for _ in 0..rng.below(3) {
    (first, last) = drawn_range(edit rng, today, spread)
    board.close_days(first, last, "")
  }

  for _ in 0..rng.below(4) {
    (first, last) = drawn_range(edit rng, today, spread)
    board.mark_busy(board.fleet()[rng.below(board.cranes.size)].id, first, last)
  }
}

fn drawn_range(edit rng: random.Rng, today: Date, spread: Int) -> (Date, Date) {
  first = days_after(today, rng.below(spread + 3))
  (first, days_after(first, [0, 0, 0, 0, 1, 1, 3, 9][rng.below(8)]))
}

// Half of the homes are ready, and the rest soon will be. Their promises are close, so that they
// compete for days.
pub fn busy_board(seed: u64, has_diary: Bool = true) -> Board {
  var rng = random.new(seed), board = lorry_board([])
  if rng.below(2) == 0 { board.save_crane(big_crane(), march(1)) }
  board.settings.notice_days = [0, 1, 1, 1, 2, 3][rng.below(6)]
  board.settings.works_saturdays = rng.below(3) > 0
  draw_diary(edit board, seed, has_diary, march(1), 10)
  for _ in 0..3 + rng.below(6) {
    expected = if rng.below(2) == 0 { 1 } else { 2 + rng.below(7) }
    promised = if rng.below(5) == 0 { 20 } else { max(expected + 1, 5) + rng.below(4) }
    job = Job {
      ..home(
        few_towns[rng.below(8)],
        promised,
        expected: expected,
        has_hot_water: rng.below(7) > 0,
      ),
      id: board.new_id(),
      reach: if rng.below(6) == 0 { 20 } else { 10 },
    }

    board.save_job(job, march(1))
    if rng.below(8) == 0 {
      _ = board.book([job.id], board.fleet()[0].id, march(2 + rng.below(5)), march(1)) catch _ {
        continue
      }
    }
  }

  board
}

// Half of the homes have no hot water, and all are ready. They compete for up to four cranes, of
// which the longer are mostly dearer, and for several crews.
pub fn cold_board(seed: u64) -> Board {
  var rng = random.new(seed), board = Board()
  reaches: List<Reach> = [10, 20, 30]
  for number in 0..2 + rng.below(3) {
    size = number % 3
    crane = Crane {
      ..small_crane(),
      id: board.new_id(),
      lifting: table_of([(reaches[size], 400)]),
      minimum_fee: Euros(60) * (2 + 2 * size + rng.below(4)),
      lift_price: Euros(40) * (1 + rng.below(5)),
      lifts_per_day: [1, 2, 3, 5, 5, 5][rng.below(6)],
    }

    board.save_crane(crane, march(1))
  }

  draw_diary(edit board, seed, rng.below(2) == 0, march(1), 4)
  board.settings.crews = 2 + rng.below(3)
  for _ in 0..5 + rng.below(12) {
    job = ready_job(
      board.new_id(),
      town: few_towns[rng.below(8)],
      reach: reaches[[0, 0, 1, 1, 2][rng.below(5)]],
      promised: [2, 3, 5, 31][rng.below(4)],
      has_hot_water: rng.below(2) == 0,
    )
    board.save_job(job, march(1))
    if rng.below(10) == 0 {
      _ = board.book([job.id], board.fleet()[0].id, march(2 + rng.below(3)), march(1)) catch _ {
        continue
      }
    }
  }

  board
}

// A board of up to 24 cards, and the day that it's read on, which may be any in 2027 or 2028. Every
// setting varies, and some cards are undated, slipped, overdue, booked or beyond any crane.
pub fn varied_board(seed: u64, has_diary: Bool = true) -> (Board, Date) {
  var rng = random.new(seed), board = board_with([])
  today = days_after(march(1), rng.below(731) - 59)
  board.settings = Settings {
    nearby: [0, 8, 20, 20, 45, 70, 250][rng.below(7)],
    notice_days: [0, 1, 1, 2, 3, 6][rng.below(6)],
    works_saturdays: rng.below(2) == 0,
    days_between_customers: [1, 3, 5, 10, 10, 30][rng.below(6)],
    daily_waiting_cost: Euros.units([0, 50, 200, 200, 500, 1500][rng.below(6)]),
  }

  board.save_crane(Crane { ..small_crane(), lifts_per_day: [1, 2, 4, 4, 8][rng.below(5)] }, today)
  if rng.below(2) == 0 { board.remove_crane(big_crane(), today) }
  if rng.below(4) == 0 {
    board.save_crane(Crane { ..small_crane(), id: board.new_id() }, today)
  }

  // The more cards there are, the more days they're spread over, so that most can just be in time.
  cards = 2 + rng.below(23)
  spread = 3 + rng.below(cards + 4)
  draw_diary(edit board, seed, has_diary, today, spread)
  for _ in 0..cards {
    job = varied_job(edit rng, board.new_id(), today, spread, board.calendar())
    board.save_job(job, today)
    if rng.below(6) == 0 {
      crane_id = board.fleet()[rng.below(board.cranes.size)].id
      _ = board.book([job.id], crane_id, days_after(today, rng.below(spread) - 2), today) catch _ {
        continue
      }

      if rng.below(2) == 0 {
        board.install(job.id, today) catch _ { continue }
      }
    }
  }

  (board, today)
}

fn varied_job(edit rng: random.Rng, id: Int, today: Date, spread: Int, calendar: Calendar) -> Job {
  due = days_after(today, rng.below(spread))
  readiness: Readiness = match rng.below(12) {
    0 => :surveyed(none)
    1 => :surveyed(days_after(today, -1 - rng.below(5)))
    2..=6 => :surveyed(due)
    else => :ready(days_after(today, -rng.below(15)))
  }

  // The promise is made as if the crane could be rung on a day off.
  notice_days = max(0, calendar.settings.notice_days - Int(not calendar.is_working_day(due)))
  hopeful = Calendar { ..calendar, settings: Settings { ..calendar.settings, notice_days } }
  slack = [-8, 0, 0, 1, 1, 2, 2, 3, 5, 8, 15, 40][rng.below(12)]
  Job {
    ..ready_job(id, town: few_towns[rng.below(8)], has_hot_water: rng.below(7) > 0),
    reach: match rng.below(20) {
      0 => 40
      1..=3 => 20
      else => 10
    },
    promised: days_after(hopeful.first_lift_day(due), slack),
    readiness,
  }
}
