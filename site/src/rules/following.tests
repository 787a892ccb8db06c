// Follows the plan day by day, as the fitter would, and sees how it ends.
import time { Date }
import ./board { Board }
import ./calendar { Calendar, days_after }
import ./cards { cards_on }
import ./cranes { Crane, price_alone }
import ./drawn { busy_board, varied_board }
import ./fixtures {
  big_crane, board_with, book_card, book_home, cards_of, home, lorry_board, march, small_crane,
}
import ./jobs { Job }
import ./planner { make_plan }
import ./settings { Settings }

// The page plans afresh after each booking, but he may ring for every crane before he looks again.
type Habit = card_by_card | all_at_a_glance

// Returns the next day on which the plan that he read last has something for him to do.
fn do_as_planned(edit board: Board, today: Date, habit: Habit) -> ignorable Date? {
  loop {
    plan = make_plan(board, today)
    cards = cards_of(plan).filter(card => not card.is_waiting)
    if plan.ring_day != today and not cards.is_empty() { return plan.ring_day }
    for card in cards {
      book_card(edit board, card, today)
      if habit == :card_by_card { break }
    }

    if cards.is_empty() or habit == :all_at_a_glance {
      return plan.proposals.filter_map(it => it.waits_until()).min()
    }
  }
}

// A card with no date, or one that had slipped by `start`, never becomes ready.
fn is_to_come(job: Job, start: Date) -> Bool {
  job.is_ready() or (job.readiness is :surveyed(some(expected)) and expected >= start)
}

fn mark_ready(edit board: Board, start: Date, today: Date) {
  for job in copy board.unbooked {
    if job.readiness is :surveyed(some(expected)) and start <= expected <= today {
      board.set_readiness(job.id, :ready(today))
    }
  }
}

fn has_work_to_come(board: Board, start: Date) -> Bool {
  board.unbooked.any(job => is_to_come(job, start) and price_alone(job, board.fleet()) is not none)
}

// He opens the page on the first working day, on each that a card is due, and on a day that the
// plan has named. These are the other days on which he does.
type Reading = working_days | weekdays(List<Weekday>)
type Weekday = Int where 1 <= it <= 7

fn Reading.has(self, day: Date, calendar: Calendar) -> Bool {
  match self {
    :working_days => calendar.is_working_day(day)
    :weekdays(chosen) => chosen.any(weekday => weekday == day.weekday())
  }
}

fn has_card_due(board: Board, start: Date, today: Date) -> Bool {
  board.unbooked.any(
    job => job.readiness is :surveyed(some(expected)) and start <= expected <= today
  )
}

fn followed(
  take board: Board,
  habit: Habit = :card_by_card,
  start: Date = march(1),
  reading: Reading = :working_days,
) -> Board {
  var today = start, named: Date? = board.calendar().first_day_to_book(start)
  while has_work_to_come(board, start) {
    if named == today
        or reading.has(today, board.calendar())
        or (board.calendar().is_working_day(today) and has_card_due(board, start, today)) {
      mark_ready(edit board, start, today)
      named = do_as_planned(edit board, today, habit)
    }

    today = days_after(today, 1)
  }

  board
}

fn kept_promises(board: Board) -> Set<Int> {
  on_time = cards_on(board).filter(card => card.lift_day is some(day) and day <= card.job.promised)
  Set.of(on_time.map(card => card.job.id))
}

// The jobs that are late if the plan is followed, but wouldn't be if each were booked at once, on
// working days.
fn lost_by_waiting(
  board: Board,
  habit: Habit,
  start: Date = march(1),
  reading: Reading = :working_days,
) -> List<Int> {
  var impatient = copy board
  impatient.settings.daily_waiting_cost = 1000
  expect not make_plan(impatient, start).has_wait()
  kept = kept_promises(followed(board, habit: habit, start: start, reading: reading))
  kept_promises(followed(impatient, habit: habit, start: start)).difference(kept).into_list()
}

// Each home's town and the day in March of its lift, soonest first.
fn lifts(board: Board) -> Text {
  cards = cards_on(followed(board)).map(card => (card.lift_day?.day else 0, card.job.town.label))
  cards.sorted().map(((day, town)) => "{town} {day}").join(", ")
}

test "a wait leaves a surveyed home the only day that keeps its promise" {
  homes = [home(:paphos, 8), home(:parekklisia, 8, expected: 6)]
  expect lifts(lorry_board(each(homes, homes.reversed()))) == "Paphos 6, Parekklisia 8"
}

test "a wait doesn't count on the day that a home without hot water will take" {
  cold = home(:larnaca, 12, expected: 3, has_hot_water: false)
  expect lifts(lorry_board([home(:limassol, 4), cold])) == "Limassol 3, Larnaca 4"
}

test "a wait leaves a day each to two surveyed homes" {
  homes = [home(:paphos, 8), home(:parekklisia, 8, expected: 6), home(:larnaca, 8, expected: 5)]
  expect lifts(lorry_board(homes)) == "Paphos 5, Larnaca 6, Parekklisia 8"
}

test "a surveyed neighbour shares the day that's waited for" {
  [booking] = followed(lorry_board([home(:paphos, 9), home(:geroskipou, 9, expected: 6)])).bookings
    else panic("they should share a crane")
  expect booking.day == march(8) and booking.shares().map(share => share.amount) == [90, 90]
}

test "waiting never loses a promise that booking at once would keep" (
  seed: u64,
  habit: Habit,
  reading: Reading,
  has_diary: Bool,
) {
  set_time_limit(120s)
  expect lost_by_waiting(busy_board(seed, has_diary: has_diary), habit, reading: reading) == []
}

test "waiting loses no promise on a larger board, from any day of the week, with any settings" (
  seed: u64,
  habit: Habit,
  reading: Reading,
  has_diary: Bool,
) {
  set_time_limit(240s)
  (board, start) = varied_board(seed, has_diary: has_diary)
  expect lost_by_waiting(board, habit, start: start, reading: reading) == []
}

// This needs no comparison with booking at once. The plan is read every day, and a lift may cost
// more than another crane's minimum fee.
test "a job that has been told to wait is lifted by its promise" (
  seed: u64,
  habit: Habit,
  is_dear: Bool,
  has_diary: Bool,
) {
  set_time_limit(240s)
  (drawn, start) = varied_board(seed, has_diary: has_diary)
  var board = drawn, today = start, told_to_wait = Set<Int>()
  if is_dear {
    board.save_crane(Crane { ..big_crane(), lift_price: 300 }, today)
  }

  while has_work_to_come(board, start) {
    mark_ready(edit board, start, today)
    for proposal in make_plan(board, today).proposals.filter(it => it.is_waiting()) {
      for job in proposal.group.jobs { told_to_wait.add(job.id) }
    }

    do_as_planned(edit board, today, habit)
    today = days_after(today, 1)
  }

  expect told_to_wait.difference(kept_promises(board)).into_list() == []
}

// Without this, the tests above would pass on boards that never wait, or never have a day to lose.
test "many drawn boards have a wait, and some have one that another card changes" {
  var waits = 0, changed = 0
  for seed in 0..200 {
    (board, start) = varied_board(u64(seed), has_diary: false)
    plan = make_plan(board, start)
    if plan.has_wait() { waits += 1 }
    if plan.proposals.any(it => it.advice.ruled_out is not none) { changed += 1 }
  }

  expect waits >= 80 and changed >= 5
}

test "many drawn boards with a diary have a wait, and some have one that another card changes" {
  set_time_limit(120s)
  plans = List.filled_by(200, seed => make_plan(busy_board(u64(seed)), march(1)))
    + List.filled_by(200, seed => {
      (board, start) = varied_board(u64(seed))
      make_plan(board, start)
    })

  expect plans.count(plan => plan.has_wait()) >= 160
  expect plans.count(plan => plan.proposals.any(it => it.advice.ruled_out is not none)) >= 5
}

// On these boards, every day that's advised would be safe if the fitter held to it. But the advice
// is worked out afresh each day, and a wait that ends early takes a day too.
test "a promise isn't lost when later advice departs from today's" {
  homes: List<Job> = match each(0..3) {
    0 => [
      home(:larnaca, 6),
      home(:episkopi, 7),
      home(:limassol, 6, expected: 5),
      home(:paralimni, 5, expected: 4),
    ]
    1 => [
      home(:larnaca, 20),
      home(:larnaca, 20, expected: 3),
      home(:geroskipou, 7, expected: 3),
      home(:episkopi, 8, expected: 6),
    ]
    else => [
      home(:paphos, 6, expected: 4),
      home(:limassol, 7, expected: 5),
      home(:parekklisia, 7),
      home(:larnaca, 6),
    ]
  }

  expect lost_by_waiting(lorry_board(homes), each(Habit.card_by_card, :all_at_a_glance)) == []
}

test "a promise isn't lost when booking one card changes the advice on another" {
  var board = lorry_board([
    home(:larnaca, 7),
    home(:limassol, 5),
    home(:parekklisia, 5, expected: 3),
    home(:episkopi, 7),
  ])
  board.settings.notice_days = 2
  expect lost_by_waiting(board, :card_by_card) == []
}

// Booked at once, either way, Parekklisia is in time. After a wait, it's in time only if the plan
// is read again between bookings.
test "a promise isn't lost when the fitter rings for every crane without reading the plan again" {
  var board = board_with([])
  board.save_crane(Crane { ..small_crane(), lifts_per_day: 1 }, march(1))
  board.settings = Settings {
    nearby: 45,
    notice_days: 6,
    works_saturdays: false,
    daily_waiting_cost: 0.5,
  }

  homes = [
    home(:larnaca, 24),
    home(:nicosia, 27),
    home(:parekklisia, 17, expected: 9),
    home(:limassol, 16, expected: 8, has_hot_water: false),
    home(:geroskipou, 23, expected: 6, has_hot_water: false),
    Job { ..home(:paphos, 31), reach: 20, promised: days_after(march(31), 38) },
    home(:paphos, 22),
  ]
  for job in homes { board.save_job(Job { ..job, id: board.new_id() }, march(1)) }
  expect lost_by_waiting(board, :all_at_a_glance, start: march(5)) == []
}

test "no promise is lost on the drawn boards where ringing for every crane together once lost one" {
  (board, start) = varied_board(
    each(166_637, 188_191, 237_535, 328_484, 503_896, 528_949, 575_927, 589_377),
    has_diary: false,
  )
  expect lost_by_waiting(board, :all_at_a_glance, start: start) == []
}

test "a home without hot water that rings as a wait ends makes nobody late" {
  var board = lorry_board([home(:paphos, 8)])
  :wait(outlook) =
    make_plan(board, march(1)).proposals[0].advice.verdict else panic("it should wait")
  board.save_job(Job { ..home(:larnaca, 12, has_hot_water: false), id: board.new_id() }, march(1))
  expect kept_promises(followed(board, start: outlook.ring_by)).size == 2
}

type Fortnight = Int where 1 <= it <= 14
type FewDays = Int where 0 <= it <= 3

// The crane's other bookings are in Nicosia, which is too far for either home to join.
test "whenever one new customer rings, a job that has been told to wait is still in time" (
  promised: Fortnight,
  rings_on: Fortnight,
  booked_days: List<Fortnight>,
  closed_day: Fortnight?,
  busy_day: Fortnight?,
  notice_days: FewDays,
  works_saturdays: Bool,
) {
  var board = lorry_board([home(:paphos, promised)])
  waiting_id = board.unbooked[0].id
  board.settings = Settings { notice_days, works_saturdays }
  for day in Set.of(booked_days[..min(4, booked_days.size)]) {
    book_home(edit board, :nicosia, day)
  }

  if closed_day is some(day) { board.close_days(march(day), march(day), "") }
  if busy_day is some(day) { board.mark_busy(board.fleet()[0].id, march(day), march(day)) }
  if not make_plan(board, march(1)).has_wait() { return }
  for today in march(1).through(march(21)) {
    if today == march(rings_on) {
      board.save_job(Job { ..home(:larnaca, 31, has_hot_water: false), id: board.new_id() }, today)
    }

    do_as_planned(edit board, today, :card_by_card)
  }

  expect kept_promises(board).has(waiting_id)
}

// If Monday's plan said to wait until Wednesday and Thursday, it would be counting on Tuesday's to
// bring a lift forward, and he has no reason to read that.
test "a promise isn't lost because the fitter doesn't look on a day when nothing is due" {
  var board =
    lorry_board([home(:geroskipou, 6), home(:episkopi, 7), home(:nicosia, 5, expected: 4)])
  for day in [1, 3] { do_as_planned(edit board, march(day), :card_by_card) }
  expect kept_promises(followed(board, start: march(4))).size == 3
}

test "no promise is lost on the drawn boards where seldom reading the plan once lost one" {
  board = busy_board(each(92, 104, 2340, 4787, 6630, 7326), has_diary: false)
  expect lost_by_waiting(board, each(Habit.card_by_card, :all_at_a_glance), reading: :weekdays([]))
    == []
}
