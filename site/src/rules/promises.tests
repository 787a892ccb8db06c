import ./calendar { days_after }
import ./drawn { busy_board, varied_board }
import ./fixtures { big_crane, home, lorry_board, march }
import ./planner { make_plan }
import ./towns { Town }
import ./units { Euros }

// Each group's lift day in March, and the customer who changed that, as planned on Monday the 1st.
fn verdicts(board: Board) -> List<Text> {
  make_plan(board, march(1)).proposals.map(it => {
    verdict = "{if it.is_waiting() { "wait for" } else { "book" }} {it.advice.day().day}"
    if it.advice.ruled_out is some(lost) { "{verdict}, for {lost.rival.customer}" } else { verdict }
  })
}

// The days that the first group is shown, and what the advised one gains.
fn weighed(homes: [Job]) -> (Text, Euros?) {
  advice = make_plan(lorry_board(homes), march(1)).proposals[0].advice
  gain = advice.outlooks.first_where(it => it.day == advice.day()).map(it => it.gain())
  (advice.outlooks.map(it => "{it.day.day}").join(" "), gain)
}

// If Paphos waited for the 8th, Larnaca would take it, and the spare day is Parekklisia's only one.
fn crowded(rival: Job = home(:parekklisia, 9, expected: 8)) -> List<Job> {
  [home(:paphos, 9), home(:larnaca, 8, expected: 6), rival]
}

test "a day that another card needs is neither advised nor shown" {
  homes = each(crowded(), crowded().reversed())
  expect verdicts(lorry_board(homes)) == ["wait for 6, for Parekklisia home"]
  expect weighed(homes) == ("3 4 5 6", some(28))
}

test "homes without hot water shorten a wait, or rule it out, however distant their promises" {
  (promised, expected, verdict) = each((5, 3, "wait for 3"), (4, 2, "book 2"))
  cold =
    [Town.nicosia, :larnaca].map(town => home(town, 12, expected: expected, has_hot_water: false))
  expect verdicts(lorry_board(cold + [home(:limassol, promised)]))
    == ["{verdict}, for Larnaca home"]
}

test "two surveyed homes take two days off a wait" {
  homes = [home(:paphos, 8), home(:parekklisia, 8, expected: 6), home(:larnaca, 8, expected: 5)]
  expect verdicts(lorry_board(homes)) == ["wait for 5, for Parekklisia home"]
}

test "a card with time to spare, no date, a slipped date or no crane holds no day" {
  rival = home(:parekklisia, 9, expected: 8)
  harmless = each(
    Job { ..rival, promised: march(12) },
    Job { ..rival, readiness: :surveyed(none) },
    Job { ..rival, readiness: :surveyed(Date.of(2027, 2, 28)) },
    Job { ..rival, reach: 17 },
  )
  expect verdicts(lorry_board(crowded(rival: harmless))) == ["wait for 8"]
  expect weighed(crowded(rival: harmless)) == ("3 4 5 6 8", some(42))
}

test "a neighbour who can share the day doesn't shorten the wait" {
  expect verdicts(lorry_board(crowded(rival: home(:geroskipou, 9, expected: 6)))) == ["wait for 8"]
}

test "a home that would be late anyway doesn't shorten the wait" {
  expect verdicts(lorry_board([home(:paphos, 10), home(:larnaca, 6, expected: 6)]))
    == ["wait for 9"]
}

test "a second crane leaves room for both, if there's a second crew" {
  var board = lorry_board(crowded())
  board.save_crane(big_crane(), march(1))
  expect verdicts(board) == ["wait for 6, for Parekklisia home"]
  board.settings.crews = 2
  expect verdicts(board) == ["wait for 8"]
}

// Were Nicosia to wait for the 8th, it would be booked on the 5th, a day before Larnaca is ready.
test "two waiting groups both give way, and both say so" {
  homes = crowded() + [home(:nicosia, 9)]
  expect verdicts(lorry_board(homes))
    == ["wait for 6, for Parekklisia home", "wait for 5, for Larnaca home"]
}

// Booking all three on Tuesday would take Larnaca's Friday, but none of them means to.
test "long waits aren't cut short for a card that will be lifted well before they end" {
  waiting = [home(:paphos, 31), home(:nicosia, 31), home(:limassol, 31)]
  expect verdicts(lorry_board(waiting + [home(:larnaca, 5, expected: 4)]))
    == verdicts(lorry_board(waiting))
}

test "a group that wouldn't wait anyway keeps its reason when every later day is ruled out" {
  cold = [Town.nicosia, :larnaca].map(town => home(town, 12, expected: 2, has_hot_water: false))
  var board = lorry_board(cold + [home(:limassol, 4)])
  board.settings.daily_waiting_cost = 50
  advice = make_plan(board, march(1)).proposals[0].advice
  expect advice.verdict == :book_now(:not_worth_it) and advice.ruled_out is none
  expect advice.outlooks.is_empty()
}

// The 3rd is safe for Limassol in itself, but the plans that would follow it lose Paphos's promise.
test "when the plan as a whole is unsafe, a group that isn't the cause goes on waiting" {
  homes = [
    home(:limassol, 4),
    home(:paphos, 5, expected: 4),
    home(:larnaca, 7, expected: 3),
    home(:larnaca, 5, expected: 4),
    home(:nicosia, 31),
  ]
  expect verdicts(lorry_board(homes)) == ["book 2, for Paphos home", "wait for 13"]
}

fn advised_days(plan: Plan) -> List<(Group, Date)> {
  plan.proposals.map(it => (it.group, it.advice.day()))
}

test "a draft that's only followed advises what the one that's shown would" (seed: u64) {
  set_time_limit(120s)
  (board, today) = each((busy_board(seed), march(1)), varied_board(seed))
  now = Rehearsal(board, today)
  expect advised_days(draft(now, :advised_days, _ => none))
    == advised_days(draft(now, :every_day, _ => none))
}

test "where no promise is near, the plan is just what it would be without rehearsing" (seed: u64) {
  var board = busy_board(seed)
  for job in copy board.unbooked {
    board.save_job(Job { ..job, promised: days_after(job.promised, 60) }, march(1))
  }

  expect make_plan(board, march(1)) == plan_around(board, march(1), (_, _) => [])
}

test "on a day off, the plan is the next working day's, unless a card is due by then" (seed: u64) {
  set_time_limit(120s)
  (drawn, start) = varied_board(seed)
  (sunday, monday) = (days_after(start.monday(), -1), start.monday())
  var board = drawn
  for job in copy board.unbooked {
    if job.readiness is :surveyed(some(expected)) and sunday <= expected <= monday {
      board.remove_job(job)
    }
  }

  expect make_plan(board, sunday) == make_plan(board, monday)
}

// They take Tuesday, Wednesday and Thursday, so Paphos is late even if it's booked on Monday.
test "on a Sunday, a job isn't told to wait for days that Monday's cards will take" {
  cold = [Town.nicosia, :larnaca, :limassol].map(
    town => home(town, 20, expected: 8, has_hot_water: false)
  )
  expect not make_plan(lorry_board(cold + [home(:paphos, 11)]), march(7)).has_wait()
}
