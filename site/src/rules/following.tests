// Follows the plan day by day from Monday March 1st, as the fitter would, and sees how it ends.
import time { Date }
import ./board { Board }
import ./cards { cards_on }
import ./fixtures { home, lorry_board, march }
import ./planner { make_plan }
import ./settings { days_after }

// Books the plan's top card that isn't a wait. Returns false if there's none.
fn book_next(edit board: Board, today: Date) -> Bool {
  plan = make_plan(board, today)
  due = plan.proposals.filter(it => it.advice.verdict is :book_now(_))
  cards = due.map(it => (it.group.jobs, it.group.crane, it.advice.soonest))
    + plan.joins.map(it => (it.jobs(), it.before.group.crane, it.before.day))
  (jobs, crane, day) = cards.first() else return false
  board.book(jobs.map(job => job.id), crane.id, day)
  true
}

fn followed(take board: Board) -> Board {
  var today = march(1)
  while board.unbooked.size > make_plan(board, today).unliftable.size {
    for job in copy board.unbooked {
      if job.readiness == :surveyed(today) { board.set_readiness(job.id, :ready(today)) }
    }

    if board.settings.is_working_day(today) {
      while book_next(edit board, today) {}
    }

    today = days_after(today, 1)
  }

  board
}

// Each home's town and the day in March of its lift, soonest first.
fn lifts(board: Board) -> Text {
  cards = cards_on(followed(board)).map(card => (card.lift_day?.day else 0, card.job.town.label))
  cards.sorted().map(((day, town)) => "{town} {day}").join(", ")
}

test "a wait leaves a surveyed home the only day that keeps its promise" {
  homes = [home(:paphos, 8), home(:parekklisia, 8, expected: 6)]
  expect lifts(lorry_board(each(homes, homes.reversed()))) == "Paphos 6, Parekklisia 8"
}

test "a wait doesn't count on the day that a home without hot water will take" {
  cold = home(:larnaca, 12, expected: 3, has_hot_water: false)
  expect lifts(lorry_board([home(:limassol, 4), cold])) == "Limassol 3, Larnaca 4"
}

test "a wait leaves a day each to two surveyed homes" {
  homes = [home(:paphos, 8), home(:parekklisia, 8, expected: 6), home(:larnaca, 8, expected: 5)]
  expect lifts(lorry_board(homes)) == "Paphos 5, Larnaca 6, Parekklisia 8"
}

test "a surveyed neighbour shares the day that's waited for" {
  [booking] = followed(lorry_board([home(:paphos, 8), home(:geroskipou, 8, expected: 6)])).bookings
    else panic("they should share a crane")
  expect booking.day == march(8) and booking.shares().map(share => share.amount) == [90, 90]
}
