import ./cards { cards_on }
import ./drawn { varied_board }
import ./fixtures { board_with, cards_of, groups_on, march, ready_job, small }
import ./jobs { Job }
import ./towns { Town }
import ./units { Euros, Price }

test "an empty board has an empty plan" {
  expect make_plan(Board(), march(1))
    == Plan { ring_day: march(1), joins: [], proposals: [], unliftable: [] }
}

test "a promise at either end of the calendar is planned for" {
  promised = Date.of(each(0, 9999), 12, 31) else panic("that's a date")
  expect groups_on(board_with([Job { ..ready_job(1), promised }])) == [("Small", [1], 2)]
}

const sketched_towns: List<Town> = [:limassol, :ypsonas, :episkopi, :parekklisia, :paphos]

data Sketch { town: u8, weight: u8, reach: u8, promised: u8, has_hot_water: Bool, booked_on: u8? }

fn sketched_board(sketches: [Sketch]) -> Board {
  var board = board_with([])
  for sketch in sketches {
    job = ready_job(
      board.new_id(),
      town: sketched_towns[sketch.town % 5],
      weight: 100 + Int(sketch.weight),
      reach: if sketch.reach % 3 == 0 { 20 } else { 12 },
      promised: 1 + sketch.promised % 31,
      has_hot_water: sketch.has_hot_water,
    )
    board.save_job(job, march(1))
    if sketch.booked_on is some(day) {
      _ = board.book([job.id], small, march(1 + day % 10), march(1)) catch _ { continue }
    }
  }

  board
}

test "any plan can be followed as it's given, and places every job once" (sketches: List<Sketch>) {
  var board = sketched_board(sketches)
  plan = make_plan(board, march(1))
  for join in plan.joins {
    booking = board.book(
      join.jobs().map(job => job.id),
      join.before.group.crane.id,
      join.before.day,
      march(1),
    )
    expect booking.cost() == join.after.cost()
  }

  for proposal in plan.proposals {
    (group, day) = (proposal.group, proposal.advice.day())
    expect day >= march(2) and day.weekday() != 7 and board.is_free(group.crane.id, day)
    expect group.jobs.all(a => group.jobs.all(b => a.town.is_within(20, b.town)))
    booking = board.book(group.jobs.map(job => job.id), group.crane.id, day, march(1))
    expect booking.shares() == group.split(group.cost())
  }

  expect board.unbooked == plan.unliftable
  expect board.unbooked.size + board.bookings.sum(booking => booking.group.jobs.size)
    == sketches.size
}

test "a job with an old tank is planned and priced as one lift of its heavier tank" (
  sketches: List<(Sketch, u8?)>,
) {
  var with_old = sketched_board(sketches.map(it => it.0)), with_one = copy with_old
  for i, card in cards_on(copy with_old) {
    old_tank = 1 + 2 * Int(sketches[i].1 else continue)
    heavier = Job { ..card.job, weight: max(card.job.weight, old_tank) }
    with_one.save_job(heavier, march(1)) catch _ {
      expect with_old.save_job(Job { ..card.job, old_tank }, march(1)) fails :cannot_lift(_, _)
      continue
    }

    with_old.save_job(Job { ..card.job, old_tank }, march(1))
  }

  expect days_and_shares(with_old) == days_and_shares(with_one)
}

// The crane, the day and each job's share, for every card of the plan.
fn days_and_shares(board: Board) -> List<(Int, Date, List<(Int, Euros)>)> {
  cards_of(make_plan(board, march(1))).map(card => {
    shares = card.group.split(card.group.cost())
    (card.group.crane.id, card.day, shares.map(share => (share.job.id, share.amount)))
  })
}

test "invoices change nothing in a plan but the shares of the bookings that are joined" (
  seed: u64,
  invoice: Price,
) {
  set_time_limit(120s)
  (board, today) = varied_board(seed)
  var invoiced = copy board
  for booking in board.bookings { invoiced.set_invoice(booking.id, invoice) }
  (by_tariff, plan) = (make_plan(board, today), make_plan(invoiced, today))
  expect plan.joins.map(it => (it.order(), it.extra_cost()))
    == by_tariff.joins.map(it => (it.order(), it.extra_cost()))
  expect plan.proposals == by_tariff.proposals and plan.saving() == by_tariff.saving()
  for join in plan.joins {
    expect join.after.shares().sum(share => share.amount) == invoice
  }
}
