// Jobs and cranes with round numbers, for tests whose answers are worked out by hand.
import time { Date }
import ./board { Board }
import ./cranes { Crane }
import ./groups { Group }
import ./jobs { Job }
import ./lifting { table_of }
import ./planner { make_plan }
import ./plans { Plan }
import ./sample { sample_board }
import ./towns { Town }
import ./units { Euros, Kilograms, Reach }

// In March 2027 the 1st is a Monday, and the 7th, 14th, 21st and 28th are Sundays.
pub fn march(day: Int) -> Date { Date.of(2027, 3, day) else panic("March has 31 days") }

// The id of the small crane.
pub const small = 101

// Its minimum fee pays for three lifts.
pub fn small_crane() -> Crane {
  Crane {
    id: small,
    name: "Small",
    operator: "Sam",
    lifting: table_of([(10, 400), (14, 200)]),
    minimum_fee: 180,
    lift_price: 60,
    lifts_per_day: 4,
  }
}

// Its minimum fee pays for four lifts.
pub fn big_crane() -> Crane {
  Crane {
    id: 102,
    name: "Big",
    lifting: table_of([(10, 2000), (30, 300)]),
    minimum_fee: 400,
    lift_price: 100,
    lifts_per_day: 5,
  }
}

pub fn weakened_crane() -> Crane { Crane { ..small_crane(), lifting: table_of([(10, 99)]) } }

// A job that has been ready since March 1st. By default, either crane can lift it.
pub fn ready_job(
  id: Int,
  town: Town = :limassol,
  weight: Kilograms = 100,
  reach: Reach = 10,
  promised: Int = 31,
  has_hot_water: Bool = true,
  old_tank: Kilograms? = none,
) -> Job {
  Job {
    id,
    customer: "Home {id}",
    town,
    weight,
    reach,
    promised: march(promised),
    readiness: :ready(march(1)),
    has_hot_water,
    old_tank,
  }
}

pub fn group_under(crane: Crane, jobs: [Job]) -> Group {
  Group.of(crane, jobs, [small_crane(), big_crane()]) else panic("a test's crane is too small")
}

// A board with both cranes and these jobs. Its own ids begin after any that a test chooses.
pub fn board_with(jobs: [Job]) -> Board {
  var board = Board()
  for _ in 0..200 { _ = board.new_id() }
  board.save_crane(small_crane(), march(1))
  board.save_crane(big_crane(), march(1))
  for job in jobs { board.save_job(job, march(1)) }
  board
}

// Jobs 1 and 2 have the small crane on the 3rd, which its operator has confirmed. Job 3 is ready.
pub fn booked_board() -> Board {
  var board = board_with([ready_job(1), ready_job(2), ready_job(3)])
  board.set_confirmed(board.book([1, 2], small, march(3), march(1)).id, true)
  board
}

// The shares of the board's first booking.
pub fn first_shares(board: Board) -> List<Euros> {
  board.bookings[0].shares().map(share => share.amount)
}

// A home with a 150 kg tank, which is ready on March 1st unless it's `expected` later.
pub fn home(
  town: Town,
  promised: Int,
  expected: Int = 1,
  has_hot_water: Bool = true,
  reach: Reach = 10,
) -> Job {
  job = ready_job(
    0,
    town: town,
    weight: 150,
    reach: reach,
    promised: promised,
    has_hot_water: has_hot_water,
  )
  Job {
    ..job,
    customer: "{town.label} home",
    readiness: if expected > 1 { :surveyed(march(expected)) } else { job.readiness },
  }
}

// A board whose only crane is the sample's lorry. The homes are given ids as they're entered.
pub fn lorry_board(homes: [Job]) -> Board {
  var board = Board()
  board.save_crane(Crane { ..sample_board(march(1)).fleet()[0], id: board.new_id() }, march(1))
  for job in homes { board.save_job(Job { ..job, id: board.new_id() }, march(1)) }
  board
}

// The same, with the sample's long boom as its second crane.
pub fn two_crane_board(homes: [Job]) -> Board {
  var board = lorry_board(homes)
  board.save_crane(Crane { ..sample_board(march(1)).fleet()[1], id: board.new_id() }, march(1))
  board
}

// Adds a home, and books one of the board's cranes for it on that day in March.
pub fn book_home(edit board: Board, town: Town, day: Int, crane: Size = 0, promised: Int = 31) {
  job = Job { ..home(town, promised), id: board.new_id() }
  board.save_job(job, march(1))
  board.book([job.id], board.fleet()[crane].id, march(day), march(1))
}

// What one of a plan's cards advises. `group` includes any jobs that the crane is already coming
// for, and `to_book` doesn't.
pub data PlanCard { to_book: List<Job>, group: Group, day: Date, is_waiting: Bool }

// The cards in the order that the page shows them.
pub fn cards_of(plan: Plan) -> List<PlanCard> {
  new_bookings = plan.proposals.map(it => PlanCard {
    to_book: it.group.jobs,
    group: it.group,
    day: it.advice.day(),
    is_waiting: it.advice.verdict is :wait(_),
  })

  new_bookings + plan.joins.map(it => PlanCard {
    to_book: it.jobs(),
    group: it.after.group,
    day: it.before.day,
    is_waiting: false,
  })
}

pub fn book_card(edit board: Board, card: PlanCard, today: Date) {
  board.book(card.to_book.map(job => job.id), card.group.crane.id, card.day, today)
}

// Each proposal's crane, jobs and soonest day in March, as planned on Monday the 1st.
pub fn groups_on(board: Board) -> List<(Text, List<Int>, Int)> {
  make_plan(board, march(1)).proposals
    .map(it => (it.group.crane.name, it.group.jobs.map(job => job.id), it.advice.soonest.day))
}
