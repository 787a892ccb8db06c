import ./cards { cards_on }
import ./cranes { Crane }
import ./drawn { Fee, Few, cold_board, varied_board }
import ./fixtures {
  big_crane, board_with, book_home, cards_of, home, lorry_board, march, ready_job, small,
  small_crane,
}
import ./jobs { Job }
import ./lifting { table_of }
import ./towns { Town }
import ./units { Euros, Price }

// Each proposal's crane, jobs and soonest day in March, as planned on Monday the 1st.
fn groups_on(board: Board) -> List<(Text, List<Int>, Int)> {
  make_plan(board, march(1)).proposals
    .map(it => (it.group.crane.name, it.group.jobs.map(job => job.id), it.advice.soonest.day))
}

fn surveyed(job: Job, expected: Int) -> Job { Job { ..job, readiness: :surveyed(march(expected)) } }

test "an empty board has an empty plan" {
  expect make_plan(Board(), march(1))
    == Plan { ring_day: march(1), joins: [], proposals: [], unliftable: [] }
}

test "neighbours share the cheapest crane, and a distant job gets another day" {
  board = board_with([
    ready_job(1, promised: 2),
    ready_job(2, town: :paphos),
    ready_job(3, town: :ypsonas),
  ])
  expect groups_on(board) == [("Small", [1, 3], 2), ("Small", [2], 3)]
  expect make_plan(board, march(1)).saving() == 180
}

test "a group that waits leaves the first day to the next" {
  board = board_with([ready_job(1), ready_job(2, town: :paphos)])
  expect groups_on(board) == [("Small", [1], 2), ("Small", [2], 2)]
}

test "a chain of neighbours isn't a group, since every two have to be near" {
  board = board_with([
    ready_job(1, promised: 2),
    ready_job(2, town: :episkopi),
    ready_job(3, town: :parekklisia),
  ])
  expect groups_on(board) == [("Small", [1, 2], 2), ("Small", [3], 3)]
}

test "one long reach moves the group to a crane that covers them all" {
  expect groups_on(board_with([ready_job(1), ready_job(2, reach: 14.1)])) == [("Big", [1, 2], 2)]
}

test "a fifth job isn't worth moving four to the big crane" {
  board = board_with(List.filled_by(5, id => ready_job(id)))
  expect groups_on(board) == [("Small", [0, 1, 2, 3], 2), ("Small", [4], 3)]
}

test "a home without hot water gets the first day, and a promise that's due gets another crane if it has a crew" {
  var board =
    board_with([ready_job(1, promised: 2), ready_job(2, town: :paphos, has_hot_water: false)])
  expect groups_on(board) == [("Small", [2], 2), ("Small", [1], 3)]
  board.settings.crews = 2
  expect groups_on(board) == [("Small", [2], 2), ("Big", [1], 2)]
}

test "a job that no crane covers is set aside" {
  plan = make_plan(board_with([ready_job(1, reach: 31)]), march(1))
  expect plan.proposals.is_empty() and plan.unliftable == [ready_job(1, reach: 31)]
}

test "a booking is joined only by neighbours that it covers and that can wait for it" {
  var board = board_with([
    ready_job(1),
    ready_job(2, promised: 5),
    ready_job(3, promised: 4),
    ready_job(4, has_hot_water: false),
    ready_job(5, reach: 20),
    ready_job(6, town: :paphos),
  ])
  board.book([1], small, march(5), march(1))
  [join] = make_plan(board, march(1)).joins else panic("there should be one")
  expect join.jobs() == [ready_job(2, promised: 5)] and join.extra_cost() == 0
}

test "a lead is waited for by one group, and not once its date has slipped" {
  board = board_with([
    ready_job(1, town: :episkopi),
    ready_job(2, town: :parekklisia),
    surveyed(ready_job(3), 4),
  ])
  (today, expected) = each((1, [1, 0]), (5, [0, 0]))
  awaited = make_plan(board, march(today)).proposals.map(proposal => {
    if proposal.advice.verdict is :wait(outlook) { outlook.joiners.size } else { 0 }
  })

  expect awaited == expected
}

test "a promise at either end of the calendar is planned for" {
  promised = Date.of(each(0, 9999), 12, 31) else panic("that's a date")
  expect groups_on(board_with([Job { ..ready_job(1), promised }])) == [("Small", [1], 2)]
}

const sketched_towns: List<Town> = [:limassol, :ypsonas, :episkopi, :parekklisia, :paphos]

data Sketch { town: u8, weight: u8, reach: u8, promised: u8, has_hot_water: Bool, booked_on: u8? }

fn sketched_board(sketches: [Sketch]) -> Board {
  var board = board_with([])
  for sketch in sketches {
    job = ready_job(
      board.new_id(),
      town: sketched_towns[sketch.town % 5],
      weight: 100 + Int(sketch.weight),
      reach: if sketch.reach % 3 == 0 { 20 } else { 12 },
      promised: 1 + sketch.promised % 31,
      has_hot_water: sketch.has_hot_water,
    )
    board.save_job(job, march(1))
    if sketch.booked_on is some(day) {
      _ = board.book([job.id], small, march(1 + day % 10), march(1)) catch _ { continue }
    }
  }

  board
}

test "any plan can be followed as it's given, and places every job once" (sketches: List<Sketch>) {
  var board = sketched_board(sketches)
  plan = make_plan(board, march(1))
  for join in plan.joins {
    booking = board.book(
      join.jobs().map(job => job.id),
      join.before.group.crane.id,
      join.before.day,
      march(1),
    )
    expect booking.cost() == join.after.cost()
  }

  for proposal in plan.proposals {
    (group, day) = (proposal.group, proposal.advice.day())
    expect day >= march(2) and day.weekday() != 7 and board.is_free(group.crane.id, day)
    expect group.jobs.all(a => group.jobs.all(b => a.town.is_within(20, b.town)))
    booking = board.book(group.jobs.map(job => job.id), group.crane.id, day, march(1))
    expect booking.shares() == group.split(group.cost())
  }

  expect board.unbooked == plan.unliftable
  expect board.unbooked.size + board.bookings.sum(booking => booking.group.jobs.size)
    == sketches.size
}

test "a job with an old tank is planned and priced as one lift of its heavier tank" (
  sketches: List<(Sketch, u8?)>,
) {
  var with_old = sketched_board(sketches.map(it => it.0)), with_one = copy with_old
  for i, card in cards_on(copy with_old) {
    old_tank = 1 + 2 * Int(sketches[i].1 else continue)
    heavier = Job { ..card.job, weight: max(card.job.weight, old_tank) }
    with_one.save_job(heavier, march(1)) catch _ {
      expect with_old.save_job(Job { ..card.job, old_tank }, march(1)) fails :cannot_lift(_, _)
      continue
    }

    with_old.save_job(Job { ..card.job, old_tank }, march(1))
  }

  expect days_and_shares(with_old) == days_and_shares(with_one)
}

// The crane, the day and each job's share, for every card of the plan.
fn days_and_shares(board: Board) -> List<(Int, Date, List<(Int, Euros)>)> {
  cards_of(make_plan(board, march(1))).map(card => {
    shares = card.group.split(card.group.cost())
    (card.group.crane.id, card.day, shares.map(share => (share.job.id, share.amount)))
  })
}

// A second lift costs €200 more under this big crane, and the small one costs €180 alone.
fn board_with_dear_lifts(jobs: [Job]) -> Board {
  var board = board_with((copy jobs) + [ready_job(9, town: :paphos)])
  board.save_crane(Crane { ..big_crane(), lift_price: 300 }, march(1))
  board.settings.crews = 2
  board.book([9], small, march(2), march(1))
  board
}

fn pressed_job(id: Int) -> Job {
  each(ready_job(id, has_hot_water: false), ready_job(id, promised: 2))
}

test "a home that can't wait joins tomorrow's crane, though a cheaper one is free later" {
  var board = board_with_dear_lifts([ready_job(1), pressed_job(2)])
  board.book([1], big_crane().id, march(2), march(1))
  expect make_plan(board, march(1)).joins.map(it => it.jobs()[0].id) == [2]
}

test "or shares it with a neighbour who can't wait either" {
  board = board_with_dear_lifts([ready_job(1, promised: 2, has_hot_water: false), pressed_job(2)])
  expect groups_on(board) == [("Big", [1, 2], 2)]
}

test "a home that can wait for the cheaper crane does" {
  board = board_with_dear_lifts([ready_job(1, has_hot_water: false), ready_job(2, promised: 3)])
  expect groups_on(board) == [("Big", [1], 2), ("Small", [2], 3)]
}

type Soon = Int where 2 <= it <= 5

data Tariff { minimum_fee: Fee, lift_price: Fee }

fn Tariff.of(self, crane: Crane) -> Crane {
  Crane { ..crane, minimum_fee: Euros(100) * @minimum_fee, lift_price: Euros(100) * @lift_price }
}

// A booking of one job, in Limassol if it's near.
data Hire { is_small: Bool, day: Soon, is_near: Bool }

test "whatever cranes charge, no home is late or cold past the first that could take it" (
  tariffs: (Tariff, Tariff),
  hires: List<Hire>,
  homes: Few,
  promised: Soon,
  has_hot_water: Bool,
  crews: Few,
) {
  set_time_limit(120s)
  var board = board_with([])
  board.settings.crews = crews
  board.save_crane(tariffs.0.of(small_crane()), march(1))
  board.save_crane(tariffs.1.of(big_crane()), march(1))
  for hire in hires {
    crane_id = if hire.is_small { small } else { big_crane().id }
    if not board.is_free(crane_id, march(hire.day)) { continue }
    job = ready_job(board.new_id(), town: if hire.is_near { :limassol } else { :paphos })
    board.save_job(job, march(1))
    board.book([job.id], crane_id, march(hire.day), march(1))
  }

  for id in 0..homes {
    board.save_job(ready_job(id, promised: promised, has_hot_water: has_hot_water), march(1))
  }

  first = march(2)
    .through(march(6))
    .filter(day => {
      hired = board.bookings.filter(booking => booking.day == day)
      is_near = hired.any(booking => booking.group.jobs[0].town == :limassol)
      hired.size < min(2, crews) or (is_near and hired.size <= crews)
    })[0]

  latest = if has_hot_water { max(first, march(promised)) } else { first }
  days = cards_of(make_plan(board, march(1))).map(card => card.day)
  expect days.max() is some(last) and last <= latest
}

// Home 2 will be lifted on the 4th, the day after it's ready, and home 3 isn't ready until the 8th.
test "a wait doesn't count on a neighbour without hot water for days after it's ready" {
  cold = surveyed(ready_job(2, has_hot_water: false), 3)
  plan = make_plan(board_with([ready_job(1), cold, surveyed(ready_job(3), 8)]), march(1))
  advice = plan.proposals[0].advice
  counted = advice.outlooks.filter(outlook => outlook.joiners.any(lead => lead.job == cold))
  expect counted.map(outlook => outlook.day) == [march(4)]
}

test "one that's due on a Sunday is counted on for the crane that's rung on Monday" {
  cold = surveyed(ready_job(2, has_hot_water: false), 7)
  advice = make_plan(board_with([ready_job(1), cold]), march(1)).proposals[0].advice
  expect advice.outlooks.filter(it => not it.joiners.is_empty()).map(it => it.day) == [march(9)]
}

// The days in March that each card is shown, as planned on Monday the 1st.
fn days_weighed(board: Board) -> List<Text> {
  make_plan(board, march(1)).proposals
    .map(it => it.advice.outlooks.map(on => "{on.day.day}").join(" "))
}

// Paphos is above, and waits for the 5th.
test "two cards may count on the same spare day" {
  expect days_weighed(lorry_board([home(:paphos, 6), home(:larnaca, 6)])) == ["3 4 5", "3 4"]
}

test "the spare day may be beyond the three weeks that are weighed" {
  (promised, shown) = each((25, "23"), (24, ""))
  var board = lorry_board([home(:paphos, promised)])
  board.reopen_day(march(25))
  for day in 3..=24 {
    if day != 23 { book_home(edit board, :nicosia, day) }
  }

  expect days_weighed(board) == [shown]
}

test "on a Sunday, a neighbour that's expected that day is still counted on" {
  board = lorry_board([home(:paphos, 20), home(:tala, 20, expected: 7)])
  expect make_plan(board, march(7)).proposals[0].advice.outlooks[0].joiners.size == 1
}

// The lift day that the plan gives each ready home without hot water, by its id.
fn days_of_cold_homes(board: Board, today: Date) -> Map<Int, Date> {
  var days = Map<Int, Date>()
  for card in cards_of(make_plan(board, today)) {
    for job in card.to_book.filter(job => not job.has_hot_water) { days[job.id] = card.day }
  }

  days
}

// The homes without hot water whose day is later than if no other home were left to book.
fn delayed_by_others(board: Board, today: Date) -> List<Int> {
  var only_cold = copy board
  for job in board.unbooked.filter(job => job.has_hot_water) { only_cold.remove_job(job) }
  (days, at_best) = (days_of_cold_homes(board, today), days_of_cold_homes(only_cold, today))
  expect days.size == at_best.size
  days.keys().filter(id => days[id] > at_best[id])
}

test "no home without hot water gets a later day because of the homes that have it" (seed: u64) {
  set_time_limit(120s)
  (board, today) = each((cold_board(seed), march(1)), varied_board(seed))
  expect delayed_by_others(board, today) == []
}

// Home 3 can only be lifted by the big crane. A third covers homes 1 and 2, for €20 more than that.
test "a neighbour with hot water shares a dearer crane, if the cheapest is needed elsewhere" {
  var board = board_with([
    ready_job(1, has_hot_water: false),
    ready_job(2, reach: 20),
    ready_job(3, town: :paphos, reach: 30, has_hot_water: false),
  ])
  board.settings.crews = 2
  third = Crane { ..big_crane(), id: 103, name: "Third", lifting: table_of([(20, 300)]) }
  board.save_crane(Crane { ..third, minimum_fee: 420 }, march(1))
  expect groups_on(board) == [("Third", [1, 2], 2), ("Big", [3], 2)]
}

test "it shares the crane that they have, though one that's needed elsewhere would cost less" {
  var board = board_with([
    ready_job(1, has_hot_water: false),
    ready_job(2),
    ready_job(3, town: :paphos, reach: 30, has_hot_water: false),
  ])
  board.settings.crews = 2
  board.save_crane(Crane { ..small_crane(), lift_price: 150 }, march(1))
  board.save_crane(Crane { ..big_crane(), minimum_fee: 200 }, march(1))
  expect groups_on(board) == [("Small", [1, 2], 2), ("Big", [3], 2)]
  board.remove_job(board.unbooked[2])
  expect groups_on(board) == [("Big", [1, 2], 2)]
}

test "invoices change nothing in a plan but the shares of the bookings that are joined" (
  seed: u64,
  invoice: Price,
) {
  set_time_limit(120s)
  (board, today) = varied_board(seed)
  var invoiced = copy board
  for booking in board.bookings { invoiced.set_invoice(booking.id, invoice) }
  (by_tariff, plan) = (make_plan(board, today), make_plan(invoiced, today))
  expect plan.joins.map(it => (it.order(), it.extra_cost()))
    == by_tariff.joins.map(it => (it.order(), it.extra_cost()))
  expect plan.proposals == by_tariff.proposals and plan.saving() == by_tariff.saving()
  for join in plan.joins {
    expect join.after.shares().sum(share => share.amount) == invoice
  }
}
