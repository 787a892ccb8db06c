import ./board { Board }
import ./fixtures {
  big_crane, board_with, book_home, group_under, home, lorry_board, march, ready_job, small_crane,
}
import ./planner { make_plan }

// The soonest lift is on Tuesday the 2nd.
fn advice_for(group: Group, leads: [Lead] = [], from: Int = 2) -> Advice {
  board = Board()
  later = march(from + 1).through(march(27)).filter(day => board.calendar().is_working_day(day))
  advise(group, leads, march(from), later, FreeDays(board, march(1)), board.calendar())
}

fn small_group(jobs: [Job]) -> Group { group_under(small_crane(), jobs) }

fn lead(expected: Int, promised: Int = 31) -> Lead {
  Lead { job: ready_job(9, promised: promised), expected: march(expected), alone: 180 }
}

// A second customer would save €90, which is €9 a day for ten days. The home has waited one day, so
// six more cost €2 each, and the next four €4 each.
test "one home waits for as long as a new customer usually takes" {
  :wait(outlook) = advice_for(small_group([ready_job(1)])).verdict else panic("it should wait")
  expect (outlook.day, outlook.saving, outlook.waiting_cost) == (march(12), 90, 28)
}

test "the wait leaves a working day to spare before the earliest promise is missed" {
  expect advice_for(small_group([ready_job(1), ready_job(2, promised: 5)])).day() == march(4)
  expect advice_for(small_group([ready_job(1, promised: 7)])).day() == march(5)
}

test "a promise that's due or already missed leaves nothing to weigh" {
  advice = advice_for(small_group([ready_job(1), ready_job(2, promised: each(1, 2))]), [lead(2)])
  expect advice.verdict == :book_now(:promise_due) and advice.outlooks.is_empty()
}

test "a home without hot water doesn't wait, whatever that would save" {
  advice = advice_for(small_group([ready_job(1, has_hot_water: false)]), [lead(2)])
  expect advice.verdict == :book_now(:no_hot_water) and advice.day() == march(2)
}

// A third customer would save €60, which is €6 a day. Two homes cost €4 a day until the 8th, and
// €8 a day after that.
test "the day to stop waiting stays put as it draws near" {
  pair = small_group([ready_job(1), ready_job(2)])
  expect advice_for(pair, from: each(2..=6)).day() == march(8)
  expect advice_for(pair, from: 8).verdict == :book_now(:not_worth_it)
}

test "a surveyed neighbour is waited for, with notice for the crane" {
  pair = small_group([ready_job(1), ready_job(2)])
  :wait(outlook) = advice_for(pair, [lead(4)]).verdict else panic("it should wait")
  expect outlook == Outlook {
    day: march(5),
    ring_by: march(4),
    joiners: [lead(4)],
    saving: 60,
    waiting_cost: 12,
  }
}

test "a neighbour isn't counted on for a day past its own promise" {
  advice = advice_for(small_group([ready_job(1)]), [lead(3, promised: 5)])
  counted = advice.outlooks.filter(outlook => not outlook.joiners.is_empty())
  expect counted.map(outlook => outlook.day) == [march(4), march(5)]
}

// The three would pay 1200 / 1380 of €400.
test "a light neighbour saves only the share that it would pay" {
  heavy = group_under(big_crane(), List.filled_by(3, id => ready_job(id, reach: 20)))
  expect advice_for(heavy, [lead(2)]).outlooks[0].saving == 52.17
}

test "there's nothing to wait for once the minimum fee is used up" {
  three = small_group(List.filled_by(3, id => ready_job(id)))
  expect advice_for(three, [lead(2)]).verdict == :book_now(:fee_used_up)
}

// The neighbours that a plan waits for.

fn surveyed(job: Job, expected: Int) -> Job { Job { ..job, readiness: :surveyed(march(expected)) } }

test "a lead is waited for by one group, and not once its date has slipped" {
  board = board_with([
    ready_job(1, town: :episkopi),
    ready_job(2, town: :parekklisia),
    surveyed(ready_job(3), 4),
  ])
  (today, expected) = each((1, [1, 0]), (5, [0, 0]))
  awaited = make_plan(board, march(today)).proposals.map(proposal => {
    if proposal.advice.verdict is :wait(outlook) { outlook.joiners.size } else { 0 }
  })

  expect awaited == expected
}

// Home 2 will be lifted on the 4th, the day after it's ready, and home 3 isn't ready until the 8th.
test "a wait doesn't count on a neighbour without hot water for days after it's ready" {
  cold = surveyed(ready_job(2, has_hot_water: false), 3)
  plan = make_plan(board_with([ready_job(1), cold, surveyed(ready_job(3), 8)]), march(1))
  advice = plan.proposals[0].advice
  counted = advice.outlooks.filter(outlook => outlook.joiners.any(lead => lead.job == cold))
  expect counted.map(outlook => outlook.day) == [march(4)]
}

test "a neighbour without hot water that's due on a Sunday is counted on for Monday's call" {
  cold = surveyed(ready_job(2, has_hot_water: false), 7)
  advice = make_plan(board_with([ready_job(1), cold]), march(1)).proposals[0].advice
  expect advice.outlooks.filter(it => not it.joiners.is_empty()).map(it => it.day) == [march(9)]
}

test "on a Sunday, a neighbour that's expected that day is still counted on" {
  board = lorry_board([home(:paphos, 20), home(:tala, 20, expected: 7)])
  expect make_plan(board, march(7)).proposals[0].advice.outlooks[0].joiners.size == 1
}

// The day that a plan leaves to spare.

// The days in March that each card is shown, as planned on Monday the 1st.
fn days_weighed(board: Board) -> List<Text> {
  make_plan(board, march(1)).proposals
    .map(it => it.advice.outlooks.map(on => "{on.day.day}").join(" "))
}

// Paphos is above, and waits for the 5th.
test "two cards may count on the same spare day" {
  expect days_weighed(lorry_board([home(:paphos, 6), home(:larnaca, 6)])) == ["3 4 5", "3 4"]
}

test "the spare day may be beyond the three weeks that are weighed" {
  (promised, shown) = each((25, "23"), (24, ""))
  var board = lorry_board([home(:paphos, promised)])
  board.reopen_day(march(25))
  for day in 3..=24 {
    if day != 23 { book_home(edit board, :nicosia, day) }
  }

  expect days_weighed(board) == [shown]
}
