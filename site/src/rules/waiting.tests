import ./board { Board }
import ./fixtures { big_crane, group_under, march, ready_job, small_crane }

// The soonest lift is on Tuesday the 2nd.
fn advice_for(group: Group, leads: [Lead] = [], from: Int = 2) -> Advice {
  board = Board()
  later = march(from + 1).through(march(27)).filter(day => board.calendar().is_working_day(day))
  advise(group, leads, march(from), later, FreeDays(board, march(1)), board.calendar())
}

fn small_group(jobs: [Job]) -> Group { group_under(small_crane(), jobs) }

fn lead(expected: Int, promised: Int = 31) -> Lead {
  Lead { job: ready_job(9, promised: promised), expected: march(expected), alone: 180 }
}

// A second customer would save €90, which is €9 a day for ten days. The home has waited one day, so
// six more cost €2 each, and the next four €4 each.
test "one home waits for as long as a new customer usually takes" {
  :wait(outlook) = advice_for(small_group([ready_job(1)])).verdict else panic("it should wait")
  expect (outlook.day, outlook.saving, outlook.waiting_cost) == (march(12), 90, 28)
}

test "the wait leaves a working day to spare before the earliest promise is missed" {
  expect advice_for(small_group([ready_job(1), ready_job(2, promised: 5)])).day() == march(4)
  expect advice_for(small_group([ready_job(1, promised: 7)])).day() == march(5)
}

test "a promise that's due or already missed leaves nothing to weigh" {
  advice = advice_for(small_group([ready_job(1), ready_job(2, promised: each(1, 2))]), [lead(2)])
  expect advice.verdict == :book_now(:promise_due) and advice.outlooks.is_empty()
}

test "a home without hot water doesn't wait, whatever that would save" {
  advice = advice_for(small_group([ready_job(1, has_hot_water: false)]), [lead(2)])
  expect advice.verdict == :book_now(:no_hot_water) and advice.day() == march(2)
}

// A third customer would save €60, which is €6 a day. Two homes cost €4 a day until the 8th, and
// €8 a day after that.
test "the day to stop waiting stays put as it draws near" {
  pair = small_group([ready_job(1), ready_job(2)])
  expect advice_for(pair, from: each(2..=6)).day() == march(8)
  expect advice_for(pair, from: 8).verdict == :book_now(:not_worth_it)
}

test "a surveyed neighbour is waited for, with notice for the crane" {
  pair = small_group([ready_job(1), ready_job(2)])
  :wait(outlook) = advice_for(pair, [lead(4)]).verdict else panic("it should wait")
  expect outlook == Outlook {
    day: march(5),
    ring_by: march(4),
    joiners: [lead(4)],
    saving: 60,
    waiting_cost: 12,
  }
}

test "a neighbour isn't counted on for a day past its own promise" {
  advice = advice_for(small_group([ready_job(1)]), [lead(3, promised: 5)])
  counted = advice.outlooks.filter(outlook => not outlook.joiners.is_empty())
  expect counted.map(outlook => outlook.day) == [march(4), march(5)]
}

// The three would pay 1200 / 1380 of €400.
test "a light neighbour saves only the share that it would pay" {
  heavy = group_under(big_crane(), List.filled_by(3, id => ready_job(id, reach: 20)))
  expect advice_for(heavy, [lead(2)]).outlooks[0].saving == 52.17
}

test "there's nothing to wait for once the minimum fee is used up" {
  three = small_group(List.filled_by(3, id => ready_job(id)))
  expect advice_for(three, [lead(2)]).verdict == :book_now(:fee_used_up)
}
