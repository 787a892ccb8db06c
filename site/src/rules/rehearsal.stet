// Plays the coming days on a copy of the board, with the planner's own grouping. Nothing is added
// or edited, and each surveyed card is marked ready on its expected day, or the next working one.
import time { Date }
import ./arrangement { Arrangement, Join }
import ./board { Board }
import ./calendar { days_after }
import ./free_days { FreeDays }
import ./groups { Group }
import ./orders { Order, all_fit, book_all, fit_together }
import ./plans { Plan, Proposal, leads_on }
import ./waiting { Lead }

// `arrivals` are the cards that are still to become ready, soonest first.
pub type Rehearsal { pub readonly board: Board, pub readonly day: Date, arrivals: List<Lead> }

// Past bookings can't affect a plan, and would slow every step. A card that's expected in the
// calendar's last year is left out, since there may be no day left to lift it on. Each day
// in the diary may put that lift off by another, and by a share of a weekend.
pub fn Rehearsal.new(board: Board, today: Date) -> Rehearsal {
  room = 365 + 2 * (board.closures.days_entered() + board.busy_days.size)
  Rehearsal {
    board: board.without_bookings_before(today),
    day: today,
    arrivals: leads_on(board, today).filter(lead => lead.expected.plus_days(room) is not none),
  }
}

// Goes on to `day`, unless a card becomes ready sooner. A day off runs on to the next working day.
fn Rehearsal.advance(edit self, day: Date) {
  next = min(day, @arrivals.first()?.expected else day)
  @day = @board.calendar().first_day_to_book(max(@day, next))
  while @arrivals.first() is some(lead) and lead.expected <= @day {
    @board.set_readiness(lead.job.id, :ready(@day)) catch _ {
      panic("a surveyed job is never booked")
    }

    _ = @arrivals.remove(0)
  }
}

// Nothing is booked on a day off. By the next working day, the cards that are due have been marked.
fn Rehearsal.at_work(self) -> Rehearsal {
  var now = copy self
  if not @board.calendar().is_working_day(@day) { now.advance(@day) }
  now
}

fn Rehearsal.book(edit self, orders: [Order]) {
  proved require all_fit(orders, @board)

  book_all(edit @board, orders, @day) catch _ {
    panic("orders that fit are proved never to be refused")
  }
}

// The lift day that each waiting job, by its id, is being held for.
pub type Holds = Map<Int, Date>

// A wait ends early if its day has been taken, if it no longer leaves a day to spare, or if the
// group has gained a home without hot water.
fn day_held_for(group: Group, holds: Holds, free_days: FreeDays) -> Date? {
  day = try group.jobs.filter_map(job => holds.get(job.id)).min()
  if day <= free_days.first_free(group.crane) or not free_days.is_free(group.crane, day) {
    return none
  }

  if free_days.has_day_to_spare(group, day) and not group.lacks_hot_water() { day } else { none }
}

// The orders are in the order of the plan's cards. `next_call` is when the first wait ends.
data Agenda { orders: List<Order>, next_call: Date? }

fn Rehearsal.agenda(self, holds: Holds) -> Agenda {
  claim all_fit(result.orders, @board)

  var orders = List<Order>(), held_days = List<Date>()
  var arranged = Arrangement(@board, @day)
  while arranged.next_group() is some(group) {
    invariant all_fit(orders, @board) and every order in orders { arranged.placed.has(order) }

    held = day_held_for(group, holds, arranged.free_days)
    day = held else arranged.free_days.first_free(group.crane)
    if held is none { orders.push(Order.for_group(group, day)) } else { held_days.push(day) }
    arranged.place(group, day)
  }

  proof fit_together(orders, arranged.joins.map(Join.order), @board)
  Agenda {
    orders: orders + arranged.joins.map(Join.order),
    next_call: held_days.min().map(day => @board.calendar().last_day_to_book(day)),
  }
}

// The board at the end, if each job is booked as soon as it's ready unless it's held.
pub fn Rehearsal.play_out(self, holds: Holds) -> Board {
  var now = @at_work()
  loop {
    agenda = now.agenda(holds)
    now.book(agenda.orders)
    now.advance(agenda.next_call else now.arrivals.first()?.expected else return now.board)
  }
}

// The board at the end, if nothing waits, and the plan is read again after each booking as it is on
// the page. On a crowded board that can end differently from `play_out`, which is much quicker.
pub fn Rehearsal.book_at_once(self) -> Board {
  var now = @at_work()
  loop {
    if now.agenda(Holds()).orders.first() is some(order) {
      now.book([order])
    } else {
      now.advance(now.arrivals.first()?.expected else return now.board)
    }
  }
}

// Where the fitter may be when he next reads the plan. He books its top card or all that are due,
// and looks again. Or he books them all and comes back another day.
pub fn Rehearsal.after_following(self, plan: Plan) -> List<Rehearsal> {
  proved require plan.can_be_booked(@board)

  // A plan that's read on a day off gives way to a new one if a card is marked before he can ring.
  at_work = @at_work()
  if at_work.arrivals.size < @arrivals.size { return [at_work] }

  due = plan.proposals.filter(it => not it.is_waiting())
  orders = due.map(Proposal.order) + plan.joins.map(Join.order)

  var all_booked = copy self
  all_booked.book(orders)
  first_wait_ends = plan.proposals.filter_map(Proposal.waits_until).min() else plan.ring_day
  later = all_booked.days_to_come_back(first_wait_ends)
  if orders.is_empty() { return later }

  var top_booked = copy self
  top_booked.book(orders[..1])
  later + [all_booked, top_booked]
}

// He needn't look again until `last_day`, or until a card is due, so it may be any day up to then.
fn Rehearsal.days_to_come_back(self, last_day: Date) -> List<Rehearsal> {
  var now = @at_work(), found = List<Rehearsal>()
  loop {
    now.advance(days_after(now.day, 1))
    found.push(now)
    if now.day >= last_day or now.arrivals.size < @arrivals.size { return found }
  }
}
