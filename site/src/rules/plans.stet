// What a plan is, what's proved of one, and how each of its groups is told to book now or to wait.
import time { Date }
import ./arrangement { Arrangement, Join, PassedOver, are_nearby, is_near_all, spare_day_is_open }
import ./board { Board }
import ./calendar { last_call_is_ahead }
import ./cranes { price_alone }
import ./groups { Group }
import ./jobs { Job }
import ./orders { Order, all_fit, fit_together, is_open, joins_suit_diary }
import ./units { Euros }
import ./waiting { Advice, Lead, RuledOutDay, advise }

// A new booking to make, now or after a wait.
pub type Proposal {
  pub readonly group: Group,
  pub readonly advice: Advice,
  pub readonly passed_over: PassedOver?,
}
  claim if @advice.verdict is :wait(outlook) {
    every job in @group.jobs { outlook.day <= job.promised and job.has_hot_water }
  }

pub fn Proposal.is_waiting(self) -> Bool { @advice.verdict is :wait(_) }

pub fn Proposal.waits_until(self) -> Date? {
  if @advice.verdict is :wait(outlook) { outlook.ring_by } else { none }
}

pub fn Proposal.order(self) -> Order { Order.for_group(@group, @advice.day()) }

// "Book now" is for the crane's first open day, and the day that's advised is open too. After a
// lift that's waited for, the crane has another open day that keeps every promise.
pub spec fn Proposal.has_right_days(self, board: Board, today: Date, earlier: [Order]) -> Bool {
  is_open(board, today, earlier, @group.crane.id, @advice.soonest)
    and (every day: Date {
      if is_open(board, today, earlier, @group.crane.id, day) { @advice.soonest <= day }
    })
    and is_open(board, today, earlier, @group.crane.id, @advice.day())
    and @order().is_timely(board, today, earlier)
    and (not @is_waiting() or @order().has_day_to_spare(board, today, earlier))
}

// The day in "Wait until" is after the first on which the crane can be rung, and is the last that's
// in time for the lift. Whoever is waited for is a surveyed card that could really share that lift.
spec fn Proposal.waits_safely(self, board: Board, today: Date) -> Bool {
  :wait(outlook) = @advice.verdict else return true
  today < outlook.ring_by
    and not board.calendar().is_first_call(today, outlook.ring_by)
    and board.calendar().is_last_call(outlook.ring_by, outlook.day)
    and outlook.suits_joiners(@group, board.calendar())
    and every lead in outlook.joiners {
      is_expected(lead, board, today) and @group.crane.can_lift(lead.job)
    }
}

spec fn is_expected(lead: Lead, board: Board, today: Date) -> Bool {
  board.unbooked.has(lead.job)
    and lead.job.readiness == :surveyed(lead.expected)
    and lead.expected >= today
}

// The most urgent proposal is first. The cards that aren't waiting are to be booked on `ring_day`.
pub data Plan {
  ring_day: Date,
  joins: List<Join>,
  proposals: List<Proposal>,
  unliftable: List<Job>,
}

// All that's proved of a plan.
pub spec fn Plan.is_sound(self, board: Board, today: Date) -> Bool {
  board.calendar().is_first_call(today, @ring_day)
    and @can_be_booked(board)
    and @leaves_nobody_out(board)
    and @groups_neighbours(board)
    and @suits_diary(board)
    and @has_right_days(board, today)
    and @waits_safely(board, today)
}

// What the plan says to book, now or after a wait.
pub spec fn Plan.orders(self) -> [Order] { @proposals.map(Proposal.order) + @joins.map(Join.order) }

// The board will take any of its orders, in any order (`book_all`). No job is in two of them.
pub spec fn Plan.can_be_booked(self, board: Board) -> Bool { all_fit(@orders(), board) }

// A ready job is in one of the orders, unless no crane can lift it, and then the plan says so.
spec fn Plan.leaves_nobody_out(self, board: Board) -> Bool {
  every job in board.unbooked {
    @unliftable.has(job) == board.fleet().all(crane => not crane.can_lift(job))
      and (not job.is_ready()
        or @unliftable.has(job)
        or any order in @orders() { order.jobs.has(job) })
  }
}

// Booking every card leaves no lift on a closed day, under a busy crane or without a crew.
spec fn Plan.suits_diary(self, board: Board) -> Bool {
  every order in @orders() { order.suits_diary(board, @proposals.map(Proposal.order)) }
}

// A proposal has the days that those above it have left. A join is weighed against every free day.
spec fn Plan.has_right_days(self, board: Board, today: Date) -> Bool {
  (every i, proposal in @proposals {
    proposal.has_right_days(board, today, @proposals.map(Proposal.order)[..i])
  })
    and every join in @joins {
      board.calendar().is_enough_notice(today, join.before.day)
        and join.order().is_timely(board, today, [])
    }
}

spec fn Plan.waits_safely(self, board: Board, today: Date) -> Bool {
  every proposal in @proposals { proposal.waits_safely(board, today) }
}

spec fn Plan.groups_neighbours(self, board: Board) -> Bool {
  every proposal in @proposals { are_nearby(proposal.group.jobs, board) }
}

pub fn Plan.has_wait(self) -> Bool { @proposals.any(proposal => proposal.is_waiting()) }

// What booking it all now would save, beside a crane for each job.
pub fn Plan.saving(self) -> Euros {
  // It's never below nothing, and a dear card takes nothing from what another saves.
  claim result >= 0
  claim every join in @joins {
    result.units >= join.cost_apart().units - join.extra_cost().units
  }

  claim every proposal in @proposals {
    result.units >= proposal.group.cost_apart().units - proposal.group.cost().units
  }

  by_joining = @joins.sum(join => max(0, join.cost_apart() - join.extra_cost()))
  by_joining + @proposals.sum(it => max(0, it.group.cost_apart() - it.group.cost()))
}

// `rule_out` is given what a group would be told if it could have any free day, and the proposals
// before it.
pub fn plan_around(
  board: Board,
  today: Date,
  rule_out: fn(Proposal, [Proposal]) -> List<RuledOutDay>,
) -> Plan {
  claim result.is_sound(board, today)

  var proposals = List<Proposal>(), leads = leads_on(board, today)
  var arranged = Arrangement(board, today)
  while arranged.next_group() is some(group) {
    invariant identical(arranged.board, board) and arranged.today == today
    invariant arranged.placed == proposals.map(Proposal.order)
    invariant every proposal in proposals { are_nearby(proposal.group.jobs, board) }
    invariant every lead in leads { is_expected(lead, board, today) }
    invariant every proposal in proposals { proposal.waits_safely(board, today) }
    invariant every i, proposal in proposals {
      proposal.has_right_days(board, today, arranged.placed[..i])
    }

    soonest = arranged.free_days.first_free(group.crane)
    later_days = arranged.free_days.free_after(group.crane, soonest)
    neighbours = leads_for(group, leads, board)
    wish = Proposal {
      group,
      advice: advise(group, neighbours, soonest, later_days, arranged.free_days, board.calendar()),
      passed_over: arranged.passed_over(group),
    }

    advice = wish.advice.without(rule_out(wish, proposals), group)

    proof if advice.verdict is :wait(outlook) {
      prove wish.advice.outlooks.has(outlook)
      prove later_days.has(outlook.day)
      prove soonest < outlook.day and arranged.free_days.offers(group.crane.id, outlook.day)
      prove outlook.suits_joiners(group, board.calendar())
      last_call_is_ahead(board.calendar(), today, soonest, outlook.ring_by, outlook.day)
      prove every lead in outlook.joiners { neighbours.has(lead) }
      spare_day_is_open(arranged, group, outlook.day)
      prove Order.for_group(group, outlook.day).has_day_to_spare(board, today, arranged.placed)
      prove Order.for_group(group, outlook.day).is_timely(board, today, arranged.placed)
    }

    prove advice.soonest == soonest
    prove Proposal { ..wish, advice }.waits_safely(board, today)

    // A lead is waited for by one group only.
    if advice.verdict is :wait(outlook) { leads.retain(lead => not outlook.joiners.has(lead)) }
    prove Proposal { ..wish, advice }.has_right_days(board, today, arranged.placed)
    arranged.place(group, advice.day())
    proposals.push(Proposal { ..wish, advice })
  }

  proof joins_suit_diary(arranged.joins.map(Join.order), arranged.placed, board)
  proof fit_together(arranged.placed, arranged.joins.map(Join.order), board)
  Plan {
    ring_day: board.calendar().first_day_to_book(today),
    joins: arranged.joins,
    proposals,
    unliftable: board.unbooked.filter(job => price_alone(job, board.fleet()) is none),
  }
}

// A job that should have been ready by now isn't counted on until it's given a new date.
pub fn leads_on(board: Board, today: Date) -> List<Lead> {
  claim every lead in result { is_expected(lead, board, today) }

  leads = board.unbooked.filter_map(job => {
    :surveyed(some(expected)) = job.readiness else return none
    Lead { job, expected, alone: try price_alone(job, board.fleet()) }
  })

  leads.filter(lead => lead.expected >= today).sorted_by(lead => lead.expected)
}

fn leads_for(group: Group, leads: [Lead], board: Board) -> List<Lead> {
  claim every lead in result { leads.has(lead) and group.crane.can_lift(lead.job) }

  var found = List<Lead>(), party = copy group.jobs
  for lead in leads {
    if not group.crane.can_lift(lead.job) or not is_near_all(lead.job, party, board) { continue }
    found.push(lead)
    party.push(lead.job)
  }

  found
}
