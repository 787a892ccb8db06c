// Gathers the ready jobs into crane days. The search is greedy and isn't proved, but it can only
// answer with the types below, whose claims are.
import time { Date }
import ./board { Board }
import ./bookings { Booking }
import ./cranes { Crane, price_alone }
import ./diary { Diary }
import ./groups { Group }
import ./jobs { Job, by_urgency }
import ./orders { Order }
import ./units { Euros, Price }
import ./waiting { Advice, Clash, Lead, advise }

// A ready job, with what a crane of its own would cost and the first day that one could come.
pub data Candidate { job: Job, alone: Price, soonest: Date }

fn Candidate.accepts(self, day: Date) -> Bool {
  day <= @soonest or (@job.has_hot_water and day <= @job.promised)
}

// A new booking to make, now or after a wait.
pub type Proposal { pub readonly group: Group, pub readonly advice: Advice }
  claim if @advice.verdict is :wait(outlook) {
    every job in @group.jobs { outlook.day <= job.promised and job.has_hot_water }
  }

pub fn Proposal.is_waiting(self) -> Bool { @advice.verdict is :wait(_) }

// Jobs to add to a crane that's already coming. `after` is the booking once they've joined.
pub type Join {
  pub readonly joiners: List<Candidate>,
  pub readonly before: Booking,
  pub readonly after: Booking,
}
  // Holding a job back for a later booking is waiting too, so the same rule applies.
  claim every joiner in @joiners {
    if @before.day > joiner.soonest {
      @before.day <= joiner.job.promised and joiner.job.has_hot_water
    }
  }

pub fn Join.jobs(self) -> List<Job> { @joiners.map(joiner => joiner.job) }
pub fn Join.extra_cost(self) -> Euros { @after.cost() - @before.cost() }
pub fn Join.cost_apart(self) -> Euros { @joiners.sum(joiner => joiner.alone) }

pub fn Join.order(self) -> Order {
  Order { jobs: @jobs(), crane: @before.group.crane, day: @before.day }
}

// The most urgent proposal is first.
pub data Plan { joins: List<Join>, proposals: List<Proposal>, unliftable: List<Job> }

pub fn Plan.has_wait(self) -> Bool { @proposals.any(proposal => proposal.is_waiting()) }

// What booking it all now would save, beside a crane for each job.
pub fn Plan.saving(self) -> Euros {
  by_joining = @joins.sum(join => join.cost_apart() - join.extra_cost())
  by_joining + @proposals.sum(proposal => proposal.group.cost_apart() - proposal.group.cost())
}

// `find_clashes` is given what a group would be told if no day clashed, and the proposals before
// it.
pub fn plan_around(
  board: Board,
  today: Date,
  find_clashes: fn(Proposal, [Proposal]) -> List<Clash>,
) -> Plan {
  var proposals = List<Proposal>(), leads = leads_on(board, today)
  joins = arrange(board, today, (group, diary) => {
    soonest = diary.first_free(group.crane)
    later_days = diary.free_after(group.crane, soonest)
    neighbours = leads_for(group, leads, board)
    wish = Proposal {
      group,
      advice: advise(group, neighbours, soonest, later_days, board.settings),
    }

    clashes = find_clashes(wish, proposals)
    advice = advise(group, neighbours, soonest, later_days, board.settings, clashes: clashes)

    // A lead is waited for by one group only.
    if advice.verdict is :wait(outlook) { leads.retain(lead => not outlook.joiners.has(lead)) }
    proposals.push(Proposal { group, advice })
    advice.day()
  })

  Plan {
    joins,
    proposals,
    unliftable: board.unbooked.filter(job => price_alone(job, board.fleet()) is none),
  }
}

// Returns the joins, and groups the other ready jobs, most urgent first. Each group reserves its
// crane for the day that `choose_day` gives it, so that they can all be booked.
pub fn arrange(board: Board, today: Date, choose_day: fn(Group, Diary) -> Date) -> List<Join> {
  ready = by_urgency(board.unbooked.filter(job => job.is_ready()))
  var diary = Diary(board, today)
  var left = candidates(ready, board.fleet(), diary)
  joins = join_bookings(edit left, board, today)
  while not left.is_empty() {
    group = gather(left, diary, board)
    diary.reserve(group.crane, choose_day(group, diary))
    others = left.map(candidate => candidate.job).filter(job => not group.has(job.id))
    left = candidates(others, board.fleet(), diary)
  }

  joins
}

// Leaves out the jobs that no crane can lift.
fn candidates(jobs: [Job], fleet: [Crane], diary: Diary) -> List<Candidate> {
  jobs.filter_map(job => {
    able = fleet.filter(crane => crane.can_lift(job))
    soonest = try able.map(crane => diary.first_free(crane)).min()
    Candidate { job, alone: try price_alone(job, able), soonest }
  })
}

// A job that should have been ready by now isn't counted on until it's given a new date.
pub fn leads_on(board: Board, today: Date) -> List<Lead> {
  leads = board.unbooked.filter_map(job => {
    :surveyed(some(expected)) = job.readiness else return none
    Lead { job, expected, alone: try price_alone(job, board.fleet()) }
  })

  leads.filter(lead => lead.expected >= today).sorted_by(lead => lead.expected)
}

fn join_bookings(edit left: List<Candidate>, board: Board, today: Date) -> List<Join> {
  first_day = board.settings.first_lift_day(today)
  var joins = List<Join>()
  for booking in board.bookings.sorted_by(it => it.day) {
    if booking.day < first_day or booking.is_finished() or booking.invoice is not none { continue }
    join = fill(booking, left, board)
    left.retain(candidate => not join.after.group.has(candidate.job.id))
    if not join.joiners.is_empty() { joins.push(join) }
  }

  joins
}

fn fill(before: Booking, left: [Candidate], board: Board) -> Join {
  var group = before.group, joiners = List<Candidate>()
  for candidate in left {
    if not candidate.accepts(before.day) or not is_near_all(candidate.job, group.jobs, board) {
      continue
    }

    larger = Group.of(group.crane, (copy group.jobs) + [candidate.job], board.fleet()) else continue
    if larger.cost() - group.cost() > candidate.alone { continue }
    group = larger
    joiners.push(candidate)
  }

  Join { joiners, before, after: before.with_group(group) }
}

// Begins with the most urgent job, and adds each neighbour that costs no more to bring along than
// to lift alone.
fn gather(left: [Candidate], diary: Diary, board: Board) -> Group {
  fleet = board.fleet()
  var members: List<Candidate> = [left[0]]
  var group =
    cheapest_group(members, fleet, diary) else panic("a candidate has a crane on its soonest day")
  for candidate in left[1..] {
    if not is_near_all(candidate.job, group.jobs, board) { continue }
    larger = cheapest_group((copy members) + [candidate], fleet, diary) else continue
    if larger.cost() - group.cost() > candidate.alone { continue }
    group = larger
    members.push(candidate)
  }

  group
}

// The cheapest crane that covers them all, among those that are free soon enough for each.
fn cheapest_group(members: [Candidate], fleet: [Crane], diary: Diary) -> Group? {
  jobs = members.map(member => member.job)
  in_time = fleet.filter(crane => members.all(member => member.accepts(diary.first_free(crane))))
  groups = in_time.filter_map(crane => Group.of(crane, jobs, fleet))
  groups.min_by(group => (group.cost(), diary.first_free(group.crane)))
}

fn leads_for(group: Group, leads: [Lead], board: Board) -> List<Lead> {
  var found = List<Lead>(), party = copy group.jobs
  for lead in leads {
    if not group.crane.can_lift(lead.job) or not is_near_all(lead.job, party, board) { continue }
    found.push(lead)
    party.push(lead.job)
  }

  found
}

pub fn is_near_all(job: Job, others: [Job], board: Board) -> Bool {
  others.all(other => job.town.is_within(board.settings.nearby, other.town))
}
