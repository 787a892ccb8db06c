// Gathers the ready jobs into crane days. The search is greedy, and may miss a cheaper arrangement.
import time { Date }
import ./board { Board }
import ./bookings { Booking }
import ./cranes { Crane, price_alone }
import ./free_days { FreeDays }
import ./groups { Group }
import ./jobs { Job, by_urgency, have_own_ids }
import ./orders { Order, all_fit, crews_left_after, is_open, open_day_suits_diary }
import ./units { Euros, Price }

part proofs/arrangement

// A ready job, with what a crane of its own would cost and the first day that one could come.
pub data Candidate { job: Job, alone: Price, soonest: Date }

fn Candidate.accepts(self, day: Date) -> Bool {
  day <= @soonest or (@job.has_hot_water and day <= @job.promised)
}

// Whether a crane of its own would cost less than `price`, and could come by `day` or else without
// making the job late or leaving it cold.
fn Candidate.has_cheaper_way(
  self,
  price: Euros,
  day: Date,
  fleet: [Crane],
  free_days: FreeDays,
) -> Bool {
  latest = if @job.has_hot_water { max(day, @job.promised) } else { day }
  cheaper = fleet.filter(crane => crane.price_for_one() < price)
  cheaper.any(crane => crane.can_lift(@job) and free_days.first_free(crane) <= latest)
}

// Jobs to add to a crane that's already coming. `after` is the booking once they've joined.
pub type Join {
  pub readonly joiners: List<Candidate>,
  pub readonly before: Booking,
  pub readonly after: Booking,
}
  // Holding a job back for a later booking is waiting too, so the same rule applies.
  claim every joiner in @joiners {
    if @before.day > joiner.soonest {
      @before.day <= joiner.job.promised and joiner.job.has_hot_water
    }
  }
  claim @after.group.crane == @before.group.crane
    and @after.group.jobs == @before.group.jobs + @joiners.map(joiner => joiner.job)

pub fn Join.jobs(self) -> List<Job> { @joiners.map(joiner => joiner.job) }
pub fn Join.cost_apart(self) -> Euros { @joiners.sum(joiner => joiner.alone) }

// It goes by the tariff, even if the booking has an invoice.
pub fn Join.extra_cost(self) -> Euros { @after.group.cost() - @before.group.cost() }

pub fn Join.order(self) -> Order {
  Order { jobs: @jobs(), crane: @before.group.crane, day: @before.day }
}

// The joins are found first. The jobs that are left are then taken a group at a time, most urgent
// first, and the caller chooses each group's day.
pub type Arrangement {
  pub readonly board: read Board,
  pub readonly joins: List<Join>,
  pub readonly free_days: FreeDays,
  left: List<Candidate>,
  pub readonly today: Date,
  // The groups that have been given a day.
  pub readonly placed: ProofOnly<List<Order>>,
}
  // The free days and each job's soonest day allow for the groups that have been placed.
  claim every crane_id: Int {
    every day: Date {
      @free_days.offers(crane_id, day) == is_open(@board, @today, @placed, crane_id, day)
    }
  }
  claim every day: Date {
    @free_days.crews_left(day) == crews_left_after(@placed, @board, day)
  }
  claim every candidate in @left { candidate.is_dated_by(@board.fleet(), @free_days) }

  // A join leaves the operator's notice, and keeps nobody from a crane that they need sooner.
  claim every join in @joins {
    @board.calendar().is_enough_notice(@today, join.before.day)
      and join.order().is_timely(@board, @today, [])
  }

  // No job is added to a booking that clashes, and no group makes one clash.
  claim every join in @joins { @board.has_clear_day(join.before) }
  claim every order in @placed { order.suits_diary(@board, @placed) }

  // What has been arranged can all be booked.
  claim all_fit(@placed, @board) and all_fit(@joins.map(Join.order), @board)
  claim every order in @placed {
    every join in @joins { order.is_apart_from(join.order()) }
  }
  claim every join in @joins { @board.bookings.has(join.before) }

  // Each job that needs a day is either left or arranged, and never both.
  claim are_ready_on(@left, @board)
  claim every order in @placed { has_none_of(@left, order.jobs) }
  claim every join in @joins { has_none_of(@left, join.jobs()) }
  claim every job in @board.unbooked {
    if needs_a_day(job, @board) { has_job(@left, job) or is_arranged(job, @placed, @joins) }
  }

pub fn Arrangement.new(board: Board, today: Date) -> Arrangement {
  claim identical(result.board, board) and result.today == today and result.placed.size == 0

  ready = by_urgency(board.unbooked.filter(job => job.is_ready()))
  free_days = FreeDays(board, today)
  var left = candidates(ready, board.fleet(), free_days)
  joins = join_bookings(edit left, free_days, board, today)
  Arrangement { board, joins, free_days, left, today, placed: proof_only([]) }
}

pub fn Arrangement.next_group(self) -> Group? {
  claim if result is none {
    every job in @board.unbooked {
      if needs_a_day(job, @board) { is_arranged(job, @placed, @joins) }
    }
  }

  claim if result is some(group) { @can_place(group) and are_nearby(group.jobs, @board) }
  claim if result is some(group) {
    Order.for_group(group, @free_days.first_free(group.crane)).is_timely(@board, @today, @placed)
  }

  if @left.is_empty() { return none }

  // A neighbour with hot water never moves the group to a crane that would delay a home without it.
  gather(@left, @free_days, @board, (group, neighbour, crane) => {
    not (neighbour.has_hot_water and delays_cold_home(group, crane, @left, @free_days, @board))
  })
}

// The cheapest crane that covers a group, where the group was given a dearer one.
pub data PassedOver { crane: Crane, cost: Euros, reason: WhyPassedOver }

pub type WhyPassedOver = not_free_in_time | left_to_cold_home

// Takes the group that `next_group` has just given. That has the cheapest crane which is free soon
// enough and delays no home without hot water, so any cheaper one fails one of those two tests.
pub fn Arrangement.passed_over(self, group: Group) -> PassedOver? {
  fleet = @board.fleet()
  cheaper = fleet.filter(crane => crane.cost(group.jobs.size) < group.cost())
  cheapest = try cheaper.filter_map(crane => Group.of(crane, group.jobs, fleet)).min_by(Group.cost)
  is_free = @free_days.is_free(cheapest.crane, @free_days.first_free(group.crane))
  PassedOver {
    crane: cheapest.crane,
    cost: cheapest.cost(),
    reason: if is_free { :left_to_cold_home } else { :not_free_in_time },
  }
}

// Reserves the group's crane and a crew for the day, so that all the groups can be booked.
pub fn Arrangement.place(edit self, group: Group, day: Date) {
  proved require @can_place(group) and @free_days.offers(group.crane.id, day)
  claim identical(@board, old @board) and @today == old @today and @joins == old @joins
  claim @placed == old @placed + [Order.for_group(group, day)]

  proof open_day_suits_diary(Order.for_group(group, day), @placed, @board, @today)
  @placed = proof_only(@placed + [Order.for_group(group, day)])
  @free_days.reserve(group.crane, day)
  others = @left.map(candidate => candidate.job).filter(job => not group.has(job.id))
  prove have_own_ids(others)
  @left = candidates(others, @board.fleet(), @free_days)
}

// Leaves out the jobs that no crane can lift.
fn candidates(jobs: [Job], fleet: [Crane], free_days: FreeDays) -> List<Candidate> {
  claim if have_own_ids(jobs) { are_distinct(result) }
  claim every candidate in result { jobs.has(candidate.job) }
  claim every job in jobs {
    if fleet.any(crane => crane.can_lift(job)) { has_job(result, job) }
  }

  claim every candidate in result { candidate.is_dated_by(fleet, free_days) }

  jobs.filter_map(job => {
    able = fleet.filter(crane => crane.can_lift(job))
    soonest = try able.map(crane => free_days.first_free(crane)).min()
    Candidate { job, alone: try price_alone(job, able), soonest }
  })
}

fn join_bookings(
  edit left: List<Candidate>,
  free_days: FreeDays,
  board: Board,
  today: Date,
) -> List<Join> {
  proved require are_ready_on(left, board)
  claim are_distinct(left) and all_fit(result.map(Join.order), board)
  claim every join in result {
    board.bookings.has(join.before) and has_none_of(left, join.jobs())
  }

  claim every candidate in old left {
    left.has(candidate) or any join in result { join.jobs().has(candidate.job) }
  }

  claim every candidate in left { (old left).has(candidate) }
  claim every join in result {
    board.calendar().is_enough_notice(today, join.before.day)
      and board.has_clear_day(join.before)
      and every joiner in join.joiners { (old left).has(joiner) }
  }

  first_day = board.calendar().first_lift_day(today)
  var joins = List<Join>()
  bookings = board.bookings.sorted_by(it => it.day)
  prove every i, a in bookings {
    every j, b in bookings { i == j or not a.hires(b.group.crane.id, b.day) }
  }

  for at, booking in bookings {
    invariant are_distinct(left) and every candidate in left { (old left).has(candidate) }
    invariant all_fit(joins.map(Join.order), board)
    invariant every join in joins {
      bookings[..at].has(join.before) and has_none_of(left, join.jobs())
    }

    invariant every join in joins {
      first_day <= join.before.day
        and board.has_clear_day(join.before)
        and every joiner in join.joiners { (old left).has(joiner) }
    }

    invariant every candidate in old left {
      left.has(candidate) or any join in joins { join.jobs().has(candidate.job) }
    }

    if booking.day < first_day or booking.is_finished() { continue }
    if not board.has_clear_day(booking) { continue }
    join = fill(booking, left, free_days, board)
    prove has_none_of(left, booking.group.jobs)
    prove every candidate in left {
      join.after.group.has(candidate.job.id) == join.jobs().has(candidate.job)
    }

    prove join.joiners.is_empty() or join.order().fits(board)
    prove every earlier in joins { join.order().is_apart_from(earlier.order()) }
    left.retain(candidate => not join.after.group.has(candidate.job.id))
    if not join.joiners.is_empty() { joins.push(join) }
  }

  joins
}

fn fill(before: Booking, left: [Candidate], free_days: FreeDays, board: Board) -> Join {
  proved require are_distinct(left)
  claim have_own_ids(result.jobs())
  claim every job in result.jobs() { before.group.crane.can_lift(job) }
  claim result.before == before and every joiner in result.joiners { left.has(joiner) }

  var group = before.group, joiners = List<Candidate>()
  for at, candidate in left {
    invariant group.crane == before.group.crane
      and group.jobs == before.group.jobs + joiners.map(joiner => joiner.job)
    invariant are_distinct(joiners)
      and every joiner in joiners { left[..at].has(joiner) and joiner.accepts(before.day) }

    if not candidate.accepts(before.day) or not is_near_all(candidate.job, group.jobs, board) {
      continue
    }

    larger = Group.of(group.crane, (copy group.jobs) + [candidate.job], board.fleet()) else continue
    extra = larger.cost() - group.cost()
    if candidate.has_cheaper_way(extra, before.day, board.fleet(), free_days) { continue }
    group = larger
    joiners.push(candidate)
  }

  Join { joiners, before, after: before.with_group(group) }
}

// Begins with the most urgent job, and adds each neighbour, unless it would be cheaper to lift it
// alone and a crane is free in time for that. `may_take` says whether the group so far may take a
// crane in order to bring that neighbour along.
fn gather(
  left: [Candidate],
  free_days: FreeDays,
  board: Board,
  may_take: fn(Group, Job, Crane) -> Bool,
) -> Group {
  proved require are_distinct(left)
  claim board.fleet().has(result.crane)
    and have_own_ids(result.jobs)
    and are_nearby(result.jobs, board)
  claim every job in result.jobs {
    any candidate in left {
      candidate.job == job and candidate.accepts(free_days.first_free(result.crane))
    }
  }

  fleet = board.fleet()
  var members: List<Candidate> = [left[0]]
  var group = cheapest_group(members, fleet, free_days, _ => true)
    else panic("a candidate has a crane on its soonest day")
  for at, candidate in left[1..] {
    invariant fleet.has(group.crane) and are_distinct(members) and are_nearby(group.jobs, board)
    invariant group.jobs == members.map(member => member.job)
    invariant every member in members {
      left[..at + 1].has(member) and member.accepts(free_days.first_free(group.crane))
    }

    if not is_near_all(candidate.job, group.jobs, board) { continue }
    larger = cheapest_group((copy members) + [candidate], fleet, free_days, crane => {
      may_take(group, candidate.job, crane)
    }) else continue

    extra = larger.cost() - group.cost()
    if extra > candidate.alone {
      // The job can't count on the day that the group would take without it.
      var rest = copy free_days
      rest.reserve(group.crane, free_days.first_free(group.crane))
      if candidate.has_cheaper_way(extra, free_days.first_free(larger.crane), fleet, rest) {
        continue
      }
    }

    group = larger
    members.push(candidate)
  }

  group
}

// Whether any other home without hot water would get a later day, if the group took `crane` in
// place of its own. Those homes are arranged first, so a group that has none can't delay one.
fn delays_cold_home(
  group: Group,
  crane: Crane,
  left: [Candidate],
  free_days: FreeDays,
  board: Board,
) -> Bool {
  proved require are_distinct(left)

  // The day's last crew takes the whole day, whichever crane it meets.
  day = free_days.first_free(group.crane)
  if crane.id == group.crane.id or not group.lacks_hot_water() or free_days.crews_left(day) == 1 {
    return false
  }

  cold = left.map(it => it.job).filter(job => not job.has_hot_water and not group.has(job.id))
  before = days_of_cold_homes(cold, group.crane, free_days, board)
  days_of_cold_homes(cold, crane, free_days, board).any((id, after) => after > before[id])
}

// Each home's day, by its id, if these are arranged by themselves once `taken` has been given its
// first free day. None has hot water, so any group may take any crane. Each pass gives a day to at
// least one of them, so the loop ends.
fn days_of_cold_homes(
  jobs: [Job],
  taken: Crane,
  free_days: FreeDays,
  board: Board,
) -> Map<Int, Date> {
  proved require have_own_ids(jobs)

  var rest = copy free_days, days = Map<Int, Date>()
  rest.reserve(taken, rest.first_free(taken))
  loop {
    left = candidates(jobs.filter(job => not days.has(job.id)), board.fleet(), rest)
    if left.is_empty() { return days }
    group = gather(left, rest, board, (_, _, _) => true)
    day = rest.first_free(group.crane)
    for job in group.jobs { days[job.id] = day }
    rest.reserve(group.crane, day)
  }
}

// The cheapest crane that covers them all, among those that are allowed and are free soon enough
// for each.
fn cheapest_group(
  members: [Candidate],
  fleet: [Crane],
  free_days: FreeDays,
  is_allowed: fn(Crane) -> Bool,
) -> Group? {
  claim if result is some(group) {
    fleet.has(group.crane)
      and group.jobs == members.map(member => member.job)
      and every member in members { member.accepts(free_days.first_free(group.crane)) }
  }

  jobs = members.map(member => member.job)
  in_time =
    fleet.filter(crane => members.all(member => member.accepts(free_days.first_free(crane))))
  var groups = in_time.filter_map(crane => Group.of(crane, jobs, fleet))
  groups.sort_by(group => (group.cost(), free_days.first_free(group.crane)))
  groups.first_where(group => is_allowed(group.crane))
}

// Every two of the jobs are within the distance in the settings.
pub spec fn are_nearby(jobs: [Job], board: Board) -> Bool {
  every a in jobs {
    every b in jobs { a.town.is_within(board.settings.nearby, b.town) }
  }
}

pub fn is_near_all(job: Job, others: [Job], board: Board) -> Bool {
  others.all(other => job.town.is_within(board.settings.nearby, other.town))
}
