// How a booking is priced whenever it or a crane changes. There are three rules:
//
// - A coming day, which is today or later, goes by the cranes as they are now.
// - A past day goes by the cranes' latest tables, but keeps the fees that it had.
// - A finished day, whose lifts are all ticked off, keeps its table and its shares. It comes under
//   one of the other two again if a job is added, taken off or unticked.
//
// The board calls the public functions, one for each kind of change, and they choose the rule.
import time { Date }
import ./bookings { Booking }
import ./cranes { Crane, Fees, price_alone }
import ./groups { Group }
import ./jobs { Job, have_own_ids }
import ./refusals { Refusal }

// The jobs under that crane, with its latest table and fees. A new booking begins with this, even
// if it's entered for a past day.
pub fn latest_group(crane_id: Int, jobs: [Job], cranes: Map<Int, Crane>) -> Group {
  claim if succeeds { cranes.get(crane_id) == result.crane and result.jobs == jobs }
  claim if cranes.get(crane_id) is some(crane) {
    succeeds == (1 <= jobs.size <= crane.lifts_per_day and jobs.all(job => crane.can_lift(job)))
  }

  crane = cranes.get(crane_id) else fail Refusal.gone
  if jobs.first_where(job => not crane.can_lift(job)) is some(job) {
    fail Refusal.cannot_lift(crane, job)
  }

  if jobs.size > crane.lifts_per_day { fail Refusal.day_full(crane) }
  Group.of(crane, jobs, cranes.values()) else fail Refusal.no_jobs
}

// The booking with these jobs, as when one has been added, taken off or unticked.
pub fn with_jobs(booking: Booking, jobs: [Job], cranes: Map<Int, Crane>, today: Date) -> Booking {
  claim if succeeds {
    result.day == booking.day
      and result.group.jobs == jobs
      and cranes.get(booking.group.crane.id) == result.group.crane
  }

  claim if cranes.get(booking.group.crane.id) is some(crane) {
    succeeds == (1 <= jobs.size <= crane.lifts_per_day and jobs.all(job => crane.can_lift(job)))
  }

  group = latest_group(booking.group.crane.id, jobs, cranes)
  if booking.day < today {
    past_day_with(booking, group, cranes.values())
  } else {
    coming_day_with(booking, group)
  }
}

// The booking with this card in place of the one that has its id.
pub fn with_corrected_job(
  booking: Booking,
  job: Job,
  cranes: Map<Int, Crane>,
  today: Date,
) -> Booking {
  if booking.is_finished() { return finished_day_with(booking, job) }
  with_jobs(booking, jobs_with(job, booking.group), cranes, today)
}

fn jobs_with(corrected: Job, group: Group) -> List<Job> {
  group.jobs.map(job => if job.id == corrected.id { corrected } else { job })
}

// A past day that's moved to today or later takes the latest fees, even if it's finished.
pub fn moved_to(booking: Booking, day: Date, cranes: Map<Int, Crane>, today: Date) -> Booking {
  if booking.day < today <= day { return Booking { ..coming_day_again(booking, cranes), day } }
  Booking { ..booking, day }
}

// `cranes` has the crane that was saved, and `before` is what it replaced, unless it's new.
pub fn after_saving_crane(
  booking: Booking,
  saved: Crane,
  before: read Crane?,
  cranes: Map<Int, Crane>,
  today: Date,
) -> Booking {
  var kept = copy booking
  if booking.day < today and before is some(crane) {
    past_day_keeps_fees(edit kept, crane, saved.fees())
  }

  if booking.group.crane.id == saved.id and not booking.is_finished() {
    with_jobs(kept, kept.group.jobs, cranes, today)
  } else {
    after_other_crane_changes(kept, cranes, today)
  }
}

// The booking once another crane has been added, changed or deleted. What a job would pay alone
// depends on every crane, so that can change a coming day's shares.
pub fn after_other_crane_changes(
  take booking: Booking,
  cranes: Map<Int, Crane>,
  today: Date,
) -> Booking {
  if booking.day < today or booking.is_finished() { return booking }
  coming_day_shared_by(booking, cranes.values())
}

// The rule for a coming day.

fn coming_day_with(booking: Booking, group: Group) -> Booking {
  Booking { ..booking.with_group(group), former_fees: [] }
}

fn coming_day_shared_by(booking: Booking, fleet: [Crane]) -> Booking {
  claim result.group.crane == booking.group.crane and result.group.jobs == booking.group.jobs

  group = Group.of(booking.group.crane, booking.group.jobs, fleet)
    else panic("a group's crane covers its jobs")
  booking.with_group(group)
}

// Only the fees are taken, since a finished day keeps its table. Its crane may have been deleted.
fn coming_day_again(booking: Booking, cranes: Map<Int, Crane>) -> Booking {
  latest = cranes.get(booking.group.crane.id) else return booking
  crane = booking.group.crane.with_fees(latest.fees())
  group = Group.of(crane, booking.group.jobs, cranes.values() + [crane])
    else panic("fees don't change what a crane can lift")
  coming_day_with(booking, group)
}

// The rule for a past day.

// Only the jobs and the crane's table are taken from `group`.
fn past_day_with(booking: Booking, group: Group, fleet: [Crane]) -> Booking {
  var kept = copy booking
  past_day_keeps_fees(edit kept, booking.group.crane, group.crane.fees())
  as_charged = fleet.map(crane => booking.as_charged(crane))
  kept.with_group(past_day_group(group, booking.group, as_charged))
}

// Each lift that was in `earlier` keeps its price alone. Any other is priced among `fleet`, which
// includes the group's crane.
fn past_day_group(group: Group, earlier: Group, fleet: [Crane]) -> Group {
  claim result.crane == group.crane and result.jobs == group.jobs
  claim if group.jobs == earlier.jobs and have_own_ids(group.jobs) {
    result.prices_alone == earlier.prices_alone
  }

  prices_alone = group.jobs.map(job => match earlier.jobs.find_where(it => it.is_same_lift(job)) {
    some(at) => earlier.prices_alone[at]
    none => price_alone(job, fleet) else panic("the group's crane covers its jobs")
  })

  group.with_prices_alone(prices_alone)
}

// The booking goes on pricing the crane as it has until now, though its fees become `latest`.
fn past_day_keeps_fees(edit booking: Booking, crane: Crane, latest: Fees) {
  fees = booking.fees_of(crane)
  if fees != latest and not booking.former_fees.has(fees) { booking.former_fees.push(fees) }
}

// The rule for a finished day.

// Correcting a card after the work is done mustn't charge it again at today's prices.
fn finished_day_with(booking: Booking, corrected: Job) -> Booking {
  crane = booking.group.crane
  group = Group.of(crane, jobs_with(corrected, booking.group), [crane])
    else fail Refusal.cannot_lift(crane, corrected)
  booking.with_group(group.with_prices_alone(booking.group.prices_alone))
}
