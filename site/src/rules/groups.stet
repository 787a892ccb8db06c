// Jobs that share one crane for a day. Every suggestion and every booking holds a Group, so its
// claims cover all the grouping that the page does.
import json { Json }
import ./cranes { Crane, price_alone }
import ./jobs { Job }
import ./units { Euros, Price }

// `prices_alone` has what each job would cost with a crane to itself, and the shares go by it. On a
// coming day's booking, it's worked out again at each change to its jobs or to any crane. On a past
// day's, only a lift that's added or altered is priced, and a finished day's stays (pricing.stet).
pub type Group {
  pub readonly crane: Crane,
  pub readonly jobs: List<Job>,
  pub readonly prices_alone: List<Price>,
}
  // No job is under a crane whose capacity at its reach is too low, for either of its tanks.
  claim every job in @jobs { @crane.lifting.allows(job.weight, job.reach) }
  claim every job in @jobs {
    if job.old_tank is some(weight) { @crane.lifting.allows(weight, job.reach) }
  }
  claim 1 <= @jobs.size <= @crane.lifts_per_day
  claim @prices_alone.size == @jobs.size

pub Group is Json

// `fleet` is every crane that the jobs could have hired instead.
pub fn Group.of(crane: Crane, jobs: [Job], fleet: [Crane]) -> Group? {
  claim (result is not none)
    == (1 <= jobs.size <= crane.lifts_per_day and jobs.all(job => crane.can_lift(job)))
  claim if result is some(group) { group.crane == crane and group.jobs == jobs }
  claim if result is some(group) and fleet.has(crane) {
    every i, job in jobs { price_alone(job, fleet) == group.prices_alone[i] }
  }

  if jobs.is_empty() or jobs.size > crane.lifts_per_day { return none }
  if not jobs.all(job => crane.can_lift(job)) { return none }
  Group {
    crane,
    jobs,
    prices_alone: jobs.map(job => price_alone(job, fleet) else crane.price_for_one()),
  }
}

pub fn Group.with_prices_alone(self, prices_alone: [Price]) -> Group {
  proved require prices_alone.size == @jobs.size
  claim result.crane == @crane and result.jobs == @jobs and result.prices_alone == prices_alone

  Group { ..self, prices_alone }
}

pub fn Group.cost(self) -> Euros { @crane.cost(@jobs.size) }

pub fn Group.cost_apart(self) -> Euros { @prices_alone.sum(price => price) }

pub fn Group.has(self, job_id: Int) -> Bool { @jobs.any(job => job.id == job_id) }

pub fn Group.lacks_hot_water(self) -> Bool { @jobs.any(job => not job.has_hot_water) }

pub fn Group.first_promised(self) -> Job {
  @jobs.min_by(job => job.promised) else panic("a group is never empty")
}

pub data Share { job: Job, alone: Price, amount: Euros }

// Splits a cost in proportion to what each job would pay alone. So everyone saves the same
// fraction, and a light tank doesn't pay for the large crane that its neighbour needs.
pub fn Group.split(self, cost: Euros) -> List<Share> {
  claim result.sum(share => share.amount.units) == cost.units
  claim result.map(share => share.job) == @jobs
  claim result.map(share => share.alone) == @prices_alone
  claim if cost >= 0 {
    every share in result { share.amount >= 0 }
  }

  // Where sharing is no dearer in all, nobody pays more than they would alone, or is paid to come.
  claim if 0 <= cost.units <= @prices_alone.sum(price => price.units) {
    every share in result { 0 <= share.amount <= share.alone }
  }

  amounts = cost.split_by_weights(@prices_alone.map(price => price.units))
    else panic("every price is above zero")
  List.filled_by(@jobs.size, i => Share {
    job: @jobs[i],
    alone: @prices_alone[i],
    amount: amounts[i],
  })
}
