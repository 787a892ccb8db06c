// What's written on a job card.
import json { Json }
import time { Date }
import ./towns { Town }
import ./units { Kilograms, Name, Reach }

// A surveyed job may have a day on which the fitter expects it to be ready.
pub type Readiness = surveyed(expected: Date?) | ready(since: Date)

pub Readiness is Json

pub data Job is Json {
  key id: Int,
  customer: Name,
  town: Town,
  weight: Kilograms,
  reach: Reach,
  promised: Date,
  readiness: Readiness,
  has_hot_water: Bool = true,
  // The address, and anything else that the crane's operator should know.
  site_notes: Text = "",
  // The weight of the tank that comes down from the same spot, as part of the same lift.
  old_tank: Kilograms? = none,
}

pub fn Job.is_ready(self) -> Bool { @readiness is :ready(_) }

// What the crane has to bear. The two tanks are never on the hook together.
pub fn heavier_tank(new_tank: Kilograms, old_tank: Kilograms?) -> Kilograms {
  claim result >= new_tank and (result == new_tank or old_tank == result)
  claim if old_tank is some(weight) { result >= weight }

  if old_tank is some(weight) { max(new_tank, weight) } else { new_tank }
}

pub fn Job.heaviest(self) -> Kilograms { heavier_tank(@weight, @old_tank) }

pub fn Job.is_same_lift(self, other: Job) -> Bool {
  @id == other.id and @heaviest() == other.heaviest() and @reach == other.reach
}

// A lift on the promised day isn't late.
pub fn Job.is_late_on(self, day: Date) -> Bool { @promised < day }

pub fn late_on(day: Date, jobs: [Job]) -> List<Job> { jobs.filter(job => job.is_late_on(day)) }

pub spec fn has_id(jobs: [Job], id: Int) -> Bool {
  any job in jobs { job.id == id }
}

pub spec fn have_own_ids(jobs: [Job]) -> Bool {
  every i, a in jobs {
    every j, b in jobs { i == j or a.id != b.id }
  }
}

pub spec fn share_no_id(these: [Job], those: [Job]) -> Bool {
  every a in these {
    every b in those { a.id != b.id }
  }
}

// Homes without hot water come first, and then the earliest promises.
pub fn by_urgency(jobs: [Job]) -> List<Job> {
  claim is_permutation(result, jobs)
  claim if have_own_ids(jobs) { have_own_ids(result) }
  claim every i in 1..result.size { result[i].has_hot_water or not result[i - 1].has_hot_water }

  jobs.sorted_by(job => (job.has_hot_water, job.promised.day_number(), job.id))
}
