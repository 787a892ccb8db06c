// The list that a crane's operator works from.
import ./groups { Group }
import ./jobs { Job }
import ./lifting { Row }

// `row` is the one in the crane's table that the lift was checked against.
pub data Lift { job: Job, row: Row }

// Homes without hot water are first, in case the day is cut short. Otherwise it runs west to east.
pub fn lift_list(group: Group) -> List<Lift> {
  claim is_permutation(result.map(lift => lift.job), group.jobs)
  claim every lift in result {
    group.crane.lifting.rows.has(lift.row)
      and lift.row.reach >= lift.job.reach
      and lift.row.capacity >= lift.job.heaviest()
  }

  claim every i in 1..result.size {
    result[i].job.has_hot_water or not result[i - 1].job.has_hot_water
  }

  in_order = group.jobs.sorted_by(job => (job.has_hot_water, job.town.longitude))
  in_order.map(job => {
    row = group.crane.lifting.row_for(job.reach) else panic("a group's crane reaches all its jobs")
    Lift { job, row }
  })
}

// What the fitter has to cart away. The weight is in kilograms.
pub data OldTanks { count: Int, weight: Int }

// Those of all the group's jobs, or none if it has no old tank.
pub fn old_tanks(group: Group) -> OldTanks? {
  claim (result is none) == group.jobs.all(job => job.old_tank is none)
  claim if result is some(total) {
    total.count == group.jobs.count(job => job.old_tank is not none)
      and total.weight == group.jobs.sum(job => job.old_tank else 0)
  }

  weights = group.jobs.filter_map(job => job.old_tank)
  if weights.is_empty() { none } else { OldTanks { count: weights.size, weight: weights.sum() } }
}
