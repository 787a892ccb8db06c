// The list that a crane's operator works from.
import ./groups { Group }
import ./jobs { Job }
import ./lifting { Row }

// `row` is the one in the crane's table that the lift was checked against.
pub data Lift { job: Job, row: Row }

// Homes without hot water are first, in case the day is cut short. Otherwise it runs west to east.
pub fn lift_list(group: Group) -> List<Lift> {
  claim is_permutation(result.map(lift => lift.job), group.jobs)
  claim every lift in result {
    group.crane.lifting.rows.has(lift.row)
      and lift.row.reach >= lift.job.reach
      and lift.row.capacity >= lift.job.heaviest()
  }

  claim every i in 1..result.size {
    result[i].job.has_hot_water or not result[i - 1].job.has_hot_water
  }

  in_order = group.jobs.sorted_by(job => (job.has_hot_water, job.town.longitude))
  in_order.map(job => {
    row = group.crane.lifting.row_for(job.reach) else panic("a group's crane reaches all its jobs")
    Lift { job, row }
  })
}
