// What the proof of `Board.book` needs.
part of board

// Its jobs are on the board. It has all those of the booking with its id, and shares neither a job
// nor its crane's day with any other.
spec fn Board.can_put(self, booking: Booking) -> Bool {
  (crane, jobs) = (booking.group.crane, booking.group.jobs)
  @cranes.get(crane.id) == crane
    and booking.id <= @last_id
    and not booking.is_confirmed
    and have_own_ids(jobs)
    and (every job in jobs { has_card(@unbooked, @bookings, job.id) })
    and every other in @bookings {
      if other.id == booking.id {
        every job in other.group.jobs { jobs.has(job) }
      } else {
        share_no_id(jobs, other.group.jobs) and not other.hires(crane.id, booking.day)
      }
    }
}

proof fn one_job_for_each_id(jobs: [Job], ids: [Int]) {
  require have_own_ids(jobs), ids.all_distinct(id => id), every id in ids { has_id(jobs, id) }
  decreases ids.size
  claim jobs.count(job => ids.has(job.id)) == ids.size

  if ids.size > 0 {
    one_job_for_each_id(jobs, ids[1..])
    one_job_with_id(jobs, ids[0])
  }
}

proof fn one_job_with_id(jobs: [Job], id: Int) {
  require have_own_ids(jobs)
  claim jobs.count(job => job.id == id) == Int(has_id(jobs, id))

  if jobs.size > 0 { one_job_with_id(jobs[..jobs.size - 1], id) }
}
