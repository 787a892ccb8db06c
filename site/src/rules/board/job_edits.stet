// Adding, correcting and deleting a job's card.
part of board

// Adds the job, or replaces the one with its id. A booked job has to stay within its crane's table.
pub fn Board.save_job(edit self, job: Job, today: Date) {
  claim every id: Int {
    has_card(@unbooked, @bookings, id)
      == (has_card(old @unbooked, old @bookings, id) or id == job.id)
  }

  // The card has what was entered, so a booking can't go by a tank's earlier weight.
  claim if succeeds {
    @unbooked.has(job) or any booking in @bookings { booking.group.jobs.has(job) }
  }

  if @position_holding(job.id) is some(at) {
    @bookings[at] = pricing.with_corrected_job(@bookings[at], job, @cranes, today)
  } else if @unbooked.find_where(other => other.id == job.id) is some(at) {
    @unbooked[at] = job
  } else {
    @unbooked.push(job)
    @last_id = max(@last_id, job.id)
  }
}

pub fn Board.set_readiness(edit self, job_id: Int, readiness: Readiness) {
  at = @unbooked.find_where(job => job.id == job_id) else fail Refusal.gone
  @unbooked[at].readiness = readiness
}

// Takes the card as the fitter last saw it, and refuses if it has changed since.
pub fn Board.remove_job(edit self, seen: Job) {
  claim succeeds == (old @unbooked).has(seen)
  claim if fails { identical(self, old self) }
  claim if succeeds {
    every id: Int {
      has_card(@unbooked, @bookings, id)
        == (has_card(old @unbooked, old @bookings, id) and id != seen.id)
    }
  }

  at = @unbooked.find(seen) else fail Refusal.gone
  _ = @unbooked.remove(at)
}
