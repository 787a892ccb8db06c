// Making, changing and ticking off a booking.
part of board

// Whether the crane, as it's entered now, has time for that many more lifts on the day.
pub spec fn Board.has_room(self, crane: Crane, day: Date, lifts: Int) -> Bool {
  @cranes.get(crane.id) == crane
    and 1 <= lifts <= crane.lifts_per_day
    and every booking in @bookings {
      if booking.hires(crane.id, day) {
        booking.group.crane == crane and booking.group.jobs.size + lifts <= crane.lifts_per_day
      }
    }
}

spec fn Board.can_book(self, job_ids: [Int], crane_id: Int, day: Date) -> Bool {
  @cranes.get(crane_id) is some(crane)
    and @has_room(crane, day, job_ids.size)
    and job_ids.all_distinct(id => id)
    and every id in job_ids {
      any job in @unbooked { job.id == id and job.is_ready() and crane.can_lift(job) }
    }
}

// Books ready jobs, and returns their booking. If the crane is already coming that day, they join
// it.
pub fn Board.book(
  edit self,
  job_ids: [Int],
  crane_id: Int,
  day: Date,
  today: Date,
) -> ignorable Booking {
  claim if fails { identical(self, old self) }
  claim if (old self).can_book(job_ids, crane_id, day) { succeeds }
  claim if succeeds {
    @bookings.has(result)
      and result.hires(crane_id, day)
      and every job in old @unbooked { job_ids.has(job.id) == result.group.jobs.has(job) }
  }

  // The cranes, the other jobs and the other days are left alone.
  claim identical(@cranes, old @cranes)
  claim every job in old @unbooked { job_ids.has(job.id) or @unbooked.has(job) }
  claim every other in @bookings { other.hires(crane_id, day) or (old @bookings).has(other) }

  proof if @can_book(job_ids, crane_id, day) { one_job_for_each_id(@unbooked, job_ids) }

  // The planner lists jobs in this order too, so an odd cent falls where the plan showed it.
  jobs = by_urgency(@unbooked.filter(job => job_ids.has(job.id)))
  prove jobs.size == @unbooked.count(job => job_ids.has(job.id))
  if jobs.size != job_ids.size { fail Refusal.gone }
  if jobs.is_empty() { fail Refusal.no_jobs }
  if jobs.first_where(job => not job.is_ready()) is some(job) { fail Refusal.not_ready(job) }

  prove have_own_ids(jobs)
  prove every job in jobs { @unbooked.has(job) and job_ids.has(job.id) }

  booking = if @bookings.first_where(other => other.hires(crane_id, day)) is some(earlier) {
    prove share_no_id(earlier.group.jobs, jobs)
    prove have_own_ids(earlier.group.jobs + jobs)
    pricing.with_jobs(earlier, earlier.group.jobs + jobs, @cranes, today)
  } else {
    group = pricing.latest_group(crane_id, jobs, @cranes)
    Booking { id: @new_id(), day, group }
  }

  @put_booking(booking, job_ids)
  booking
}

// Adds the booking, or puts it in place of the one that it has grown from. `job_ids` are its new
// jobs.
fn Board.put_booking(edit self, booking: Booking, job_ids: [Int]) {
  proved require @can_put(booking)
  proved require every job in @unbooked {
    job_ids.has(job.id) == has_id(booking.group.jobs, job.id)
  }

  claim @bookings.has(booking) and identical(@cranes, old @cranes)
  claim every job in old @unbooked { job_ids.has(job.id) or @unbooked.has(job) }
  claim every other in @bookings { other == booking or (old @bookings).has(other) }

  @unbooked.retain(job => not job_ids.has(job.id))
  @bookings.retain(other => other.id != booking.id)
  prove every i, other in @bookings {
    every j in 0..i { share_no_id(other.group.jobs, @bookings[j].group.jobs) }
  }

  prove every other in @bookings {
    share_no_id(other.group.jobs, @unbooked) and share_no_id(booking.group.jobs, other.group.jobs)
  }

  @bookings.push(booking)
}

// Makes a booked job ready again. A booking goes with its last job.
pub fn Board.unbook(edit self, job_id: Int, today: Date) {
  at = @position_holding(job_id) else fail Refusal.gone
  leaving = @bookings[at].group.jobs.filter(job => job.id == job_id)
  staying = @bookings[at].group.jobs.filter(job => job.id != job_id)
  if staying.is_empty() {
    _ = @bookings.remove(at)
  } else {
    var booking = pricing.with_jobs(@bookings[at], staying, @cranes, today)
    booking.installed_ids.retain(id => id != job_id)
    @bookings[at] = booking
  }

  prove every booking in @bookings { not has_id(booking.group.jobs, job_id) }
  @unbooked.append(leaving)
}

fn Board.position_of(self, booking_id: Int) -> Size {
  @bookings.find_where(booking => booking.id == booking_id) else fail Refusal.gone
}

// Takes off every job that hasn't been installed.
pub fn Board.cancel(edit self, booking_id: Int, today: Date) {
  booking = copy @bookings[@position_of(booking_id)]
  for job in booking.group.jobs {
    if not booking.is_installed(job) { @unbook(job.id, today) }
  }
}

pub fn Board.move_booking(edit self, booking_id: Int, day: Date, today: Date) {
  claim if fails { identical(self, old self) }

  // No change of day puts an installed job's lift in the future. A board that was saved with one
  // there still has to open, so this can't be a claim on the type.
  claim @bookings.size == (old @bookings).size
  claim every i, after in @bookings {
    if after.day > today and after.day != (old @bookings)[i].day {
      every job in after.group.jobs { not after.installed_ids.has(job.id) }
    }
  }

  at = @position_of(booking_id)
  booking = @bookings[at]
  if booking.day == day { return }
  if day > today and booking.group.jobs.first_where(job => booking.is_installed(job)) is some(job) {
    fail Refusal.already_installed(job)
  }

  if not @is_free(booking.group.crane.id, day) { fail Refusal.crane_taken(booking.group.crane) }
  @bookings[at] = pricing.moved_to(booking, day, @cranes, today)
  @bookings[at].is_confirmed = false
}

pub fn Board.set_confirmed(edit self, booking_id: Int, is_confirmed: Bool) {
  @bookings[@position_of(booking_id)].is_confirmed = is_confirmed
}

pub fn Board.set_invoice(edit self, booking_id: Int, invoice: Price?) {
  @bookings[@position_of(booking_id)].invoice = invoice
}

pub fn Board.install(edit self, job_id: Int, today: Date) {
  // A booking whose day is still to come is left alone.
  claim every booking in @bookings { booking.day <= today or (old @bookings).has(booking) }

  at = @position_holding(job_id) else fail Refusal.gone
  edit booking = @bookings[at]
  if booking.day > today { fail Refusal.not_due(booking.day) }
  if not booking.installed_ids.has(job_id) { booking.installed_ids.push(job_id) }
}

// The lift is to come again, so it's checked against the crane's table as that is now.
pub fn Board.uninstall(edit self, job_id: Int, today: Date) {
  claim keeps_past_prices(old @bookings, @bookings, today)

  at = @position_holding(job_id) else fail Refusal.gone
  var booking = pricing.with_jobs(@bookings[at], @bookings[at].group.jobs, @cranes, today)
  booking.installed_ids.retain(id => id != job_id)
  @bookings[at] = booking
}
