// All that the fitter has entered, and the ways that it can change.
import json { Json }
import time { Date }
import ./bookings { Booking }
import ./calendar { Calendar }
import ./closures { Closures }
import ./cranes { Crane, price_alone }
import ./jobs { Job, Readiness, by_urgency, has_id, have_own_ids, share_no_id }
import ./pricing
import ./refusals { Refusal }
import ./settings { Settings }
import ./units { Price }

part proofs/board

pub const most_days_in_range = 366

// A job is either among the unbooked ones or inside a booking, so its stage can't disagree with
// where it is. A finished booking is history, and keeps its crane as it was on the day.
pub type Board {
  pub readonly unbooked: List<Job> = [],
  pub readonly bookings: List<Booking> = [],
  pub readonly cranes: Map<Int, Crane> = Map(),
  pub readonly closures: Closures = Closures(),
  // Each crane's id, with a day on which its operator is taken.
  pub readonly busy_days: Set<(Int, Date)> = Set(),
  pub settings: Settings = Settings {},
  last_id: Int = 0,
}
  // Lifts that are still to come go by their crane's latest table, and never by an old copy.
  claim every booking in @bookings {
    booking.is_finished() or @cranes.get(booking.group.crane.id) == booking.group.crane
  }
  claim every id, crane in @cranes { crane.id == id }

  // No two cards share an id, so a job is in one place.
  // allow(slow-guard): With 1,000 bookings, some years' work, these claims add 0.03 s to a read.
  claim have_own_ids(@unbooked) and every i, booking in @bookings {
    have_own_ids(booking.group.jobs)
      and share_no_id(booking.group.jobs, @unbooked)
      and every j in 0..i { share_no_id(booking.group.jobs, @bookings[j].group.jobs) }
  }

  // Nor do two bookings share an id, and a crane has one booking a day.
  // allow(slow-guard): The time above includes this claim's.
  claim every i, booking in @bookings {
    every j in 0..i {
      booking.id != @bookings[j].id
        and (booking.group.crane.id != @bookings[j].group.crane.id
          or booking.day != @bookings[j].day)
    }
  }

  // Every id on the board has been given out, and the count never goes back, so the next is new.
  claim every job in @unbooked { job.id <= @last_id }
  claim every id, _ in @cranes { id <= @last_id }
  claim every booking in @bookings {
    max(booking.id, booking.group.crane.id) <= @last_id
      and every job in booking.group.jobs { job.id <= @last_id }
  }
  claim every method { @last_id >= old @last_id }

  // A card comes or goes only by being saved or deleted.
  claim every method except [save_job, remove_job] {
    every id: Int {
      has_card(@unbooked, @bookings, id) == has_card(old @unbooked, old @bookings, id)
    }
  }

  // Only these change the cranes, and each claims that the shares follow.
  claim every method except [save_crane, remove_crane] { identical(@cranes, old @cranes) }

  // A confirmation stands only for the jobs, the crane and the day that the operator confirmed.
  claim every method except [set_confirmed] {
    every booking in @bookings {
      if booking.is_confirmed {
        any before in old @bookings { before.is_confirmed and booking.has_same_list(before) }
      }
    }
  }

pub Board is Json

spec fn has_card(unbooked: [Job], bookings: [Booking], id: Int) -> Bool {
  has_id(unbooked, id) or any booking in bookings { has_id(booking.group.jobs, id) }
}

// Whether each day that has passed costs what it did, and is shared as it was.
spec fn keeps_past_prices(before: [Booking], after: [Booking], today: Date) -> Bool {
  after.size == before.size and every i, booking in before {
    if booking.day < today { after[i].has_same_price(booking) }
  }
}

// Whether each booking from today on that has a lift to tick off is shared by these cranes' prices.
spec fn are_shared_by(bookings: [Booking], fleet: [Crane], today: Date) -> Bool {
  every booking in bookings {
    if booking.day >= today and not booking.is_finished() {
      every i, job in booking.group.jobs {
        price_alone(job, fleet) == booking.group.prices_alone[i]
      }
    }
  }
}

// Whether each booking of any other crane is confirmed just if it was.
spec fn keeps_confirmations(before: [Booking], after: [Booking], crane_id: Int) -> Bool {
  after.size == before.size and every i, booking in before {
    booking.group.crane.id == crane_id or after[i].is_confirmed == booking.is_confirmed
  }
}

pub fn Board.new() -> Board { Board {} }

pub fn Board.new_id(edit self) -> Int {
  claim result > old @last_id and result == @last_id

  @last_id += 1
  @last_id
}

// For a board that takes another's place, as after Undo. A dialog may still hold the other's ids.
pub fn Board.skip_ids_of(edit self, other: Board) {
  claim identical(self, Board { ..old self, last_id: max(old @last_id, other.last_id) })

  @last_id = max(@last_id, other.last_id)
}

pub fn Board.fleet(self) -> List<Crane> { @cranes.values() }

pub fn Board.calendar(self) -> Calendar { Calendar { settings: @settings, closures: @closures } }

pub fn Board.is_free(self, crane_id: Int, day: Date) -> Bool {
  not @bookings.any(booking => booking.hires(crane_id, day))
}

pub fn Board.is_busy(self, crane_id: Int, day: Date) -> Bool { @busy_days.has((crane_id, day)) }

// Every booking takes a crew. It's below zero if the day has more bookings than crews.
pub fn Board.crews_left(self, day: Date) -> Int {
  @settings.crews - @bookings.count(booking => booking.day == day)
}

// Whether the fitter is open on the booking's day, its crane isn't busy, and each booking of that
// day has a crew.
pub fn Board.has_clear_day(self, booking: Booking) -> Bool {
  not @closures.has(booking.day)
    and not @is_busy(booking.group.crane.id, booking.day)
    and @crews_left(booking.day) >= 0
}

// Whether the two have the same cards to book, cranes, diary and settings, and bookings from `day`
// on.
pub spec fn Board.is_same_from(self, day: Date, other: Board) -> Bool {
  @unbooked == other.unbooked
    and identical(@cranes, other.cranes)
    and identical(@closures, other.closures)
    and identical(@busy_days, other.busy_days)
    and @settings == other.settings
    and (every later: Date { later < day or @crews_left(later) == other.crews_left(later) })
    and (every booking in @bookings { booking.day < day or other.bookings.has(booking) })
    and every booking in other.bookings { booking.day < day or @bookings.has(booking) }
}

pub fn Board.without_bookings_before(self, day: Date) -> Board {
  claim result.is_same_from(day, self)

  Board { ..self, bookings: @bookings.filter(booking => booking.day >= day) }
}

fn Board.position_of(self, booking_id: Int) -> Size {
  @bookings.find_where(booking => booking.id == booking_id) else fail Refusal.gone
}

fn Board.position_holding(self, job_id: Int) -> Size? {
  @bookings.find_where(booking => booking.group.has(job_id))
}

// Adds the job, or replaces the one with its id. A booked job has to stay within its crane's table.
pub fn Board.save_job(edit self, job: Job, today: Date) {
  claim every id: Int {
    has_card(@unbooked, @bookings, id)
      == (has_card(old @unbooked, old @bookings, id) or id == job.id)
  }

  // The card has what was entered, so a booking can't go by a tank's earlier weight.
  claim if succeeds {
    @unbooked.has(job) or any booking in @bookings { booking.group.jobs.has(job) }
  }

  if @position_holding(job.id) is some(at) {
    @bookings[at] = pricing.with_corrected_job(@bookings[at], job, @cranes, today)
  } else if @unbooked.find_where(other => other.id == job.id) is some(at) {
    @unbooked[at] = job
  } else {
    @unbooked.push(job)
    @last_id = max(@last_id, job.id)
  }
}

pub fn Board.set_readiness(edit self, job_id: Int, readiness: Readiness) {
  at = @unbooked.find_where(job => job.id == job_id) else fail Refusal.gone
  @unbooked[at].readiness = readiness
}

// Takes the card as the fitter last saw it, and refuses if it has changed since.
pub fn Board.remove_job(edit self, seen: Job) {
  claim succeeds == (old @unbooked).has(seen)
  claim if fails { identical(self, old self) }
  claim if succeeds {
    every id: Int {
      has_card(@unbooked, @bookings, id)
        == (has_card(old @unbooked, old @bookings, id) and id != seen.id)
    }
  }

  at = @unbooked.find(seen) else fail Refusal.gone
  _ = @unbooked.remove(at)
}

// Whether the crane, as it's entered now, has time for that many more lifts on the day.
pub spec fn Board.has_room(self, crane: Crane, day: Date, lifts: Int) -> Bool {
  @cranes.get(crane.id) == crane
    and 1 <= lifts <= crane.lifts_per_day
    and every booking in @bookings {
      if booking.hires(crane.id, day) {
        booking.group.crane == crane and booking.group.jobs.size + lifts <= crane.lifts_per_day
      }
    }
}

spec fn Board.can_book(self, job_ids: [Int], crane_id: Int, day: Date) -> Bool {
  @cranes.get(crane_id) is some(crane)
    and @has_room(crane, day, job_ids.size)
    and job_ids.all_distinct(id => id)
    and every id in job_ids {
      any job in @unbooked { job.id == id and job.is_ready() and crane.can_lift(job) }
    }
}

// Books ready jobs, and returns their booking. If the crane is already coming that day, they join
// it.
pub fn Board.book(
  edit self,
  job_ids: [Int],
  crane_id: Int,
  day: Date,
  today: Date,
) -> ignorable Booking {
  claim if fails { identical(self, old self) }
  claim if (old self).can_book(job_ids, crane_id, day) { succeeds }
  claim if succeeds {
    @bookings.has(result)
      and result.hires(crane_id, day)
      and every job in old @unbooked { job_ids.has(job.id) == result.group.jobs.has(job) }
  }

  // The cranes, the other jobs and the other days are left alone.
  claim identical(@cranes, old @cranes)
  claim every job in old @unbooked { job_ids.has(job.id) or @unbooked.has(job) }
  claim every other in @bookings { other.hires(crane_id, day) or (old @bookings).has(other) }

  proof if @can_book(job_ids, crane_id, day) { one_job_for_each_id(@unbooked, job_ids) }

  // The planner lists jobs in this order too, so an odd cent falls where the plan showed it.
  jobs = by_urgency(@unbooked.filter(job => job_ids.has(job.id)))
  prove jobs.size == @unbooked.count(job => job_ids.has(job.id))
  prove if @can_book(job_ids, crane_id, day) { jobs.size == job_ids.size }
  if jobs.size != job_ids.size { fail Refusal.gone }
  if jobs.is_empty() { fail Refusal.no_jobs }
  if jobs.first_where(job => not job.is_ready()) is some(job) { fail Refusal.not_ready(job) }

  prove have_own_ids(jobs)
  prove every job in jobs { @unbooked.has(job) and job_ids.has(job.id) }
  prove if @can_book(job_ids, crane_id, day) and @cranes.get(crane_id) is some(crane) {
    jobs.all(job => crane.can_lift(job))
  }

  booking = if @bookings.first_where(other => other.hires(crane_id, day)) is some(earlier) {
    prove share_no_id(earlier.group.jobs, jobs)
    prove have_own_ids(earlier.group.jobs + jobs)
    pricing.with_jobs(earlier, earlier.group.jobs + jobs, @cranes, today)
  } else {
    group = pricing.latest_group(crane_id, jobs, @cranes)
    Booking { id: @new_id(), day, group }
  }

  @put_booking(booking, job_ids)
  booking
}

// Adds the booking, or puts it in place of the one that it has grown from. `job_ids` are its new
// jobs.
fn Board.put_booking(edit self, booking: Booking, job_ids: [Int]) {
  proved require @can_put(booking)
  proved require every job in @unbooked {
    job_ids.has(job.id) == has_id(booking.group.jobs, job.id)
  }

  claim @bookings.has(booking) and identical(@cranes, old @cranes)
  claim every job in old @unbooked { job_ids.has(job.id) or @unbooked.has(job) }
  claim every other in @bookings { other == booking or (old @bookings).has(other) }

  @unbooked.retain(job => not job_ids.has(job.id))
  @bookings.retain(other => other.id != booking.id)
  prove every i, other in @bookings {
    every j in 0..i { share_no_id(other.group.jobs, @bookings[j].group.jobs) }
  }

  prove every other in @bookings {
    share_no_id(other.group.jobs, @unbooked) and share_no_id(booking.group.jobs, other.group.jobs)
  }

  @bookings.push(booking)
}

// Makes a booked job ready again. A booking goes with its last job.
pub fn Board.unbook(edit self, job_id: Int, today: Date) {
  at = @position_holding(job_id) else fail Refusal.gone
  leaving = @bookings[at].group.jobs.filter(job => job.id == job_id)
  staying = @bookings[at].group.jobs.filter(job => job.id != job_id)
  if staying.is_empty() {
    _ = @bookings.remove(at)
  } else {
    var booking = pricing.with_jobs(@bookings[at], staying, @cranes, today)
    booking.installed_ids.retain(id => id != job_id)
    @bookings[at] = booking
  }

  prove every booking in @bookings { not has_id(booking.group.jobs, job_id) }
  @unbooked.append(leaving)
}

// Takes off every job that hasn't been installed.
pub fn Board.cancel(edit self, booking_id: Int, today: Date) {
  booking = copy @bookings[@position_of(booking_id)]
  for job in booking.group.jobs {
    if not booking.is_installed(job) { @unbook(job.id, today) }
  }
}

pub fn Board.move_booking(edit self, booking_id: Int, day: Date, today: Date) {
  claim if fails { identical(self, old self) }

  // No change of day puts an installed job's lift in the future. A board that was saved with one
  // there still has to open, so this can't be a claim on the type.
  claim @bookings.size == (old @bookings).size
  claim every i, after in @bookings {
    if after.day > today and after.day != (old @bookings)[i].day {
      every job in after.group.jobs { not after.installed_ids.has(job.id) }
    }
  }

  at = @position_of(booking_id)
  booking = @bookings[at]
  if booking.day == day { return }
  if day > today and booking.group.jobs.first_where(job => booking.is_installed(job)) is some(job) {
    fail Refusal.already_installed(job)
  }

  if not @is_free(booking.group.crane.id, day) { fail Refusal.crane_taken(booking.group.crane) }
  @bookings[at] = pricing.moved_to(booking, day, @cranes, today)
  @bookings[at].is_confirmed = false
}

pub fn Board.set_confirmed(edit self, booking_id: Int, is_confirmed: Bool) {
  @bookings[@position_of(booking_id)].is_confirmed = is_confirmed
}

pub fn Board.set_invoice(edit self, booking_id: Int, invoice: Price?) {
  @bookings[@position_of(booking_id)].invoice = invoice
}

pub fn Board.install(edit self, job_id: Int, today: Date) {
  // A booking whose day is still to come is left alone.
  claim every booking in @bookings { booking.day <= today or (old @bookings).has(booking) }

  at = @position_holding(job_id) else fail Refusal.gone
  edit booking = @bookings[at]
  if booking.day > today { fail Refusal.not_due(booking.day) }
  if not booking.installed_ids.has(job_id) { booking.installed_ids.push(job_id) }
}

// The lift is to come again, so it's checked against the crane's table as that is now.
pub fn Board.uninstall(edit self, job_id: Int, today: Date) {
  claim keeps_past_prices(old @bookings, @bookings, today)

  at = @position_holding(job_id) else fail Refusal.gone
  var booking = pricing.with_jobs(@bookings[at], @bookings[at].group.jobs, @cranes, today)
  booking.installed_ids.retain(id => id != job_id)
  @bookings[at] = booking
}

// Adds the crane, or replaces the one with its id, unless it could no longer do what it's booked
// for.
pub fn Board.save_crane(edit self, crane: Crane, today: Date) {
  claim if fails { identical(self, old self) } else { @cranes.get(crane.id) == crane }
  claim keeps_past_prices(old @bookings, @bookings, today)
  claim keeps_confirmations(old @bookings, @bookings, crane.id)
  claim if succeeds { are_shared_by(@bookings, @fleet(), today) }

  // Each tank that the crane has still to lift is within the new table, even on a day that's begun.
  claim if succeeds {
    every booking in @bookings {
      every job in booking.group.jobs {
        if booking.group.crane.id == crane.id and not booking.installed_ids.has(job.id) {
          crane.lifting.allows(job.heaviest(), job.reach)
        }
      }
    }
  }

  var cranes = @cranes
  cranes[crane.id] = crane
  before: read Crane? = @cranes.get(crane.id)
  var bookings = List<Booking>()
  for at, booking in @bookings {
    invariant bookings.size == at
    invariant every i, done in bookings {
      done.id == @bookings[i].id
        and done.day == @bookings[i].day
        and done.group.jobs == @bookings[i].group.jobs
        and done.group.crane.id == @bookings[i].group.crane.id
        and (done.day >= today or done.has_same_price(@bookings[i]))
    }

    bookings.push(pricing.after_saving_crane(booking, crane, before, cranes, today))
  }

  (@cranes, @bookings) = (cranes, bookings)
  @last_id = max(@last_id, crane.id)
}

// Takes the crane as the fitter last saw it, and refuses if it has changed since.
pub fn Board.remove_crane(edit self, seen: Crane, today: Date) {
  claim if succeeds {
    (old @cranes).get(seen.id) == seen and not @cranes.has(seen.id)
  }

  claim keeps_past_prices(old @bookings, @bookings, today)
  claim keeps_confirmations(old @bookings, @bookings, seen.id)
  claim if succeeds { are_shared_by(@bookings, @fleet(), today) }

  if @cranes.get(seen.id) != seen { fail Refusal.gone }
  if @bookings.any(booking => booking.group.crane.id == seen.id and not booking.is_finished()) {
    fail Refusal.crane_in_use(seen)
  }

  @cranes.retain((id, _) => id != seen.id)
  @busy_days.retain(((id, _)) => id != seen.id)
  @bookings = @bookings.map(booking => pricing.among_cranes(booking, @cranes, today))
}

// A range includes both of its ends.
fn days_in_range(first: Date, last: Date) -> List<Date> {
  if last < first { fail Refusal.ends_before_start }
  if time.days_between(first, last) >= most_days_in_range { fail Refusal.too_many_days }
  first.through(last)
}

// Like each change to the diary, it leaves every booking's day, jobs and price alone.
pub fn Board.close_days(edit self, first: Date, last: Date, note: Str) {
  claim identical(self, Board { ..old self, closures: @closures })
  claim succeeds == (0 <= time.days_between(first, last) <= 365)
  claim if fails { identical(self, old self) }
  claim if succeeds {
    every day: Date {
      @closures.has(day) == ((old @closures).has(day) or first <= day <= last)
    }
  }

  @closures.close(days_in_range(first, last), note)
}

pub fn Board.reopen_day(edit self, day: Date) {
  claim identical(self, Board { ..old self, closures: @closures })
  claim every other: Date {
    @closures.has(other) == ((old @closures).has(other) and other != day)
  }

  @closures.reopen(day)
}

pub fn Board.mark_busy(edit self, crane_id: Int, first: Date, last: Date) {
  claim identical(self, Board { ..old self, busy_days: @busy_days })
  claim succeeds == (@cranes.has(crane_id) and 0 <= time.days_between(first, last) <= 365)
  claim if fails { identical(self, old self) }
  claim if succeeds {
    every id: Int {
      every day: Date {
        @is_busy(id, day)
          == ((old self).is_busy(id, day) or (id == crane_id and first <= day <= last))
      }
    }
  }

  if not @cranes.has(crane_id) { fail Refusal.gone }
  @busy_days.extend(days_in_range(first, last).map(day => (crane_id, day)))
}

pub fn Board.clear_busy(edit self, crane_id: Int, day: Date) {
  claim identical(self, Board { ..old self, busy_days: @busy_days })
  claim every id: Int {
    every other: Date {
      @is_busy(id, other) == ((old self).is_busy(id, other) and (id != crane_id or other != day))
    }
  }

  @busy_days.swap_remove((crane_id, day))
}
