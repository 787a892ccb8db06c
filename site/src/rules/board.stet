// All that the fitter has entered, and what always holds of it. The ways that it can change are in
// board/, and how those price a booking is in pricing.stet.
import json { Json }
import time { Date }
import ./bookings { Booking }
import ./calendar { Calendar }
import ./closures { Closures }
import ./cranes { Crane, price_alone }
import ./jobs { Job, Readiness, by_urgency, has_id, have_own_ids, share_no_id }
import ./pricing
import ./refusals { Refusal }
import ./settings { Settings }
import ./units { Price }

part board/job_edits, board/booking_edits, board/crane_edits, board/diary_edits, proofs/board

// A job is either among the unbooked ones or inside a booking, so its stage can't disagree with
// where it is. A finished booking is history, and keeps its crane as it was on the day.
pub type Board {
  pub readonly unbooked: List<Job> = [],
  pub readonly bookings: List<Booking> = [],
  pub readonly cranes: Map<Int, Crane> = Map(),
  pub readonly closures: Closures = Closures(),
  // Each crane's id, with a day on which its operator is taken.
  pub readonly busy_days: Set<(Int, Date)> = Set(),
  pub settings: Settings = Settings {},
  last_id: Int = 0,
}
  // Lifts that are still to come go by their crane's latest table, and never by an old copy.
  claim every booking in @bookings {
    booking.is_finished() or @cranes.get(booking.group.crane.id) == booking.group.crane
  }
  claim every id, crane in @cranes { crane.id == id }

  // No two cards share an id, so a job is in one place.
  // allow(slow-guard): With 1,000 bookings, some years' work, these claims add 0.03 s to a read.
  claim have_own_ids(@unbooked) and every i, booking in @bookings {
    have_own_ids(booking.group.jobs)
      and share_no_id(booking.group.jobs, @unbooked)
      and every j in 0..i { share_no_id(booking.group.jobs, @bookings[j].group.jobs) }
  }

  // Nor do two bookings share an id, and a crane has one booking a day.
  // allow(slow-guard): The time above includes this claim's.
  claim every i, booking in @bookings {
    every j in 0..i {
      booking.id != @bookings[j].id
        and (booking.group.crane.id != @bookings[j].group.crane.id
          or booking.day != @bookings[j].day)
    }
  }

  // Every id on the board has been given out, and the count never goes back, so the next is new.
  claim every job in @unbooked { job.id <= @last_id }
  claim every id, _ in @cranes { id <= @last_id }
  claim every booking in @bookings {
    max(booking.id, booking.group.crane.id) <= @last_id
      and every job in booking.group.jobs { job.id <= @last_id }
  }
  claim every method { @last_id >= old @last_id }

  // A card comes or goes only by being saved or deleted.
  claim every method except [save_job, remove_job] {
    every id: Int {
      has_card(@unbooked, @bookings, id) == has_card(old @unbooked, old @bookings, id)
    }
  }

  // Only these change the cranes, and each claims that the shares follow.
  claim every method except [save_crane, remove_crane] { identical(@cranes, old @cranes) }

  // A confirmation stands only for the jobs, the crane and the day that the operator confirmed.
  claim every method except [set_confirmed] {
    every booking in @bookings {
      if booking.is_confirmed {
        any before in old @bookings { before.is_confirmed and booking.has_same_list(before) }
      }
    }
  }

pub Board is Json

spec fn has_card(unbooked: [Job], bookings: [Booking], id: Int) -> Bool {
  has_id(unbooked, id) or any booking in bookings { has_id(booking.group.jobs, id) }
}

pub fn Board.new() -> Board { Board {} }

pub fn Board.new_id(edit self) -> Int {
  claim result > old @last_id and result == @last_id

  @last_id += 1
  @last_id
}

// For a board that takes another's place, as after Undo. A dialog may still hold the other's ids.
pub fn Board.skip_ids_of(edit self, other: Board) {
  claim identical(self, Board { ..old self, last_id: max(old @last_id, other.last_id) })

  @last_id = max(@last_id, other.last_id)
}

pub fn Board.fleet(self) -> List<Crane> { @cranes.values() }

pub fn Board.calendar(self) -> Calendar { Calendar { settings: @settings, closures: @closures } }

pub fn Board.is_free(self, crane_id: Int, day: Date) -> Bool {
  not @bookings.any(booking => booking.hires(crane_id, day))
}

pub fn Board.is_busy(self, crane_id: Int, day: Date) -> Bool { @busy_days.has((crane_id, day)) }

// Every booking takes a crew. It's below zero if the day has more bookings than crews.
pub fn Board.crews_left(self, day: Date) -> Int {
  @settings.crews - @bookings.count(booking => booking.day == day)
}

// Whether the fitter is open on the booking's day, its crane isn't busy, and each booking of that
// day has a crew.
pub fn Board.has_clear_day(self, booking: Booking) -> Bool {
  not @closures.has(booking.day)
    and not @is_busy(booking.group.crane.id, booking.day)
    and @crews_left(booking.day) >= 0
}

// Whether the two have the same cards to book, cranes, diary and settings, and bookings from `day`
// on.
pub spec fn Board.is_same_from(self, day: Date, other: Board) -> Bool {
  @unbooked == other.unbooked
    and identical(@cranes, other.cranes)
    and identical(@closures, other.closures)
    and identical(@busy_days, other.busy_days)
    and @settings == other.settings
    and (every later: Date { later < day or @crews_left(later) == other.crews_left(later) })
    and (every booking in @bookings { booking.day < day or other.bookings.has(booking) })
    and every booking in other.bookings { booking.day < day or @bookings.has(booking) }
}

pub fn Board.without_bookings_before(self, day: Date) -> Board {
  claim result.is_same_from(day, self)

  Board { ..self, bookings: @bookings.filter(booking => booking.day >= day) }
}

fn Board.position_holding(self, job_id: Int) -> Size? {
  @bookings.find_where(booking => booking.group.has(job_id))
}

// Whether each day that has passed costs what it did, and is shared as it was.
spec fn keeps_past_prices(before: [Booking], after: [Booking], today: Date) -> Bool {
  after.size == before.size and every i, booking in before {
    if booking.day < today { after[i].has_same_price(booking) }
  }
}
