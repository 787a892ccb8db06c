// The bookings that the fitter has to put right, since the plan never moves one by itself.
import time { Date }
import ./board { Board }
import ./bookings { Booking }
import ./free_days { FreeDays, is_for_hire }
import ./jobs { Job, late_on }

pub type Obstacle = closed | crane_busy | too_few_crews

// What stands in the way of one of the board's bookings. Nothing does once its day has passed.
pub fn obstacles_to(booking: Booking, board: Board, today: Date) -> List<Obstacle> {
  claim result.is_empty() == (booking.day < today or board.has_clear_day(booking))

  if booking.day < today { return [] }
  Obstacle.all.filter(obstacle => match obstacle {
    :closed => board.closures.has(booking.day)
    :crane_busy => board.is_busy(booking.group.crane.id, booking.day)
    :too_few_crews => board.crews_left(booking.day) < 0
  })
}

pub fn has_clash(booking: Booking, board: Board, today: Date) -> Bool {
  claim result
    == (booking.day >= today
      and booking.group.jobs.all(job => not booking.is_installed(job))
      and not board.has_clear_day(booking))

  not booking.is_begun() and not obstacles_to(booking, board, today).is_empty()
}

// A booking that clashes, and the day that it could move to.
pub data Rebooking { booking: Booking, day: Date }

pub fn Rebooking.late_jobs(self) -> List<Job> { late_on(@day, @booking.group.jobs) }

// The soonest clash is first. Each day is found as if nothing else were moved or booked.
pub fn rebookings(board: Board, today: Date) -> List<Rebooking> {
  claim every booking in board.bookings {
    if has_clash(booking, board, today) {
      any it in result { it.booking == booking }
    }
  }

  claim every it in result {
    board.bookings.has(it.booking) and has_clash(it.booking, board, today)
  }

  claim every i in 1..result.size { result[i - 1].booking.day <= result[i].booking.day }
  claim every it in result {
    is_for_hire(board, today, it.booking.group.crane.id, it.day) and every other: Date {
      if is_for_hire(board, today, it.booking.group.crane.id, other) { it.day <= other }
    }
  }

  free_days = FreeDays(board, today)
  clashing = board.bookings.filter(booking => has_clash(booking, board, today))
  clashing
    .sorted_by(booking => booking.day)
    .map(booking => Rebooking { booking, day: free_days.first_free(booking.group.crane) })
}

// The days that have passed with a lift that isn't ticked off, oldest first.
pub fn unticked_bookings(board: Board, today: Date) -> List<Booking> {
  board.bookings.filter(it => it.day < today and not it.is_finished()).sorted_by(it => it.day)
}
