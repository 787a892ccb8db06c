// The days on which each crane could still come.
import time { Date }
import ./board { Board }
import ./cranes { Crane }
import ./settings { Settings, days_after }

// Waiting is only weighed this far ahead, however distant the promise.
const days_weighed = 21

pub type Diary { taken: Set<(Int, Date)>, first_day: Date, settings: Settings }

pub fn Diary.new(board: Board, today: Date) -> Diary {
  Diary {
    taken: Set.of(board.bookings.map(booking => (booking.group.crane.id, booking.day))),
    first_day: board.settings.first_lift_day(today),
    settings: board.settings,
  }
}

pub fn Diary.reserve(edit self, crane: Crane, day: Date) { @taken.add((crane.id, day)) }

pub fn Diary.is_free(self, crane: Crane, day: Date) -> Bool { not @taken.has((crane.id, day)) }

pub fn Diary.first_free(self, crane: Crane) -> Date {
  var day = @first_day
  while not @is_free(crane, day) { day = @settings.next_working_day(day) }
  day
}

pub fn Diary.free_after(self, crane: Crane, start: Date) -> List<Date> {
  days = days_after(start, 1).through(days_after(start, days_weighed))
  days.filter(day => @settings.is_working_day(day) and @is_free(crane, day))
}
