// The planner's record of the days on which each crane could still come. It begins with those that
// the fitter's diary and his bookings leave, and loses one with each group that's given a day.
import time { Date }
import ./board { Board }
import ./calendar { Calendar, days_after }
import ./cranes { Crane }
import ./groups { Group }

// Waiting is only weighed this far ahead, however distant the promise.
const days_weighed = 21

// Whether the fitter could ring at the first chance and hire the crane for that day.
pub spec fn is_for_hire(board: Board, today: Date, crane_id: Int, day: Date) -> Bool {
  board.calendar().can_come(today, day)
    and not board.is_busy(crane_id, day)
    and board.crews_left(day) > 0
    and every booking in board.bookings { booking.group.crane.id != crane_id or booking.day != day }
}

pub type FreeDays {
  taken: Set<(Int, Date)>,
  busy_days: read Set<(Int, Date)>,
  crews_out: Map<Date, Size>,
  first_day: Date,
  calendar: Calendar,
  // Where to begin looking for each crane's first free day, since it may be busy for a year.
  starts: Map<Int, Date> = Map(),
}
  claim @calendar.is_working_day(@first_day)
  claim every crane_id, start in @starts {
    start >= @first_day and @calendar.is_working_day(start) and every day: Date {
      if @offers(crane_id, day) { start <= day }
    }
  }

// It offers the days that are for hire, less those that have been reserved since.
pub spec fn FreeDays.offers(self, crane_id: Int, day: Date) -> Bool {
  day >= @first_day and @calendar.is_working_day(day) and not @is_taken(crane_id, day)
}

pub fn FreeDays.crews_left(self, day: Date) -> Int {
  @calendar.settings.crews - (@crews_out.get(day) else 0)
}

pub fn FreeDays.new(board: Board, today: Date) -> FreeDays {
  claim every day: Date { result.crews_left(day) == board.crews_left(day) }
  claim every crane_id: Int {
    every day: Date {
      result.offers(crane_id, day) == is_for_hire(board, today, crane_id, day)
    }
  }

  var crews_out = Map<Date, Size>()
  for at, booking in board.bookings {
    invariant every day: Date {
      (crews_out.get(day) else 0) == board.bookings[..at].count(it => it.day == day)
    }

    crews_out.get_or_insert(booking.day, 0) += 1
  }

  var free_days = FreeDays {
    taken: Set.of(board.bookings.map(booking => (booking.group.crane.id, booking.day))),
    busy_days: board.busy_days,
    crews_out,
    first_day: board.calendar().first_lift_day(today),
    calendar: board.calendar(),
  }

  free_days.skip_taken_days(board.cranes.keys())
  free_days
}

fn FreeDays.skip_taken_days(edit self, crane_ids: [Int]) {
  claim identical(self, FreeDays { ..old self, starts: @starts })

  for id in crane_ids { @starts[id] = @first_free_from(id, @start_for(id)) }
}

fn FreeDays.start_for(self, crane_id: Int) -> Date { @starts.get(crane_id) else @first_day }

// Takes the crane, and a crew to meet it.
pub fn FreeDays.reserve(edit self, crane: Crane, day: Date) {
  claim every other: Date {
    @crews_left(other) == (old self).crews_left(other) - Int(other == day)
  }

  claim every crane_id: Int {
    every other: Date {
      @offers(crane_id, other)
        == ((old self).offers(crane_id, other)
          and (crane_id != crane.id or other != day)
          and @crews_left(other) > 0)
    }
  }

  @taken.add((crane.id, day))
  @crews_out.get_or_insert(day, 0) += 1
  @skip_taken_days(@starts.keys())
}

fn FreeDays.is_taken(self, crane_id: Int, day: Date) -> Bool {
  @crews_left(day) <= 0 or @taken.has((crane_id, day)) or @busy_days.has((crane_id, day))
}

pub fn FreeDays.is_free(self, crane: Crane, day: Date) -> Bool {
  @calendar.is_working_day(day) and not @is_taken(crane.id, day)
}

pub fn FreeDays.first_free(self, crane: Crane) -> Date {
  claim @offers(crane.id, result)
  claim every other: Date {
    if @offers(crane.id, other) { result <= other }
  }

  @first_free_from(crane.id, @start_for(crane.id))
}

fn FreeDays.first_free_from(self, crane_id: Int, start: Date) -> Date {
  proved require start >= @first_day and @calendar.is_working_day(start)
  claim result >= start and @offers(crane_id, result)
  claim every other: Date {
    if other >= start and @offers(crane_id, other) { result <= other }
  }

  var day = start
  while @is_taken(crane_id, day) { day = @calendar.next_working_day(day) }
  day
}

// Whether the group could still be in time if someone else took `day`. The spare day may be any
// way ahead.
pub fn FreeDays.has_day_to_spare(self, group: Group, day: Date) -> Bool {
  claim result == any spare: Date {
    spare > day and @offers(group.crane.id, spare) and group.jobs.all(job => spare <= job.promised)
  }

  next = @first_free_from(group.crane.id, max(@first_day, @calendar.next_working_day(day)))
  group.jobs.all(job => next <= job.promised)
}

pub fn FreeDays.free_after(self, crane: Crane, start: Date) -> List<Date> {
  proved require @offers(crane.id, start)
  claim every day: Date {
    result.has(day) == (@offers(crane.id, day) and 0 < time.days_between(start, day) <= 21)
  }

  days = days_after(start, 1).through(days_after(start, days_weighed))
  days.filter(day => @is_free(crane, day))
}
