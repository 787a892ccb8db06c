// The fitter's working days, and the notice that's counted in them.
import time { Date, DayNumber }
import ./closures { Closures }
import ./settings { Settings }

part proofs/calendar

// The calendar only steps as far as the next free days, so it can't run out of years.
pub fn days_after(day: Date, count: Int) -> Date {
  claim result.day_number() == day.day_number() + count

  day.plus_days(count) else panic("the day is outside the calendar")
}

pub data Calendar { settings: Settings, closures: read Closures }

pub fn Calendar.is_working_day(self, day: Date) -> Bool {
  claim result == @works_on(day.day_number())

  not @settings.is_weekend(day) and not @closures.has(day)
}

pub spec fn Calendar.works_on(self, day_number: Int) -> Bool {
  number = DayNumber.of(day_number) else return false
  day = Date.from_day_number(number)
  not @settings.is_weekend(day) and not @closures.has(day)
}

// The working days after `rung`, up to and including `lift_day`.
pub spec fn Calendar.notice_given(self, rung: Date, lift_day: Date) -> Int {
  range_list(rung.day_number() + 1, lift_day.day_number() + 1).count(day => @works_on(day))
}

// No operator is rung on a day off, so the first working day after one is spent on the call.
pub spec fn Calendar.is_enough_notice(self, today: Date, lift_day: Date) -> Bool {
  today <= lift_day
    and @notice_given(today, lift_day) >= @settings.notice_days + Int(not @is_working_day(today))
}

// Whether a crane that's rung at the first chance can come on `lift_day`.
pub spec fn Calendar.can_come(self, today: Date, lift_day: Date) -> Bool {
  @is_working_day(lift_day) and @is_enough_notice(today, lift_day)
}

// Whether `day` is today, or else the first working day after it if today is a day off.
pub spec fn Calendar.is_first_call(self, today: Date, day: Date) -> Bool {
  today <= day
    and @is_working_day(day)
    and every earlier in today.day_number()..day.day_number() { not @works_on(earlier) }
}

// Whether `rung` is a working day that's in time to ring, and the last such day.
pub spec fn Calendar.is_last_call(self, rung: Date, lift_day: Date) -> Bool {
  @is_working_day(rung)
    and @can_come(rung, lift_day)
    and @notice_given(rung, lift_day) == @settings.notice_days
    and every later: Date {
      if later > rung and @is_working_day(later) { not @can_come(later, lift_day) }
    }
}

// The nearest working day after this one, or before it if `step` is -1.
fn Calendar.working_day_beside(self, day: Date, step: Int) -> Date {
  proved require step == 1 or step == -1
  claim @is_working_day(result)
  claim if step == 1 {
    result > day and @is_off_between(day, result)
  } else {
    result < day and @is_off_between(result, day)
  }

  var found = days_after(day, step)
  while not @is_working_day(found) { found = days_after(found, step) }
  found
}

pub fn Calendar.next_working_day(self, day: Date) -> Date {
  claim result > day and @is_working_day(result) and @notice_given(day, result) == 1
  claim every other: Date {
    if day < other < result { not @is_working_day(other) }
  }

  @working_day_beside(day, 1)
}

// The first day, from `day` on, on which an operator can be rung.
pub fn Calendar.first_day_to_book(self, day: Date) -> Date {
  claim @is_first_call(day, result)

  if @is_working_day(day) { day } else { @working_day_beside(day, 1) }
}

// The first day that a crane can come, if it's rung at the first chance.
pub fn Calendar.first_lift_day(self, today: Date) -> Date {
  claim @can_come(today, result)
  claim every other: Date {
    @can_come(today, other) == (other >= result and @is_working_day(other))
      and (other < result or @is_enough_notice(today, other))
  } by {
    notice_adds_up(self, today, other, result)
  }

  var day = @first_day_to_book(today)
  for counted in 0..@settings.notice_days {
    invariant today <= day and @is_working_day(day)
    invariant @notice_given(today, day) == counted + Int(not @is_working_day(today))

    day = @next_working_day(day)
  }

  day
}

// The last day to ring for a crane that's to come on `lift_day`.
pub fn Calendar.last_day_to_book(self, lift_day: Date) -> Date {
  claim if @is_working_day(lift_day) { @is_last_call(result, lift_day) }

  var day = lift_day
  for counted in 0..@settings.notice_days {
    invariant if @is_working_day(lift_day) {
      @is_working_day(day) and @notice_given(day, lift_day) == counted
    }

    spec after = day
    day = @working_day_beside(day, -1)
    proof one_day_of_notice(self, day, after)
  }

  day
}
