// How the fitter works, and the calendar that follows from it.
import json { Json }
import time { Date }
import ./towns { Kilometres }
import ./units { Euros }

pub type NoticeDays = Int where 0 <= it <= 30, "Enter from 0 to 30 days."
pub type DaysBetween = Int where 1 <= it <= 365, "Enter from 1 to 365 days."
pub type DailyCost = Euros where 0 <= it <= 1000, "Enter from €0 to €1,000."

pub data Settings is Json {
  nearby: Kilometres = 20,
  notice_days: NoticeDays = 1,
  works_saturdays: Bool = true,
  // How often a new customer turns up near any one group.
  days_between_customers: DaysBetween = 10,
  // What it's worth to the fitter not to keep one ready home waiting for one more day.
  daily_waiting_cost: DailyCost = 2,
}

// The calendar only steps a few weeks from today, so it can't run out of years.
pub fn days_after(day: Date, count: Int) -> Date {
  day.plus_days(count) else panic("the day is outside the calendar")
}

pub fn Settings.is_working_day(self, day: Date) -> Bool {
  day.weekday() <= if @works_saturdays { 6 } else { 5 }
}

// The nearest working day after this one, or before it if `step` is -1.
fn Settings.working_day_beside(self, day: Date, step: Int) -> Date {
  var found = days_after(day, step)
  while not @is_working_day(found) { found = days_after(found, step) }
  found
}

pub fn Settings.next_working_day(self, day: Date) -> Date { @working_day_beside(day, 1) }

// The first day that a crane can come, if it's rung today.
pub fn Settings.first_lift_day(self, today: Date) -> Date {
  var day = today
  for _ in 0..@notice_days { day = @next_working_day(day) }
  if @is_working_day(day) { day } else { @next_working_day(day) }
}

// The last day to ring for a crane that's to come on `lift_day`.
pub fn Settings.last_day_to_book(self, lift_day: Date) -> Date {
  var day = lift_day
  for _ in 0..@notice_days { day = @working_day_beside(day, -1) }
  day
}
