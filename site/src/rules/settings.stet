// How the fitter works.
import json { Json }
import time { Date }
import ./towns { Kilometres }
import ./units { Euros }

pub type NoticeDays = Int where 0 <= it <= 30, "Enter from 0 to 30 days."
pub type DaysBetween = Int where 1 <= it <= 365, "Enter from 1 to 365 days."
pub type Crews = Int where 1 <= it <= 5, "Enter from 1 to 5 crews."
pub type DailyCost = Euros where 0 <= it <= 1000, "Enter from €0 to €1,000."

pub data Settings is Json {
  nearby: Kilometres = 20,
  notice_days: NoticeDays = 1,
  works_saturdays: Bool = true,
  // How many bookings the fitter can attend in a day.
  crews: Crews = 1,
  // How often a new customer turns up near any one group.
  days_between_customers: DaysBetween = 10,
  // What it's worth to the fitter not to keep one ready home waiting for one more day.
  daily_waiting_cost: DailyCost = 2,
}

pub fn Settings.is_weekend(self, day: Date) -> Bool {
  // Days are numbered from January 1st 1970, so day 2 was a Saturday and day 3 a Sunday.
  claim result
    == (day.day_number().floor_mod(7) == 3
      or (not @works_saturdays and day.day_number().floor_mod(7) == 2))

  day.weekday() > if @works_saturdays { 6 } else { 5 }
}
