// The public holidays on which the fitter is closed. None moves when it falls on a weekend.
import time { Date }

// At most one holiday has a given date, and at most one is a given way from Easter.
table fixed_holiday(month: Int, day: Int) -> Literal? {
  1  | 1  => "New Year's Day"
  1  | 6  => "Epiphany"
  3  | 25 => "Greek Independence Day"
  4  | 1  => "Cyprus National Day"
  5  | 1  => "Labour Day"
  8  | 15 => "Assumption Day"
  10 | 1  => "Cyprus Independence Day"
  10 | 28 => "Ochi Day"
  12 | 25 => "Christmas Day"
  12 | 26 => "Boxing Day"
  _  | _  => none
}

table moving_holiday(days_from_easter: Int) -> Literal? {
  -48  => "Green Monday"
  -2   => "Good Friday"
  1    => "Easter Monday"
  50   => "Kataklysmos Monday"
  else => none
}

// Orthodox Easter is the Sunday after a full moon that's reckoned in the Julian calendar. This is
// Meeus's rule for it.
fn days_from_easter(day: Date) -> Int {
  year: Int = day.year
  to_full_moon = (19 * (year % 19) + 15) % 30
  to_sunday = (2 * (year % 4) + 4 * (year % 7) - to_full_moon + 34) % 7
  julian_lag = year / 100 - year / 400 - 2
  earliest = Date { year: day.year, month: 3, day: 22 }
  time.days_between(earliest, day) - to_full_moon - to_sunday - julian_lag
}

pub fn is_holiday(day: Date) -> Bool {
  fixed_holiday(day.month, day.day) is not none or moving_holiday(days_from_easter(day)) is not none
}

// Two can fall on one day, as when Easter Monday is May 1st.
pub fn holiday_names(day: Date) -> List<Text> {
  [fixed_holiday(day.month, day.day), moving_holiday(days_from_easter(day))].filter_map(
    name => name.map(it => "{it}")
  )
}
