fn date(year: Int, month: Int, day: Int) -> Date {
  Date.of(year, month, day) else panic("that's a date")
}

fn days_of(year: Int) -> List<Date> { date(year, 1, 1).through(date(year, 12, 31)) }

test "2027 has fourteen holidays, and those on a weekend stay there" {
  expect days_of(2027).filter(day => is_holiday(day)).map(day => "{day.day}/{day.month}").join(" ")
    == "1/1 6/1 15/3 25/3 1/4 30/4 1/5 3/5 21/6 15/8 1/10 28/10 25/12 26/12"
}

test "four holidays follow Easter into 2028" {
  days = [date(2028, 2, 28), date(2028, 4, 14), date(2028, 4, 17), date(2028, 6, 5)]
  expect days.flat_map(day => holiday_names(day))
    == ["Green Monday", "Good Friday", "Easter Monday", "Kataklysmos Monday"]
}

// The Julian calendar falls another day behind in 2100.
test "Easter is on the days that the church publishes" {
  (year, month, day) = each(
    (2010, 4, 4),
    (2021, 5, 2),
    (2024, 5, 5),
    (2025, 4, 20),
    (2026, 4, 12),
    (2029, 4, 8),
    (2030, 4, 28),
    (2100, 5, 2),
  )
  expect days_from_easter(date(year, month, day)) == 0
}

test "two holidays can share a day" {
  expect holiday_names(date(2000, 5, 1)) == ["Labour Day", "Easter Monday"]
}

test "in any year, Easter is a Sunday, and each holiday comes once" (year: time.Year) {
  days = days_of(year)
  expect days.filter(day => days_from_easter(day) == 0).map(day => day.weekday()) == [7]
  expect days.sum(day => holiday_names(day).size) == 14
  expect days.all(day => is_holiday(day) != holiday_names(day).is_empty())
}
