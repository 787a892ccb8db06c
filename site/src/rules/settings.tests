import ./fixtures { march }

test "notice is counted in working days" {
  expect Settings {}.first_lift_day(march(5)) == march(6)
  expect Settings {}.first_lift_day(march(6)) == march(8)
  expect Settings { works_saturdays: false, notice_days: 2 }.first_lift_day(march(5)) == march(9)
  expect Settings { works_saturdays: false, notice_days: 2 }.last_day_to_book(march(9)) == march(5)
}

test "with no notice, a crane comes today unless that's a day off" {
  expect Settings { notice_days: 0 }.first_lift_day(march(6)) == march(6)
  expect Settings { notice_days: 0 }.first_lift_day(march(7)) == march(8)
}

test "on a day off, notice is counted from the next working day" {
  expect Settings {}.first_lift_day(march(7)) == march(9)
  expect Settings { works_saturdays: false, notice_days: 2 }.first_lift_day(march(6)) == march(10)
}
