import ./board { Board }
import ./fixtures { march }

const only_holidays = Closures()

fn calendar_of(settings: Settings) -> Calendar { Calendar { settings, closures: only_holidays } }

test "notice is counted in working days" {
  expect calendar_of(Settings {}).first_lift_day(march(5)) == march(6)
  expect calendar_of(Settings {}).first_lift_day(march(6)) == march(8)
  expect calendar_of(Settings { works_saturdays: false, notice_days: 2 }).first_lift_day(march(5))
    == march(9)
  expect calendar_of(Settings { works_saturdays: false, notice_days: 2 }).last_day_to_book(march(9))
    == march(5)
}

test "with no notice, a crane comes today unless that's a day off" {
  expect calendar_of(Settings { notice_days: 0 }).first_lift_day(march(6)) == march(6)
  expect calendar_of(Settings { notice_days: 0 }).first_lift_day(march(7)) == march(8)
}

test "on a day off, notice is counted from the next working day" {
  expect calendar_of(Settings {}).first_lift_day(march(7)) == march(9)
  expect calendar_of(Settings { works_saturdays: false, notice_days: 2 }).first_lift_day(march(6))
    == march(10)
}

test "a closed day isn't notice, and nobody is rung on it" {
  var board = Board()
  expect board.calendar().first_lift_day(march(13)) == march(16)
  expect board.calendar().first_lift_day(march(15)) == march(17)
  board.close_days(march(4), march(5), "")
  expect board.calendar().last_day_to_book(march(6)) == march(3)
  expect board.calendar().first_day_to_book(march(4)) == march(6)
}

test "a holiday that's reopened is a working day, unless it's a Sunday" {
  var board = Board()
  assumption = Date { year: 2027, month: 8, day: 15 }
  for day in [march(15), assumption] { board.reopen_day(day) }
  expect board.calendar().is_working_day(march(15))
    and not board.calendar().is_working_day(assumption)
}
