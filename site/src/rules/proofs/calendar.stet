// Lemmas on counting working days.
part of calendar

spec fn Calendar.is_off_between(self, from: Date, to: Date) -> Bool {
  every day in from.day_number() + 1..to.day_number() { not @works_on(day) }
}

// If a crane could come sooner, the last day to ring for a later lift is after the first.
pub proof fn last_call_is_ahead(
  calendar: Calendar,
  today: Date,
  sooner: Date,
  rung: Date,
  lift_day: Date,
) {
  require calendar.can_come(today, sooner), sooner < lift_day, calendar.is_last_call(rung, lift_day)
  claim today < rung and not calendar.is_first_call(today, rung)

  notice_adds_up(calendar, today, sooner, lift_day)
  if calendar.is_first_call(today, rung) and today < rung {
    one_day_of_notice(calendar, today, rung)
  }
}

proof fn one_day_of_notice(calendar: Calendar, from: Date, to: Date) {
  require from < to and calendar.is_off_between(from, to)
  claim if calendar.is_working_day(to) { calendar.notice_given(from, to) == 1 }
}

proof fn notice_adds_up(calendar: Calendar, first: Date, middle: Date, last: Date) {
  claim if first <= middle <= last {
    calendar.notice_given(first, last)
      == calendar.notice_given(first, middle) + calendar.notice_given(middle, last)
  }

  claim if middle < last and calendar.is_working_day(last) {
    calendar.notice_given(middle, last) >= 1
  }

  claim if first < middle and calendar.is_working_day(middle) {
    calendar.notice_given(first, middle) >= 1
  }
}
