// Lemmas on counting working days.
part of settings

spec fn Settings.is_off_between(self, from: Date, to: Date) -> Bool {
  every day in from.day_number() + 1..to.day_number() { not @works_on(day) }
}

// If a crane could come sooner, the last day to ring for a later lift is after the first.
pub proof fn last_call_is_ahead(
  settings: Settings,
  today: Date,
  sooner: Date,
  rung: Date,
  lift_day: Date,
) {
  require settings.can_come(today, sooner), sooner < lift_day, settings.is_last_call(rung, lift_day)
  claim today < rung and not settings.is_first_call(today, rung)

  notice_adds_up(settings, today, sooner, lift_day)
  if settings.is_first_call(today, rung) and today < rung {
    one_day_of_notice(settings, today, rung)
  }
}

proof fn one_day_of_notice(settings: Settings, from: Date, to: Date) {
  require from < to and settings.is_off_between(from, to)
  claim if settings.is_working_day(to) { settings.notice_given(from, to) == 1 }
}

proof fn notice_adds_up(settings: Settings, first: Date, middle: Date, last: Date) {
  claim if first <= middle <= last {
    settings.notice_given(first, last)
      == settings.notice_given(first, middle) + settings.notice_given(middle, last)
  }

  claim if middle < last and settings.is_working_day(last) {
    settings.notice_given(middle, last) >= 1
  }

  claim if first < middle and settings.is_working_day(middle) {
    settings.notice_given(first, middle) >= 1
  }
}
