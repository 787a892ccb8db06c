// The days on which the fitter is closed.
import json { Json }
import time { Date }
import ./holidays { holiday_names, is_holiday }

// `notes` has each day that he has closed himself, and its note may be empty. `reopened` has the
// holidays that he means to work.
pub type Closures { notes: Map<Date, Text> = Map(), reopened: Set<Date> = Set() }

pub Closures is Json

pub fn Closures.new() -> Closures { Closures {} }

pub fn Closures.has(self, day: Date) -> Bool {
  @notes.has(day) or (is_holiday(day) and not @reopened.has(day))
}

pub fn Closures.days_entered(self) -> Size { @notes.size }

// Why a day is closed: its holidays' names, and then its note.
pub fn Closures.reasons(self, day: Date) -> List<Text> {
  var reasons: List<Text> = if @reopened.has(day) { [] } else { holiday_names(day) }
  if @notes.get(day) is some(note) and not note.is_empty() { reasons.push(note) }
  reasons
}

// A blank note leaves the one that a day already has.
pub fn Closures.close(edit self, days: [Date], note: Str) {
  claim every day: Date { @has(day) == ((old self).has(day) or days.has(day)) }

  for day in days {
    if not note.is_blank() or not @notes.has(day) { @notes[day] = note.trim() }
    @reopened.swap_remove(day)
  }
}

pub fn Closures.reopen(edit self, day: Date) {
  claim every other: Date { @has(other) == ((old self).has(other) and other != day) }

  @notes.swap_remove(day)
  if is_holiday(day) { @reopened.add(day) }
}
