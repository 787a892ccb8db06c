// Closing days, and marking a crane busy.
part of board

pub const most_days_in_range = 366

// A range includes both of its ends.
fn days_in_range(first: Date, last: Date) -> List<Date> {
  if last < first { fail Refusal.ends_before_start }
  if time.days_between(first, last) >= most_days_in_range { fail Refusal.too_many_days }
  first.through(last)
}

// Like each change to the diary, it leaves every booking's day, jobs and price alone.
pub fn Board.close_days(edit self, first: Date, last: Date, note: Str) {
  claim identical(self, Board { ..old self, closures: @closures })
  claim succeeds == (0 <= time.days_between(first, last) <= 365)
  claim if fails { identical(self, old self) }
  claim if succeeds {
    every day: Date {
      @closures.has(day) == ((old @closures).has(day) or first <= day <= last)
    }
  }

  @closures.close(days_in_range(first, last), note)
}

pub fn Board.reopen_day(edit self, day: Date) {
  claim identical(self, Board { ..old self, closures: @closures })
  claim every other: Date {
    @closures.has(other) == ((old @closures).has(other) and other != day)
  }

  @closures.reopen(day)
}

pub fn Board.mark_busy(edit self, crane_id: Int, first: Date, last: Date) {
  claim identical(self, Board { ..old self, busy_days: @busy_days })
  claim succeeds == (@cranes.has(crane_id) and 0 <= time.days_between(first, last) <= 365)
  claim if fails { identical(self, old self) }
  claim if succeeds {
    every id: Int {
      every day: Date {
        @is_busy(id, day)
          == ((old self).is_busy(id, day) or (id == crane_id and first <= day <= last))
      }
    }
  }

  if not @cranes.has(crane_id) { fail Refusal.gone }
  @busy_days.extend(days_in_range(first, last).map(day => (crane_id, day)))
}

pub fn Board.clear_busy(edit self, crane_id: Int, day: Date) {
  claim identical(self, Board { ..old self, busy_days: @busy_days })
  claim every id: Int {
    every other: Date {
      @is_busy(id, other) == ((old self).is_busy(id, other) and (id != crane_id or other != day))
    }
  }

  @busy_days.swap_remove((crane_id, day))
}
