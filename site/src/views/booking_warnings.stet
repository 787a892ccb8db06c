// What's unwise about a booking. The fitter may have his reasons, so no warning stops anything.
// Each place that shows warnings has a function here, which says which ones it shows.
import time { Date }
import ../rules/arrangement { Join, is_near_all }
import ../rules/board { Board }
import ../rules/bookings { Booking }
import ../rules/jobs { late_on }
import ../state
import ./words

pub view Warnings(warnings: [Text]) {
  for i, warning in warnings key i { <p class="alert warning">{warning}</p> }
}

// `trial` is the board once the booking has been made.
pub fn in_booking_form(booking: Booking, trial: Board) -> List<Text> {
  clash_or_short_notice(booking, trial) + missed_promises(booking) + odd_day_or_distance(booking)
}

// The card's heading has already said who will be late.
pub fn on_join_card(join: Join) -> List<Text> { odd_day_or_distance(join.after) }

// The lift list above it shows any clash.
pub fn in_who_pays_what(booking: Booking) -> List<Text> {
  missed_promises(booking) + odd_day_or_distance(booking)
}

// Tries the move on a copy of the board. One that's refused is explained when the form is sent.
pub fn in_move_form(booking: Booking, day: Date) -> List<Text> {
  if day == booking.day { return [] }

  var trial = copy state.current
  trial.move_booking(booking.id, day, state.today) catch _ { return [] }
  clash_or_short_notice(Booking { ..booking, day }, trial)
}

// `trial` is the board with the booking on that day. A day that has passed gets neither warning.
fn clash_or_short_notice(booking: Booking, trial: Board) -> List<Text> {
  var warnings = List<Text>()
  obstacles = words.obstacles(booking, trial)
  if not obstacles.is_empty() { warnings.push("That would clash. {obstacles}") }

  soonest = trial.calendar().first_lift_day(state.today)
  if state.today <= booking.day < soonest {
    warnings.push(
      "That's short notice for the operator. The plan allows {words.short_day(soonest)} at the soonest."
    )
  }

  warnings
}

fn missed_promises(booking: Booking) -> List<Text> {
  late = late_on(booking.day, booking.group.jobs).filter(job => not booking.is_installed(job))
  late.map(job => "{job.customer} was promised {words.short_day(job.promised)}, which is earlier.")
}

// A day that has passed, a weekend, or jobs that are far apart, while there's a lift left to do.
fn odd_day_or_distance(booking: Booking) -> List<Text> {
  jobs = booking.group.jobs.filter(job => not booking.is_installed(job))
  if jobs.is_empty() { return [] }

  var warnings = List<Text>()
  if booking.day < state.today { warnings.push("That day has passed.") }
  if state.current.settings.is_weekend(booking.day) { warnings.push("That isn't a working day.") }

  if not jobs.all(job => is_near_all(job, jobs, state.current)) {
    warnings.push("Some of these jobs are more than {state.current.settings.nearby} km apart.")
  }

  warnings
}
