// How the page writes its figures, days and refusals.
import time { Date }
import zone
import ../rules/board { Board, most_days_in_range }
import ../rules/bookings { Booking }
import ../rules/clashes { obstacles_to }
import ../rules/cranes { Crane }
import ../rules/jobs { Job }
import ../rules/lift_list { OldTanks }
import ../rules/refusals { Refusal }
import ../rules/units { Euros, Metres }
import ../state

pub fn euros(amount: Euros) -> Text {
  sign = if amount < 0 { "−" } else { "" }
  cents = amount.units.abs()
  "{sign}€{(cents / 100).with_commas()}.{(cents % 100).zero_pad(2)}"
}

pub fn kilograms(weight: Int) -> Text { "{weight.with_commas()} kg" }

pub fn metres(length: Metres) -> Text {
  if length.units % 10 == 0 { "{length.units / 10} m" } else { "{length} m" }
}

pub fn load(job: Job) -> Text { "{kilograms(job.weight)} at {metres(job.reach)}" }

// The load that a crane's table is checked against.
pub fn heaviest_load(job: Job) -> Text {
  if job.heaviest() == job.weight { return load(job) }
  "{kilograms(job.heaviest())} at {metres(job.reach)} for the old tank"
}

pub fn old_tank(job: Job) -> Text? { "Old tank down: {kilograms(try job.old_tank)}" }

pub fn take_away(total: OldTanks) -> Text {
  tanks = total.count.with_noun("old tank", "old tanks")
  "{tanks} to take away, {kilograms(total.weight)}{if total.count > 1 { " in all" } else { "" }}"
}

fn listed(names: [Text]) -> Text {
  if names.size < 2 { return names.join("") }
  "{names[..names.size - 1].join(", ")} and {names[names.size - 1]}"
}

pub fn customers(jobs: [Job]) -> Text { listed(jobs.map(job => "{job.customer}")) }

pub fn will_be_late(jobs: [Job]) -> Text {
  "{listed(jobs.map(job => "{job.customer} (promised {short_day(job.promised)})"))} will be late."
}

pub fn places(jobs: [Job]) -> Text {
  var names = List<Text>()
  for town in Set.of(jobs.map(job => job.town)) { names.push(town.label) }
  listed(names)
}

pub fn short_day(day: Date) -> Text {
  shown = zone.format("%a %-d %b", day.start_of_day())
  if day.year == state.today.year { shown } else { "{shown} {day.year}" }
}

pub fn long_day(day: Date) -> Text { zone.format("%A %-d %B %Y", day.start_of_day()) }

// Says why a crane can't lift a job.
pub fn shortfall(crane: Crane, job: Job) -> Text {
  limit = if crane.lifting.row_for(job.reach) is some(row) {
    "lifts only {kilograms(row.capacity)} there"
  } else {
    "reaches only {metres(crane.lifting.longest_reach())}"
  }

  "{job.customer} needs {heaviest_load(job)}, and {crane.name} {limit}."
}

// Says why a booking clashes.
pub fn obstacles(booking: Booking, board: Board) -> Text {
  sentences = obstacles_to(booking, board, state.today).map(obstacle => match obstacle {
    :closed => match board.closures.reasons(booking.day) {
      [] => "You're closed that day."
      reasons => "You're closed that day ({reasons.join(", ")})."
    }
    :crane_busy => "{booking.group.crane.name} is busy that day."
    :too_few_crews => {
      count = board.bookings.count(other => other.day == booking.day)
      "That day has {count} bookings and only {board.settings.crews.with_noun("crew", "crews")}."
    }
  })

  sentences.join(" ")
}

pub fn refusal(reason: Refusal) -> Text {
  match reason {
    :gone => "That has been changed or removed in the meantime."
    :out_of_date => "The board was changed in another tab. Check it, and try again."
    :no_jobs => "Choose at least one job."
    :not_ready(job) => "{job.customer} isn't ready yet."
    :cannot_lift(crane, job) => shortfall(crane, job)
    :day_full(crane) =>
      "{crane.name} does at most {crane.lifts_per_day.with_noun("lift", "lifts")} a day."
    :crane_taken(crane) => "{crane.name} already has a booking that day."
    :crane_in_use(crane) => "{crane.name} still has lifts booked."
    :not_due(day) =>
      "The crane isn't due until {short_day(day)}. If it came early, change the booking's day."
    :already_installed(job) => "{job.customer} is already installed, so this booking can't move to a day after today. Take the remaining jobs off, and book them again."
    :ends_before_start => "The last day is before the first."
    :too_many_days => "A range can have at most {most_days_in_range} days."
  }
}

expect euros(1234.05) == "€1,234.05" and euros(-0.5) == "−€0.50"
expect metres(12) == "12 m" and metres(0.5) == "0.5 m"
expect listed(["a"]) == "a" and listed(["a", "b", "c"]) == "a, b and c"
