// Every job on the board, with the stage that it has reached.
import time { Date }
import ./board { Board }
import ./jobs { Job }

pub table Stage | label: Str {
  surveyed      | "Surveyed"
  ready         | "Ready"
  booked        | "Booked"
  installed     | "Installed"
}

// Only a booked or installed job has a lift day.
pub data Card { job: Job, stage: Stage, lift_day: Date? = none }

pub fn cards_on(board: Board) -> List<Card> {
  var cards =
    board.unbooked.map(job => Card { job, stage: if job.is_ready() { :ready } else { :surveyed } })
  for booking in board.bookings {
    for job in booking.group.jobs {
      stage: Stage = if booking.is_installed(job) { :installed } else { :booked }
      cards.push(Card { job, stage, lift_day: booking.day })
    }
  }

  cards
}

// The most urgent card is first, or among installed ones, the latest.
pub fn column(cards: [Card], stage: Stage) -> List<Card> {
  found = cards.filter(card => card.stage == stage)
  if stage == :installed {
    return found.sorted_by(card => card.lift_day?.day_number() else 0).reversed()
  }

  found.sorted_by(card => (card.job.has_hot_water, card.job.promised))
}

pub fn Card.is_late(self, today: Date) -> Bool {
  @job.is_late_on(@lift_day else today) or (@stage != :installed and @job.is_late_on(today))
}
