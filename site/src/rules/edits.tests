// Edits that are drawn for a board, for tests of what holds whatever the fitter does.
import time { Date }
import ./board { Board }
import ./bookings { Booking }
import ./calendar { days_after }
import ./cranes { Crane }
import ./drawn { Fee, Few }
import ./fixtures { big_crane, ready_job, small, small_crane }
import ./lifting { table_of }
import ./refusals { Refusal }
import ./units { Euros, Kilograms, Reach }

// A job is named by its id, and a day by 1, 2 or 3 for yesterday, today or tomorrow. `book` hires
// the small crane, and `join` and `move_back` are about the board's first booking. `charge` changes
// the small crane's fees or the big one's, and the other cranes have the ids 1 to 3.
pub type Edit =
  | book(job: Few, day: Few)
  | join(job: Few)
  | unbook(job: Few)
  | install(job: Few)
  | uninstall(job: Few)
  | move(job: Few, day: Few)
  | move_back
  | cancel(job: Few)
  | correct(job: Few, load: Load)
  | charge(is_big: Bool, minimum_fee: Fee, lift_price: Fee)
  | save_other_crane(id: Few, minimum_fee: Fee, can_lift: Bool)
  | remove_other_crane(id: Few)
  | sleep

// The other cranes lift no more than a middling load, and only the big one reaches the farthest.
pub table Load | weight: Kilograms | reach: Reach {
  light        | 100               | 10
  middling     | 150               | 10
  heavy        | 200               | 10
  far          | 100               | 12
  farthest     | 100               | 20
}

// Fails if the board refuses the edit.
pub fn Edit.make(self, edit board: Board, edit today: Date) {
  match self {
    :book(id, day) => board.book([id], small, days_after(today, day - 2), today)
    :join(id) => {
      booking = first_booking(board)
      board.book([id], booking.group.crane.id, booking.day, today)
    }
    :unbook(id) => board.unbook(id, today)
    :install(id) => board.install(id, today)
    :uninstall(id) => board.uninstall(id, today)
    :move(id, day) => board.move_booking(booking_of(board, id), days_after(today, day - 2), today)
    :move_back => {
      booking = first_booking(board)
      board.move_booking(booking.id, days_after(booking.day, -1), today)
    }
    :cancel(id) => board.cancel(booking_of(board, id), today)
    :correct(id, load) =>
      board.save_job(ready_job(id, weight: load.weight, reach: load.reach), today)
    :charge(is_big, minimum_fee, lift_price) => {
      crane = Crane {
        ..if is_big { big_crane() } else { small_crane() },
        minimum_fee: Euros(100) * minimum_fee,
        lift_price: Euros(50) * lift_price,
      }

      board.save_crane(crane, today)
    }
    :save_other_crane(id, minimum_fee, can_lift) => {
      lifting = table_of([(10, if can_lift { 150 } else { 99 })])
      crane = Crane { ..small_crane(), id, lifting, minimum_fee: Euros(30) * minimum_fee }
      board.save_crane(crane, today)
    }
    :remove_other_crane(id) =>
      board.remove_crane(board.cranes.get(id) else fail Refusal.gone, today)
    :sleep => today = days_after(today, 1)
  }
}

fn first_booking(board: Board) -> Booking { board.bookings.first() else fail Refusal.gone }

fn booking_of(board: Board, job_id: Int) -> Int {
  board.bookings.first_where(booking => booking.group.has(job_id))?.id else fail Refusal.gone
}
