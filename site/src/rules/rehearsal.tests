import ./fixtures { home, lorry_board, march }
import ./jobs { Job }

// The first home on a lorry board.
const first = 2

// Each booking's day in March and its number of jobs, when the first home is held for a day.
fn bookings(homes: [Job], held_for: Int = 1, today: Int = 1) -> List<(Int, Int)> {
  holds = Map.of([first], id => (id, march(held_for)))
  ending = Rehearsal(lorry_board(homes), march(today)).play_out(holds)
  ending.bookings.map(booking => (Int(booking.day.day), booking.group.jobs.size)).sorted()
}

test "each job is booked once it's ready, and no crane is rung on a Sunday" {
  homes = [home(:paphos, 20), home(:larnaca, 20, expected: 3), home(:polis, 20, expected: 7)]
  expect bookings(homes) == [(2, 1), (4, 1), (9, 1)]
}

test "a held job is lifted on its day, with a neighbour that has become ready" {
  expect bookings([home(:paphos, 20), home(:tala, 20, expected: 3)], held_for: 8) == [(8, 2)]
}

test "a neighbour that can't wait ends the hold" {
  neighbour = each(
    home(:tala, 6, expected: 3),
    home(:tala, 8, expected: 3),
    home(:tala, 20, expected: 3, has_hot_water: false),
  )
  expect bookings([home(:paphos, 20), neighbour], held_for: 8) == [(4, 2)]
}

test "a more urgent job takes the day that was held" {
  homes = [home(:paphos, 20), home(:larnaca, 8, expected: 6)]
  expect bookings(homes, held_for: 8) == [(8, 1), (9, 1)]
}

test "a card that's expected today still comes, but not one whose date has slipped" {
  homes = [home(:paphos, 20, expected: 3), home(:larnaca, 20, expected: 2)]
  expect bookings(homes, today: 3) == [(4, 1)]
}

test "a card may be expected centuries ahead, or on the calendar's last day" {
  (year, count) = each((2400, 1), (9999, 0))
  far_off = Job { ..home(:paphos, 20), readiness: :surveyed(Date.of(year, 12, 31)) }
  expect bookings([far_off]).size == count
}

test "a card that's expected in 9998 is left out if the diary leaves no day after it" {
  (expected, last) =
    (Date { year: 9998, month: 12, day: 31 }, Date { year: 9999, month: 12, day: 31 })
  var board = lorry_board([Job { ..home(:paphos, 20), readiness: :surveyed(expected) }])
  match each(0..2) {
    0 => board.close_days(expected, last, "")
    else => board.mark_busy(board.fleet()[0].id, expected, last)
  }

  expect Rehearsal(board, march(1)).play_out(Holds()).bookings.is_empty()
}

test "a card that's due on a Sunday is ready from the Monday, when the fitter marks it" {
  ending = Rehearsal(lorry_board([home(:paphos, 20, expected: 7)]), march(1)).play_out(Holds())
  expect ending.bookings[0].group.jobs[0].readiness == :ready(march(8))
}

test "from a Sunday, nothing is booked until Monday's cards have been marked" {
  homes = [home(:paphos, 20), home(:tala, 20, expected: each(7, 8))]
  expect bookings(homes, today: 7) == [(9, 2)]
}
