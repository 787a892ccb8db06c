// Jobs and cranes with round numbers, for tests whose answers are worked out by hand.
import random
import time { Date }
import ./board { Board }
import ./cranes { Crane }
import ./groups { Group }
import ./jobs { Job }
import ./lifting { LiftingTable, Row }
import ./sample { sample_board }
import ./towns { Town }
import ./units { Kilograms, Reach }

// In March 2027 the 1st is a Monday, and the 7th, 14th, 21st and 28th are Sundays.
pub fn march(day: Int) -> Date { Date.of(2027, 3, day) else panic("March has 31 days") }

pub fn table_of(rows: [(Reach, Kilograms)]) -> LiftingTable {
  LiftingTable(rows.map(((reach, capacity)) => Row { reach, capacity })) catch _ {
    panic("a test's table contradicts itself")
  }
}

// Its minimum fee pays for three lifts.
pub fn small_crane() -> Crane {
  Crane {
    id: 101,
    name: "Small",
    operator: "Sam",
    lifting: table_of([(10, 400), (14, 200)]),
    minimum_fee: 180,
    lift_price: 60,
    lifts_per_day: 4,
  }
}

// Its minimum fee pays for four lifts.
pub fn big_crane() -> Crane {
  Crane {
    id: 102,
    name: "Big",
    lifting: table_of([(10, 2000), (30, 300)]),
    minimum_fee: 400,
    lift_price: 100,
    lifts_per_day: 5,
  }
}

// A job that has been ready since March 1st. By default, either crane can lift it.
pub fn ready_job(
  id: Int,
  town: Town = :limassol,
  weight: Kilograms = 100,
  reach: Reach = 10,
  promised: Int = 31,
  has_hot_water: Bool = true,
) -> Job {
  Job {
    id,
    customer: "Home {id}",
    town,
    weight,
    reach,
    promised: march(promised),
    readiness: :ready(march(1)),
    has_hot_water,
  }
}

pub fn group_under(crane: Crane, jobs: [Job]) -> Group {
  Group.of(crane, jobs, [small_crane(), big_crane()]) else panic("a test's crane is too small")
}

// A board with both cranes and these jobs. Its own ids begin after any that a test chooses.
pub fn board_with(jobs: [Job]) -> Board {
  var board = Board()
  for _ in 0..200 { _ = board.new_id() }
  board.save_crane(small_crane())
  board.save_crane(big_crane())
  for job in jobs { board.save_job(job) }
  board
}

// A home with a 150 kg tank at 10 m, which is ready on March 1st unless it's `expected` later.
pub fn home(town: Town, promised: Int, expected: Int = 1, has_hot_water: Bool = true) -> Job {
  job = ready_job(0, town: town, weight: 150, promised: promised, has_hot_water: has_hot_water)
  Job {
    ..job,
    customer: "{town.label} home",
    readiness: if expected > 1 { :surveyed(march(expected)) } else { job.readiness },
  }
}

// A board whose only crane is the sample's lorry. The homes are given ids as they're entered.
pub fn lorry_board(homes: [Job]) -> Board {
  var board = Board()
  board.save_crane(Crane { ..sample_board(march(1)).fleet()[0], id: board.new_id() })
  for job in homes { board.save_job(Job { ..job, id: board.new_id() }) }
  board
}

const few_towns: List<Town> = [
  :limassol, :episkopi, :parekklisia, :paphos, :geroskipou, :larnaca, :nicosia, :paralimni,
]

// Half of the homes are ready, and the rest soon will be. Their promises are close, so that they
// compete for days.
pub fn busy_board(seed: u64) -> Board {
  var rng = random.new(seed), board = lorry_board([])
  if rng.below(2) == 0 { board.save_crane(big_crane()) }
  board.settings.notice_days = [0, 1, 1, 1, 2, 3][rng.below(6)]
  board.settings.works_saturdays = rng.below(3) > 0
  for _ in 0..3 + rng.below(6) {
    expected = if rng.below(2) == 0 { 1 } else { 2 + rng.below(7) }
    promised = if rng.below(5) == 0 { 20 } else { max(expected + 1, 5) + rng.below(4) }
    job = Job {
      ..home(
        few_towns[rng.below(8)],
        promised,
        expected: expected,
        has_hot_water: rng.below(7) > 0,
      ),
      id: board.new_id(),
      reach: if rng.below(6) == 0 { 20 } else { 10 },
    }

    board.save_job(job)
    if rng.below(8) == 0 {
      _ = board.book([job.id], board.fleet()[0].id, march(2 + rng.below(5))) catch _ { continue }
    }
  }

  board
}
