// The board that a first visit shows. Its people, cranes and tables are all made up.
import time { Date }
import ./board { Board }
import ./calendar { days_after }
import ./cranes { Crane }
import ./jobs { Job, Readiness }
import ./lifting { table_of }
import ./towns { Town }
import ./units { Kilograms, Name, Reach }

// Days are counted from today. A job whose `ready_in` is above zero has only been surveyed.
table Home | customer: Name | town: Town | weight: Kilograms | reach: Reach | ready_in: Int
    | promised_in: Int | notes: Str {
  savva       | "Petros Savva"      | :paralimni   | 120 | 9    | -12 | -2 | ""
  loizou      | "Anna Loizou"       | :deryneia    | 150 | 12   | -9  | 3  | ""
  kyriakou    | "Niki Kyriakou"     | :aradippou   | 140 | 11   | -8  | 4  | "8 Acropoleos. Wires over the gate."
  haddad      | "Rami Haddad"       | :larnaca     | 180 | 14   | -5  | 8  | "21 Faneromenis. Lift from the car park."
  antoniou    | "Stella Antoniou"   | :oroklini    | 110 | 8.5  | 0   | 12 | "3 Elias. Bungalow."
  georgiou    | "Eleni Georgiou"    | :limassol    | 160 | 12   | -1  | 3  | "14 Agias Zonis. The old tank has split."
  ioannou     | "Marios Ioannou"    | :ypsonas     | 120 | 9.5  | -4  | 10 | "5 Omirou."
  olive_court | "Olive Court flats" | :germasogeia | 310 | 19   | -3  | 14 | "Fourth-floor roof."
  whitfield   | "Joan Whitfield"    | :peyia       | 150 | 13   | -2  | 16 | "Steep drive."
  christou    | "Andreas Christou"  | :strovolos   | 130 | 10   | -16 | 9  | ""
  pavlou      | "Despina Pavlou"    | :lakatamia   | 170 | 13.5 | -10 | 11 | ""
  michael     | "Kostas Michael"    | :tala        | 140 | 11   | 3   | 18 | "The roof frame is on order."
  orlova      | "Irina Orlova"      | :chloraka    | 200 | 10   | 8   | 24 | ""
  demetriou   | "Sofia Demetriou"   | :platres     | 190 | 16   | 13  | 30 | "Pines on both sides."
}

fn Home.job(self, id: Int, today: Date) -> Job {
  ready_on = days_after(today, @ready_in)
  readiness: Readiness = if @ready_in > 0 { :surveyed(ready_on) } else { :ready(ready_on) }
  Job {
    id,
    customer: @customer,
    town: @town,
    weight: @weight,
    reach: @reach,
    promised: days_after(today, @promised_in),
    readiness,
    has_hot_water: self != :georgiou,
    site_notes: @notes,
  }
}

fn lorry_crane(id: Int) -> Crane {
  lifting = table_of([(6, 900), (8, 620), (10, 430), (12, 300), (14, 210), (16, 140)])
  Crane {
    id,
    name: "Lorry crane",
    operator: "Pambos",
    lifting,
    minimum_fee: 180,
    lift_price: 55,
    lifts_per_day: 5,
  }
}

fn long_boom(id: Int) -> Crane {
  lifting = table_of([(8, 1500), (12, 950), (16, 620), (20, 420), (24, 280), (28, 180)])
  Crane {
    id,
    name: "Long boom",
    operator: "Chrystalla",
    lifting,
    minimum_fee: 340,
    lift_price: 85,
    lifts_per_day: 5,
  }
}

fn build(today: Date) -> Board {
  var board = Board(), ids = Map<Home, Int>()
  lorry = board.new_id()
  board.save_crane(lorry_crane(lorry), today)
  board.save_crane(long_boom(board.new_id()), today)
  for home in Home.all {
    ids[home] = board.new_id()
    board.save_job(home.job(ids[home], today), today)
  }

  last_week = [ids[:savva], ids[:loizou]]
  done = board.book(last_week, lorry, days_after(today.monday(), -4), today)
  board.set_confirmed(done.id, true)
  for id in last_week { board.install(id, today) }

  coming = board.calendar().next_working_day(board.calendar().first_lift_day(today))
  board.book([ids[:kyriakou], ids[:haddad]], lorry, coming, today)
  board
}

pub fn sample_board(today: Date) -> Board {
  build(today) catch _ { panic("the sample breaks one of the board's rules") }
}
