// Which saved boards are read, and what an older one does once it's open.
import json
import ./board { Board }
import ./cranes { Crane }
import ./fixtures { booked_board, first_shares, march, ready_job, small, small_crane }

test "a board reads back as it was saved" {
  expect json.try_decode<Board>(json.encode(booked_board())) == booked_board()
}

// The text of a board with one part replaced. Its cranes are 101 and 102. Jobs 1 and 2 are in
// booking 201 on the 3rd, job 3 is in booking 202 on the 4th, and jobs 4 and 5 are ready.
fn edited_save(part: Str, replacement: Str) -> Text {
  var board = booked_board()
  board.book([3], small, march(4), march(1))
  for id in [4, 5] { board.save_job(ready_job(id), march(1)) }
  json.encode(board).replace(part, replacement)
}

test "a saved board isn't read if a job is in two places, or two cards share an id" {
  (id, repeated) = each((5, 4), (5, 1), (3, 1), (2, 1))
  expect json.try_decode<Board>(edited_save("\"id\":{id},", "\"id\":9,")) is not none
  expect json.try_decode<Board>(edited_save("\"id\":{id},", "\"id\":{repeated},")) is none
}

test "a saved board isn't read if two bookings share an id, or a crane and a day" {
  (part, harmless, repeated) =
    each((`"id":202`, `"id":200`, `"id":201`), ("03-04", "03-05", "03-03"))
  expect json.try_decode<Board>(edited_save(part, harmless)) is not none
  expect json.try_decode<Board>(edited_save(part, repeated)) is none
}

test "a saved board isn't read if it would give out the id of a job, a booking or a crane again" {
  (part, replacement) = each(
    (`"id":5,`, `"id":203,`),
    (`"id":1,`, `"id":203,`),
    (`"id":202`, `"id":203`),
    ("102", "203"),
  )
  saved = edited_save(part, replacement)
  expect json.try_decode<Board>(saved) is none
  expect json.try_decode<Board>(saved.replace(`"last_id":202`, `"last_id":203`)) is not none
}

// The version before `former_fees` saved this. Its crane has gone up to €300 since the lift.
const older_save = """
  \{"unbooked":[],"bookings":[\{"id":201,"day":"2027-03-02","group":\{"crane":\{"id":101,
  "name":"Small","operator":"Sam","lifting":\{"rows":[\{"reach":10.0,"capacity":400},\{"reach":14.0,
  "capacity":200}]},"minimum_fee":180.00,"lift_price":60.00,"lifts_per_day":4},"jobs":[\{"id":1,
  "customer":"Home 1","town":"limassol","weight":100,"reach":10.0,"promised":"2027-03-31",
  "readiness":\{"ready":"2027-03-01"},"has_hot_water":true,"site_notes":""}],
  "prices_alone":[180.00]},"installed_ids":[1],"is_confirmed":false}],"cranes":[[101,\{"id":101,
  "name":"Small","operator":"Sam","lifting":\{"rows":[\{"reach":10.0,"capacity":400},\{"reach":14.0,
  "capacity":200}]},"minimum_fee":300.00,"lift_price":60.00,"lifts_per_day":4}]],
  "settings":\{"nearby":20,"notice_days":1,"works_saturdays":true,"days_between_customers":10,
  "daily_waiting_cost":2.00},"last_id":201}
  """

test "a board from before fees were kept opens, and its finished days keep their price" {
  var board = json.try_decode<Board>(older_save) else panic("it should open")
  if each(false, true) {
    board.save_crane(Crane { ..small_crane(), minimum_fee: 500 }, march(5))
  }

  board.uninstall(1, march(5))
  expect first_shares(board) == [180] and json.try_decode<Board>(json.encode(board)) == board
}
