fn row(reach: Reach, capacity: Kilograms) -> Row { Row { reach, capacity } }

test "a tank may weigh exactly what its row allows, and no more" {
  lifting = LiftingTable([row(10, 400), row(14, 200)])
  expect lifting.allows(400, 10) and not lifting.allows(401, 10)
  expect lifting.allows(200, 14) and not lifting.allows(201, 14)
}

test "a reach between two rows takes the further one" {
  lifting = LiftingTable([row(10, 400), row(14, 200)])
  expect lifting.row_for(10.1) == row(14, 200)
  expect not lifting.allows(201, 10.1)
}

test "nothing is guessed beyond either end of the table" {
  lifting = LiftingTable([row(10, 400), row(14, 200)])
  expect not lifting.allows(1, 14.1)
  expect lifting.allows(400, 2) and not lifting.allows(401, 2)
}

test "rows may be entered in any order" {
  expect LiftingTable([row(14, 200), row(6, 200), row(10, 200)]).longest_reach() == 14
}

test "a table that's empty or contradicts itself is refused" {
  expect LiftingTable([]) fails :empty
  expect LiftingTable([row(10, 400), row(10, 300)]) fails :repeated(_)
  expect LiftingTable([row(14, 2000), row(10, 400)]) fails :rises(_)
}

test "a saved table that contradicts itself isn't read" {
  saved = json.encode(LiftingTable([row(10, 400), row(14, 200)]))
  expect json.try_decode<LiftingTable>(saved) is not none
  expect json.try_decode<LiftingTable>(saved.replace("200", "2000")) is none
}
