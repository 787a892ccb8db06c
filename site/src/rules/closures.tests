import ./fixtures { march }

test "a holiday is reopened for its own year, and can be closed again" {
  var closures = Closures()
  closures.reopen(march(25))
  expect not closures.has(march(25)) and closures.has(Date { year: 2028, month: 3, day: 25 })
  closures.close([march(25)], "")
  expect closures.has(march(25)) and closures.reasons(march(25)) == ["Greek Independence Day"]
}

test "where ranges overlap, the later note stands unless it's blank" {
  var closures = Closures()
  closures.close(march(12).through(march(15)), "Athens")
  closures.close(march(14).through(march(16)), " Wedding ")
  closures.close(march(11).through(march(12)), " ")
  expect march(11).through(march(16)).map(day => closures.reasons(day).join(", "))
    == ["", "Athens", "Athens", "Wedding", "Green Monday, Wedding", "Wedding"]
}

test "reopening a day opens it whatever had closed it, and leaves the rest of its range" {
  var closures = Closures()
  for _ in 0..2 { closures.close(march(14).through(march(16)), "Athens") }
  closures.reopen(march(15))
  expect march(13).through(march(17)).filter(day => closures.has(day)) == [march(14), march(16)]
  expect closures.reasons(march(15)).is_empty()
}
