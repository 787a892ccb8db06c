import test_tabs { BrowserTab, css, open_tab, wait }
import ../rules/fixtures { book_home, home, lorry_board, march, two_crane_board }
import ./visits { open_board, return_on }

with test_tabs

fn limassol_booking() -> BrowserTab {
  tab = open_tab("/jobs")
  tab.click("Book a crane: Eleni Georgiou")
  tab
}

fn alerts(tab: BrowserTab) -> List<Text> { tab.texts(css("dialog .alert")) }

// €340 is split as 180 to 180 to 340.
test "the shares follow the jobs and the crane that are chosen" {
  tab = limassol_booking()
  expect tab.texts(css(".share")) == ["€87.43", "€87.43", "€165.14"]
  expect tab.texts(css(".alone")) == ["€180.00", "€180.00", "€340.00"]
  expect tab.texts(css(".total")) == ["In all €340.00"]

  tab.type("Crane", "Lorry crane")
  expect alerts(tab)
    == ["Olive Court flats needs 310 kg at 19 m, and Lorry crane reaches only 16 m."]
  expect tab.is_disabled("Book the crane")

  tab.click("Olive Court flats, Germasogeia")
  expect tab.texts(css(".share")) == ["€90.00", "€90.00"] and alerts(tab).is_empty()
}

test "a broken promise, a Sunday and a long drive are each pointed out" {
  tab = limassol_booking()
  tab.type("Lift day", "2027-03-07")
  tab.click("Joan Whitfield, Peyia")
  expect alerts(tab) == [
    "Eleni Georgiou was promised Thu 4 Mar, which is earlier.",
    "That isn't a working day.",
    "Some of these jobs are more than 20 km apart.",
  ]
}

test "jobs that another tab has just booked can't be booked twice" {
  (first, second) = (limassol_booking(), limassol_booking())
  first.click("Book the crane")
  wait(1s)
  expect second.is_disabled("Book the crane")
}

test "short notice on a day off is pointed out, and can be booked" {
  tab = return_on(open_board(lorry_board([home(:limassol, 12, has_hot_water: false)])), 7)
  tab.click(css("#group-1 .book"))
  expect alerts(tab).is_empty()
  tab.type("Lift day", "2027-03-08")
  expect alerts(tab)
    == ["That's short notice for the operator. The plan allows Tue 9 Mar at the soonest."]
  tab.click("Book the crane")
  tab.click("Lift lists")
  expect tab.texts(css(".day strong")) == ["Mon 8 Mar"] and tab.count(css(".costs .alert")) == 0
}

test "short notice on a working day is pointed out, but a day that has passed is only called past" {
  (typed, expected) = each(
    ("2027-02-27", "That day has passed."),
    (
      "2027-03-01",
      "That's short notice for the operator. The plan allows Tue 2 Mar at the soonest.",
    ),
    ("2027-03-02", ""),
  )
  tab = limassol_booking()
  tab.type("Lift day", typed)
  expect alerts(tab).join(" ") == expected and not tab.is_disabled("Book the crane")
}

test "a closed day, a busy crane and a want of crews are each warned of, and can be booked" {
  (chosen, reason) = each(
    (25, "You're closed that day (Greek Independence Day)."),
    (4, "Lorry crane is busy that day."),
    (5, "That day has 2 bookings and only 1 crew."),
  )
  var board = two_crane_board([home(:paphos, 31)])
  board.mark_busy(board.fleet()[0].id, march(4), march(4))
  book_home(edit board, :nicosia, 5, crane: 1)
  tab = open_board(board)
  tab.click("Book anyway…")
  expect alerts(tab).is_empty()
  tab.type("Lift day", "{march(chosen)}")
  expect alerts(tab) == ["That would clash. {reason}"]
  tab.click("Book the crane")
  expect tab.texts(css(".clash p"))[0] == reason
}

test "joining a late booking on a Sunday is warned of on its card, and again in the form" {
  var board = lorry_board([home(:ypsonas, 12)])
  book_home(edit board, :limassol, 7, promised: 6)
  tab = open_board(board)
  expect tab.texts(css(".verdict, .plan-card .alert, .share")) == [
    "Add to Sun 7 Mar",
    "Limassol home (promised Sat 6 Mar) will be late.",
    "That isn't a working day.",
    "€90.00",
    "€90.00",
  ]

  tab.click("Add to the booking…")
  expect alerts(tab) == [
    "This crane is already coming that day, so this adds to its booking.",
    "Limassol home was promised Sat 6 Mar, which is earlier.",
    "That isn't a working day.",
  ]
}
