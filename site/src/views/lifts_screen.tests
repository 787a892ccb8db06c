import test_tabs { css, open_tab, wait }
import ../rules/fixtures { book_home, lorry_board, march, two_crane_board }
import ./visits { open_board }

with test_tabs

test "each lift is shown and copied with the row that it was checked against" {
  tab = open_tab("/lifts")
  expect tab.texts(css(".figure"))
    == ["140 kg at 11 m", "300 kg at 12 m", "160 kg", "180 kg at 14 m", "210 kg at 14 m", "30 kg"]
  tab.click("Copy as a message")
  expect tab.copied() == """
    Lorry crane, Wednesday 3 March 2027
    1. Niki Kyriakou, Aradippou: 140 kg at 11 m (table: 300 kg at 12 m). 8 Acropoleos. Wires over the gate.
    2. Rami Haddad, Larnaca: 180 kg at 14 m (table: 210 kg at 14 m). 21 Faneromenis. Lift from the car park.
    Please confirm that you can do these lifts.
    """
}

test "the home without hot water is lifted first" {
  tab = open_tab("/")
  tab.click(css("#group-1 .book"))
  tab.click("Book the crane")
  tab.click("Lift lists")
  expect tab.texts(css(".lifts strong"))[..2]
    == ["1. Eleni Georgiou, Limassol", "2. Marios Ioannou, Ypsonas"]
}

test "taking a job off withdraws the confirmation, and leaves the fee to the rest" {
  tab = open_tab("/lifts")
  tab.click("The operator has confirmed this list")
  expect tab.texts(css(".day .badge")) == ["Confirmed", "Done"]
  tab.click("Take off Rami Haddad")
  expect tab.texts(css(".day .badge")) == ["To confirm", "Done"]
  expect tab.texts(css(".share")) == ["€180.00"]
}

test "a crane comes early, its lifts are ticked off, and its invoice is shared to the cent" {
  tab = open_tab("/lifts")
  tab.click("Rami Haddad is installed")
  expect not tab.is_checked("Rami Haddad is installed")
  tab.type("Day", "2027-02-24")
  tab.type("Invoice, if it differs (€)", "205.55")
  tab.click("Update booking")
  tab.click("Rami Haddad is installed")
  tab.click("Niki Kyriakou is installed")
  expect tab.texts(css(".day .badge")) == ["Done", "Done"]
  expect tab.texts(css(".share, .total")) == ["€102.78", "€102.77", "In all €205.55"]
}

test "canceling a booking makes its jobs ready again" {
  tab = open_tab("/lifts")
  tab.click("Cancel booking")
  tab.click("Cancel it")
  expect tab.texts(css(".day strong")) == ["Thu 25 Feb"]
  tab.click("Plan")
  expect tab.texts(css(".figures dd"))[0] == "9"
}

test "once a tank is up, its booking can move to an earlier day but not to a future one" {
  set_time_limit(120s)
  tab = open_tab("/lifts")

  // Any change saves the sample, whose days would otherwise move along with today.
  tab.click("The operator has confirmed this list")
  wait(48h)
  tab.click("Niki Kyriakou is installed")
  tab.type("Day", "2027-03-09")
  tab.type("Invoice, if it differs (€)", "200")
  tab.click("Update booking")
  expect tab.texts(css(".day strong, .total")) == ["Wed 3 Mar", "Thu 25 Feb", "In all €180.00"]
  expect tab.texts(css(".day .badge")) == ["Confirmed", "Done"]
  expect tab.is_visible(
    "Niki Kyriakou is already installed, so this booking can't move to a day after today. Take the remaining jobs off, and book them again."
  )

  tab.type("Day", "2027-03-02")
  tab.click("Update booking")
  expect tab.texts(css(".day strong")) == ["Tue 2 Mar", "Thu 25 Feb"]
}

test "a move is warned of a clash or of short notice before it's made, and is allowed" {
  (day, shown, warning) = each(
    (
      1,
      "Mon 1 Mar",
      "That's short notice for the operator. The plan allows Tue 2 Mar at the soonest.",
    ),
    (15, "Mon 15 Mar", "That would clash. You're closed that day (Green Monday)."),
    (26, "Fri 26 Mar", "That would clash. That day has 2 bookings and only 1 crew."),
    (24, "Wed 24 Mar", ""),
  )
  var board = two_crane_board([])
  book_home(edit board, :paphos, 25)
  book_home(edit board, :nicosia, 26, crane: 1)
  tab = open_board(board)
  tab.click("Lift lists")
  tab.type("Day", "{march(day)}")
  expect tab.texts(css("form .alert")).join(" ") == warning
  expect tab.texts(css(".day strong"))[0] == "Thu 25 Mar"
  tab.click("Update booking")
  expect tab.texts(css(".day[aria-pressed=true] strong, form .alert")) == [shown]
  tab.click("Undo")
  expect tab.value("Day") == "2027-03-25" and tab.count(css("form .alert")) == 0
}

test "a move to a day that its crane is booked for is refused, and so is the invoice with it" {
  var board = lorry_board([])
  book_home(edit board, :limassol, 4, promised: 12)
  book_home(edit board, :ypsonas, 5, promised: 12)
  tab = open_board(board)
  tab.click("Lift lists")
  tab.type("Day", "2027-03-05")
  tab.type("Invoice, if it differs (€)", "200")
  tab.click("Update booking")
  expect tab.texts(css(".form-error")) == ["Lorry crane already has a booking that day."]
  expect tab.texts(css(".day[aria-pressed=true] strong, .total")) == ["Thu 4 Mar", "In all €180.00"]
}
