import test_tabs { BrowserTab, css, open_tab, wait }
import ../rules/fixtures { book_home, home, lorry_board, march, two_crane_board }
import ../rules/lift_list { Lift }
import ./visits { open_board, return_on }

with test_tabs

test "each lift is shown and copied with the row that it was checked against" {
  tab = open_tab("/lifts")
  expect tab.texts(css(".figure"))
    == ["140 kg at 11 m", "300 kg at 12 m", "160 kg", "180 kg at 14 m", "210 kg at 14 m", "30 kg"]
  tab.click("Copy as a message")
  expect tab.copied() == """
    Lorry crane, Wednesday 3 March 2027
    1. Niki Kyriakou, Aradippou: 140 kg at 11 m (table: 300 kg at 12 m). 8 Acropoleos. Wires over the gate.
    2. Rami Haddad, Larnaca: 180 kg at 14 m (table: 210 kg at 14 m). 21 Faneromenis. Lift from the car park.
    Please confirm that you can do these lifts.
    """
}

test "the home without hot water is lifted first" {
  tab = open_tab("/")
  tab.click(css("#group-1 .book"))
  tab.click("Book the crane")
  tab.click("Lift lists")
  expect tab.texts(css(".lifts strong"))[..2]
    == ["1. Eleni Georgiou, Limassol", "2. Marios Ioannou, Ypsonas"]
}

test "taking a job off withdraws the confirmation, and leaves the fee to the rest" {
  tab = open_tab("/lifts")
  tab.click("The operator has confirmed this list")
  expect tab.texts(css(".day .badge")) == ["Confirmed", "Done"]
  tab.click("Take off Rami Haddad")
  expect tab.texts(css(".day .badge")) == ["To confirm", "Done"]
  expect tab.texts(css(".share")) == ["€180.00"]
}

test "a crane comes early, its lifts are ticked off, and its invoice is shared to the cent" {
  tab = open_tab("/lifts")
  tab.click("Rami Haddad is installed")
  expect not tab.is_checked("Rami Haddad is installed")
  tab.type("Day", "2027-02-24")
  tab.type("Invoice, if it differs (€)", "205.55")
  tab.click("Update booking")
  tab.click("Rami Haddad is installed")
  tab.click("Niki Kyriakou is installed")
  expect tab.texts(css(".day .badge")) == ["Done", "Done"]
  expect tab.texts(css(".share, .total")) == ["€102.78", "€102.77", "In all €205.55"]
}

test "canceling a booking makes its jobs ready again" {
  tab = open_tab("/lifts")
  tab.click("Cancel booking")
  tab.click("Cancel it")
  expect tab.texts(css(".day strong")) == ["Thu 25 Feb"]
  tab.click("Plan")
  expect tab.texts(css(".figures dd"))[0] == "9"
}

test "once a tank is up, its booking can move to an earlier day but not to a future one" {
  set_time_limit(120s)
  tab = open_tab("/lifts")

  // Any change saves the sample, whose days would otherwise move along with today.
  tab.click("The operator has confirmed this list")
  wait(48h)
  tab.click("Niki Kyriakou is installed")
  tab.type("Day", "2027-03-09")
  tab.type("Invoice, if it differs (€)", "200")
  tab.click("Update booking")
  expect tab.texts(css(".day strong, .total")) == ["Wed 3 Mar", "Thu 25 Feb", "In all €180.00"]
  expect tab.texts(css(".day .badge")) == ["Confirmed", "Done"]
  expect tab.is_visible(
    "Niki Kyriakou is already installed, so this booking can't move to a day after today. Take the remaining jobs off, and book them again."
  )

  tab.type("Day", "2027-03-02")
  tab.click("Update booking")
  expect tab.texts(css(".day strong")) == ["Tue 2 Mar", "Thu 25 Feb"]
}

// On Friday the 5th, the lorry's minimum fee goes up to €300. It was booked for Tuesday, which is
// ticked off, and for Wednesday, which isn't, and is booked for Monday.
fn after_a_rise() -> BrowserTab {
  var board = lorry_board([])
  book_home(edit board, :paphos, 2)
  book_home(edit board, :larnaca, 3)
  book_home(edit board, :nicosia, 8)
  board.install(board.bookings[0].group.jobs[0].id, march(2))
  tab = return_on(open_board(board), 5, address: "/cranes")
  tab.click("Edit Lorry crane")
  tab.type("Minimum fee (€)", "300")
  tab.click("Save crane")
  tab.click("Lift lists")
  tab
}

fn total_on(tab: BrowserTab, day: Str) -> Text {
  tab.click(css(".day", showing: day))
  tab.texts(css(".total strong"))[0]
}

test "a new fee leaves the days that have passed alone, until one is moved ahead" {
  tab = after_a_rise()
  tab.click(css(".day", showing: "Tue 2 Mar"))
  for _ in 0..2 { tab.click("Paphos home is installed") }
  tab.reload()
  expect ["Tue 2 Mar", "Mon 8 Mar", "Wed 3 Mar"].map(day => total_on(tab, day))
    == ["€180.00", "€300.00", "€180.00"]
  tab.type("Day", "2027-03-09")
  tab.click("Update booking")
  expect total_on(tab, "Tue 9 Mar") == "€300.00"
}

test "a lift that wasn't ticked off on such a day still goes by the latest table" {
  tab = after_a_rise()
  tab.click(css(".day", showing: "Mon 8 Mar"))
  for label in ["Cancel booking", "Cancel it", "Cranes", "Edit Lorry crane"] { tab.click(label) }
  for row in 3..=6 { tab.type("Capacity {row}", "100") }
  tab.click("Save crane")
  expect tab.has_text(css(".form-error"), "Larnaca home needs 150 kg at 10 m")
}

test "a move is warned of a clash or of short notice before it's made, and is allowed" {
  (day, shown, warning) = each(
    (
      1,
      "Mon 1 Mar",
      "That's short notice for the operator. The plan allows Tue 2 Mar at the soonest.",
    ),
    (15, "Mon 15 Mar", "That would clash. You're closed that day (Green Monday)."),
    (26, "Fri 26 Mar", "That would clash. That day has 2 bookings and only 1 crew."),
    (24, "Wed 24 Mar", ""),
  )
  var board = two_crane_board([])
  book_home(edit board, :paphos, 25)
  book_home(edit board, :nicosia, 26, crane: 1)
  tab = open_board(board)
  tab.click("Lift lists")
  tab.type("Day", "{march(day)}")
  expect tab.texts(css("form .alert")).join(" ") == warning
  expect tab.texts(css(".day strong"))[0] == "Thu 25 Mar"
  tab.click("Update booking")
  expect tab.texts(css(".day[aria-pressed=true] strong, form .alert")) == [shown]
  tab.click("Undo")
  expect tab.value("Day") == "2027-03-25" and tab.count(css("form .alert")) == 0
}

// Limassol and Ypsonas have the long boom on that day, and its operator has confirmed it.
fn pair_booked_for(day: Int) -> BrowserTab {
  var board = two_crane_board([home(:limassol, 12), home(:ypsonas, 12, reach: 20)])
  booking = board.book(board.unbooked.map(job => job.id), board.fleet()[1].id, march(day), march(1))
  board.set_confirmed(booking.id, true)
  open_board(board)
}

type CraneChange = raise_fee | delete | add

fn change_cranes(tab: BrowserTab, change: CraneChange) {
  tab.click("Cranes")
  tab.click(if change == :add { "New crane" } else { "Edit Lorry crane" })
  match change {
    :raise_fee => tab.type("Minimum fee (€)", "300")
    :delete => {}
    :add => {
      tab.type("Name", "Spider")
      tab.type("Minimum fee (€)", "100")
      tab.type("Price of each lift (€)", "50")
      tab.type("Most lifts in a day", "3")
      tab.click("Add a row")
      tab.type("Reach 1", "12")
      tab.type("Capacity 1", "200")
    }
  }

  tab.click(if change == :delete { "Delete" } else { "Save crane" })
  tab.click("Lift lists")
}

fn badge_and_shares(tab: BrowserTab) -> Text { tab.texts(css(".day .badge, .share")).join(" ") }

test "a coming booking's shares follow the other cranes at once, and it stays confirmed" {
  set_time_limit(120s)
  (change, shares) = each(
    (CraneChange.raise_fee, "€159.38 €180.62"),
    (:delete, "€170.00 €170.00"),
    (:add, "€77.27 €262.73"),
  )
  tab = pair_booked_for(5)
  change_cranes(tab, change)
  expect badge_and_shares(tab) == "Confirmed {shares}"
  for label in ["Jobs", "Edit Limassol home", "Save job", "Lift lists"] { tab.click(label) }
  expect badge_and_shares(tab) == "Confirmed {shares}"
  tab.click("Undo")
  expect badge_and_shares(tab) == "Confirmed €117.69 €222.31"
}

test "a past day's shares stay as they are, whatever happens to the other cranes" {
  set_time_limit(120s)
  tab = return_on(pair_booked_for(2), 4)
  change_cranes(tab, each(CraneChange.all))
  expect badge_and_shares(tab) == "Confirmed €117.69 €222.31" and not tab.is_disabled("Undo")
}

test "today's shares follow the other cranes while a lift is left to tick off" {
  set_time_limit(120s)
  tab = pair_booked_for(1)
  for label in ["Lift lists", "Limassol home is installed"] { tab.click(label) }
  change_cranes(tab, :raise_fee)
  expect badge_and_shares(tab) == "Confirmed €159.38 €180.62"
}

test "today's shares stay once every lift is ticked off, until one is unticked" {
  set_time_limit(120s)
  tab = pair_booked_for(1)
  for label in ["Lift lists", "Limassol home is installed", "Ypsonas home is installed"] {
    tab.click(label)
  }

  change_cranes(tab, :raise_fee)
  expect badge_and_shares(tab) == "Done €117.69 €222.31"
  tab.click("Limassol home is installed")
  expect badge_and_shares(tab) == "Confirmed €159.38 €180.62"
}

test "a move to a day that its crane is booked for is refused, and so is the invoice with it" {
  var board = lorry_board([])
  book_home(edit board, :limassol, 4, promised: 12)
  book_home(edit board, :ypsonas, 5, promised: 12)
  tab = open_board(board)
  tab.click("Lift lists")
  tab.type("Day", "2027-03-05")
  tab.type("Invoice, if it differs (€)", "200")
  tab.click("Update booking")
  expect tab.texts(css(".form-error")) == ["Lorry crane already has a booking that day."]
  expect tab.texts(css(".day[aria-pressed=true] strong, .total")) == ["Thu 4 Mar", "In all €180.00"]
}
