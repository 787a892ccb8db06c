// How a change to the cranes reaches the shares on a lift list.
import test_tabs { BrowserTab, css }
import ../rules/fixtures { book_home, home, lorry_board, march, two_crane_board }
import ./visits { open_board, return_on }

with test_tabs

// New fees for the booking's own crane.

// On Friday the 5th, the lorry's minimum fee goes up to €300. It was booked for Tuesday, which is
// ticked off, and for Wednesday, which isn't, and is booked for Monday.
fn after_a_rise() -> BrowserTab {
  var board = lorry_board([])
  book_home(edit board, :paphos, 2)
  book_home(edit board, :larnaca, 3)
  book_home(edit board, :nicosia, 8)
  board.install(board.bookings[0].group.jobs[0].id, march(2))
  tab = return_on(open_board(board), 5, address: "/cranes")
  tab.click("Edit Lorry crane")
  tab.type("Minimum fee (€)", "300")
  tab.click("Save crane")
  tab.click("Lift lists")
  tab
}

fn total_on(tab: BrowserTab, day: Str) -> Text {
  tab.click(css(".day", showing: day))
  tab.texts(css(".total strong"))[0]
}

test "a new fee leaves the days that have passed alone, until one is moved ahead" {
  tab = after_a_rise()
  tab.click(css(".day", showing: "Tue 2 Mar"))
  for _ in 0..2 { tab.click("Paphos home is installed") }
  tab.reload()
  expect ["Tue 2 Mar", "Mon 8 Mar", "Wed 3 Mar"].map(day => total_on(tab, day))
    == ["€180.00", "€300.00", "€180.00"]
  tab.type("Day", "2027-03-09")
  tab.click("Update booking")
  expect total_on(tab, "Tue 9 Mar") == "€300.00"
}

test "a lift that wasn't ticked off on a past day still goes by the latest table" {
  tab = after_a_rise()
  tab.click(css(".day", showing: "Mon 8 Mar"))
  for label in ["Cancel booking", "Cancel it", "Cranes", "Edit Lorry crane"] { tab.click(label) }
  for row in 3..=6 { tab.type("Capacity {row}", "100") }
  tab.click("Save crane")
  expect tab.has_text(css(".form-error"), "Larnaca home needs 150 kg at 10 m")
}

// A change to another crane.

// Limassol and Ypsonas have the long boom on that day, and its operator has confirmed it.
fn pair_booked_for(day: Int) -> BrowserTab {
  var board = two_crane_board([home(:limassol, 12), home(:ypsonas, 12, reach: 20)])
  booking = board.book(board.unbooked.map(job => job.id), board.fleet()[1].id, march(day), march(1))
  board.set_confirmed(booking.id, true)
  open_board(board)
}

type CraneChange = raise_fee | delete | add

fn change_cranes(tab: BrowserTab, change: CraneChange) {
  tab.click("Cranes")
  tab.click(if change == :add { "New crane" } else { "Edit Lorry crane" })
  match change {
    :raise_fee => tab.type("Minimum fee (€)", "300")
    :delete => {}
    :add => {
      tab.type("Name", "Spider")
      tab.type("Minimum fee (€)", "100")
      tab.type("Price of each lift (€)", "50")
      tab.type("Most lifts in a day", "3")
      tab.click("Add a row")
      tab.type("Reach 1", "12")
      tab.type("Capacity 1", "200")
    }
  }

  tab.click(if change == :delete { "Delete" } else { "Save crane" })
  tab.click("Lift lists")
}

fn badge_and_shares(tab: BrowserTab) -> Text { tab.texts(css(".day .badge, .share")).join(" ") }

test "a coming booking's shares follow the other cranes at once, and it stays confirmed" {
  set_time_limit(120s)
  (change, shares) = each(
    (CraneChange.raise_fee, "€159.38 €180.62"),
    (:delete, "€170.00 €170.00"),
    (:add, "€77.27 €262.73"),
  )
  tab = pair_booked_for(5)
  change_cranes(tab, change)
  expect badge_and_shares(tab) == "Confirmed {shares}"
  for label in ["Jobs", "Edit Limassol home", "Save job", "Lift lists"] { tab.click(label) }
  expect badge_and_shares(tab) == "Confirmed {shares}"
  tab.click("Undo")
  expect badge_and_shares(tab) == "Confirmed €117.69 €222.31"
}

test "today's shares follow the other cranes while a lift is left to tick off" {
  set_time_limit(120s)
  tab = pair_booked_for(1)
  for label in ["Lift lists", "Limassol home is installed"] { tab.click(label) }
  change_cranes(tab, :raise_fee)
  expect badge_and_shares(tab) == "Confirmed €159.38 €180.62"
}

test "today's shares stay once every lift is ticked off, until one is unticked" {
  set_time_limit(120s)
  tab = pair_booked_for(1)
  for label in ["Lift lists", "Limassol home is installed", "Ypsonas home is installed"] {
    tab.click(label)
  }

  change_cranes(tab, :raise_fee)
  expect badge_and_shares(tab) == "Done €117.69 €222.31"
  tab.click("Limassol home is installed")
  expect badge_and_shares(tab) == "Confirmed €159.38 €180.62"
}

test "a past day's shares stay as they are, whatever happens to the other cranes" {
  set_time_limit(120s)
  tab = return_on(pair_booked_for(2), 4)
  change_cranes(tab, each(CraneChange.all))
  expect badge_and_shares(tab) == "Confirmed €117.69 €222.31" and not tab.is_disabled("Undo")
}
