import test_tabs { css, open_tab }
import ../rules/fixtures { book_home, home, lorry_board }
import ../rules/towns { Town }
import ./visits { open_board }

with test_tabs

// The chart is 28 m by 1,500 kg, in 440 by 180 units.
test "a crane's chart follows its table, and marks the jobs beyond it" {
  tab = open_tab("/cranes")
  expect tab.attribute(css(".crane:first-child .capacity"), "d")
    == "M10 200V92H104V126H135V149H167V164H198V175H230V184H261V200Z"
  expect tab.count(css(".crane:first-child .beyond")) == 2
  expect tab.texts(css(".covers"))[0].ends_with("covers 10 of 12.")
  expect tab.texts(css(".terms"))[0]
    == "€55.00 a lift, with a minimum fee of €180.00. Up to 5 a day."
  expect tab.texts(css(".crane td"))[..4] == ["6 m", "900 kg", "8 m", "620 kg"]
}

// The chart grows to 1,800 kg, so the old tank is at its top.
test "a job's dot is at its heavier tank" {
  tab = open_board(lorry_board([Job { ..home(:paphos, 8), old_tank: 1800 }]))
  tab.click("Cranes")
  expect ["cy", "data-tip"].map(name => tab.attribute(css(".beyond"), name) else "")
    == ["20", "Paphos home: 1,800 kg at 10 m for the old tank"]
}

test "a new crane needs a table, and the plan then uses it" {
  tab = open_tab("/cranes")
  tab.click("New crane")
  tab.type("Name", "Spider")
  tab.type("Minimum fee (€)", "100")
  tab.type("Price of each lift (€)", "60")
  tab.type("Most lifts in a day", "3")
  tab.click("Save crane")
  expect tab.texts(css(".form-error")) == ["Add at least one row of the lifting table."]
  tab.click("Add a row")
  tab.type("Reach 1", "13.5")
  tab.type("Capacity 1", "170")
  tab.click("Save crane")
  tab.click("Plan")
  expect tab.texts(css("#group-2 .titles small, #group-2 .advised b"))
    == ["Spider · 2 lifts", "€120.00"]
}

test "a slip in the table, an overload and the loss of a booked crane are all refused" {
  tab = open_tab("/cranes")
  tab.click("Edit Lorry crane")
  tab.type("Capacity 5", "2100")
  tab.click("Save crane")
  expect tab.has_text(css(".form-error"), "lifts more at 14 m")
  tab.type("Capacity 5", "179")
  tab.click("Save crane")
  expect tab.has_text(css(".form-error"), "Rami Haddad needs 180 kg at 14 m")
  tab.click("Delete")
  expect tab.has_text(css("body"), "Lorry crane still has lifts booked.")
}

// A test's tab answers no when it's asked whether to leave.
test "Back asks before it loses a half-typed lifting table" {
  tab = open_tab("/")
  tab.click("Cranes")
  tab.click("New crane")
  tab.click("Add a row")
  tab.type("Reach 1", "13.5")
  tab.back()
  expect tab.address() == "/cranes" and tab.value("Reach 1") == "13.5"
}

test "a crane's day can't be cut below the lifts that it's booked for" {
  var board = lorry_board([])
  for town in [Town.limassol, :ypsonas] { book_home(edit board, town, 5, promised: 12) }
  tab = open_board(board)
  for label in ["Cranes", "Edit Lorry crane"] { tab.click(label) }
  tab.type("Most lifts in a day", "1")
  tab.click("Save crane")
  expect tab.texts(css(".form-error"))
    == ["Lorry crane does at most 1 lift a day. Change that booking first."]
}
