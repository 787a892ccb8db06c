import test_tabs { BrowserTab, css, open_tab }
import ../rules/fixtures { book_home, lorry_board, march }
import ./visits { open_board }

with test_tabs

// Each day that has something in it, with its entries.
fn entries(tab: BrowserTab) -> List<Text> {
  tab.texts(css(".month li:has(.entry) .date, .entry span"))
}

test "the sample's month has its booking, its advised lifts and two holidays" {
  tab = open_tab("/diary")
  expect tab.texts(css(".months h2, [aria-current=date] .date")) == ["March 2027", "Mon 1"]
  expect tab.count(css(".month li")) == 31
  expect entries(tab) == [
    "Tue 2",
    "Advised: Long boom at Limassol, Ypsonas and Germasogeia",
    "Wed 3",
    "Booked: Lorry crane at Aradippou and Larnaca",
    "Advised: add Oroklini to Lorry crane",
    "Thu 4",
    "Advised: Lorry crane at Strovolos and Lakatamia",
    "Wed 10",
    "Advised: Lorry crane at Peyia",
    "Mon 15",
    "Closed: Green Monday",
    "Thu 25",
    "Closed: Greek Independence Day",
  ]

  tab.click("Previous month")
  expect entries(tab) == ["Thu 25", "Done: Lorry crane at Paralimni and Deryneia"]
  tab.click(css(".booked"))
  expect tab.has_text(css(".sheet h2"), "25 February")
}

test "the diary shows closed days with their notes, busy cranes and clashes" {
  var board = lorry_board([])
  book_home(edit board, :nicosia, 3)
  board.mark_busy(board.fleet()[0].id, march(3), march(3))
  board.close_days(march(5), march(5), "")
  board.close_days(march(15), march(15), "Athens")
  tab = open_board(board)
  tab.click("Diary")
  expect entries(tab) == [
    "Wed 3",
    "Busy: Lorry crane",
    "Clash: Lorry crane at Nicosia. Lorry crane is busy that day.",
    "Fri 5",
    "Closed",
    "Mon 15",
    "Closed: Green Monday, Athens",
    "Thu 25",
    "Closed: Greek Independence Day",
  ]
}

test "next year's holidays stay closed when this year's Green Monday is reopened" {
  var board = lorry_board([])
  board.reopen_day(march(15))
  tab = open_board(board)
  tab.click("Diary")
  expect entries(tab) == ["Thu 25", "Closed: Greek Independence Day"]
  for _ in 0..11 { tab.click("Next month") }
  expect entries(tab) == ["Mon 28", "Closed: Green Monday"]
  for _ in 0..2 { tab.click("Next month") }
  expect entries(tab)[2..] == ["Fri 14", "Closed: Good Friday", "Mon 17", "Closed: Easter Monday"]
  for _ in 0..2 { tab.click("Next month") }
  expect entries(tab) == ["Mon 5", "Closed: Kataklysmos Monday"]
  expect tab.texts(css(".months h2")) == ["June 2028"]
  tab.click("This month")
  expect tab.texts(css(".months h2")) == ["March 2027"]
}

test "on a wide screen, each day is under its weekday" {
  set_time_limit(120s)
  tab = open_tab("/diary")
  tab.resize(1360, 900)
  first_thursday = tab.bounding_box(css("#day-2027-03-04"))
  tab.click("Next month")
  expect tab.bounding_box(css("#day-2027-04-01")).x == first_thursday.x
}
