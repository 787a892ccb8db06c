import json
import test_tabs { BrowserTab, css, open_tab }
import ../rules/fixtures { book_home, home, lorry_board, march, two_crane_board }
import ../rules/towns { Town }
import ./visits { open_board, restore_from, return_on, with_crews }

with test_tabs

fn clashes(tab: BrowserTab) -> List<Text> { tab.texts(css(".clash > *")) }

test "a booking whose crane is busy stays put and takes no job, until the offer is taken" {
  var board = lorry_board([home(:strovolos, 12)])
  book_home(edit board, :nicosia, 3, promised: 4)
  expect open_board(board).texts(css(".verdict")) == ["Add to Wed 3 Mar"]

  board.mark_busy(board.fleet()[0].id, march(2), march(4))
  tab = open_board(board)
  expect clashes(tab) == [
    "Clash on Wed 3 Mar: Lorry crane at Nicosia",
    "Lorry crane is busy that day.",
    "Nicosia home would be late on Fri 5 Mar.",
    "Move to Fri 5 Mar",
  ]
  expect tab.texts(css(".verdict")) == ["Wait until Wed 10 Mar"]

  tab.click("Lift lists")
  expect tab.texts(css(".day strong, .day .badge, .sheet .alert, .total")) == [
    "Wed 3 Mar",
    "Clash",
    "This booking clashes. Lorry crane is busy that day.",
    "In all €180.00",
  ]

  tab.click("Plan")
  tab.click("Move to Fri 5 Mar")
  expect clashes(tab).is_empty() and tab.texts(css(".verdict")) == ["Add to Fri 5 Mar"]
  tab.click("Lift lists")
  expect tab.texts(css(".day .badge, .sheet .alert")) == ["To confirm"]
}

// The version before the diary saved this.
const backup_before_diary: [u8] = embed "backup_before_diary.json"

test "an older backup opens with one crew, so its two cranes on one day clash" {
  set_time_limit(120s)
  tab = open_tab("/")
  tab.click("Settings")
  restore_from(tab, "older.json", backup_before_diary.utf8_lossy())
  tab.click("Plan")
  expect clashes(tab) == [
    "Clash on Tue 2 Mar: Lorry crane at Paphos",
    "That day has 2 bookings and only 1 crew.",
    "Move to Wed 3 Mar",
    "Clash on Tue 2 Mar: Long boom at Nicosia",
    "That day has 2 bookings and only 1 crew.",
    "Move to Wed 3 Mar",
  ]

  match each(0..3) {
    0 => tab.click(css(".clash:nth-of-type(1) button"))
    1 => tab.click(css(".clash:nth-of-type(2) button"))
    else => _ = with_crews(tab, 2)
  }

  expect clashes(tab).is_empty()
  expect tab.texts(css(".unticked"))
    == ["Not ticked off: Larnaca home, on Fri 26 Feb. Go to its lift list."]
}

test "a past booking that isn't ticked off leads to its own lift list, and goes once it is" {
  var board = lorry_board([])
  book_home(edit board, :paphos, 2)
  book_home(edit board, :larnaca, 3)
  tab = return_on(open_board(board), 4)
  tab.click(css(".unticked:nth-of-type(2) a"))
  tab.click("Larnaca home is installed")
  tab.click("Plan")
  expect tab.texts(css(".unticked"))
    == ["Not ticked off: Paphos home, on Tue 2 Mar. Go to its lift list."]
}

test "fewer crews make a clash, but leave each booking's day, price and confirmation" {
  var board = two_crane_board([])
  board.settings.crews = 2
  for crane in 0..2 { book_home(edit board, :nicosia, 3, crane: crane) }
  board.set_confirmed(board.bookings[0].id, true)
  tab = with_crews(open_board(board), 1)
  expect tab.count(css(".clash")) == 2
  saved = tab.stored(:local, "crane-board") else ""
  expect saved.contains(`"crews":1`) and saved.contains(json.encode(board.bookings))
}

test "a long note fits a phone, wherever its clash is shown" {
  set_time_limit(120s)
  var board = lorry_board([])
  book_home(edit board, :paphos, 3)
  board.close_days(march(3), march(4), "Athens".repeat(30))
  tab = open_board(board)
  tab.resize(360, 800)
  for screen in ["Plan", "Diary", "Lift lists"] {
    tab.click(css("nav a", text: screen))
    expect tab.has_text(css("main"), "AthensAthens") and not tab.overflows_horizontally(css("html"))
  }
}

test "those whom a clash's offer makes late are named before the move, and marked after it" {
  var board = lorry_board([])
  for (town, promised) in [(Town.limassol, 3), (:ypsonas, 4), (:kolossi, 5)] {
    book_home(edit board, town, 3, promised: promised)
  }

  board.mark_busy(board.fleet()[0].id, march(2), march(4))
  tab = open_board(board)
  expect tab.texts(css(".clash .danger"))
    == ["Limassol home and Ypsonas home would be late on Fri 5 Mar."]

  for label in ["Move to Fri 5 Mar", "Jobs"] { tab.click(label) }
  expect tab.texts(css(".job-card h3, .job-card .badge"))
    == ["Limassol home", "Past its promise", "Ypsonas home", "Past its promise", "Kolossi home"]
  tab.click("Lift lists")
  expect tab.texts(css(".costs .alert")) == [
    "Limassol home was promised Wed 3 Mar, which is earlier.",
    "Ypsonas home was promised Thu 4 Mar, which is earlier.",
  ]
}
