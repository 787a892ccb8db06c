// How the plan's cards keep off the days when the fitter, a crane or a crew can't work.
import test_tabs { css }
import ../rules/fixtures { book_home, home, lorry_board, march, two_crane_board }
import ../rules/settings { Settings }
import ../rules/towns { Town }
import ./visits { advice_on, crane_on, open_board, open_homes, return_on, with_crews }

with test_tabs

// Days off and closed days.

test "on a day off, a card says to book on the next working day, and counts notice from then" {
  set_time_limit(120s)
  (today, works_saturdays) = each((7, true), (7, false), (6, false))
  cold = home(:limassol, 12, has_hot_water: false)
  tab = return_on(open_homes([cold], settings: Settings { works_saturdays }), today)
  expect advice_on(tab) == ["Book on Mon 8 Mar", "Book on Mon 8 Mar, lift on Tue 9 Mar"]
  expect not tab.has_text(css("main"), "Book now")
}

test "on a day off, a joining card says to book on the next working day, and needs notice from then" {
  (booked_for, verdict) =
    each((9, "Book on Mon 8 Mar · Add to Tue 9 Mar"), (8, "Book on Mon 8 Mar"))
  var board = lorry_board([home(:paphos, 9)])
  book_home(edit board, :geroskipou, booked_for)
  tab = return_on(open_board(board), 7)
  expect tab.texts(css(".verdict")) == [verdict]
  expect tab.texts(css(".day-off")) == [
    "Operators aren't rung today. On Mon 8 Mar, mark the cards that are due as ready, and then go by the plan.",
  ]
  expect return_on(tab, 8).count(css(".day-off")) == 0
}

test "Green Monday has no lift and no ringing, unless it's reopened" {
  (today, is_reopened, advice): (Int, Bool, List<Text>) = each(
    (13, false, ["Book now", "Book now, lift on Tue 16 Mar"]),
    (15, false, ["Book on Tue 16 Mar", "Book on Tue 16 Mar, lift on Wed 17 Mar"]),
    (13, true, ["Book now", "Book now, lift on Mon 15 Mar"]),
  )
  var board = lorry_board([home(:limassol, 19, has_hot_water: false)])
  if is_reopened { board.reopen_day(march(15)) }
  expect advice_on(return_on(open_board(board), today)) == advice
}

test "a wait ends before the days that are closed, whose delay still counts" {
  var board = lorry_board([home(:paphos, 8)])
  board.close_days(march(4), march(5), "")
  tab = open_board(board)
  expect advice_on(tab) == ["Wait until Wed 3 Mar", "Wait, lift on Sat 6 Mar"]
  expect tab.has_text(css(".why"), "about €28.00 ahead")
}

// Busy cranes.

test "a busy crane's operator can still be rung, but its day isn't spare" {
  (first, last, advice, gain): (Int, Int, List<Text>, Text) = each(
    (4, 5, ["Wait until Fri 5 Mar", "Wait, lift on Sat 6 Mar"], "€28.00"),
    (8, 8, ["Wait until Thu 4 Mar", "Wait, lift on Fri 5 Mar"], "€21.00"),
  )
  var board = lorry_board([home(:paphos, 8)])
  board.mark_busy(board.fleet()[0].id, march(first), march(last))
  tab = open_board(board)
  expect advice_on(tab) == advice and tab.has_text(css(".why"), "about {gain} ahead")
}

test "a card's button marks its crane busy, and Undo brings the card back" {
  tab = open_board(two_crane_board([home(:limassol, 12, has_hot_water: false)]))
  first_card: List<Text> = ["Lorry crane · 1 lift", "Book now, lift on Tue 2 Mar", "€180.00"]
  expect crane_on(tab) == first_card
  tab.click("Mark crane busy on Tue 2 Mar")
  expect crane_on(tab) == ["Long boom · 1 lift", "Book now, lift on Tue 2 Mar", "€340.00"]
  tab.click("Undo")
  expect crane_on(tab) == first_card
}

test "marking the only crane busy gives the next day, and a waiting card marks the day waited for" {
  tab = open_homes([home(:limassol, 12, has_hot_water: false), home(:paphos, 8)])
  tab.click("Mark crane busy on Tue 2 Mar")
  tab.click("Mark crane busy on Sat 6 Mar")
  expect tab.texts(css(".advised span"))
    == ["Book now, lift on Wed 3 Mar", "Wait, lift on Fri 5 Mar"]
}

// Crews.

test "a card above takes a crew, whichever crane it has" {
  far = home(:limassol, 12, has_hot_water: false, reach: 20)
  tab = open_board(two_crane_board([far, home(:nicosia, 3)]))
  shown = css(".titles small, .advised span")
  expect tab.texts(shown) == [
    "Long boom · 1 lift", "Book now, lift on Tue 2 Mar",
    "Lorry crane · 1 lift", "Book now, lift on Wed 3 Mar",
  ]
  expect with_crews(tab, 2).texts(shown) == [
    "Long boom · 1 lift", "Book now, lift on Tue 2 Mar",
    "Lorry crane · 1 lift", "Book now, lift on Tue 2 Mar",
  ]
}

test "a day with no crew left isn't spare, but joining its booking needs no crew" {
  (town, crews, advice): (Town, Int, List<Text>) = each(
    (:nicosia, 1, ["Wait until Thu 4 Mar", "Wait, lift on Fri 5 Mar"]),
    (:nicosia, 2, ["Wait until Fri 5 Mar", "Wait, lift on Sat 6 Mar"]),
    (:geroskipou, 1, ["Add to Mon 8 Mar"]),
  )
  var board = two_crane_board([home(:paphos, 8)])
  board.settings.crews = crews
  book_home(edit board, town, 8, crane: 1)
  expect advice_on(open_board(board)) == advice
}

// The two homes without hot water need the long boom, and would take Thursday and Friday.
test "a wait is cut short for another crane's customers, if they need the only crew" {
  cold = [Town.nicosia, :larnaca].map(
    town => home(town, 12, expected: 3, has_hot_water: false, reach: 20)
  )

  tab = open_board(two_crane_board(cold + [home(:limassol, 5)]))
  expect advice_on(tab) == ["Wait until Tue 2 Mar", "Wait, lift on Wed 3 Mar"]
  expect tab.has_text(css(".why"), "cut short: Larnaca home needs the crane or the crew too")
  expect advice_on(with_crews(tab, 2)) == ["Wait until Wed 3 Mar", "Wait, lift on Thu 4 Mar"]
}
