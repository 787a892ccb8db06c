// How the plan's cards put homes without hot water first.
import test_tabs { BrowserTab, css }
import ../rules/fixtures { home, two_crane_board }
import ../rules/jobs { Job }
import ./visits { crane_on, open_board, open_homes }

with test_tabs

test "a card with a home without hot water shows no price for waiting" {
  tab = open_homes([home(:limassol, 12, has_hot_water: false), home(:paphos, 12)])
  expect tab.texts(css("#group-1 .option span")) == ["Book now, lift on Tue 2 Mar"]
  expect tab.count(css("#group-2 .option b")) == 2
}

// Ypsonas could share a crane with Limassol, but only the long boom reaches it.
fn open_with_ypsonas(promised: Int, others: [Job]) -> BrowserTab {
  limassol = home(:limassol, promised, has_hot_water: false)
  var board = two_crane_board([limassol] + others + [home(:ypsonas, 31, reach: 20)])
  board.settings.crews = 2
  open_board(board)
}

test "a home with hot water doesn't take the crane from a home without it" {
  promised = each(2, 31)
  tab = open_with_ypsonas(promised, [home(:nicosia, promised, has_hot_water: false, reach: 20)])
  expect tab.texts(css(".plan-card h2")) == ["Limassol", "Nicosia", "Ypsonas"]
  expect crane_on(tab)[..6] == [
    "Lorry crane · 1 lift", "Book now, lift on Tue 2 Mar", "€180.00",
    "Long boom · 1 lift", "Book now, lift on Tue 2 Mar", "€340.00",
  ]
  expect tab.texts(css("#group-3 .option:first-child span")) == ["Book now, lift on Wed 3 Mar"]
}

test "a neighbour with hot water shares the crane of a home without it, if that delays no such home" {
  others: List<Job> = each([], [home(:nicosia, 2, has_hot_water: false)])
  tab = open_with_ypsonas(2, others)
  expect tab.texts(css("#group-1 h2, #group-1 .titles small, #group-1 .share"))
    == ["Limassol and Ypsonas", "Long boom · 2 lifts", "€117.69", "€222.31"]
  expect tab.texts(css(".advised span"))
    == List<Text>.filled(1 + others.size, "Book now, lift on Tue 2 Mar")
}

test "a neighbour with hot water is left late for the sake of a home without it, and is named" {
  var board = two_crane_board([
    home(:limassol, 2, has_hot_water: false),
    home(:nicosia, 2, has_hot_water: false, reach: 20),
    home(:ypsonas, 2, reach: 20),
  ])
  board.settings.crews = 2
  tab = open_board(board)
  expect tab.texts(css(".plan-card h2")) == ["Limassol", "Nicosia", "Ypsonas"]
  expect crane_on(tab) == [
    "Lorry crane · 1 lift", "Book now, lift on Tue 2 Mar", "€180.00",
    "Long boom · 1 lift", "Book now, lift on Tue 2 Mar", "€340.00",
    "Long boom · 1 lift", "Book now, lift on Wed 3 Mar", "€340.00",
  ]
  expect tab.texts(css("#group-3 .alert")) == ["Ypsonas home (promised Tue 2 Mar) will be late."]
}
