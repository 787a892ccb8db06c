// The Plan screen as a whole. What its cards say is tested by subject, in the other plan_ files.
import test_tabs { css, open_tab }

with test_tabs

test "the sample's groups come most urgent first, each with its verdict" {
  tab = open_tab("/")
  expect tab.texts(css(".plan-card h2")) == [
    "Limassol, Ypsonas and Germasogeia",
    "Strovolos and Lakatamia",
    "Peyia",
    "Aradippou, Larnaca and Oroklini",
  ]
  expect tab.texts(css(".verdict"))
    == ["Book now", "Book now", "Wait until Tue 9 Mar", "Add to Wed 3 Mar"]
  expect tab.has_text(css("#group-1 .why"), "Eleni Georgiou has no hot water")
  expect tab.has_text(css("#group-2 .why"), "no longer worthwhile")

  // With one crew, each has a day to itself, and Wednesday is Larnaca's.
  expect tab.texts(css(".advised span"))
    == ["Book now, lift on Tue 2 Mar", "Book now, lift on Thu 4 Mar", "Wait, lift on Wed 10 Mar"]

  // Sharing saves €360 in Limassol, €180 in Strovolos and €180 in Oroklini.
  expect tab.texts(css(".figures dd")) == ["7", "1", "€720.00"]
}

test "once every group is booked there's nothing to book" {
  tab = open_tab("/")
  for _ in 0..4 {
    tab.click(css("#group-1 .book"))
    tab.click("Book the crane")
  }

  expect tab.is_visible("Nothing to book")
}

// Each wait is rehearsed in this order. Booking a lower card first can lose a promise.
test "where there's more than one card to book, the plan says to begin at the top" {
  tab = open_tab("/")
  expect tab.texts(css(".order"))
    == ["Book from the top card down. A booking can change the advice on the other cards."]
  for _ in 0..2 {
    tab.click(css("#group-1 .book"))
    tab.click("Book the crane")
  }

  expect tab.texts(css(".verdict")) == ["Wait until Tue 9 Mar", "Add to Wed 3 Mar"]
  expect tab.count(css(".order")) == 0
}
