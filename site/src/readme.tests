// README.md's worked example, step by step.
import test_tabs { BrowserTab, css, open_tab }
import time { Date }
import ./rules/calendar { days_after }
import ./rules/fixtures { march }
import ./views/visits { return_on }

with test_tabs

fn fill_in(tab: BrowserTab, fields: [(Str, Str)]) {
  for (label, typed) in fields { tab.type(label, typed) }
}

fn begin_job(tab: BrowserTab, customer: Str, town: Str, weight: Str, reach: Str, promised: Date) {
  tab.click("New job")
  fill_in(tab, [
    ("Customer", customer),
    ("Town, or the nearest", town),
    ("Tank weight (kg)", weight),
    ("Reach (m)", reach),
    ("Promised by", "{promised}"),
  ])
  tab.click("Ready for the crane")
}

// April 30th is Good Friday, and the first of four days off.
test "the README's example gives its shares and its lift list, on a working day or a day off" {
  set_time_limit(120s)
  (day, date, verdict) = each(
    (1, "Monday 1 March 2027", "Book now"),
    (6, "Saturday 6 March 2027", "Book now"),
    (7, "Sunday 7 March 2027", "Book on Mon 8 Mar"),
    (61, "Friday 30 April 2027", "Book on Tue 4 May"),
    (306, "Friday 31 December 2027", "Book now"),
  )
  promised = days_after(march(1), day - 1 + 14)
  tab = return_on(open_tab("/"), day)
  expect tab.is_visible(date)
  for label in ["Start your own", "Replace the board", "Cranes", "New crane"] { tab.click(label) }
  fill_in(tab, [
    ("Name", "Lorry crane"),
    ("Minimum fee (€)", "180"),
    ("Price of each lift (€)", "55"),
    ("Most lifts in a day", "5"),
  ])
  tab.click("Add a row")
  fill_in(tab, [("Reach 1", "12"), ("Capacity 1", "300")])
  for label in ["Save crane", "Jobs"] { tab.click(label) }

  begin_job(tab, "Anna", "Limassol", "150", "10", promised)
  for label in ["The home has no hot water", "Save job"] { tab.click(label) }
  begin_job(tab, "Petros", "Ypsonas", "180", "12", promised)
  for label in ["Save job", "Plan"] { tab.click(label) }
  expect tab.texts(css(".plan-card h2, .verdict, .plan-card .alert, .alone, .share"))
    == ["Limassol and Ypsonas", verdict, "€180.00", "€90.00", "€180.00", "€90.00"]

  tab.click(css(".book", showing: "Book for"))
  for label in ["Book the crane", "Lift lists"] { tab.click(label) }
  expect tab.texts(css(".lifts strong, .figure")) == [
    "1. Anna, Limassol", "150 kg at 10 m", "300 kg at 12 m", "150 kg",
    "2. Petros, Ypsonas", "180 kg at 12 m", "300 kg at 12 m", "120 kg",
  ]
  expect tab.texts(css(".share, .total")) == ["€90.00", "€90.00", "In all €180.00"]
}
