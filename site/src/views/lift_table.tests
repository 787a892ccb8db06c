// Old tanks, from the plan to the operator's list.
import test_tabs { BrowserTab, css }
import ../rules/fixtures { home, lorry_board, march }
import ../rules/jobs { Job }
import ./visits { plan_of, return_on }

with test_tabs

const confirmation = "The operator has confirmed this list"

// Limassol has no hot water, and an old tank of 120 kg. Ypsonas has no old tank.
fn two_homes() -> BrowserTab {
  limassol = Job { ..home(:limassol, 12, has_hot_water: false), old_tank: 120 }
  plan_of(lorry_board([limassol, home(:ypsonas, 12)]))
}

fn booked(tab: BrowserTab) -> BrowserTab {
  for label in ["Book for Tue 2 Mar…", "Book the crane", "Lift lists"] { tab.click(label) }
  tab
}

fn set_old_tank(tab: BrowserTab, customer: Str, typed: Str) {
  tab.click("Jobs")
  tab.click("Edit {customer}")
  tab.type("Old tank to bring down (kg)", typed)
  tab.click("Save job")
  tab.click("Lift lists")
}

fn plan_cards(tab: BrowserTab) -> List<Text> {
  tab.texts(css(".titles small, .advised span, .advised b, .share"))
}

fn list(tab: BrowserTab) -> List<Text> { tab.texts(css(".lifts strong, .old-tank, .take-away")) }

fn message(tab: BrowserTab) -> Text {
  tab.click("Copy as a message")
  tab.copied() else panic("the message should have been copied")
}

test "an old tank costs nothing, and is on its card, its line and the operator's message" {
  tab = two_homes()
  expect plan_cards(tab)
    == ["Lorry crane · 2 lifts", "Book now, lift on Tue 2 Mar", "€180.00", "€90.00", "€90.00"]
  expect list(booked(tab)) == [
    "1. Limassol home, Limassol",
    "Old tank down: 120 kg",
    "2. Ypsonas home, Ypsonas",
    "1 old tank to take away, 120 kg",
  ]
  expect tab.count(css(".lifts input")) == 2
  expect message(tab) == """
    Lorry crane, Tuesday 2 March 2027
    1. Limassol home, Limassol: 150 kg at 10 m (table: 430 kg at 10 m). Old tank down: 120 kg.
    2. Ypsonas home, Ypsonas: 150 kg at 10 m (table: 430 kg at 10 m).
    1 old tank to take away, 120 kg
    Please confirm that you can do these lifts.
    """

  tab.click("Jobs")
  expect tab.texts(css(".job-card h3, .old-tank"))
    == ["Limassol home", "Old tank down: 120 kg", "Ypsonas home"]
}

test "the printout has the old tank and the total, and so does a phone" {
  set_time_limit(120s)
  tab = booked(two_homes())
  if each(false, true) { tab.resize(360, 800) } else { tab.set_printing(true) }
  expect tab.is_visible("Old tank down: 120 kg")
    and tab.is_visible("1 old tank to take away, 120 kg")
  expect tab.count(css(".old-tank")) == 1 and not tab.overflows_horizontally(css("html"))
}

test "a second old tank withdraws the confirmation and leaves the shares, until it's undone" {
  set_time_limit(120s)
  tab = booked(two_homes())
  tab.click(confirmation)
  set_old_tank(tab, "Ypsonas home", "170")
  expect not tab.is_checked(confirmation)
  expect tab.texts(css(".take-away, .share"))
    == ["2 old tanks to take away, 290 kg in all", "€90.00", "€90.00"]

  // What's to spare of the table's 430 kg goes by each job's heavier tank.
  expect tab.texts(css(".figure"))
    == ["150 kg at 10 m", "430 kg at 10 m", "280 kg", "150 kg at 10 m", "430 kg at 10 m", "260 kg"]

  tab.click("Undo")
  expect tab.is_checked(confirmation)
  expect tab.texts(css(".old-tank, .take-away"))
    == ["Old tank down: 120 kg", "1 old tank to take away, 120 kg"]
}

test "the total counts a job that's ticked off, but not one that's taken off" {
  set_time_limit(120s)
  monday = booked(two_homes())
  set_old_tank(monday, "Ypsonas home", "170")
  tab = return_on(monday, 2, address: "/lifts")
  tab.click("Limassol home is installed")
  expect tab.is_checked("Limassol home is installed")
  expect tab.texts(css(".take-away")) == ["2 old tanks to take away, 290 kg in all"]
  tab.click("Take off Ypsonas home")
  expect tab.texts(css(".take-away")) == ["1 old tank to take away, 120 kg"]
  tab.click("Jobs")
  expect tab.texts(css("[data-stage=ready] h3, [data-stage=ready] .old-tank"))
    == ["Ypsonas home", "Old tank down: 170 kg"]
  set_old_tank(tab, "Limassol home", "")
  expect list(tab) == ["1. Limassol home, Limassol"] and not message(tab).contains("ld tank")
}

test "five old tanks fit in a day of five lifts, and each is counted though they weigh the same" {
  tab = plan_of(lorry_board(List.filled_by(5, i => Job {
    ..home(:limassol, 12, has_hot_water: i > 0),
    old_tank: 100,
  })))

  expect plan_cards(tab)
    == ["Lorry crane · 5 lifts", "Book now, lift on Tue 2 Mar", "€275.00"]
      + List<Text>.filled(5, "€55.00")
  expect booked(tab).texts(css(".old-tank, .take-away"))
    == List<Text>.filled(5, "Old tank down: 100 kg") + ["5 old tanks to take away, 500 kg in all"]
}

test "the message has an old tank before its job's notes" {
  job = Job { ..home(:limassol, 12, has_hot_water: false), old_tank: 90, site_notes: "5 Omirou" }
  expect message(booked(plan_of(lorry_board([job])))).lines()[1]
    == "1. Limassol home, Limassol: 150 kg at 10 m (table: 430 kg at 10 m). Old tank down: 90 kg. 5 Omirou"
}
