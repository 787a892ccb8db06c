// Old tanks, from the plan to the operator's list.
import test_tabs { BrowserTab, css, open_tab }
import ../rules/cranes { Crane }
import ../rules/fixtures { big_crane, board_with, home, lorry_board, march, ready_job }
import ../rules/jobs { Job }
import ../rules/lifting { table_of }
import ./visits { open_board, restore_from, return_on }

with test_tabs

const confirmation = "The operator has confirmed this list"

// Limassol has no hot water, and an old tank of 120 kg. Ypsonas has no old tank.
fn two_homes() -> BrowserTab {
  limassol = Job { ..home(:limassol, 12, has_hot_water: false), old_tank: 120 }
  open_board(lorry_board([limassol, home(:ypsonas, 12)]))
}

fn booked(tab: BrowserTab) -> BrowserTab {
  for label in ["Book for Tue 2 Mar…", "Book the crane", "Lift lists"] { tab.click(label) }
  tab
}

fn set_old_tank(tab: BrowserTab, customer: Str, typed: Str) {
  tab.click("Jobs")
  tab.click("Edit {customer}")
  tab.type("Old tank to bring down (kg)", typed)
  tab.click("Save job")
  tab.click("Lift lists")
}

fn plan_cards(tab: BrowserTab) -> List<Text> {
  tab.texts(css(".titles small, .advised span, .advised b, .share"))
}

fn list(tab: BrowserTab) -> List<Text> { tab.texts(css(".lifts strong, .old-tank, .take-away")) }

fn message(tab: BrowserTab) -> Text {
  tab.click("Copy as a message")
  tab.copied() else panic("the message should have been copied")
}

test "an old tank costs nothing, and is on its card, its line and the operator's message" {
  tab = two_homes()
  expect plan_cards(tab)
    == ["Lorry crane · 2 lifts", "Book now, lift on Tue 2 Mar", "€180.00", "€90.00", "€90.00"]
  expect list(booked(tab)) == [
    "1. Limassol home, Limassol",
    "Old tank down: 120 kg",
    "2. Ypsonas home, Ypsonas",
    "1 old tank to take away, 120 kg",
  ]
  expect tab.count(css(".lifts input")) == 2
  expect message(tab) == """
    Lorry crane, Tuesday 2 March 2027
    1. Limassol home, Limassol: 150 kg at 10 m (table: 430 kg at 10 m). Old tank down: 120 kg.
    2. Ypsonas home, Ypsonas: 150 kg at 10 m (table: 430 kg at 10 m).
    1 old tank to take away, 120 kg
    Please confirm that you can do these lifts.
    """

  tab.click("Jobs")
  expect tab.texts(css(".job-card h3, .old-tank"))
    == ["Limassol home", "Old tank down: 120 kg", "Ypsonas home"]
}

test "the printout has the old tank and the total, and so does a phone" {
  set_time_limit(120s)
  tab = booked(two_homes())
  if each(false, true) { tab.resize(360, 800) } else { tab.set_printing(true) }
  expect tab.is_visible("Old tank down: 120 kg")
    and tab.is_visible("1 old tank to take away, 120 kg")
  expect tab.count(css(".old-tank")) == 1 and not tab.overflows_horizontally(css("html"))
}

test "a second old tank withdraws the confirmation and leaves the shares, until it's undone" {
  set_time_limit(120s)
  tab = booked(two_homes())
  tab.click(confirmation)
  set_old_tank(tab, "Ypsonas home", "170")
  expect not tab.is_checked(confirmation)
  expect tab.texts(css(".take-away, .share"))
    == ["2 old tanks to take away, 290 kg in all", "€90.00", "€90.00"]

  // What's to spare of the table's 430 kg goes by each job's heavier tank.
  expect tab.texts(css(".figure"))
    == ["150 kg at 10 m", "430 kg at 10 m", "280 kg", "150 kg at 10 m", "430 kg at 10 m", "260 kg"]

  tab.click("Undo")
  expect tab.is_checked(confirmation)
  expect tab.texts(css(".old-tank, .take-away"))
    == ["Old tank down: 120 kg", "1 old tank to take away, 120 kg"]
}

test "the total counts a job that's ticked off, but not one that's taken off" {
  set_time_limit(120s)
  monday = booked(two_homes())
  set_old_tank(monday, "Ypsonas home", "170")
  tab = return_on(monday, 2, address: "/lifts")
  tab.click("Limassol home is installed")
  expect tab.is_checked("Limassol home is installed")
  expect tab.texts(css(".take-away")) == ["2 old tanks to take away, 290 kg in all"]
  tab.click("Take off Ypsonas home")
  expect tab.texts(css(".take-away")) == ["1 old tank to take away, 120 kg"]
  tab.click("Jobs")
  expect tab.texts(css("[data-stage=ready] h3, [data-stage=ready] .old-tank"))
    == ["Ypsonas home", "Old tank down: 170 kg"]
  set_old_tank(tab, "Limassol home", "")
  expect list(tab) == ["1. Limassol home, Limassol"] and not message(tab).contains("ld tank")
}

test "five old tanks fit in a day of five lifts, and each is counted though they weigh the same" {
  tab = open_board(lorry_board(List.filled_by(5, i => Job {
    ..home(:limassol, 12, has_hot_water: i > 0),
    old_tank: 100,
  })))

  expect plan_cards(tab)
    == ["Lorry crane · 5 lifts", "Book now, lift on Tue 2 Mar", "€275.00"]
      + List<Text>.filled(5, "€55.00")
  expect booked(tab).texts(css(".old-tank, .take-away"))
    == List<Text>.filled(5, "Old tank down: 100 kg") + ["5 old tanks to take away, 500 kg in all"]
}

test "the message has an old tank before its job's notes" {
  job = Job { ..home(:limassol, 12, has_hot_water: false), old_tank: 90, site_notes: "5 Omirou" }
  expect message(booked(open_board(lorry_board([job])))).lines()[1]
    == "1. Limassol home, Limassol: 150 kg at 10 m (table: 430 kg at 10 m). Old tank down: 90 kg. 5 Omirou"
}

test "a backup keeps an old tank, whether or not its job is booked" {
  set_time_limit(120s)
  tab = if each(false, true) { booked(two_homes()) } else { two_homes() }
  tab.click("Settings")
  tab.click("Download a backup")
  text = tab.downloads()[0].body.utf8_lossy()
  tab.click("Empty the board")
  tab.click("Replace the board")
  restore_from(tab, "backup.json", text)
  tab.click("Jobs")
  expect tab.texts(css(".job-card h3, .old-tank"))
    == ["Limassol home", "Old tank down: 120 kg", "Ypsonas home"]
}

// The version before old tanks saved this, and wrote the message below.
const backup_before_old_tanks: [u8] = embed "backup_before_old_tanks.json"

test "an older backup opens with no old tanks, and its message is word for word as it was" {
  set_time_limit(120s)
  tab = open_tab("/settings")
  tab.click("Restore a backup")
  restore_from(tab, "older.json", backup_before_old_tanks.utf8_lossy())
  tab.click("Jobs")
  expect tab.count(css(".job-card")) == 3 and tab.count(css(".old-tank")) == 0
  tab.click("Lift lists")
  expect list(tab) == ["1. Limassol home, Limassol", "2. Ypsonas home, Ypsonas"]
  expect tab.is_checked(confirmation)
  expect message(tab) == """
    Lorry crane, Tuesday 2 March 2027
    1. Limassol home, Limassol: 150 kg at 10 m (table: 430 kg at 10 m). Old tank 120 kg. Bring the trailer.
    2. Ypsonas home, Ypsonas: 150 kg at 10 m (table: 430 kg at 10 m).
    Please confirm that you can do these lifts.
    """
}

test "the longest list shows each old tank once, and its total can pass any one tank's limit" {
  set_time_limit(120s)
  jobs = List.filled_by(50, i => ready_job(i + 1, old_tank: 1_000_000 - i))
  var board = board_with(jobs)
  crane = Crane { ..big_crane(), lifting: table_of([(10, 1_000_000)]), lifts_per_day: 50 }
  board.save_crane(crane, march(1))
  board.book(jobs.map(job => job.id), crane.id, march(2), march(1))
  tab = open_board(board)
  tab.click("Lift lists")
  shown = List.filled_by(50, i => "Old tank down: {(1_000_000 - i).with_commas()} kg")
  total = "50 old tanks to take away, 49,998,775 kg in all"
  expect tab.texts(css(".old-tank, .take-away")) == shown + [total]
  lines = message(tab).lines()
  expect lines.size == 53 and lines[51] == total
  for i, old_tank in shown { expect lines[i + 1].ends_with("m). {old_tank}.") }
}
