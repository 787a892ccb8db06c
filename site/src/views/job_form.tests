import test_tabs { BrowserTab, css, open_tab, wait }

with test_tabs

fn fill_form(tab: BrowserTab, customer: Str) {
  tab.click("New job")
  tab.type("Customer", customer)
  tab.type("Town, or the nearest", "Zygi")
  tab.type("Tank weight (kg)", "211")
  tab.type("Reach (m)", "12.5")
  tab.type("Promised by", "2027-03-05")
}

fn filled_form() -> BrowserTab {
  tab = open_tab("/jobs")
  fill_form(tab, "Zoe")
  tab
}

test "a new job is surveyed, and is still there after a reload" {
  tab = filled_form()
  expect tab.texts(css(".coverage")) == ["Covered by Long boom."]
  tab.type("Expected to be ready", "2027-03-03")
  tab.click("Save job")
  tab.reload()
  expect tab.texts(css("[data-stage=surveyed] .job-card p"))[..3]
    == ["Zygi · 211 kg at 12.5 m", "Promised by Fri 5 Mar", "Should be ready Wed 3 Mar"]
}

test "a weight of nothing is refused, and one that no crane covers is flagged" {
  tab = filled_form()
  tab.type("Tank weight (kg)", "0")
  tab.click("Save job")
  expect tab.texts(css(".field-error")) == ["Enter a weight from 1 to 1,000,000 kg."]
  tab.type("Tank weight (kg)", "621")
  expect tab.texts(css(".coverage")) == ["None of your cranes can lift this."]
  tab.click("Save job")
  expect tab.is_visible("No crane covers it")
}

test "Escape asks before it loses a half-filled form" {
  tab = filled_form()
  tab.press("escape")
  tab.click("Keep editing")
  expect tab.value("Customer") == "Zoe"
  tab.press("escape")
  tab.click("Discard")
  tab.click("New job")
  expect tab.value("Customer") == ""
}

test "saving a job as it was changes nothing, not even how long it has waited" {
  set_time_limit(120s)
  tab = open_tab("/jobs")
  tab.click(
    each("Edit Eleni Georgiou", "Edit Kostas Michael", "Edit Rami Haddad", "Edit Anna Loizou")
  )
  tab.click("Save job")
  expect tab.is_disabled("Undo") and not tab.is_visible("Save job")
}

test "a booked tank can't be made too heavy for its crane" {
  tab = open_tab("/jobs")
  tab.click("Edit Rami Haddad")
  tab.type("Tank weight (kg)", "211")
  tab.click("Save job")
  expect tab.texts(css(".form-error")) == [
    "Rami Haddad needs 211 kg at 14 m, and Lorry crane lifts only 210 kg there. Take the job off its booking first.",
  ]
}

test "a deletion can be undone and redone" {
  tab = open_tab("/jobs")
  tab.click("Edit Irina Orlova")
  tab.click("Delete")
  tab.click("Undo")
  expect tab.is_visible("Edit Irina Orlova")
  tab.click("Redo")
  expect not tab.is_visible("Edit Irina Orlova")
}

// Two tabs.

test "Undo can't erase what another tab has done since" {
  (first, second) = (filled_form(), filled_form())
  first.click("Save job")
  second.click("Save job")
  wait(1s)
  expect first.count(css("h3", text: "Zoe")) == 2 and first.is_disabled("Undo")
}

test "a form that's left open can't overwrite another tab's change" {
  (first, second) = (open_tab("/jobs"), open_tab("/jobs"))
  first.click("Edit Irina Orlova")
  second.click("Mark ready: Irina Orlova")
  wait(1s)
  first.click("Save job")
  expect first.has_text(css(".form-error"), "changed or removed in the meantime")
}

test "a form that's left open can't delete a card that another tab has changed" {
  (first, second) = (open_tab("/jobs"), open_tab("/jobs"))
  first.click("Edit Irina Orlova")
  second.click("Mark ready: Irina Orlova")
  wait(1s)
  first.click("Delete")
  wait(1s)
  expect second.is_visible("Book a crane: Irina Orlova")
  expect first.has_text(css("body"), "changed or removed in the meantime")
}

// The other tab's dialog knows its jobs by their ids.
test "an id isn't given out again after Undo, so another tab can't book the wrong customer" {
  tab = filled_form()
  tab.click("Ready for the crane")
  tab.click("Save job")
  other = open_tab("/jobs")
  other.click("Book a crane: Zoe")
  expect not other.is_disabled("Book the crane")

  tab.click("Undo")
  fill_form(tab, "Yiannis")
  tab.click("Ready for the crane")
  tab.click("Save job")
  expect not other.is_checked("Yiannis, Zygi") and other.is_disabled("Book the crane")
}

// Old tanks.

const old_tank = "Old tank to bring down (kg)"

test "an old tank is refused as a new one's weight is, and the card isn't saved" {
  set_time_limit(120s)
  typed = each("0", "-5", "12.5", "heavy", "1000001")
  errors = ["Tank weight (kg)", old_tank].map(field => {
    tab = filled_form()
    tab.type(field, typed)
    tab.click("Save job")
    expect tab.is_visible("Save job") and tab.stored(:local, "crane-board") is none
    tab.texts(css(".field-error"))
  })

  expect errors[1].size == 1 and errors[1] == errors[0]
}

test "an old tank is shown on its card, kept by another edit, and cleared by a blank" {
  set_time_limit(120s)
  (typed, shown) = each(("1", "Old tank down: 1 kg"), ("1000000", "Old tank down: 1,000,000 kg"))
  tab = filled_form()
  expect tab.count(css(".old-tank")) == 0
  tab.type(old_tank, typed)
  tab.click("Save job")
  tab.reload()
  tab.click("Edit Zoe")
  tab.type("Reach (m)", "9")
  tab.click("Save job")
  expect tab.texts(css(".old-tank")) == [shown]
  tab.click("Edit Zoe")
  tab.type(old_tank, each("", " "))
  tab.click("Save job")
  expect tab.count(css(".old-tank")) == 0
}

test "the form says which cranes cover both tanks" {
  tab = filled_form()
  tab.type("Tank weight (kg)", "150")
  for (typed, coverage) in [
    ("210", "Covered by Lorry crane, Long boom."),
    ("211", "Covered by Long boom."),
    ("621", "None of your cranes can lift this."),
    ("heavy", ""),
    ("", "Covered by Lorry crane, Long boom."),
  ] {
    tab.type(old_tank, typed)
    expect tab.texts(css(".coverage")).join(" ") == coverage
  }
}

test "a booked or installed job can't be given an old tank that's too heavy for its crane" {
  (customer, weight, reach, limit) =
    each(("Rami Haddad", 211, 14, 210), ("Anna Loizou", 301, 12, 300))
  tab = open_tab("/jobs")
  tab.click("Edit {customer}")
  tab.type(old_tank, "{weight}")
  tab.click("Save job")
  expect tab.texts(css(".form-error")) == [
    "{customer} needs {weight} kg at {reach} m for the old tank, and Lorry crane lifts only {limit} kg there. Take the job off its booking first.",
  ]
}
