import test_tabs { css }
import ../rules/calendar { days_after }
import ../rules/fixtures { home, lorry_board, march }
import ../rules/sample { sample_board }
import ./visits { open_board }

with test_tabs

test "a promise for another year shows the year, on the plan and on its card" {
  (days_later, shown) = each((366, "Wed 8 Mar 2028"), (0, "Mon 8 Mar"))
  tab = open_board(lorry_board([
    Job { ..home(:paphos, 8), promised: days_after(march(8), days_later) },
  ]))
  expect tab.texts(css(".shares td"))[1] == shown
  tab.click("Jobs")
  expect tab.texts(css(".job-card p"))[1] == "Promised by {shown}"
}

// The sample is made for June of another year. The days that the plan offers are all before June.
test "no screen shows a date in another year without its year" {
  set_time_limit(120s)
  year = each(2026, 2028)
  tab = open_board(sample_board(Date.of(year, 6, 15) else panic("that's a date")))
  for screen in ["Plan", "Jobs", "Lift lists"] {
    tab.click(css("nav a", text: screen))
    shown = tab.screen().replace("June", "Jun")
    expect shown.contains(" Jun {year}") and not shown.replace(" Jun {year}", "").contains(" Jun")
  }
}

test "where no crane covers a job, the old tank is named if it's the heavier" {
  (weight, old_tank, load) =
    each((150, 431, "431 kg at 10 m for the old tank"), (431, 150, "431 kg at 10 m"))
  tab = open_board(lorry_board([Job { ..home(:paphos, 8), weight, old_tank }]))
  expect tab.texts(css(".suggestions .alert"))
    == ["No crane covers Paphos home: {load}. Add one that does."]
  tab.click("Jobs")
  expect tab.is_visible("No crane covers it")
  tab.click("Book a crane: Paphos home")
  expect tab.has_text(css(".toast"), "None of your cranes can lift {load}.")
}
