import test_tabs { css }
import ../rules/fixtures { home, lorry_board, march }
import ../rules/sample { sample_board }
import ../rules/settings { days_after }
import ./visits { plan_of }

with test_tabs

test "a promise for another year shows the year, on the plan and on its card" {
  (days_later, shown) = each((366, "Wed 8 Mar 2028"), (0, "Mon 8 Mar"))
  tab = plan_of(lorry_board([
    Job { ..home(:paphos, 8), promised: days_after(march(8), days_later) },
  ]))
  expect tab.texts(css(".shares td"))[1] == shown
  tab.click("Jobs")
  expect tab.texts(css(".job-card p"))[1] == "Promised by {shown}"
}

// The sample is made for June of another year. The days that the plan offers are all before June.
test "no screen shows a date in another year without its year" {
  set_time_limit(120s)
  year = each(2026, 2028)
  tab = plan_of(sample_board(Date.of(year, 6, 15) else panic("that's a date")))
  for screen in ["Plan", "Jobs", "Lift lists"] {
    tab.click(css("nav a", text: screen))
    shown = tab.screen().replace("June", "Jun")
    expect shown.contains(" Jun {year}") and not shown.replace(" Jun {year}", "").contains(" Jun")
  }
}
