import test_tabs { css }
import ../rules/fixtures { home, lorry_board, march }
import ../rules/settings { days_after }
import ./visits { plan_of }

with test_tabs

test "a promise for another year shows the year, on the plan and on its card" {
  (days_later, shown) = each((366, "Wed 8 Mar 2028"), (0, "Mon 8 Mar"))
  tab = plan_of(lorry_board([
    Job { ..home(:paphos, 8), promised: days_after(march(8), days_later) },
  ]))
  expect tab.texts(css(".shares td"))[1] == shown
  tab.click("Jobs")
  expect tab.texts(css(".job-card p"))[1] == "Promised by {shown}"
}
