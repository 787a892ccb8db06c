import test_tabs { css, open_tab }

with test_tabs

// By the 6th, one neighbour saves Joan €90, a tenth of another saves €3, and the day costs €2.
test "there's a bar for each working day before the promise, scaled to the best" {
  tab = open_tab("/")
  expect tab.texts(css("#group-3 .wait-chart li")).join(" ") == "6 8 9 10 11 12 13 16"
  expect tab.attribute(css("#group-3 .best"), "aria-label") == "Wed 10 Mar: €104.50"
  expect tab.attribute(css("#group-3 .wait-chart li:first-child"), "aria-label")
    == "Sat 6 Mar: €91.00"
  style = tab.attribute(css("#group-3 .wait-chart li:first-child .bar"), "style") else ""
  expect style.contains("top: 12%") and style.contains("bottom: 0%")
}

test "every bar is a loss once waiting is no longer worthwhile" {
  tab = open_tab("/")
  expect tab.texts(css("#group-2 .loss")) == ["5", "6", "8", "9"]
  expect tab.count(css("#group-2 .wait-chart li")) == 4
}

test "each day's figure can be read with the keyboard alone" {
  tab = open_tab("/")
  expect not tab.is_visible(css(".day-figures"))
  tab.press_in(css("#group-3 .each-day"), "enter")
  expect tab.is_visible(css(".day-figures"))
  expect tab.texts(css(".day-figures li"))[..2] == ["Sat 6 Mar: €91.00", "Mon 8 Mar: €89.00"]
}

// If a reload made the page shorter, it would keep trying to scroll back to where it had ended.
test "the page stays still after a reload, though the figures had been opened" {
  set_time_limit(120s)
  tab = open_tab("/")
  tab.click(css("#group-2 .each-day"))
  tab.click("Add to the booking…")
  tab.click("Cancel")
  tab.reload()
  expect tab.bounding_box("Start your own").y < 0
  tab.click("Start your own")
  expect tab.is_visible("Replace the board")
}
