import test_tabs { css, open_tab }

with test_tabs

// By the 5th, one neighbour saves Joan €90, a tenth of another saves €3, and the day costs €2.
test "there's a bar for each working day up to the promise, scaled to the best" {
  tab = open_tab("/")
  expect tab.texts(css("#group-3 .wait-chart li")).join(" ") == "5 6 8 9 10 11 12 13 15 16 17"
  expect tab.attribute(css("#group-3 .best"), "aria-label") == "Wed 10 Mar: €103.00"
  expect tab.attribute(css("#group-3 .wait-chart li:first-child"), "aria-label")
    == "Fri 5 Mar: €91.00"
  style = tab.attribute(css("#group-3 .wait-chart li:first-child .bar"), "style") else ""
  expect style.contains("top: 11%") and style.contains("bottom: 0%")
}

test "every bar is a loss once waiting is no longer worthwhile" {
  tab = open_tab("/")
  expect tab.texts(css("#group-2 .loss")) == ["4", "5", "6", "8", "9", "10"]
  expect tab.count(css("#group-2 .wait-chart li")) == 6
}

test "each day's figure can be read with the keyboard alone" {
  tab = open_tab("/")
  expect not tab.is_visible(css("#group-3 details ul"))
  tab.press_in(css("#group-3 summary"), "enter")
  expect tab.is_visible(css("#group-3 details ul"))
  expect tab.texts(css("#group-3 details li"))[..2] == ["Fri 5 Mar: €91.00", "Sat 6 Mar: €92.00"]
}
