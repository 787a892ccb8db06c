import test_tabs { css, open_tab }

with test_tabs

// Peyia is 23 km east of the map's corner and 105 km south of it.
test "each group is drawn at its towns, in the colour of its advice" {
  tab = open_tab("/")
  expect tab.texts(css(".cluster.tone-wait text")) == ["3"]
  peyia = css(".cluster.tone-wait .site")
  expect tab.attribute(peyia, "cx") == "63" and tab.attribute(peyia, "cy") == "291"
  expect tab.count(css(".cluster.tone-urgent .site")) == 3
  expect tab.count(css(".cluster.tone-go .site")) == 2
  expect tab.count(css(".surveyed .site")) == 3
}

test "a pin leads to its card" {
  tab = open_tab("/")
  tab.click("Go to Aradippou, Larnaca and Oroklini")
  expect tab.is_focused(css("#group-4"))
}
