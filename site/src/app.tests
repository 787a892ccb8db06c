import test_tabs { css, open_tab }

with test_tabs

test "a first visit shows the sample's jobs by stage, most urgent first" {
  tab = open_tab("/jobs")
  expect tab.texts(css(".stage h2")) == ["Surveyed 3", "Ready 7", "Booked 2", "Installed 2"]
  expect tab.texts(css("[data-stage=ready] h3"))[..2] == ["Eleni Georgiou", "Andreas Christou"]
}

test "an unknown address offers a way back" {
  expect open_tab("/nowhere").is_visible("Back to the plan")
}
