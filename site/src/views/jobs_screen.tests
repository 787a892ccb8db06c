import test_tabs { BrowserTab, css, open_tab }

with test_tabs

fn counts(tab: BrowserTab) -> Text { tab.texts(css(".stage h2 .badge")).join(" ") }

test "a job goes from surveyed to installed by its buttons" {
  tab = open_tab("/jobs")
  tab.click("Mark ready: Sofia Demetriou")
  expect counts(tab) == "2 8 2 2"
  tab.click("Book a crane: Sofia Demetriou")
  tab.type("Lift day", "2027-03-01")
  tab.click("Book the crane")
  expect counts(tab) == "2 7 3 2"
  tab.click("Mark installed: Sofia Demetriou")
  expect counts(tab) == "2 7 2 3"
}

test "a job isn't installed before its crane is due" {
  tab = open_tab("/jobs")
  tab.click("Mark installed: Rami Haddad")
  expect tab.has_text(css(".toast"), "isn't due until Wed 3 Mar") and counts(tab) == "3 7 2 2"
}

test "a dragged card moves one stage, and can't skip its booking" {
  set_time_limit(120s)
  tab = open_tab("/jobs")
  tab.resize(1360, 900)
  tab.drag(css("h3", text: "Kostas Michael"), css("h3", text: "Anna Loizou"))
  expect tab.has_text(css(".toast"), "one stage at a time") and counts(tab) == "3 7 2 2"
  tab.drag(css("h3", text: "Niki Kyriakou"), css("h3", text: "Eleni Georgiou"))
  expect counts(tab) == "3 8 1 2"
}

test "the search finds a job by its town" {
  tab = open_tab("/jobs")
  tab.type("Find a job", "peyia")
  expect tab.texts(css("h3")) == ["Joan Whitfield"]
}
