import test_tabs { css, open_tab }

with test_tabs

test "a first visit shows the sample's jobs by stage, most urgent first" {
  tab = open_tab("/jobs")
  expect tab.texts(css(".stage h2")) == ["Surveyed 3", "Ready 7", "Booked 2", "Installed 2"]
  expect tab.texts(css("[data-stage=ready] h3"))[..2] == ["Eleni Georgiou", "Andreas Christou"]
}

test "an unknown address offers a way back" {
  expect open_tab("/nowhere").is_visible("Back to the plan")
}

test "every screen fits a phone" {
  set_time_limit(120s)
  tab = open_tab("/")
  tab.resize(390, 800)
  for screen in ["Plan", "Jobs", "Diary", "Lift lists", "Cranes", "Settings"] {
    tab.click(css("nav a", text: screen))
    expect not tab.overflows_horizontally(css("html"))
  }
}

test "the operator's printout has a line to sign, and none of the customers' shares" {
  set_time_limit(120s)
  tab = open_tab("/lifts")
  expect tab.is_visible(css(".costs")) and not tab.is_visible(css(".signature"))
  tab.set_printing(true)
  expect tab.is_visible(css(".signature")) and not tab.is_visible(css(".costs"))
}

test "random use never breaks the page" {
  set_time_limit(240s)
  open_tab(each("/", "/jobs", "/diary", "/lifts", "/cranes")).run_random_steps(30)
}

// A dot's tooltip only repeats its job's card, and a button shows its own when it has the focus.
test "no screen keeps a figure in a tooltip that only a mouse can reach" {
  set_time_limit(120s)
  tab = open_tab(each("/", "/jobs", "/diary", "/lifts", "/cranes", "/settings"))
  var unread = "[data-tip]:not(button, circle)"
  for card in 1..=tab.count(css(".plan-card")) {
    opener = css("#group-{card} .each-day")
    if tab.count(opener) == 0 { continue }
    tab.press_in(opener, "enter")
    for line in tab.texts(css(".day-figures li")) { unread.add(":not([data-tip='{line}'])") }
    tab.press("escape")
  }

  expect tab.count(css(unread)) == 0
}
