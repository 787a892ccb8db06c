import test_tabs { css, open_tab }

with test_tabs

test "a dearer day of waiting turns Wait into Book now, and a shorter distance splits the groups" {
  tab = open_tab("/settings")
  tab.type("Cost of keeping one home waiting a day (€)", "93")
  tab.type("Jobs are nearby within (km, in a straight line)", "0")
  tab.click("Save settings")
  tab.click("Plan")
  expect tab.texts(css(".verdict")) == List.filled(7, "Book now")
}

test "there's one crew at first, and from one to five can be set" {
  tab = open_tab("/settings")
  field = "Crews (bookings you can attend in a day)"
  expect tab.value(field) == "1"
  tab.type(field, each("0", "6"))
  tab.click("Save settings")
  expect tab.texts(css(".field-error")) == ["Enter from 1 to 5 crews."] and tab.is_disabled("Undo")
}

test "each screen of an empty board says what to do" {
  tab = open_tab("/")
  tab.click("Start your own")
  tab.click("Replace the board")
  expect tab.texts(css(".figures dd")) == ["0", "0", "€0.00"]
    and not tab.is_visible("Start your own")
  tab.click("Go to the cranes")
  expect tab.has_text(css(".empty"), "no cranes yet")
  tab.click("Jobs")
  expect tab.is_visible("New jobs begin here.")
  tab.click("Lift lists")
  expect tab.is_visible("No crane is booked")
}
