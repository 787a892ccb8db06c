// A test's tab answers no when it's asked whether to leave, unless dialogs are allowed.
import test_tabs { BrowserTab, css, open_tab }

with test_tabs

table Form | screen: Str  | opener: Str?        | field: Str                           | save: Str {
  job      | "Jobs"       | "Edit Irina Orlova" | "Tank weight (kg)"                   | "Save job"
  crane    | "Cranes"     | "Edit Long boom"    | "Most lifts in a day"                | "Save crane"
  diary    | "Diary"      | "Close days"        | "Note, if you like"                  | "Save to the diary"
  booking  | "Lift lists" | none                | "Invoice, if it differs (€)"         | "Update booking"
  settings | "Settings"   | none                | "Working days of notice for a crane" | "Save settings"
}

fn Form.fill_in(self) -> BrowserTab {
  tab = open_tab("/")
  tab.click(@screen)
  if @opener is some(opener) { tab.click(opener) }
  tab.type(@field, "7")
  tab
}

fn each_form() -> Form { Form.all[each(0..Form.all.size)] }

test "no form's typing is lost by leaving, unless the fitter agrees" {
  set_time_limit(120s)
  form = each_form()
  tab = form.fill_in()
  tab.back()
  expect tab.address() != "/" and tab.value(form.field) == "7"
  tab.set_allowed(:dialogs, true)
  tab.back()
  expect tab.address() == "/"
}

test "once a form is saved, nothing is asked" {
  set_time_limit(120s)
  form = each_form()
  tab = form.fill_in()
  tab.click(form.save)
  tab.back()
  expect tab.address() == "/"
}

test "a typed invoice isn't lost by choosing another day's list, unless the fitter agrees" {
  tab = Form.booking.fill_in()
  tab.click(css(".day", showing: "Thu 25 Feb"))
  expect tab.value(Form.booking.field) == "7"
  tab.click("Discard")
  expect tab.has_text(css(".sheet h2"), "25 February") and tab.value(Form.booking.field) == ""
}
