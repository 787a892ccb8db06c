// Two tabs at once. Whatever one does, it mustn't undo what the other has saved.
import test_tabs { BrowserTab, open_tab, wait }

with test_tabs

// A form that can be left open, with the field that the other tab changes and its own two buttons.
table Form | address: Str | opener: Str         | field: Str | save: Str {
  job      | "/jobs"      | "Edit Irina Orlova" | "Customer" | "Save job"
  crane    | "/cranes"    | "Edit Long boom"    | "Name"     | "Save crane"
}

fn Form.open(self) -> BrowserTab {
  tab = open_tab(@address)
  tab.click(@opener)
  tab
}

test "no button in a form that was left open loses another tab's edit" {
  set_time_limit(240s)
  form = Form.all[each(0..Form.all.size)]
  (stale, other) = (form.open(), form.open())
  other.type(form.field, "Renamed")
  other.click(form.save)
  wait(1s)
  stale.click(each(form.save, "Delete", "Cancel"))
  other.reload()
  expect other.is_visible("Edit Renamed")
}
