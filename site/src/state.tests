// Two tabs at once. Whatever one does, it mustn't undo what the other has saved.
import test_tabs { BrowserTab, css, open_tab, wait }

with test_tabs

// A form that can be left open, with the field that the other tab changes and its own two buttons.
table RecordForm | address: Str | opener: Str         | field: Str | save: Str {
  job            | "/jobs"      | "Edit Irina Orlova" | "Customer" | "Save job"
  crane          | "/cranes"    | "Edit Long boom"    | "Name"     | "Save crane"
}

fn RecordForm.open(self) -> BrowserTab {
  tab = open_tab(@address)
  tab.click(@opener)
  tab
}

test "no button in a form that was left open loses another tab's edit" {
  set_time_limit(240s)
  form = RecordForm.all[each(0..RecordForm.all.size)]
  (stale, other) = (form.open(), form.open())
  other.type(form.field, "Renamed")
  other.click(form.save)
  wait(1s)
  stale.click(each(form.save, "Delete", "Cancel"))
  other.reload()
  expect other.is_visible("Edit Renamed")
}

// Another tab renames a customer, and this one isn't told, as when the browser has frozen it.
fn miss_a_save(tab: BrowserTab) {
  saved = tab.stored(:local, "crane-board") else panic("the board should have been saved")
  tab.store(:local, "crane-board", saved.replace("Sofia Demetriou", "Renamed"), is_heard: false)
}

test "a tab that has missed a save catches up, and its change can be made again" {
  tab = open_tab("/jobs")
  tab.click("Mark ready: Irina Orlova")
  miss_a_save(tab)
  tab.click("Mark ready: Kostas Michael")
  expect tab.is_visible("Edit Renamed") and tab.is_disabled("Undo")
  expect tab.has_text(css(".toast"), "changed in another tab")
  tab.click("Mark ready: Kostas Michael")
  tab.reload()
  expect tab.texts(css("[data-stage=surveyed] h3")) == ["Renamed"]
}

test "nothing that a tab does after missing another's save loses that save" {
  set_time_limit(240s)
  clicks: List<Text> = each(
    ["Undo"],
    ["Redo"],
    ["Edit Joan Whitfield", "The home has no hot water", "Save job"],
    ["Edit Joan Whitfield", "Delete"],
    ["Book a crane: Joan Whitfield", "Book the crane"],
    ["Plan", "Mark crane busy on Tue 2 Mar"],
    ["Diary", "Close days", "Save to the diary"],
    ["Diary", "Reopen Mon 15 Mar"],
    ["Lift lists", "The operator has confirmed this list"],
    ["Lift lists", "Cancel booking", "Cancel it"],
    ["Cranes", "Edit Long boom", "Remove row 6", "Save crane"],
    ["Settings", "Lifts can be on Saturdays", "Save settings"],
    ["Start your own", "Replace the board"],
  )

  tab = open_tab("/jobs")
  for label in ["Mark ready: Irina Orlova", "Mark ready: Kostas Michael", "Undo"] {
    tab.click(label)
  }

  for at, label in clicks {
    if at == clicks.size - 1 { miss_a_save(tab) }
    tab.click(label)
  }

  expect tab.stored(:local, "crane-board") is some(saved) and saved.contains("Renamed")
  expect tab.has_text(css("body"), "changed in another tab")
}

test "changes that can't be stored still add up on the page, and are saved with the next" {
  tab = open_tab("/jobs")
  tab.click("Mark ready: Irina Orlova")
  tab.set_storage_full(true)
  for name in ["Kostas Michael", "Sofia Demetriou"] { tab.click("Mark ready: {name}") }
  expect tab.has_text(css("#notices"), "couldn't be saved")
  tab.set_storage_full(false)
  tab.click("Undo")
  tab.reload()
  expect tab.texts(css("[data-stage=surveyed] h3")) == ["Sofia Demetriou"]
}
