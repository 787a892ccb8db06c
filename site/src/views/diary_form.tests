import test_tabs { BrowserTab, css, open_tab, wait }
import ../rules/fixtures { book_home, lorry_board }
import ./visits { open_board, restore_from }

with test_tabs

fn diary_of(tab: BrowserTab) -> BrowserTab {
  tab.click("Diary")
  tab
}

fn days_with(tab: BrowserTab, kind: Str) -> Text {
  tab.texts(css(".month li:has(.{kind}) .date")).join(", ")
}

fn enter_range(tab: BrowserTab, opener: Str, first: Str, last: Str) {
  tab.click(opener)
  tab.type("First day", first)
  tab.type("Last day", last)
  tab.click("Save to the diary")
}

test "a range is closed with its note, one day is reopened, and each can be undone" {
  tab = diary_of(open_tab("/"))
  tab.click("Add to Tue 9 Mar")
  tab.type("Last day", "2027-03-11")
  tab.type("Note, if you like", "Athens")
  tab.click("Save to the diary")
  expect tab.texts(css(".closed span"))[..3] == List.filled(3, "Closed: Athens")
  tab.click("Reopen Wed 10 Mar")
  expect days_with(tab, "closed") == "Tue 9, Thu 11, Mon 15, Thu 25"
  tab.click("Undo")
  expect days_with(tab, "closed") == "Tue 9, Wed 10, Thu 11, Mon 15, Thu 25"
  tab.click("Undo")
  expect days_with(tab, "closed") == "Mon 15, Thu 25"
}

test "a crane is marked busy for a range or a day, and one day is cleared" {
  tab = diary_of(open_tab("/"))
  enter_range(tab, "Mark a crane busy", "2027-03-02", "2027-03-04")
  tab.click("Add to Fri 5 Mar")
  tab.type("What", "Long boom is busy")
  expect not tab.is_visible("Note, if you like")
  tab.click("Save to the diary")
  expect days_with(tab, "clashing") == "Wed 3"
  tab.click("Clear Lorry crane on Wed 3 Mar")
  tab.reload()
  expect days_with(tab, "busy") == "Tue 2, Thu 4, Fri 5" and days_with(tab, "clashing") == ""
  expect tab.texts(css(".busy span"))[1..] == ["Busy: Lorry crane", "Busy: Long boom"]
}

test "a range that's backwards or too long is refused, and changes nothing" {
  set_time_limit(120s)
  (last, message) = each(
    ("2027-03-10", "The last day is before the first."),
    ("2028-03-12", "A range can have at most 366 days."),
  )
  tab = diary_of(open_tab("/"))
  enter_range(tab, each("Close days", "Mark a crane busy"), "2027-03-12", last)
  expect tab.texts(css(".form-error")) == [message]
  tab.click("Cancel")
  expect tab.is_disabled("Undo")
}

test "the longest range is taken, and the diary turns to its first month" {
  tab = diary_of(open_tab("/"))
  enter_range(tab, "Close days", "2027-04-01", "2028-03-31")
  expect tab.texts(css(".months h2")) == ["April 2027"] and tab.count(css(".closed")) == 30
}

test "a booking on a holiday clashes until the day is reopened" {
  var board = lorry_board([])
  book_home(edit board, :paphos, 25)
  tab = open_board(board)
  expect tab.count(css(".clash")) == 1
  diary_of(tab).click("Reopen Thu 25 Mar")
  tab.click("Plan")
  expect tab.count(css(".clash")) == 0
}

test "a backup has the diary" {
  set_time_limit(120s)
  tab = diary_of(open_board(lorry_board([])))
  enter_range(tab, "Close days", "2027-03-04", "")
  enter_range(tab, "Mark a crane busy", "2027-03-05", "")
  for label in [
    "Reopen Mon 15 Mar", "Settings", "Download a backup", "Empty the board", "Replace the board",
  ] {
    tab.click(label)
  }

  expect days_with(diary_of(tab), "entry") == "Mon 15, Thu 25"
  tab.click("Settings")
  restore_from(tab, "backup.json", tab.downloads()[0].body.utf8_lossy())
  expect days_with(diary_of(tab), "closed") == "Thu 4, Thu 25" and days_with(tab, "busy") == "Fri 5"
}

test "two tabs that have the form open both add to the diary" {
  (first, second) = (open_tab("/diary"), open_tab("/diary"))
  first.click("Add to Thu 4 Mar")
  second.click("Add to Fri 5 Mar")
  first.click("Save to the diary")
  wait(1s)
  second.click("Save to the diary")
  wait(1s)
  expect days_with(first, "closed") == "Thu 4, Fri 5, Mon 15, Thu 25"
}

test "a crane that another tab has deleted isn't marked, and nor are the days closed instead" {
  (stale, other) = (open_tab("/diary"), open_tab("/cranes"))
  stale.click("Add to Thu 4 Mar")
  stale.type("What", "Long boom is busy")
  for label in ["Edit Long boom", "Delete"] { other.click(label) }
  wait(1s)
  stale.click("Save to the diary")
  expect stale.has_text(css(".form-error"), "changed or removed in the meantime")
}
