// Backups, and a saved board that can't be read.
import json
import test_tabs { BrowserTab, css, open_tab }
import ../rules/fixtures { board_with, march, ready_job }
import ./visits { restore_from }

with test_tabs

test "a backup brings the board back, unless it has been edited into an overload" {
  tab = open_tab("/settings")
  tab.click("Lifts can be on Saturdays")
  tab.click("Save settings")
  tab.click("Download a backup")
  text = tab.downloads()[0].body.utf8_lossy()
  tab.click("Empty the board")
  tab.click("Replace the board")
  restore_from(tab, "edited.json", text.replace(`"weight":180`, `"weight":211`))
  expect tab.has_text(css("body"), "isn't a sound backup")
    and tab.is_checked("Lifts can be on Saturdays")
  restore_from(tab, "sound.json", text)
  expect not tab.is_checked("Lifts can be on Saturdays")
}

test "a saved board that can't be read is reported" {
  tab = open_tab("/")
  tab.store(:local, "crane-board", "nonsense")
  tab.reload()
  expect tab.has_text(css(".alert"), "can't be read")
}

test "a saved board that has a card twice is reported, and so is such a backup" {
  var board = board_with([ready_job(1), ready_job(2), ready_job(3)])
  board.book([1], 101, march(3), march(1))
  sound = `{"is_sample":false,"board":` + json.encode(board) + `}`

  // The third card takes the id of the booked one, or of the other ready one.
  broken = sound.replace(`"id":3,`, each(`"id":1,`, `"id":2,`))
  tab = open_tab("/")
  tab.store(:local, "crane-board", broken)
  tab.reload()
  expect tab.has_text(css(".alert.danger"), "can't be read")
  tab.click("Settings")
  restore_from(tab, "broken.json", broken)
  expect tab.has_text(css("body"), "isn't a sound backup")
  restore_from(tab, "sound.json", sound)
  tab.click("Plan")
  expect tab.texts(css(".verdict")) == ["Add to Wed 3 Mar"] and tab.count(css(".alert.danger")) == 0
  expect tab.stored(:local, "crane-board.unread") == broken
}

// A newer version of the page might have saved it.
const unreadable = `{"board":"Zoe, Zygi"}`

fn unreadable_board() -> BrowserTab {
  tab = open_tab("/settings")
  tab.store(:local, "crane-board", unreadable)
  tab.reload()
  tab
}

test "a backup of a board that can't be read has that board, and not the sample" {
  tab = unreadable_board()
  tab.click("Download a backup")
  expect tab.downloads()[0].text() == unreadable
}

test "whatever replaces a board that can't be read, it can still be downloaded" {
  set_time_limit(120s)
  clicks: List<Text> = each(
    ["Lifts can be on Saturdays", "Save settings"],
    ["Lifts can be on Saturdays", "Save settings", "Undo"],
    ["Empty the board", "Replace the board"],
    ["Jobs", "Mark ready: Irina Orlova", "Settings"],
  )

  tab = unreadable_board()
  for label in clicks { tab.click(label) }
  if each(false, true) { tab.reload() }
  tab.click("Download the board that couldn't be read")
  expect tab.downloads()[0].text() == unreadable
}

test "no unreadable board is offered for download where every board could be read" {
  expect not open_tab("/settings").is_visible("Download the board that couldn't be read")
}
