// Opens the page on a test's own board, and on a day of its choosing.
import json
import test_tabs { BrowserTab, css, open_tab, wait }
import time
import ../rules/board { Board }
import ../rules/fixtures { march }

// Opens the Plan screen, with this as the board that the browser has saved.
pub fn open_board(board: Board) -> BrowserTab {
  tab = open_tab("/")
  saved = `{"is_sample":false,"board":` + json.encode(board) + `}`
  tab.store(:local, "crane-board", saved)
  tab.reload()
  tab
}

// A test begins on Monday March 1st. The days pass much faster while no tab is open.
pub fn return_on(tab: BrowserTab, day: Int, address: Str = "/") -> BrowserTab {
  tab.close()
  wait(24h * time.days_between(time.date(Clock.now()), march(day)))
  open_tab(address)
}

pub fn restore_from(tab: BrowserTab, name: Str, text: Str) {
  tab.add_file(name, "application/json", text.bytes)
  tab.type(css("input[type=file]"), name)
  tab.click("Replace the board")
}

pub fn with_crews(tab: BrowserTab, crews: Int) -> BrowserTab {
  tab.click("Settings")
  tab.type("Crews (bookings you can attend in a day)", "{crews}")
  tab.click("Save settings")
  tab.click("Plan")
  tab
}
