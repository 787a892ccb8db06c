// Opens the page on a test's own board, and on a day of its choosing, and reads its plan.
import json
import test_tabs { BrowserTab, css, open_tab, wait }
import time
import ../rules/board { Board }
import ../rules/calendar { days_after }
import ../rules/fixtures { lorry_board, march }
import ../rules/jobs { Job }
import ../rules/settings { Settings }

// Opens the Plan screen, with this as the board that the browser has saved.
pub fn open_board(board: Board) -> BrowserTab {
  tab = open_tab("/")
  saved = `{"is_sample":false,"board":` + json.encode(board) + `}`
  tab.store(:local, "crane-board", saved)
  tab.reload()
  tab
}

// The same, for a board with these homes and the lorry crane.
pub fn open_homes(homes: [Job], settings: Settings = Settings {}) -> BrowserTab {
  var board = lorry_board(homes)
  board.settings = settings
  open_board(board)
}

// A test begins on Monday March 1st, and `day` may count on past the month's end. The days pass
// much faster while no tab is open.
pub fn return_on(tab: BrowserTab, day: Int, address: Str = "/") -> BrowserTab {
  tab.close()
  wait(24h * time.days_between(time.date(Clock.now()), days_after(march(1), day - 1)))
  open_tab(address)
}

pub fn restore_from(tab: BrowserTab, name: Str, text: Str) {
  tab.add_file(name, "application/json", text.bytes)
  tab.type(css("input[type=file]"), name)
  tab.click("Replace the board")
}

pub fn with_crews(tab: BrowserTab, crews: Int) -> BrowserTab {
  tab.click("Settings")
  tab.type("Crews (bookings you can attend in a day)", "{crews}")
  tab.click("Save settings")
  tab.click("Plan")
  tab
}

// Each card's verdict, and the lift that it advises.
pub fn advice_on(tab: BrowserTab) -> List<Text> { tab.texts(css(".verdict, .advised span")) }

// Each card's crane, the lift that it advises and what that costs.
pub fn crane_on(tab: BrowserTab) -> List<Text> {
  tab.texts(css(".titles small, .advised span, .advised b"))
}
