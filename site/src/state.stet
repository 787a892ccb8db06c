// The board as this browser has saved it. Every change goes through here, so each can be undone.
import json { Json }
import locale
import storage
import time { Date }
import extra/undo
import ./rules/board { Board }
import ./rules/cards { cards_on }
import ./rules/planner { make_plan }
import ./rules/refusals { Refusal }
import ./rules/sample { sample_board }

data Saved is Json { board: Board, is_sample: Bool }

const storage_key = "crane-board"

pub var today = local_today()

// The text of the last board that couldn't be read, even if another has taken its place since.
pub var unread_text: Text? = none

var history = undo.History<Saved>.new(max_steps: 50)

live store = storage.slot(
  storage_key,
  Saved { board: sample_board(@today), is_sample: true },
  on.outside_change: @history.clear(),
)

pub live current = @store.value.board
pub live is_sample = @store.value.is_sample
pub live is_unreadable = @store.is_unreadable
pub live job_cards = cards_on(@current)
pub live plan = make_plan(@current, @today)
pub live can_undo = @history.can_undo()
pub live can_redo = @history.can_redo()

fn local_today() -> Date {
  now = Clock.now()
  locale.local_date(now) else time.date(now)
}

// A board that's left open overnight mustn't go on giving yesterday's advice.
task follow_the_date {
  loop {
    await sleep(1m)
    @today = local_today()
  }
}

// The slot moves such text to a key of its own at the next save.
task find_unread_text {
  restart on @is_unreadable

  @unread_text =
    Storage.get(:local, if @is_unreadable { storage_key } else { "{storage_key}.unread" })
}

// A change that's refused leaves the board as it was.
pub fn change(make_change: fn(edit Board) fails Refusal) fails Refusal {
  var changed = copy @store.value
  make_change(edit changed.board)
  save(changed)
}

fn save(changed: Saved) {
  before = copy @store.value
  if changed == before { return }
  put(changed)
  @history.record(before)
}

// Replaces only the board that this tab has shown, since the fitter hasn't seen any other. The
// count of ids never goes back, even when the rest of the board does.
fn put(take saved: Saved) {
  shown = copy @store.value
  saved.board.skip_ids_of(shown.board)
  @store.change(newest => {
    if newest != shown { fail Refusal.out_of_date }
    newest = copy saved
  })
}

pub fn undo_change() {
  var saved = copy @store.value
  if @history.undo(edit saved) { put(saved) }
}

pub fn redo_change() {
  var saved = copy @store.value
  if @history.redo(edit saved) { put(saved) }
}

pub fn start_empty() { save(Saved { board: Board(), is_sample: false }) }

pub fn show_sample() { save(Saved { board: sample_board(@today), is_sample: true }) }

// The sample that stands in for an unreadable board is no backup of it.
pub fn backup() -> Text {
  if @is_unreadable and @unread_text is some(text) { text } else { json.encode(@store.value) }
}

// Returns false if the text isn't a backup, or breaks one of the board's rules.
pub fn restore(text: Str) -> Bool {
  save(json.try_decode<Saved>(text) else return false)
  true
}
