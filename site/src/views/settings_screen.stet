// The numbers behind the advice, and looking after the board's data.
import browser
import uploads
import widgets/dialog
import widgets/toasts
import ../rules/settings { Settings }
import ../state
import ./changes { attempt_in_form, show_refusal }
import ./unsaved { LeavingGuard }

pub view SettingsScreen() {
  <title>"Settings · Crane Day Board"</title>
  <header>
    <hgroup><h1>"Settings"</h1><p>"The advice is only as good as these guesses."</p></hgroup>
  </header>
  <div class="card-grid">
    <SettingsForm settings={state.current.settings}/>
    <div class="stack"><Method/><Backups/></div>
  </div>
}

fn save(settings: Settings) {
  attempt_in_form(board => board.settings = settings)
  toasts.show("Saved. The plan has been worked out again.", kind: :success)
}

view SettingsForm(settings: Settings) {
  <LeavingGuard form_id="settings-form"/>
  <form
    id="settings-form"
    class="card"
    on.submit={
      save(form)
      form.reset()
    }
  >
    <h2>"How you work"</h2>
    <label>
      "Jobs are nearby within (km, in a straight line)"
      <input name="nearby" inputmode="numeric" value={settings.nearby} required/>
    </label>
    <label>
      "Working days of notice for a crane"
      <input name="notice_days" inputmode="numeric" value={settings.notice_days} required/>
    </label>
    <label>
      "Crews (bookings you can attend in a day)"
      <input name="crews" inputmode="numeric" value={settings.crews} required/>
    </label>
    <label>
      "Days between new customers in one area"
      <input
        name="days_between_customers"
        inputmode="numeric"
        value={settings.days_between_customers}
        required
      />
    </label>
    <label>
      "Cost of keeping one home waiting a day (€)"
      <input
        name="daily_waiting_cost"
        inputmode="decimal"
        value={settings.daily_waiting_cost}
        required
      />
    </label>
    <label>
      <input name="works_saturdays" type="checkbox" checked={settings.works_saturdays}/>
      "Lifts can be on Saturdays"
    </label>
    <footer><button class="primary">"Save settings"</button></footer>
  </form>
}

view Method() {
  <div class="card stack">
    <h2>"How waiting is weighed"</h2>
    <p>
      "For each free day in the next three weeks, the board works out how much less the ready homes would pay. Surveyed neighbours who'll be ready by then count in full. One new customer counts in part, by how long one usually takes to turn up."
    </p>
    <p>
      "Against that goes the cost of keeping each home waiting, which is double in its second week and treble in its third. A home without hot water never waits for a saving, and every wait leaves the crane another free day that would keep the promise."
    </p>
  </div>
}

fn agrees_to_replace(question: Str) -> Bool {
  await dialog.confirm(
    question,
    detail: "It replaces every job, crane and booking that's here now, and the diary.",
    accept: "Replace the board",
    is_destructive: true,
  )
}

action start_empty() {
  skip if running

  if not await agrees_to_replace("Start an empty board?") { return }
  state.start_empty() catch reason { show_refusal(reason) }
}

action show_sample() {
  skip if running

  if not await agrees_to_replace("Show the sample?") { return }
  state.show_sample() catch reason { show_refusal(reason) }
}

action restore(file: File) {
  skip if running

  if not await agrees_to_replace("Restore this backup?") { return }
  text = await Files.read_text(file)
  is_restored = (text is some(backup) and state.restore(backup)) catch reason {
    return show_refusal(reason)
  }

  if is_restored {
    toasts.show("The backup has been restored.", kind: :success)
  } else {
    toasts.show("That file isn't a sound backup, so nothing was changed.", kind: :error)
  }
}

view Backups() {
  <div class="card stack">
    <h2>"Your data"</h2>
    <p>"The board is kept only in this browser. Download a backup now and then."</p>
    <div class="row">
      <button on.click={Files.download(File([state.backup()], "crane-board-{state.today}.json"))}>
        "Download a backup"
      </button>
      <uploads.FileButton
        accept=".json"
        multiple={false}
        on.files={for file in value { restore(file) }}
      >
        "Restore a backup"
      </uploads.FileButton>
      <button on.click={start_empty()}>"Empty the board"</button>
      <button on.click={show_sample()}>"Show the sample"</button>
      if state.unread_text is some(text) {
        <button on.click={Files.download(File([text], "crane-board-unreadable.json"))}>
          "Download the board that couldn't be read"
        </button>
      }
    </div>
  </div>
}

pub view SampleNotice() {
  if state.is_unreadable {
    <p class="alert danger">
      "The board that this browser saved can't be read. In Settings, you can download it and restore a backup."
    </p>
  }
  if state.is_sample {
    <p class="sample-notice">
      "This is a sample board, and its cranes' tables are made up. "
      <button class="link screen-only" on.click={start_empty()}>"Start your own"</button>
    </p>
  }
}
