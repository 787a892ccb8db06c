// The dialog that adds a job card or edits one.
import editing { Draft }
import time { Date }
import widgets/toasts
import ../rules/cards { Card }
import ../rules/jobs { Job, Readiness, heavier_tank }
import ../rules/towns { Town }
import ../rules/units { Kilograms, Name, Reach }
import ../state
import ./changes { attempt_in_form, form_error }
import ./form_dialog { FormDialog }

data Entry {
  customer: Name,
  town: Town,
  weight: Kilograms,
  reach: Reach,
  old_tank: Kilograms? = none,
  promised: Date,
  lacks_hot_water: Bool = false,
  is_ready: Bool = false,
  expected: Date? = none,
  site_notes: Text = "",
}

fn Entry.of(job: Job) -> Entry {
  Entry {
    customer: job.customer,
    town: job.town,
    weight: job.weight,
    reach: job.reach,
    old_tank: job.old_tank,
    promised: job.promised,
    lacks_hot_water: not job.has_hot_water,
    is_ready: job.is_ready(),
    expected: if job.readiness is :surveyed(expected) { expected } else { none },
    site_notes: job.site_notes,
  }
}

// A job that was ready before the edit has been waiting since then, and not just since today.
fn Entry.readiness(self, before: Readiness?) -> Readiness {
  if not @is_ready { return :surveyed(@expected) }
  if before is some(:ready(since)) { :ready(since) } else { :ready(state.today) }
}

fn Entry.job(self, id: Int, readiness: Readiness) -> Job {
  Job {
    id,
    customer: @customer,
    town: @town,
    weight: @weight,
    reach: @reach,
    promised: @promised,
    readiness,
    has_hot_water: not @lacks_hot_water,
    site_notes: @site_notes.trim(),
    old_tank: @old_tank,
  }
}

var is_open = false
var edited: Card? = none

// Opens a blank form if there's no card.
pub fn open(card: Card?) { (@is_open, @edited) = (true, card) }

fn save(entry: Entry) {
  if @edited is some(card) and not state.job_cards.has(card) { fail form_error(:gone) }

  id = @edited?.job.id
  readiness = entry.readiness(@edited?.job.readiness)
  attempt_in_form(
    board => {
      job = entry.job(id else board.new_id(), readiness)
      board.save_job(job, state.today)
    },
    remedy: "Take the job off its booking first.",
  )

  @is_open = false
}

fn delete(job: Job) {
  attempt_in_form(board => board.remove_job(job))
  toasts.show("Deleted {job.customer}. Undo brings the card back.")
  @is_open = false
}

pub view JobDialog() {
  if @is_open {
    <FormDialog
      title={if @edited is none { "New job" } else { "Edit job" }}
      form_id="job-form"
      on.close={@is_open = false}
    >
      <JobForm card={@edited}/>
    </FormDialog>
  }
}

view JobForm(card: Card?) {
  // allow(unchecked-edit): `save` refuses a card that another tab has changed since this opened.
  var draft = Draft.of(card.map(it => Entry.of(it.job)))
  live is_unbooked = card?.lift_day is none

  <form id="job-form" edits={edit @draft} key={card?.job.id} on.submit={save(form)}>
    <div class="field-pair">
      <label>"Customer" <input value={edit @draft.customer} autofocus/></label>
      <label>
        "Town, or the nearest"
        <select value={edit @draft.town}>
          <option value="">"Choose…"</option>
          for town in Town.all { <option value={town.name}>{town.label}</option> }
        </select>
      </label>
    </div>
    <div class="field-pair">
      <label>
        "Tank weight (kg)"
        <input inputmode="numeric" aria-label="Tank weight (kg)" value={edit @draft.weight}/>
        <small>"As lifted, with its frame and slings."</small>
      </label>
      <label>
        "Reach (m)"
        <input inputmode="decimal" aria-label="Reach (m)" value={edit @draft.reach}/>
        <small>"From where the crane stands to the tank's place."</small>
      </label>
    </div>
    <label>
      "Old tank to bring down (kg)"
      <input
        inputmode="numeric"
        aria-label="Old tank to bring down (kg)"
        value={edit @draft.old_tank}
      />
      <small>"Optional. The crane has to cover it too."</small>
    </label>
    if @draft.weight.value() is some(weight)
        and @draft.reach.value() is some(reach)
        and (@draft.old_tank.value() is not none or @draft.old_tank.text().is_blank()) {
      <Coverage weight={heavier_tank(weight, @draft.old_tank.value())} reach={reach}/>
    }
    <div class="field-pair">
      <label>"Promised by" <input type="date" value={edit @draft.promised}/></label>
      if @is_unbooked and @draft.is_ready.value() != true {
        <label>
          "Expected to be ready"
          <input type="date" aria-label="Expected to be ready" value={edit @draft.expected}/>
          <small>"Optional. Neighbours may then wait for it."</small>
        </label>
      }
    </div>
    <label>
      <input type="checkbox" checked={edit @draft.lacks_hot_water}/> "The home has no hot water"
    </label>
    if @is_unbooked {
      <label><input type="checkbox" checked={edit @draft.is_ready}/> "Ready for the crane"</label>
    }
    <label>"Address and notes for the operator" <input value={edit @draft.site_notes}/></label>
    <footer>
      if card is some(shown) and @is_unbooked {
        <button type="button" class="ghost apart" on.click={delete(shown.job)}>"Delete"</button>
      }
      <button type="button" on.click={@is_open = false}>"Cancel"</button>
      <button class="primary">"Save job"</button>
    </footer>
  </form>
}

view Coverage(weight: Kilograms, reach: Reach) {
  able = state.current.fleet().filter(crane => crane.lifting.allows(weight, reach))

  if able.is_empty() {
    <p class="coverage status danger" role="status">"None of your cranes can lift this."</p>
  } else {
    <p class="coverage status success" role="status">
      "Covered by {able.map(crane => crane.name).join(", ")}."
    </p>
  }
}
