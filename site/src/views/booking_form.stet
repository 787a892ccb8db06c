// The dialog that books a crane. It starts from a suggestion, any part of which can be changed.
import calls
import time { Date }
import widgets/dialog
import widgets/toasts
import ../rules/arrangement { is_near_all }
import ../rules/board { Board, Refusal }
import ../rules/bookings { Booking }
import ../rules/cards { column }
import ../rules/cranes { Crane }
import ../rules/jobs { Job, late_on }
import ../state
import ./shares_table { SharesTable }
import ./words

var is_open = false
var job_ids: List<Int> = []
var crane_id = 0
var day: Date? = none

pub fn open(jobs: [Job], crane: Crane, lift_day: Date) {
  (@is_open, @job_ids, @crane_id, @day) = (true, jobs.map(job => job.id), crane.id, lift_day)
}

fn choose(job_id: Int, is_chosen: Bool) {
  @job_ids.retain(id => id != job_id)
  if is_chosen { @job_ids.push(job_id) }
}

fn book() {
  lift_day = @day else return
  state.change(board => {
    _ = board.book(@job_ids, @crane_id, lift_day, state.today)
  }) catch reason {
    fail calls.invalid(words.refusal(reason))
  }

  toasts.show("Booked for {words.short_day(lift_day)}. Its lift list is ready.", kind: :success)
  @is_open = false
}

type Preview = allowed(Booking, warnings: List<Text>) | refused(Refusal)

// Makes the booking on a copy of the board, so that what's shown is just what would be saved.
fn try_booking(take trial: Board, lift_day: Date) -> Preview {
  booking = trial.book(@job_ids, @crane_id, lift_day, state.today) catch reason {
    return :refused(reason)
  }

  :allowed(booking, day_warnings(booking, trial))
}

// What to know before a booking is made or moved. `trial` is the board once that has been done. A
// day that has passed has its own caution.
pub fn day_warnings(booking: Booking, trial: Board) -> List<Text> {
  var warnings = List<Text>()
  obstacles = words.obstacles(booking, trial)
  if not obstacles.is_empty() { warnings.push("That would clash. {obstacles}") }

  soonest = trial.calendar().first_lift_day(state.today)
  if state.today <= booking.day < soonest {
    warnings.push(
      "That's short notice for the operator. The plan allows {words.short_day(soonest)} at the soonest."
    )
  }

  warnings
}

pub view Warnings(warnings: [Text]) {
  for i, warning in warnings key i { <p class="alert warning">{warning}</p> }
}

pub view BookingDialog() {
  if @is_open {
    <dialog.Dialog class="form-dialog" aria-label="Book a crane" on.close={@is_open = false}>
      <h2>"Book a crane"</h2>
      <BookingForm/>
    </dialog.Dialog>
  }
}

view BookingForm() {
  live preview = @day.map(lift_day => try_booking(state.current, lift_day))

  <form on.submit={book()}>
    <div class="field-pair">
      <label>
        "Crane"
        <select value={edit @crane_id}>
          for crane in state.current.fleet() { <option value="{crane.id}">{crane.name}</option> }
        </select>
      </label>
      <label>"Lift day" <input type="date" value={edit @day}/></label>
    </div>
    <fieldset class="choices">
      <legend>"Ready jobs"</legend>
      for card in column(state.job_cards, :ready) key card.job.id {
        <label>
          <input
            type="checkbox"
            checked={@job_ids.has(card.job.id)}
            on.change={choose(card.job.id, checked)}
          />
          "{card.job.customer}, {card.job.town.label}"
        </label>
      }
    </fieldset>
    match @preview {
      some(:allowed(booking, warnings)) => <Quote booking={booking} warnings={warnings}/>
      some(:refused(reason)) => <p class="alert danger" role="alert">{words.refusal(reason)}</p>
      none => <p class="alert danger" role="alert">"Choose a day."</p>
    }
    <footer>
      <button type="button" on.click={@is_open = false}>"Cancel"</button>
      <button class="primary" disabled={@preview is not some(:allowed(_, _))}>
        "Book the crane"
      </button>
    </footer>
  </form>
}

view Quote(booking: Booking, warnings: [Text]) {
  if booking.group.jobs.size > @job_ids.size {
    <p class="alert">"This crane is already coming that day, so this adds to its booking."</p>
  }

  <Warnings warnings={warnings}/>
  <Cautions booking={booking}/>
  <SharesTable shares={booking.shares()}/>
  <p class="total">"In all " <strong>{words.euros(booking.cost())}</strong></p>
}

// What's unwise about a booking. The fitter may have his reasons, so none of these stops it.
pub view Cautions(booking: Booking) {
  <Warnings warnings={missed_promises(booking) + other_cautions(booking)}/>
}

fn missed_promises(booking: Booking) -> List<Text> {
  late = late_on(booking.day, booking.group.jobs).filter(job => not booking.is_installed(job))
  late.map(job => "{job.customer} was promised {words.short_day(job.promised)}, which is earlier.")
}

pub fn other_cautions(booking: Booking) -> List<Text> {
  jobs = booking.group.jobs.filter(job => not booking.is_installed(job))
  if jobs.is_empty() { return [] }

  var found = List<Text>()
  if booking.day < state.today { found.push("That day has passed.") }
  if state.current.settings.is_weekend(booking.day) { found.push("That isn't a working day.") }

  if not jobs.all(job => is_near_all(job, jobs, state.current)) {
    found.push("Some of these jobs are more than {state.current.settings.nearby} km apart.")
  }

  found
}
