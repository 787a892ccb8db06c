// The dialog that books a crane. It starts from a suggestion, any part of which can be changed.
import time { Date }
import widgets/dialog
import widgets/toasts
import ../rules/board { Board }
import ../rules/bookings { Booking }
import ../rules/cards { column }
import ../rules/cranes { Crane }
import ../rules/jobs { Job }
import ../rules/refusals { Refusal }
import ../state
import ./booking_warnings { Warnings }
import ./changes { attempt_in_form }
import ./shares_table { SharesTable }
import ./words

var is_open = false
var job_ids: List<Int> = []
var crane_id = 0
var day: Date? = none

pub fn open(jobs: [Job], crane: Crane, lift_day: Date) {
  (@is_open, @job_ids, @crane_id, @day) = (true, jobs.map(job => job.id), crane.id, lift_day)
}

fn choose(job_id: Int, is_chosen: Bool) {
  @job_ids.retain(id => id != job_id)
  if is_chosen { @job_ids.push(job_id) }
}

fn book() {
  lift_day = @day else return
  attempt_in_form(board => { _ = board.book(@job_ids, @crane_id, lift_day, state.today) })
  toasts.show("Booked for {words.short_day(lift_day)}. Its lift list is ready.", kind: :success)
  @is_open = false
}

type Preview = allowed(Booking, warnings: List<Text>) | refused(Refusal)

// Makes the booking on a copy of the board, so that what's shown is just what would be saved.
fn try_booking(take trial: Board, lift_day: Date) -> Preview {
  booking = trial.book(@job_ids, @crane_id, lift_day, state.today) catch reason {
    return :refused(reason)
  }

  :allowed(booking, booking_warnings.in_booking_form(booking, trial))
}

pub view BookingDialog() {
  if @is_open {
    <dialog.Dialog class="form-dialog" aria-label="Book a crane" on.close={@is_open = false}>
      <h2>"Book a crane"</h2>
      <BookingForm/>
    </dialog.Dialog>
  }
}

view BookingForm() {
  live preview = @day.map(lift_day => try_booking(state.current, lift_day))

  <form on.submit={book()}>
    <div class="field-pair">
      <label>
        "Crane"
        <select value={edit @crane_id}>
          for crane in state.current.fleet() { <option value="{crane.id}">{crane.name}</option> }
        </select>
      </label>
      <label>"Lift day" <input type="date" value={edit @day}/></label>
    </div>
    <fieldset class="choices">
      <legend>"Ready jobs"</legend>
      for card in column(state.job_cards, :ready) key card.job.id {
        <label>
          <input
            type="checkbox"
            checked={@job_ids.has(card.job.id)}
            on.change={choose(card.job.id, checked)}
          />
          "{card.job.customer}, {card.job.town.label}"
        </label>
      }
    </fieldset>
    match @preview {
      some(:allowed(booking, warnings)) => <Quote booking={booking} warnings={warnings}/>
      some(:refused(reason)) => <p class="alert danger" role="alert">{words.refusal(reason)}</p>
      none => <p class="alert danger" role="alert">"Choose a day."</p>
    }
    <footer>
      <button type="button" on.click={@is_open = false}>"Cancel"</button>
      <button class="primary" disabled={@preview is not some(:allowed(_, _))}>
        "Book the crane"
      </button>
    </footer>
  </form>
}

view Quote(booking: Booking, warnings: [Text]) {
  if booking.group.jobs.size > @job_ids.size {
    <p class="alert">"This crane is already coming that day, so this adds to its booking."</p>
  }

  <Warnings warnings={warnings}/>
  <SharesTable shares={booking.shares()}/>
  <p class="total">"In all " <strong>{words.euros(booking.cost())}</strong></p>
}
