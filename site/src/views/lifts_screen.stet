// Each crane day's lift list, for the operator to confirm.
import icons { Icon }
import time { Date }
import widgets/dialog
import widgets/toasts
import ../rules/bookings { Booking }
import ../rules/clashes { has_clash }
import ../rules/units { Price }
import ../state
import ./booking_warnings { Warnings }
import ./changes { attempt, attempt_in_form }
import ./lift_table { LiftTable, operator_message }
import ./shares_table { SharesTable }
import ./unsaved { LeavingGuard, agrees_to_discard }
import ./words

const costs_form = "costs-form"

// Those with lifts to come are first, soonest first, and then the finished ones, latest first.
fn in_order(bookings: [Booking]) -> List<Booking> {
  by_day = bookings.sorted_by(booking => booking.day)
  by_day.filter(it => not it.is_finished()) + by_day.filter(it => it.is_finished()).reversed()
}

pub view LiftsScreen(first_shown: Int?) {
  live days = in_order(state.current.bookings)
  var chosen_id = first_shown else in_order(state.current.bookings).first()?.id
  live shown = @days.get(@days.find_where(booking => booking.id == @chosen_id) else 0)

  action choose(booking_id: Int) {
    skip if running

    if booking_id == @shown?.id or await agrees_to_discard(costs_form) { @chosen_id = booking_id }
  }

  <title>"Lift lists · Crane Day Board"</title>
  <header class="screen-only">
    <hgroup>
      <h1>"Lift lists"</h1>
      <p>"Send each day's list to the operator, and tick it once it's confirmed."</p>
    </hgroup>
  </header>
  if @shown is some(shown) {
    <div class="lift-days">
      <div class="days screen-only" role="group" aria-label="Crane days">
        for booking in @days {
          <button
            class="plain day"
            aria-pressed={booking.id == shown.id}
            on.click={choose(booking.id)}
          >
            <strong>{words.short_day(booking.day)}</strong>
            <small>
              "{booking.group.crane.name} · {booking.group.jobs.size.with_noun("lift", "lifts")}"
            </small>
            if booking.is_finished() {
              <span class="badge">"Done"</span>
            } else if has_clash(booking, state.current, state.today) {
              <span class="badge danger">"Clash"</span>
            } else if booking.is_confirmed {
              <span class="badge success">"Confirmed"</span>
            } else {
              <span class="badge warning">"To confirm"</span>
            }
          </button>
        }
      </div>
      <div class="papers" key={shown.id}><Sheet booking={shown}/><Costs booking={shown}/></div>
    </div>
  } else {
    <div class="card empty">
      <h2>"No crane is booked"</h2>
      <p>"Book one from " <a href="/">"the plan"</a> ", and its lift list appears here."</p>
    </div>
  }
}

action copy_message(booking: Booking) {
  skip if running

  if await Clipboard.write(operator_message(booking)) {
    toasts.show("Copied. Paste it into a message to the operator.", kind: :success)
  } else {
    toasts.show("This browser wouldn't copy it.", kind: :error)
  }
}

view Sheet(booking: Booking) {
  crane = booking.group.crane

  <div class="card sheet">
    <div class="row">
      <hgroup>
        <h2>"Lift list for {words.long_day(booking.day)}"</h2>
        <p>
          {crane.name} if not crane.operator.is_blank() { ", operated by {crane.operator}" }
        </p>
      </hgroup>
      <div class="row end screen-only">
        <button on.click={copy_message(booking)}>
          <Icon name={icons.copy_icon}/>"Copy as a message"
        </button>
        <button on.click={Window.print()}><Icon name={icons.printer}/>"Print"</button>
      </div>
    </div>
    if has_clash(booking, state.current, state.today) {
      <p class="alert danger screen-only">
        "This booking clashes. {words.obstacles(booking, state.current)}"
      </p>
    }
    <LiftTable booking={booking}/>
    <small class="muted">
      "These limits are from the table as it was entered. The operator has the last word on each lift."
    </small>
    <label class="screen-only">
      <input
        type="checkbox"
        role="switch"
        checked={booking.is_confirmed}
        on.change={attempt(board => board.set_confirmed(booking.id, checked))}
      />
      "The operator has confirmed this list"
    </label>
    <p class="signature">"Confirmed by the operator (signature and date)"</p>
  </div>
}

action cancel(booking_id: Int) {
  skip if running

  detail = "Jobs that aren't installed go back to Ready. Remember to tell the operator."
  if await dialog.confirm(
    "Cancel this booking?",
    detail: detail,
    accept: "Cancel it",
    decline: "Keep it",
    is_destructive: true,
  ) {
    attempt(board => board.cancel(booking_id, state.today))
  }
}

fn amend(booking_id: Int, day: Date, invoice: Price?) {
  attempt_in_form(board => {
    board.move_booking(booking_id, day, state.today)
    board.set_invoice(booking_id, invoice)
  })
}

// The customers' shares are the fitter's business, so they're left off the operator's printout.
view Costs(booking: Booking) {
  var typed_day: Date? = none

  <div class="card costs screen-only">
    <h2>"Who pays what"</h2>
    <Warnings warnings={booking_warnings.in_who_pays_what(booking)}/>
    <SharesTable shares={booking.shares()}/>
    <p class="total">"In all " <strong>{words.euros(booking.cost())}</strong></p>
    <LeavingGuard form_id={costs_form}/>
    <form
      id={costs_form}
      on.submit={
        amend(booking.id, form)
        form.reset()
        @typed_day = none
      }
    >
      <div class="field-pair">
        <label>
          "Day" <input name="day" type="date" value={booking.day} on.input={@typed_day = value}/>
        </label>
        <label>
          "Invoice, if it differs (€)"
          <input name="invoice" inputmode="decimal" value={booking.invoice}/>
        </label>
      </div>
      if @typed_day is some(day) {
        <Warnings warnings={booking_warnings.in_move_form(booking, day)}/>
      }
      <footer>
        if not booking.is_finished() {
          <button type="button" class="ghost apart" on.click={cancel(booking.id)}>
            "Cancel booking"
          </button>
        }
        <button>"Update booking"</button>
      </footer>
    </form>
  </div>
}
