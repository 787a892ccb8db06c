// What the page says of a booking that clashes with the diary, or that wasn't ticked off.
import widgets/toasts
import ../rules/clashes { Rebooking, rebookings, unticked_bookings }
import ../state
import ./changes { show_refusal }
import ./words { short_day }

pub view ClashNotices() {
  for rebooking in rebookings(state.current, state.today) key rebooking.booking.id {
    <ClashNotice rebooking={rebooking}/>
  }
  for booking in unticked_bookings(state.current, state.today) {
    left = booking.group.jobs.filter(job => not booking.is_installed(job))
    <p class="alert warning unticked">
      <span>
        "Not ticked off: {words.customers(left)}, on {short_day(booking.day)}. "
        <a href="/lifts?booking={booking.id}">"Go to its lift list."</a>
      </span>
    </p>
  }
}

fn accept(rebooking: Rebooking) {
  state.change(
    board => board.move_booking(rebooking.booking.id, rebooking.day, state.today)
  ) catch reason {
    return show_refusal(reason)
  }

  toasts.show("Moved to {short_day(rebooking.day)}. Remember to tell the operator.", kind: :success)
}

view ClashNotice(rebooking: Rebooking) {
  (booking, late) = (rebooking.booking, rebooking.late_jobs())

  <article class="card clash">
    <h2>
      "Clash on {short_day(booking.day)}: {booking.group.crane.name} at {words.places(booking.group.jobs)}"
    </h2>
    <p>{words.obstacles(booking, state.current)}</p>
    if not late.is_empty() {
      <p class="danger">"{words.customers(late)} would be late on {short_day(rebooking.day)}."</p>
    }
    <button on.click={accept(rebooking)}>"Move to {short_day(rebooking.day)}"</button>
  </article>
}
