// A month of the diary. It's a grid of weeks, or on a narrow screen a list of days.
import icons { Icon }
import time { Date, YearMonth }
import zone
import ../rules/bookings { Booking }
import ../rules/clashes { has_clash }
import ../state
import ./changes { attempt }
import ./diary_form { DiaryDialog, Start }
import ./words { short_day }

pub view DiaryScreen() {
  var month = state.today.year_month()
  var adding: Start? = none
  live first_day = if @month == state.today.year_month() { state.today } else { @month.first_day() }

  <title>"Diary · Crane Day Board"</title>
  <header>
    <hgroup>
      <h1>"Diary"</h1><p>"The plan keeps off your closed days and a crane's busy ones."</p>
    </hgroup>
    if state.current.fleet().first() is some(crane) {
      <button on.click={@adding = Start { crane_id: crane.id, day: @first_day }}>
        "Mark a crane busy"
      </button>
    }
    <button class="primary" on.click={@adding = Start { crane_id: none, day: @first_day }}>
      "Close days"
    </button>
  </header>
  <div class="row months">
    <h2 aria-live="polite">{zone.format("%B %Y", @month.first_day().start_of_day())}</h2>
    <MonthButton month={edit @month} step={-1} label="Previous month">
      <Icon name={icons.chevron_left}/>
    </MonthButton>
    <button on.click={@month = state.today.year_month()}>"This month"</button>
    <MonthButton month={edit @month} step={1} label="Next month">
      <Icon name={icons.chevron_right}/>
    </MonthButton>
  </div>
  <ol class="month">
    for day in @month.first_day().through(@month.last_day()) key day {
      <DiaryDay day={day} on.add={@adding = Start { crane_id: none, day }}/>
    }
  </ol>
  if @adding is some(start) {
    <DiaryDialog
      start={start}
      on.save={(@month, @adding) = (value.year_month(), none)}
      on.close={@adding = none}
    />
  }
}

view MonthButton(edit month: YearMonth, step: Int, label: Str, children: view()) {
  <button
    class="icon"
    aria-label={label}
    disabled={@month.plus_months(step) is none}
    on.click={if @month.plus_months(step) is some(other) { @month = other }}
  >
    children()
  </button>
}

view DiaryDay(day: Date, on.add) {
  (board, plan) = (state.current, state.plan)

  <li
    id="day-{day}"
    class.off={not board.calendar().is_working_day(day)}
    style.--weekday="{day.weekday()}"
    aria-current={if day == state.today { "date" }}
  >
    <button class="ghost small date" aria-label="Add to {short_day(day)}" on.click={on.add()}>
      {zone.format("%a %-d", day.start_of_day())} <Icon name={icons.plus}/>
    </button>
    <div class="entries">
      if board.closures.has(day) {
        reasons = board.closures.reasons(day)
        <p class="entry closed">
          <span>
            <b>"Closed"</b> if not reasons.is_empty() { ": {reasons.join(", ")}" }
          </span>
          <button
            class="link"
            aria-label="Reopen {short_day(day)}"
            on.click={attempt(edited => edited.reopen_day(day))}
          >
            "Reopen"
          </button>
        </p>
      }
      for crane in board.fleet() if board.is_busy(crane.id, day) {
        <p class="entry busy">
          <span><b>"Busy"</b> ": {crane.name}"</span>
          <button
            class="link"
            aria-label="Clear {crane.name} on {short_day(day)}"
            on.click={attempt(edited => edited.clear_busy(crane.id, day))}
          >
            "Clear"
          </button>
        </p>
      }
      for booking in board.bookings if booking.day == day { <BookingEntry booking={booking}/> }
      for i, proposal in plan.proposals if proposal.advice.day() == day key i {
        <a class="entry advised" href="/">
          <span>
            <b>"Advised"</b> ": {proposal.group.crane.name} at {words.places(proposal.group.jobs)}"
          </span>
        </a>
      }
      for join in plan.joins if join.before.day == day key join.before.id {
        <a class="entry advised" href="/">
          <span>
            <b>"Advised"</b> ": add {words.places(join.jobs())} to {join.before.group.crane.name}"
          </span>
        </a>
      }
    </div>
  </li>
}

view BookingEntry(booking: Booking) {
  is_clash = has_clash(booking, state.current, state.today)
  status = if is_clash { "Clash" } else if booking.is_finished() { "Done" } else { "Booked" }

  <a class="entry booked" class.clashing={is_clash} href="/lifts?booking={booking.id}">
    <span>
      <b>{status}</b> ": {booking.group.crane.name} at {words.places(booking.group.jobs)}"
      if is_clash { ". {words.obstacles(booking, state.current)}" }
    </span>
  </a>
}
