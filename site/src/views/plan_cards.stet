// The cards on the Plan screen: one for each new booking, and one for each booking to add to.
import time { Date }
import ../rules/arrangement { Join }
import ../rules/cranes { Crane }
import ../rules/jobs { Job, late_on }
import ../rules/plans { Proposal }
import ../rules/units { Euros }
import ../rules/waiting { best_outlook }
import ./advice_words
import ./booking_form
import ./booking_warnings { Warnings }
import ./changes { attempt }
import ./shares_table { SharesTable }
import ./wait_chart { WaitChart }
import ./words { euros, short_day }

pub view ProposalCard(number: Int, proposal: Proposal) {
  (group, advice) = (proposal.group, proposal.advice)
  should_wait = advice.verdict is :wait(_)

  <article id="group-{number}" tabindex="-1" class="card plan-card {advice_words.tone(proposal)}">
    <Heading
      number={number}
      jobs={group.jobs}
      crane={group.crane}
      day={advice.day()}
      verdict={advice_words.headline(proposal)}
    />
    <p class="why">{advice_words.explanation(proposal)}</p>
    <div class="options">
      <Choice
        title={advice_words.when_to_book}
        day={advice.soonest}
        cost={group.cost()}
        is_advised={not should_wait}
      >
        {advice_words.comparison(group, advice.soonest)}
      </Choice>
      if best_outlook(advice.outlooks) is some(best) {
        <Choice
          title="Wait"
          day={best.day}
          cost={group.cost() - best.saving}
          is_advised={should_wait}
        >
          "likely, and the delay counts as {euros(best.waiting_cost)} more"
        </Choice>
      } else if not group.lacks_hot_water() {
        <div class="option">
          <span>"Wait"</span>
          if advice.verdict == :book_now(:no_free_day) {
            <small>"No later day is free."</small>
          } else if advice.verdict == :book_now(:no_spare_day) {
            <small>"No later day leaves one to spare."</small>
          } else {
            <small>"No later day keeps every promise."</small>
          }
        </div>
      }
    </div>
    <WaitChart advice={advice}/>
    <SharesTable shares={group.split(group.cost())}/>
    <footer>
      <small class="muted">{proposal.passed_over.map(advice_words.crane_note) else ""}</small>
      <button
        on.click={attempt(board => board.mark_busy(group.crane.id, advice.day(), advice.day()))}
      >
        "Mark crane busy on {short_day(advice.day())}"
      </button>
      <button
        class="book"
        class.primary={not should_wait and not advice_words.is_day_off}
        on.click={booking_form.open(group.jobs, group.crane, advice.soonest)}
      >
        if should_wait { "Book anyway…" } else { "Book for {short_day(advice.soonest)}…" }
      </button>
    </footer>
  </article>
}

pub view JoinCard(number: Int, join: Join) {
  (crane, day) = (join.before.group.crane, join.before.day)

  <article id="group-{number}" tabindex="-1" class="card plan-card tone-booked">
    <Heading
      number={number}
      jobs={join.after.group.jobs}
      crane={crane}
      day={day}
      verdict={advice_words.join_headline(join)}
    />
    <p class="why">
      "A crane is already coming nearby. Adding {words.customers(join.jobs())} costs "
      if join.extra_cost() == 0 { "nothing" } else { {euros(join.extra_cost())} }
      if advice_words.cost_of_time(join.extra_cost(), join.cost_apart(), join.jobs(), day)
          is some(extra) {
        " more, so {extra} than alone."
      } else {
        " more, against {euros(join.cost_apart())} alone."
      }
    </p>
    if join.before.invoice is some(invoice) {
      <p class="alert warning">
        "The shares are of the invoice that you entered, {euros(invoice)}, which stays as it is. Check it with the operator."
      </p>
    }
    <Warnings warnings={booking_warnings.on_join_card(join)}/>
    <SharesTable shares={join.after.shares()}/>
    <footer>
      <button
        class="book"
        class.primary={not advice_words.is_day_off}
        on.click={booking_form.open(join.jobs(), crane, day)}
      >
        "Add to the booking…"
      </button>
    </footer>
  </article>
}

// Every card begins with this, so none can advise a late lift without naming the customer.
view Heading(number: Int, jobs: [Job], crane: Crane, day: Date, verdict: Str) {
  late = late_on(day, jobs)

  <header>
    <span class="pin">"{number}"</span>
    <div class="titles">
      <h2>{words.places(jobs)}</h2>
      <small class="muted">"{crane.name} · {jobs.size.with_noun("lift", "lifts")}"</small>
    </div>
    <strong class="verdict">{verdict}</strong>
  </header>
  if not late.is_empty() { <p class="alert danger">{words.will_be_late(late)}</p> }
}

view Choice(title: Str, day: Date, cost: Euros, is_advised: Bool, children: view()) {
  <div class="option" class.advised={is_advised}>
    <span>"{title}, lift on {short_day(day)}"</span>
    <b>{euros(cost)}</b>
    <small>children()</small>
  </div>
}
