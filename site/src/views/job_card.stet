// One job's card, on the Jobs screen.
import icons { Icon }
import ../rules/cards { Card, Stage }
import ../rules/cranes { price_alone }
import ../state
import ./job_form
import ./moves
import ./words

table next_step(stage: Stage) -> (Stage, Str)? {
  :surveyed  => (:ready, "Mark ready")
  :ready     => (:booked, "Book a crane")
  :booked    => (:installed, "Mark installed")
  :installed => none
}

pub view JobCard(card: Card) {
  job = card.job

  <article class="job-card">
    <div class="top">
      <h3>{job.customer}</h3>
      <button
        class="ghost icon small"
        aria-label="Edit {job.customer}"
        data-tip="Edit"
        on.click={job_form.open(card)}
      >
        <Icon name={icons.pencil}/>
      </button>
    </div>
    <p>"{job.town.label} · {words.load(job)}"</p>
    if words.old_tank(job) is some(old_tank) { <p class="old-tank">{old_tank}</p> }
    <p class="muted">"Promised by {words.short_day(job.promised)}"</p>
    <p class="muted">{progress(card)}</p>
    if card.stage != :installed { <Badges card={card}/> }
    if next_step(card.stage) is some((stage, label)) {
      <button
        class="next small"
        aria-label="{label}: {job.customer}"
        on.click={moves.move_card(card, stage)}
      >
        {label} <Icon name={icons.arrow_right}/>
      </button>
    }
  </article>
}

fn progress(card: Card) -> Text {
  if card.lift_day is some(day) {
    return "{if card.stage == :installed { "Lifted" } else { "Crane" }} on {words.short_day(day)}"
  }

  match card.job.readiness {
    :ready(since) => "Ready since {words.short_day(since)}"
    :surveyed(some(day)) if day < state.today => "Was expected by {words.short_day(day)}"
    :surveyed(some(day)) => "Should be ready {words.short_day(day)}"
    :surveyed(none) => "No ready date yet"
  }
}

view Badges(card: Card) {
  <div class="badges">
    if not card.job.has_hot_water { <NoHotWater/> }
    if card.is_late(state.today) { <span class="badge warning">"Past its promise"</span> }
    if price_alone(card.job, state.current.fleet()) is none {
      <span class="badge warning">"No crane covers it"</span>
    }
  </div>
}

pub view NoHotWater() {
  <span class="badge danger"><Icon name={icons.snowflake}/>"No hot water"</span>
}
