// The job cards, in a column for each stage.
import ../rules/cards { Card, Stage, column }
import ../state
import ./words

pub view JobsScreen() {
  <title>"Jobs · Crane Day Board"</title>
  <header>
    <hgroup><h1>"Jobs"</h1><p>"Every roof, from the survey to the hot tap."</p></hgroup>
  </header>
  <div class="stages">
    for stage in Stage.all {
      shown = column(state.job_cards, stage)
      <section class="stage" data-stage={stage.name}>
        <h2>{stage.label} " " <span class="badge">"{shown.size}"</span></h2>
        for card in shown key card.job.id { <JobCard card={card}/> }
      </section>
    }
  </div>
}

view JobCard(card: Card) {
  job = card.job

  <article class="job-card">
    <h3>{job.customer}</h3>
    <p class="muted">"{job.town.label} · {words.load(job)}"</p>
    <p>"Promised by {words.short_day(job.promised)}"</p>
  </article>
}
