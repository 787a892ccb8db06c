// The job cards, in a column for each stage.
import icons { Icon }
import ../rules/cards { Card, Stage, column }
import ../state
import ./job_card { JobCard }
import ./job_form

pub view JobsScreen() {
  <title>"Jobs · Crane Day Board"</title>
  <header>
    <hgroup><h1>"Jobs"</h1><p>"Every roof, from the survey to the hot tap."</p></hgroup>
    <button class="primary" on.click={job_form.open(none)}>
      <Icon name={icons.plus}/>"New job"
    </button>
  </header>
  <div class="stages">
    for stage in Stage.all {
      shown = column(state.job_cards, stage)
      <section class="stage" data-stage={stage.name}>
        <h2>{stage.label} " " <span class="badge">"{shown.size}"</span></h2>
        for card in shown key card.job.id { <JobCard card={card}/> }
      </section>
    }
  </div>
}
