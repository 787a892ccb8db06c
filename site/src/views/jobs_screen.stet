// The job cards, in a column for each stage.
import icons { Icon }
import text_search
import extra/sortable
import ../rules/cards { Stage, column }
import ../state
import ./job_card { JobCard }
import ./job_form
import ./moves

table when_empty(stage: Stage) -> Str {
  :surveyed  => "New jobs begin here."
  :ready     => "Nobody is waiting for a crane."
  :booked    => "No lifts are booked."
  :installed => "Finished jobs end up here."
}

fn drop_card(move: sortable.Move<Int>) {
  card = state.job_cards.first_where(it => it.job.id == move.id) else return
  moves.move_card(card, Stage.all[move.to.list])
}

pub view JobsScreen() {
  var search = ""
  live found = state.job_cards.filter(
    card => text_search.contains("{card.job.customer} {card.job.town.label}", @search)
  )
  live lists = Stage.all.map(stage => column(@found, stage))
  live columns = sortable.board(
    @lists,
    card => card.job.id,
    card => card.job.customer,
    on.move: drop_card(value),
  )

  <title>"Jobs · Crane Day Board"</title>
  <header>
    <hgroup>
      <h1>"Jobs"</h1>
      <p>"Drag a card to its next stage, or press its button. The most urgent stay on top."</p>
    </hgroup>
    <input
      type="search"
      aria-label="Find a job"
      placeholder="Customer or town"
      value={edit @search}
    />
    <button class="primary" on.click={job_form.open(none)}>
      <Icon name={icons.plus}/>"New job"
    </button>
  </header>
  <div class="stages">
    for at, stage in Stage.all key stage {
      <section class="stage" data-stage={stage.name}>
        <h2>"{stage.label} " <span class="badge">"{@lists[at].size}"</span></h2>
        if @lists[at].is_empty() {
          <p class="muted">
            if @search.is_blank() { {when_empty(stage)} } else { "No match." }
          </p>
        }
        <sortable.Column board={@columns} index={at} label={stage.label}>
          view row(card) { <JobCard card={card}/> }
        </sortable.Column>
      </section>
    }
  </div>
}
