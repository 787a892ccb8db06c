// What to book today, and what to wait for.
import icons { Icon }
import ../state
import ./advice_words
import ./card_numbers
import ./clash_notices { ClashNotices }
import ./island_map { IslandMap }
import ./job_form
import ./plan_cards { JoinCard, ProposalCard }
import ./words

pub view PlanScreen() {
  plan = state.plan
  cards_to_book = plan.proposals.count(proposal => not proposal.is_waiting()) + plan.joins.size

  <title>"Crane Day Board"</title>
  <header>
    <hgroup><h1>"Book or wait?"</h1><p>{words.long_day(state.today)}</p></hgroup>
    <button on.click={job_form.open(none)}><Icon name={icons.plus}/>"New job"</button>
  </header>
  <div class="plan">
    <aside>
      <IslandMap/>
      <Figures/>
    </aside>
    <div class="suggestions">
      <ClashNotices/>
      for job in plan.unliftable {
        <p class="alert warning">
          <span>
            "No crane covers {job.customer}: {words.heaviest_load(job)}. "
            <a href="/cranes">"Add one that does."</a>
          </span>
        </p>
      }
      if advice_words.is_day_off and not (plan.proposals.is_empty() and plan.joins.is_empty()) {
        <p class="day-off muted">
          "Operators aren't rung today. On {words.short_day(plan.ring_day)}, mark the cards that are due as ready, and then go by the plan."
        </p>
      }
      if cards_to_book > 1 {
        <p class="order muted">
          "Book from the top card down. A booking can change the advice on the other cards."
        </p>
      }
      for i, proposal in plan.proposals key proposal.group.jobs[0].id {
        // allow(old-index): The number only labels the card, and no handler uses it.
        <ProposalCard number={card_numbers.of_proposal(i)} proposal={proposal}/>
      }
      for i, join in plan.joins key join.before.id {
        <JoinCard number={card_numbers.of_join(i, plan)} join={join}/>
      }
      if plan.proposals.is_empty() and plan.joins.is_empty() { <NothingToBook/> }
    </div>
  </div>
}

view Figures() {
  cold = state.job_cards.count(card => not card.job.has_hot_water and card.stage != :installed)

  <dl class="figures">
    <div>
      <dt>"Ready for a crane"</dt><dd>"{state.job_cards.count(card => card.stage == :ready)}"</dd>
    </div>
    <div><dt>"Without hot water"</dt><dd class.danger={cold > 0}>"{cold}"</dd></div>
    <div><dt>"Sharing now saves"</dt><dd>{words.euros(state.plan.saving())}</dd></div>
  </dl>
}

view NothingToBook() {
  <div class="card empty">
    <Icon name={icons.sun}/>
    <h2>"Nothing to book"</h2>
    if state.current.cranes.is_empty() {
      <p>"Begin with a crane that you hire, and the lifting table that its operator supplies."</p>
      <a class="button primary" href="/cranes">"Go to the cranes"</a>
    } else {
      <p>"Once a job is marked ready, it's grouped with its neighbours here."</p>
      <a class="button" href="/jobs">"Go to the jobs"</a>
    }
  </div>
}
