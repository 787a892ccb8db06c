// Moving a job from one stage to another, whether by its button or by dragging its card.
import widgets/toasts
import ../rules/cards { Card, Stage }
import ../rules/jobs { Job }
import ../state
import ./booking_form
import ./changes { attempt }
import ./words

pub fn move_card(card: Card, to: Stage) {
  id = card.job.id
  today = state.today
  match (card.stage, to) {
    (:surveyed, :ready) => attempt(board => board.set_readiness(id, :ready(today)))
    (:ready, :surveyed) => attempt(board => board.set_readiness(id, :surveyed(none)))
    (:ready, :booked) => offer_booking(card.job)
    (:booked, :ready) => attempt(board => board.unbook(id, today))
    (:booked, :installed) => attempt(board => board.install(id, today))
    (:installed, :booked) => attempt(board => board.uninstall(id, today))
    else => if card.stage != to {
      toasts.show("A job moves one stage at a time.", kind: :warning)
    }
  }
}

// Opens the booking that the plan has in mind for this job.
fn offer_booking(job: Job) {
  if state.plan.joins.first_where(it => it.after.group.has(job.id)) is some(join) {
    booking_form.open(join.jobs(), join.before.group.crane, join.before.day)
  } else if state.plan.proposals.first_where(it => it.group.has(job.id)) is some(proposal) {
    booking_form.open(proposal.group.jobs, proposal.group.crane, proposal.advice.soonest)
  } else {
    toasts.show("None of your cranes can lift {words.heaviest_load(job)}.", kind: :error)
  }
}
