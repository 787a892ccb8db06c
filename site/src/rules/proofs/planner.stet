// A plan is made for the board without its past bookings. These lemmas carry it over to the whole.
part of planner

proof fn past_bookings_are_harmless(plan: Plan, board: Board, now: Rehearsal) {
  require now.board.is_same_from(now.day, board)
  require plan.is_sound(now.board, now.day)
  claim plan.is_sound(board, now.day)

  same_days_for_hire(board, now)
  prove every order in plan.orders() { order.day >= now.day }
  prove every i, proposal in plan.proposals {
    proposal.has_right_days(board, now.day, plan.proposals.map(Proposal.order)[..i])
  } by {
    same_right_days(proposal, plan.proposals.map(Proposal.order)[..i], board, now)
  }
}

proof fn same_right_days(proposal: Proposal, earlier: [Order], board: Board, now: Rehearsal) {
  require now.board.is_same_from(now.day, board)
  require proposal.has_right_days(now.board, now.day, earlier)
  claim proposal.has_right_days(board, now.day, earlier)

  same_days_for_hire(board, now)
}

proof fn same_days_for_hire(board: Board, now: Rehearsal) {
  require now.board.is_same_from(now.day, board)
  claim every crane_id: Int {
    every day: Date {
      is_for_hire(board, now.day, crane_id, day) == is_for_hire(now.board, now.day, crane_id, day)
    }
  }
}
