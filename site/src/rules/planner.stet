// Makes the plan that the page shows. The work is done in layers, each of which uses those before:
//
// 1. arrangement.stet gathers the ready jobs into crane days, and free_days.stet counts those off.
// 2. waiting.stet compares booking one group now with waiting.
// 3. plans.stet advises each group in turn, and says what's proved of the whole.
// 4. rehearsal.stet plays the coming days on a copy of the board.
// 5. promises.stet rules out each wait that loses a promise in rehearsal.
import time { Date }
import ./board { Board }
import ./free_days { is_for_hire }
import ./orders { Order }
import ./plans { Plan, Proposal }
import ./promises { safe_plan }
import ./rehearsal { Rehearsal }

part proofs/planner

pub fn make_plan(board: Board, today: Date) -> Plan {
  claim result.is_sound(board, today)

  now = Rehearsal(board, today)
  plan = safe_plan(now)
  proof past_bookings_are_harmless(plan, board, now)
  plan
}
