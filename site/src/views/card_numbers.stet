// The numbers that tie the plan's cards to their pins on the map. Cards for new bookings come
// first, and then those that join a booking.
import ../rules/plans { Plan }

pub fn of_proposal(position: Int) -> Int { position + 1 }

pub fn of_join(position: Int, plan: Plan) -> Int { plan.proposals.size + position + 1 }
