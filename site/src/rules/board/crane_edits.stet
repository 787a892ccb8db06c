// Adding, changing and deleting a crane.
part of board

// Whether each booking from today on that has a lift to tick off is shared by these cranes' prices.
spec fn are_shared_by(bookings: [Booking], fleet: [Crane], today: Date) -> Bool {
  every booking in bookings {
    if booking.day >= today and not booking.is_finished() {
      every i, job in booking.group.jobs {
        price_alone(job, fleet) == booking.group.prices_alone[i]
      }
    }
  }
}

// Whether each booking of any other crane is confirmed just if it was.
spec fn keeps_confirmations(before: [Booking], after: [Booking], crane_id: Int) -> Bool {
  after.size == before.size and every i, booking in before {
    booking.group.crane.id == crane_id or after[i].is_confirmed == booking.is_confirmed
  }
}

// Adds the crane, or replaces the one with its id, unless it could no longer do what it's booked
// for.
pub fn Board.save_crane(edit self, crane: Crane, today: Date) {
  claim if fails { identical(self, old self) } else { @cranes.get(crane.id) == crane }
  claim keeps_past_prices(old @bookings, @bookings, today)
  claim keeps_confirmations(old @bookings, @bookings, crane.id)
  claim if succeeds { are_shared_by(@bookings, @fleet(), today) }

  // Each tank that the crane has still to lift is within the new table, even on a day that's begun.
  claim if succeeds {
    every booking in @bookings {
      every job in booking.group.jobs {
        if booking.group.crane.id == crane.id and not booking.installed_ids.has(job.id) {
          crane.lifting.allows(job.heaviest(), job.reach)
        }
      }
    }
  }

  var cranes = @cranes
  cranes[crane.id] = crane
  before: read Crane? = @cranes.get(crane.id)
  var bookings = List<Booking>()
  for at, booking in @bookings {
    invariant bookings.size == at
    invariant every i, done in bookings {
      done.id == @bookings[i].id
        and done.day == @bookings[i].day
        and done.group.jobs == @bookings[i].group.jobs
        and done.group.crane.id == @bookings[i].group.crane.id
        and (done.day >= today or done.has_same_price(@bookings[i]))
    }

    invariant are_shared_by(bookings, cranes.values(), today)

    bookings.push(pricing.after_saving_crane(booking, crane, before, cranes, today))
  }

  (@cranes, @bookings) = (cranes, bookings)
  @last_id = max(@last_id, crane.id)
}

// Takes the crane as the fitter last saw it, and refuses if it has changed since.
pub fn Board.remove_crane(edit self, seen: Crane, today: Date) {
  claim if succeeds {
    (old @cranes).get(seen.id) == seen and not @cranes.has(seen.id)
  }

  claim keeps_past_prices(old @bookings, @bookings, today)
  claim keeps_confirmations(old @bookings, @bookings, seen.id)
  claim if succeeds { are_shared_by(@bookings, @fleet(), today) }

  if @cranes.get(seen.id) != seen { fail Refusal.gone }
  if @bookings.any(booking => booking.group.crane.id == seen.id and not booking.is_finished()) {
    fail Refusal.crane_in_use(seen)
  }

  @cranes.retain((id, _) => id != seen.id)
  @busy_days.retain(((id, _)) => id != seen.id)
  @bookings = @bookings.map(booking => pricing.after_other_crane_changes(booking, @cranes, today))
}
