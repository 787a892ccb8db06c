// A crane for hire, and what it charges.
import json { Json }
import ./jobs { Job }
import ./lifting { LiftingTable }
import ./units { Euros, Name, Price }

pub const most_lifts_per_day = 50

pub type LiftsPerDay = Int where 1 <= it <= most_lifts_per_day, "Enter from 1 to 50 lifts."

pub data Crane is Json {
  key id: Int,
  name: Name,
  operator: Text = "",
  lifting: LiftingTable,
  minimum_fee: Price,
  lift_price: Price,
  lifts_per_day: LiftsPerDay,
}

pub data Fees is Json { crane_id: Int, minimum_fee: Price, lift_price: Price }

pub fn Crane.fees(self) -> Fees {
  Fees { crane_id: @id, minimum_fee: @minimum_fee, lift_price: @lift_price }
}

pub fn Crane.with_fees(self, fees: Fees) -> Crane {
  Crane { ..self, minimum_fee: fees.minimum_fee, lift_price: fees.lift_price }
}

pub fn Crane.can_lift(self, job: Job) -> Bool {
  claim result
    == @lifting.rows.any(row => row.reach >= job.reach and row.capacity >= job.heaviest())

  @lifting.allows(job.heaviest(), job.reach)
}

// Each lift is charged for, but a day never costs less than the minimum fee.
pub fn Crane.cost(self, lifts: Int) -> Euros {
  claim result >= @minimum_fee and result.units >= @lift_price.units * lifts
  claim result == @minimum_fee or result.units == @lift_price.units * lifts

  max(@minimum_fee, @lift_price * lifts)
}

// Whether there's room for another lift, and the minimum fee would pay for some of it.
pub fn Crane.has_fee_to_spare(self, lifts: Int) -> Bool {
  lifts < @lifts_per_day and @lift_price * lifts < @minimum_fee
}

pub fn Crane.price_for_one(self) -> Price { max(@minimum_fee, @lift_price) }

// What the job would cost with the cheapest crane to itself, or none if no crane can lift it.
pub fn price_alone(job: Job, cranes: [Crane]) -> Price? {
  claim (result is none) == cranes.all(crane => not crane.can_lift(job))
  claim if result is some(price) {
    (any crane in cranes { crane.can_lift(job) and crane.cost(1) == price })
      and every crane in cranes { not crane.can_lift(job) or price <= crane.cost(1) }
  }

  able = cranes.filter(crane => crane.can_lift(job))
  cheapest = try able.min_by(crane => crane.price_for_one())
  cheapest.price_for_one()
}
