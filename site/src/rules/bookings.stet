// A crane that has been hired for a day.
import json { Json }
import time { Date }
import ./cranes { Crane, Fees }
import ./groups { Group, Share }
import ./jobs { Job }
import ./units { Euros, Price }

pub data Booking is Json {
  key id: Int,
  day: Date,
  group: Group,
  installed_ids: List<Int> = [],
  is_confirmed: Bool = false,
  // What the operator charged in the end, if that has been entered.
  invoice: Price? = none,
  // What cranes charged on the day, for those whose fees have changed since it passed. They outrank
  // the fees on the group's crane, which has to be the latest for the sake of its table.
  former_fees: List<Fees> = [],
}

// The fees that this booking goes by, for its own crane or for one that a job could have hired.
pub fn Booking.fees_of(self, crane: Crane) -> Fees {
  @former_fees.first_where(it => it.crane_id == crane.id)
    else if crane.id == @group.crane.id { @group.crane.fees() } else { crane.fees() }
}

pub fn Booking.as_charged(self, crane: Crane) -> Crane { crane.with_fees(@fees_of(crane)) }

pub fn Booking.cost(self) -> Euros {
  if @invoice is some(charged) { charged } else { @as_charged(@group.crane).cost(@group.jobs.size) }
}

pub fn Booking.shares(self) -> List<Share> {
  // Each job has one share, and they add up to the cost exactly.
  claim result.map(share => share.job) == @group.jobs
  claim result.sum(share => share.amount.units) == @cost().units
  claim every share in result { share.amount >= 0 }

  @group.split(@cost())
}

pub fn Booking.is_installed(self, job: Job) -> Bool { @installed_ids.has(job.id) }

pub fn Booking.is_begun(self) -> Bool { @group.jobs.any(job => @is_installed(job)) }

pub fn Booking.is_finished(self) -> Bool { @group.jobs.all(job => @is_installed(job)) }

pub fn Booking.hires(self, crane_id: Int, day: Date) -> Bool {
  @group.crane.id == crane_id and @day == day
}

pub spec fn Booking.has_same_list(self, other: Booking) -> Bool {
  @day == other.day and @group.crane == other.group.crane and @group.jobs == other.group.jobs
}

// The shares are worked out from these alone.
pub spec fn Booking.has_same_price(self, other: Booking) -> Bool {
  @cost() == other.cost()
    and @group.jobs == other.group.jobs
    and @group.prices_alone == other.group.prices_alone
}

// The operator confirmed one list, so any other list has to be confirmed again.
pub fn Booking.with_group(self, group: Group) -> Booking {
  claim if result.is_confirmed { group.jobs == @group.jobs and group.crane == @group.crane }

  is_same = group.jobs == @group.jobs and group.crane == @group.crane
  Booking { ..self, group, is_confirmed: @is_confirmed and is_same }
}
