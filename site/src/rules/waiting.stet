// Compares booking a group now with waiting for another customer to share the fee.
import time { Date }
import ./calendar { Calendar }
import ./free_days { FreeDays }
import ./groups { Group }
import ./jobs { Job }
import ./settings { Settings }
import ./units { Euros, Price }

// A surveyed job that could join a group once it's ready.
pub data Lead { job: Job, expected: Date, alone: Price }

// What a group's homes stand to save and to lose, if their lift is put off until `day`. The crane
// would have to be booked on `ring_by`, so that's the day that the fitter is told to wait until.
pub data Outlook {
  day: Date,
  ring_by: Date,
  joiners: List<Lead>,
  saving: Euros,
  waiting_cost: Euros,
}

pub fn Outlook.gain(self) -> Euros { @saving - @waiting_cost }

// Each surveyed job that's counted on is due by the day to ring, keeps its promise, and has a
// place. One without hot water isn't left ready for a working day before the crane is rung.
pub spec fn Outlook.suits_joiners(self, group: Group, calendar: Calendar) -> Bool {
  group.jobs.size + @joiners.size <= group.crane.lifts_per_day
    and (every lead in @joiners { lead.expected <= @ring_by and @day <= lead.job.promised })
    and every lead in @joiners {
      every day: Date {
        if lead.expected <= day < @ring_by and calendar.is_working_day(day) {
          lead.job.has_hot_water
        }
      }
    }
}

pub type Reason =
  | no_hot_water
  | promise_due
  | no_spare_day
  | no_free_day
  | fee_used_up
  | not_worth_it

pub type Verdict = book_now(Reason) | wait(Outlook)

// Waiting for a lift on `day` would lose a promise, because `rival` needs the crane or the crew
// too.
pub data RuledOutDay { day: Date, rival: Job }

// `soonest` is the lift's day if it's booked now. The outlooks are the later days that were
// weighed. `ruled_out` is the day that would have been advised, if it had to be given up.
pub data Advice {
  soonest: Date,
  outlooks: List<Outlook>,
  verdict: Verdict,
  ruled_out: RuledOutDay?,
}

// For a group that has no later day to weigh.
fn Advice.to_book(soonest: Date, reason: Reason) -> Advice {
  Advice { soonest, outlooks: [], verdict: :book_now(reason), ruled_out: none }
}

pub fn Advice.day(self) -> Date {
  if @verdict is :wait(outlook) { outlook.day } else { @soonest }
}

// A group with hot water is told to wait just when that gains something, and for the day that gains
// most.
pub spec fn Advice.takes_best_wait(self, group: Group) -> Bool {
  is_worthwhile = group.jobs.all(job => job.has_hot_water)
    and @outlooks.any(outlook => outlook.saving > outlook.waiting_cost)
  :wait(chosen) = @verdict else return not is_worthwhile
  best_gain = chosen.saving.units - chosen.waiting_cost.units
  is_worthwhile
    and @outlooks.has(chosen)
    and @outlooks.all(other => other.saving.units - other.waiting_cost.units <= best_gain)
}

// Of two days that gain the same, the earlier is better.
pub fn best_outlook(outlooks: [Outlook]) -> Outlook? {
  outlooks.min_by(outlook => -outlook.gain().units)
}

// `later_days` are those after `soonest` on which the group's crane is free, in order.
pub fn advise(
  group: Group,
  leads: [Lead],
  soonest: Date,
  later_days: [Date],
  free_days: FreeDays,
  calendar: Calendar,
) -> Advice {
  claim result.soonest == soonest and result.ruled_out is none
  claim every outlook in result.outlooks { later_days.has(outlook.day) }
  claim if result.verdict is :wait(chosen) {
    result.outlooks.has(chosen) and every lead in chosen.joiners { leads.has(lead) }
  }

  claim every outlook in result.outlooks {
    if calendar.is_working_day(outlook.day) { calendar.is_last_call(outlook.ring_by, outlook.day) }
  }

  // No day past a promise is even weighed, and a home without hot water is never kept waiting.
  claim every outlook in result.outlooks { group.jobs.all(job => outlook.day <= job.promised) }
  claim if result.verdict is :wait(chosen) {
    group.jobs.all(job => chosen.day <= job.promised and job.has_hot_water)
  }

  // Nor is a day weighed if it leaves none to spare.
  claim every outlook in result.outlooks { free_days.has_day_to_spare(group, outlook.day) }

  // Nor is a surveyed job waited for past its own promise, or kept without hot water.
  claim every outlook in result.outlooks {
    outlook.suits_joiners(group, calendar) and every lead in outlook.joiners { leads.has(lead) }
  }

  // A wait that would never be taken isn't priced, so no screen can offer it.
  claim if group.jobs.any(job => not job.has_hot_water) { result.outlooks.is_empty() }
  claim result.takes_best_wait(group)

  // A promise is given as the reason only if it leaves no later day, or rules out one that's free.
  claim if result.verdict == :book_now(:promise_due) {
    any job in group.jobs {
      job.promised <= soonest or later_days.any(day => job.promised < day)
    }
  }

  // The want of a spare day is given as the reason just when it rules out every day that's in time.
  claim (result.verdict == :book_now(:no_spare_day))
    == (not group.lacks_hot_water()
      and later_days.any(day => group.jobs.all(job => day <= job.promised))
      and later_days.all(day => not free_days.has_day_to_spare(group, day)))

  if group.lacks_hot_water() { return Advice.to_book(soonest, :no_hot_water) }
  if later_days.is_empty() and group.jobs.all(job => soonest < job.promised) {
    return Advice.to_book(soonest, :no_free_day)
  }

  in_time = later_days.filter(day => group.jobs.all(job => day <= job.promised))
  with_spare = in_time.filter(day => free_days.has_day_to_spare(group, day))
  if with_spare.is_empty() and not in_time.is_empty() {
    return Advice.to_book(soonest, :no_spare_day)
  }

  outlooks = with_spare.map(day => outlook_for(group, leads, soonest, day, calendar))
  Advice { soonest, outlooks, verdict: verdict_on(group, outlooks), ruled_out: none }
}

// The advice once these days are ruled out. If the day to wait for is one, the others are weighed.
pub fn Advice.without(self, days: [RuledOutDay], group: Group) -> Advice {
  proved require @takes_best_wait(group)

  // No day is added, so all that `advise` claims of its days still holds.
  claim result.soonest == @soonest and every outlook in result.outlooks { @outlooks.has(outlook) }
  claim result.takes_best_wait(group)

  // A day that's ruled out is never shown or advised.
  claim every outlook in result.outlooks { days.all(it => it.day != outlook.day) }
  claim if result.verdict is :wait(chosen) { days.all(it => it.day != chosen.day) }

  // The verdict changes only for a day that's named, and the want of a spare day is no new reason.
  claim result.ruled_out is not none or result.verdict == @verdict
  claim (result.verdict == :book_now(:no_spare_day)) == (@verdict == :book_now(:no_spare_day))

  outlooks = @outlooks.filter(outlook => days.all(it => it.day != outlook.day))
  if @verdict is :wait(best) and days.first_where(it => it.day == best.day) is some(ruled_out) {
    return Advice { soonest: @soonest, outlooks, verdict: verdict_on(group, outlooks), ruled_out }
  }

  Advice { ..self, outlooks }
}

fn verdict_on(group: Group, outlooks: [Outlook]) -> Verdict {
  best = best_outlook(outlooks) else return :book_now(:promise_due)
  if best.gain() > 0 { return :wait(best) }
  :book_now(
    if group.crane.has_fee_to_spare(group.jobs.size) { :not_worth_it } else { :fee_used_up }
  )
}

fn outlook_for(
  group: Group,
  leads: [Lead],
  soonest: Date,
  day: Date,
  calendar: Calendar,
) -> Outlook {
  claim result.day == day
  claim if calendar.is_working_day(day) { calendar.is_last_call(result.ring_by, day) }
  claim result.suits_joiners(group, calendar) and every lead in result.joiners { leads.has(lead) }

  ring_by = calendar.last_day_to_book(day)
  joiners = joiners_by(day, ring_by, group, leads, calendar)
  days = time.days_between(soonest, day)
  Outlook {
    day,
    ring_by,
    joiners,
    saving: likely_saving(group, joiners, days, calendar.settings),
    waiting_cost: calendar.settings.daily_waiting_cost
      * group.jobs.sum(job => weighted_days(job, soonest, days)),
  }
}

// The leads that will be ready in time to book for `day`, and can wait for it. Once the minimum fee
// is used up, more of them would save nothing.
fn joiners_by(
  day: Date,
  ring_by: Date,
  group: Group,
  leads: [Lead],
  calendar: Calendar,
) -> List<Lead> {
  var joiners = List<Lead>()
  for lead in leads {
    if not group.crane.has_fee_to_spare(group.jobs.size + joiners.size) { break }
    if lead.expected > ring_by or day > lead.job.promised { continue }
    if lead.job.has_hot_water or ring_by <= calendar.first_day_to_book(lead.expected) {
      joiners.push(lead)
    }
  }

  joiners
}

// The joiners count in full. One unknown customer counts in part: if one turns up every ten days,
// a wait of three days is worth three tenths of what that customer would save.
fn likely_saving(group: Group, joiners: [Lead], days: Int, settings: Settings) -> Euros {
  lifts = group.jobs.size + joiners.size
  apart = group.cost_apart() + joiners.sum(lead => lead.alone)
  known = saving_among(group, lifts, apart)
  if not group.crane.has_fee_to_spare(lifts) { return known }

  // The unknown customer is taken to be an average one.
  further = saving_among(group, lifts + 1, apart + apart.div(lifts, :half_up)) - known
  gap = settings.days_between_customers
  known + (further * min(days, gap)).div(gap, :half_up)
}

// How much less the group's homes pay as part of `lifts` jobs, which would cost `apart` one by one.
fn saving_among(group: Group, lifts: Int, apart: Euros) -> Euros {
  their_part = group.crane.cost(lifts).mul_div_decimal(group.cost_apart(), apart, :half_up)
    else panic("a part is no more than the whole")
  group.cost() - their_part
}

// Patience wears thin, so a day counts once in a home's first week of being ready, twice in its
// second, and so on. If every day counted the same, tomorrow's advice would be to wait just as long
// again, and the day to stop would never come.
fn weighted_days(job: Job, soonest: Date, days: Int) -> Int {
  waited = if job.readiness is :ready(since) {
    max(0, time.days_between(since, soonest))
  } else {
    0
  }

  var total = 0
  for day in waited..waited + days { total += day / 7 + 1 }
  total
}
