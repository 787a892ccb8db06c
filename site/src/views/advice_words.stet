// Puts a proposal's advice into sentences.
import time { Date }
import ../rules/arrangement { Join, PassedOver }
import ../rules/groups { Group }
import ../rules/jobs { Job }
import ../rules/plans { Proposal }
import ../rules/units { Euros }
import ../rules/waiting { Outlook, RuledOutDay }
import ../state
import ./words { euros, short_day }

// Operators aren't rung on a day off, so the plan then names the day to book on.
pub live is_day_off = state.plan.ring_day != state.today

pub live when_to_book = if @is_day_off {
  "Book on {short_day(state.plan.ring_day)}"
} else {
  "Book now"
}

pub fn headline(proposal: Proposal) -> Text {
  match proposal.advice.verdict {
    :wait(outlook) => "Wait until {short_day(outlook.ring_by)}"
    :book_now(_) => @when_to_book
  }
}

pub fn join_headline(join: Join) -> Text {
  addition = "Add to {short_day(join.before.day)}"
  if @is_day_off { "{@when_to_book} · {addition}" } else { addition }
}

// The class that colours a proposal's card and its place on the map.
pub fn tone(proposal: Proposal) -> Literal {
  match proposal.advice.verdict {
    :wait(_) => "tone-wait"
    :book_now(:no_hot_water) => "tone-urgent"
    :book_now(_) => "tone-go"
  }
}

pub fn explanation(proposal: Proposal) -> Text {
  group = proposal.group
  match proposal.advice.verdict {
    :wait(outlook) => why_wait(outlook, proposal.advice.ruled_out)
    :book_now(_) if proposal.advice.ruled_out is some(ruled_out) =>
      "Waiting is ruled out: {who_needs_it(ruled_out)}."
    :book_now(:no_hot_water) => {
      cold = group.jobs.filter(job => not job.has_hot_water)
      "{words.customers(cold)} {if cold.size == 1 { "has" } else { "have" }} no hot water, so this doesn't wait for any saving."
    }
    :book_now(:promise_due) => {
      job = group.first_promised()
      outcome = if job.is_late_on(proposal.advice.soonest) {
        "even the first free crane is late"
      } else {
        "there's no later day that keeps the promise"
      }

      "{job.customer} was promised {short_day(job.promised)}, and {outcome}."
    }
    :book_now(:no_spare_day) => {
      job = group.first_promised()
      "{job.customer} was promised {short_day(job.promised)}, and waiting would leave no day to spare."
    }
    :book_now(:no_free_day) => "This crane has no other free day in the three weeks after {short_day(proposal.advice.soonest)}."
    :book_now(:fee_used_up) if group.jobs.size == group.crane.lifts_per_day =>
      "The crane's day is full, so there's no room for another customer."
    :book_now(:fee_used_up) =>
      "These lifts use up the minimum fee, so another customer would save nothing."
    :book_now(:not_worth_it) => "Waiting is no longer worthwhile. The delay would cost more than another customer is likely to save."
  }
}

fn why_wait(outlook: Outlook, ruled_out: RuledOutDay?) -> Text {
  hope = if outlook.joiners.last() is some(last) {
    "{words.customers(outlook.joiners.map(lead => lead.job))} should be ready by {short_day(last.expected)}, and could share the fee."
  } else {
    "A new customer nearby could share the fee."
  }

  gain = "Waiting comes out about {euros(outlook.gain())} ahead"
  found = ruled_out else return "{hope} {gain}, and waiting longer gains no more."
  change = if outlook.day < found.day { "cut short" } else { "made longer" }
  "{hope} {gain}. The wait has been {change}: {who_needs_it(found)}."
}

fn who_needs_it(ruled_out: RuledOutDay) -> Text {
  is_crew_scarce = state.current.settings.crews < state.current.cranes.size
  wanted = if is_crew_scarce { "the crane or the crew" } else { "the crane" }
  "{ruled_out.rival.customer} needs {wanted} too, and a promise would otherwise be missed"
}

// How the group's cost compares with a crane for each job.
pub fn comparison(group: Group, day: Date) -> Text {
  extra = cost_of_time(group.cost(), group.cost_apart(), group.jobs, day)
  if group.jobs.size > 1 {
    return extra else "against {euros(group.cost_apart())} one by one"
  }

  if extra is some(text) { "all on one customer, and {text}" } else { "all on one customer" }
}

// A card costs more than its jobs would alone only when no cheaper crane can come as soon.
pub fn cost_of_time(cost: Euros, apart: Euros, jobs: [Job], day: Date) -> Text? {
  if cost <= apart { return none }

  gain = if jobs.any(job => job.is_late_on(day)) { "coming sooner" } else { "being in time" }
  "{gain} costs {euros(cost - apart)} more"
}

pub fn crane_note(cheaper: PassedOver) -> Text {
  why = match cheaper.reason {
    :not_free_in_time => "isn't free soon enough"
    :left_to_cold_home => "taking it would delay a home without hot water"
  }

  "{cheaper.crane.name} would cost {euros(cheaper.cost)}, but {why}."
}
