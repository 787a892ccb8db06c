// Keeps a plan's waits from losing a promise that booking at once would keep. Who gets which day
// depends on the planner's grouping and priorities, so each wait is rehearsed.
import time { Date }
import ./board { Board }
import ./groups { Group }
import ./jobs { Job, late_on }
import ./plans { Plan, Proposal, plan_around }
import ./rehearsal { Holds, Rehearsal }
import ./waiting { RuledOutDay }

// If the draft is unsafe to follow, one group gives up its wait, or failing that they all do.
pub fn safe_plan(now: Rehearsal) -> Plan {
  claim result.is_sound(now.board, now.day)

  plan = draft(now, :every_day, _ => none)
  loss = loss_in_following(now, plan) else return plan

  for waiting in plan.proposals.filter(it => it.is_waiting()) {
    rival = loss.rival_of(waiting.group, now.board)
    hurried = draft(now, :every_day, group => if group == waiting.group { rival } else { none })
    if loss_in_following(now, hurried) is none { return hurried }
  }

  draft(now, :every_day, group => loss.rival_of(group, now.board))
}

// A plan that's shown has every day checked. One that's only followed needs just its advised days.
type Checking = every_day | advised_days

// A plan without the days that are ruled out. If `gives_way_to` names a job for a group, all of its
// later days are.
fn draft(now: Rehearsal, checking: Checking, gives_way_to: fn(Group) -> Job?) -> Plan {
  claim result.is_sound(now.board, now.day)

  late_anyway = late_ids(now.play_out(Holds()))
  wished = holds_of(plan_around(now.board, now.day, (_, _) => []).proposals)
  plan_around(now.board, now.day, (wish, earlier) => match gives_way_to(wish.group) {
    some(rival) => wish.advice.outlooks.map(outlook => RuledOutDay { day: outlook.day, rival })
    none => days_ruled_out(now, checking, wish, earlier, wished, late_anyway)
  })
}

// A day that isn't ruled out is safe to hold to, but later plans may not hold to it. So this
// follows the plan, and the drafts after it, to a point where booking at once still keeps all that
// it would have kept at any point on the way. Each of those drafts will pass this same check when
// its turn comes, so they're the plans that the fitter will really see. From there on, no plan does
// worse than booking at once. The point is usually one step away.
fn loss_in_following(start: Rehearsal, plan: Plan) -> Loss? {
  proved require plan.can_be_booked(start.board)

  if not plan.has_wait() { return none }

  late_anyway = AtOnce(start).late()
  var steps = start.after_following(plan).map(now => Step { now, excused: late_anyway })
  var seen = List<Step>()
  while steps.pop() is some(step) {
    if seen.any(it => it.now == step.now and step.excused.has_all(it.excused)) { continue }
    at_once = AtOnce(step.now)
    loss = at_once.loss(step.excused) else continue
    if not step.excused.has_both_ways(late_ids(step.now.board)) { return loss }

    // Only more waiting can save those promises now.
    next_plan = draft(step.now, :advised_days, _ => none)
    if not next_plan.has_wait() { return loss }
    excused = step.excused.intersection(at_once.late())
    steps.append(step.now.after_following(next_plan).map(now => Step { now, excused }))
    seen.push(step)
  }

  none
}

// A point on the way, and the jobs that booking at once has never been able to save.
data Step { now: Rehearsal, excused: Late }

// How the board ends if nothing waits. The fitter may read the plan again after each booking, or
// ring for every crane at a glance. On a crowded board, each can keep a promise that the other
// loses.
data AtOnce { card_by_card: Board, at_a_glance: Board }

fn AtOnce.new(now: Rehearsal) -> AtOnce {
  AtOnce { card_by_card: now.book_at_once(), at_a_glance: now.play_out(Holds()) }
}

fn AtOnce.late(self) -> Late {
  Late { card_by_card: late_ids(@card_by_card), at_a_glance: late_ids(@at_a_glance) }
}

fn AtOnce.loss(self, excused: Late) -> Loss? {
  loss_in(@card_by_card, excused.card_by_card) else loss_in(@at_a_glance, excused.at_a_glance)
}

// The ids of the jobs that are late, for each way of booking at once.
data Late { card_by_card: Set<Int>, at_a_glance: Set<Int> }

fn Late.has_all(self, other: Late) -> Bool {
  @card_by_card.has_all(other.card_by_card) and @at_a_glance.has_all(other.at_a_glance)
}

fn Late.has_both_ways(self, ids: Set<Int>) -> Bool {
  @card_by_card.has_all(ids) and @at_a_glance.has_all(ids)
}

fn Late.intersection(self, other: Late) -> Late {
  Late {
    card_by_card: @card_by_card.intersection(other.card_by_card),
    at_a_glance: @at_a_glance.intersection(other.at_a_glance),
  }
}

// The days on which this group's lift would lose a promise, given the advice to the groups before
// it. Those after it may wait as they'd wish to, or may give way and book at once, so a day is
// ruled out only if it loses a promise both ways.
fn days_ruled_out(
  now: Rehearsal,
  checking: Checking,
  wish: Proposal,
  earlier: [Proposal],
  wished: Holds,
  late_anyway: Set<Int>,
) -> List<RuledOutDay> {
  if checking == :advised_days and not wish.is_waiting() { return [] }

  (group, settled) = (wish.group, holds_of(earlier))
  var hoped = copy settled
  for id, day in wished {
    if not group.has(id) and not earlier.any(it => it.group.has(id)) { hoped[id] = day }
  }

  // A promise that the other groups' waits would save is worth keeping too. And a group isn't told
  // to wait if one of its own jobs would be late, even one that would be anyway.
  var excused = late_anyway.intersection(late_ids(now.play_out(hoped)))
  for job in group.jobs { _ = excused.swap_remove(job.id) }
  var found = List<RuledOutDay>()
  for outlook in wish.advice.outlooks.sorted_by(it => -it.gain().units) {
    day = outlook.day
    if loss_in(now.play_out(holding(copy hoped, group, day)), excused) is not none
        and loss_in(now.play_out(holding(copy settled, group, day)), excused) is some(loss) {
      found.push(RuledOutDay { day, rival: loss.rival_of(group, now.board) })
    } else if checking == :advised_days {
      break
    }
  }

  found
}

fn holds_of(proposals: [Proposal]) -> Holds {
  var holds = Holds()
  for proposal in proposals {
    if proposal.is_waiting() {
      holds = holding(holds, proposal.group, proposal.advice.day())
    }
  }

  holds
}

fn holding(take holds: Holds, group: Group, day: Date) -> Holds {
  for job in group.jobs { holds[job.id] = day }
  holds
}

fn late_jobs(board: Board) -> List<Job> {
  board.bookings.flat_map(booking => late_on(booking.day, booking.group.jobs))
}

fn late_ids(board: Board) -> Set<Int> { Set.of(late_jobs(board).map(job => job.id)) }

// The jobs that are late at the end of a rehearsal, and needn't have been.
data Loss { jobs: List<Job>, ending: Board } where jobs.size > 0

fn loss_in(take ending: Board, excused: Set<Int>) -> Loss? {
  jobs = late_jobs(ending).filter(job => not excused.has(job.id))
  if jobs.is_empty() { none } else { Loss { jobs, ending } }
}

// Who needs the crane or the crew that a group is waiting for. That's a customer who'd be late, or
// if only the group's own would be, whoever takes the last free day that would have done.
fn Loss.rival_of(self, group: Group, board: Board) -> Job {
  if @jobs.first_where(job => not group.has(job.id)) is some(other) { return other }

  (own, crane_id) = (@jobs[0], group.crane.id)
  takers = @ending.bookings
    .filter(it => it.group.crane.id == crane_id or @ending.crews_left(it.day) <= 0)
    .filter(it => board.is_free(it.group.crane.id, it.day))
    .filter(it => board.is_free(crane_id, it.day) and not board.is_busy(crane_id, it.day))
    .filter(it => it.day <= own.promised)
    .sorted_by(it => it.day)
    .flat_map(it => it.group.jobs)
  takers.last_where(job => not group.has(job.id)) else own
}
