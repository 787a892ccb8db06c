// Makes the plan, and keeps its waits from losing a promise that booking at once would keep. Who
// gets which day depends on the planner's grouping and priorities, so each wait is rehearsed.
import time { Date }
import ./board { Board }
import ./groups { Group }
import ./jobs { Job }
import ./planner { Plan, Proposal, plan_around }
import ./rehearsal { Holds, Rehearsal }
import ./waiting { Clash }

pub fn make_plan(board: Board, today: Date) -> Plan { draft(Rehearsal(board, today)) }

// A plan without the days that clash.
fn draft(now: Rehearsal) -> Plan {
  late_anyway = late_ids(now.play_out(Holds()))
  wishes = plan_around(now.board, now.day, (_, _, _) => [])
  plan_around(now.board, now.day, (group, days, earlier) => {
    clashes(now, group, days, earlier, wishes, late_anyway)
  })
}

// The days on which this group's lift would lose a promise, given the advice to the groups before
// it. Those after it may wait as they'd wish to, or may give way and book at once, so a day only
// clashes if it loses a promise both ways.
fn clashes(
  now: Rehearsal,
  group: Group,
  later_days: [Date],
  earlier: [Proposal],
  wishes: Plan,
  late_anyway: Set<Int>,
) -> List<Clash> {
  days = later_days.filter(day => day <= group.first_promised().promised)
  if days.is_empty() { return [] }

  settled = holds_of(earlier)
  var hoped = copy settled
  for id, day in holds_of(wishes.proposals) {
    if not group.has(id) and not earlier.any(it => it.group.has(id)) { hoped[id] = day }
  }

  // A promise that the other groups' waits would save is worth keeping too.
  excused = late_anyway.intersection(late_ids(now.play_out(hoped)))
  days.filter_map(day => {
    if loss_in(now.play_out(holding(copy hoped, group, day)), excused) is none { return none }
    loss = try loss_in(now.play_out(holding(copy settled, group, day)), excused)
    Clash { day, rival: loss.rival_of(group, now.board) }
  })
}

fn holds_of(proposals: [Proposal]) -> Holds {
  var holds = Holds()
  for proposal in proposals {
    if proposal.is_waiting() {
      holds = holding(holds, proposal.group, proposal.advice.day())
    }
  }

  holds
}

fn holding(take holds: Holds, group: Group, day: Date) -> Holds {
  for job in group.jobs { holds[job.id] = day }
  holds
}

fn late_jobs(board: Board) -> List<Job> {
  board.bookings.flat_map(booking => booking.group.jobs.filter(job => job.promised < booking.day))
}

fn late_ids(board: Board) -> Set<Int> { Set.of(late_jobs(board).map(job => job.id)) }

// The jobs that are late at the end of a rehearsal, and needn't have been.
data Loss { jobs: List<Job>, ending: Board } where jobs.size > 0

fn loss_in(take ending: Board, excused: Set<Int>) -> Loss? {
  jobs = late_jobs(ending).filter(job => not excused.has(job.id))
  if jobs.is_empty() { none } else { Loss { jobs, ending } }
}

// Who needs the crane that a group is waiting for. That's a customer who'd be late, or if only the
// group's own would be, whoever takes the last free day that would have done.
fn Loss.rival_of(self, group: Group, board: Board) -> Job {
  if @jobs.first_where(job => not group.has(job.id)) is some(other) { return other }

  (own, crane_id) = (@jobs[0], group.crane.id)
  takers = @ending.bookings
    .filter(it => it.group.crane.id == crane_id and board.is_free(crane_id, it.day))
    .filter(it => it.day <= own.promised)
    .sorted_by(it => it.day)
    .flat_map(it => it.group.jobs)
  takers.last_where(job => not group.has(job.id)) else own
}
