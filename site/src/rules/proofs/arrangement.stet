// The terms in which an Arrangement says how far it has got.
part of arrangement

// Some crane that can lift the job is free on its soonest day, and none is free before.
spec fn Candidate.is_dated_by(self, fleet: [Crane], free_days: FreeDays) -> Bool {
  (any crane in fleet {
    crane.can_lift(@job) and free_days.offers(crane.id, @soonest)
  })
    and every crane in fleet {
      every day: Date {
        if crane.can_lift(@job) and free_days.offers(crane.id, day) { @soonest <= day }
      }
    }
}

spec fn needs_a_day(job: Job, board: Board) -> Bool {
  job.is_ready() and any crane in board.fleet() { crane.can_lift(job) }
}

spec fn are_distinct(candidates: [Candidate]) -> Bool {
  every i, a in candidates {
    every j, b in candidates { i == j or a.job.id != b.job.id }
  }
}

spec fn are_ready_on(candidates: [Candidate], board: Board) -> Bool {
  are_distinct(candidates) and every candidate in candidates {
    board.unbooked.has(candidate.job) and candidate.job.is_ready()
  }
}

spec fn has_job(candidates: [Candidate], job: Job) -> Bool {
  any candidate in candidates { candidate.job == job }
}

spec fn has_none_of(candidates: [Candidate], jobs: [Job]) -> Bool {
  every candidate in candidates {
    every job in jobs { candidate.job.id != job.id }
  }
}

spec fn is_arranged(job: Job, placed: [Order], joins: [Join]) -> Bool {
  (any order in placed { order.jobs.has(job) }) or any join in joins { join.jobs().has(job) }
}

// Whether the group is made of jobs that are left, under one of the board's cranes.
spec fn Arrangement.can_place(self, group: Group) -> Bool {
  @board.fleet().has(group.crane)
    and have_own_ids(group.jobs)
    and every job in group.jobs { has_job(@left, job) }
}

pub proof fn spare_day_is_open(arranged: Arrangement, group: Group, day: Date) {
  require any spare: Date {
    spare > day
      and arranged.free_days.offers(group.crane.id, spare)
      and group.jobs.all(job => spare <= job.promised)
  }

  claim Order.for_group(group, day)
    .has_day_to_spare(arranged.board, arranged.today, arranged.placed)
}
