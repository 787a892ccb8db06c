// Why the board won't make a change.
import time { Date }
import ./cranes { Crane }
import ./jobs { Job }

// `gone` means that the job, crane or booking isn't where it was, as after a change in another tab.
// `out_of_date` means that another tab has saved a board which this one hadn't yet shown.
pub type Refusal =
  | gone
  | out_of_date
  | no_jobs
  | not_ready(Job)
  | cannot_lift(Crane, Job)
  | day_full(Crane)
  | crane_taken(Crane)
  | crane_in_use(Crane)
  | not_due(Date)
  | already_installed(Job)
  | ends_before_start
  | too_many_days
