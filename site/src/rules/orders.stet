// Calls to the cranes' operators, and when the board is sure to take them.
import time { Date }
import ./board { Board }
import ./cranes { Crane }
import ./free_days { is_for_hire }
import ./groups { Group }
import ./jobs { Job, have_own_ids, share_no_id }

part proofs/orders

pub data Order { jobs: List<Job>, crane: Crane, day: Date }

pub fn Order.for_group(group: Group, day: Date) -> Order {
  Order { jobs: group.jobs, crane: group.crane, day }
}

// Its jobs are ready and unbooked, and its crane covers them and has the time.
pub spec fn Order.fits(self, board: Board) -> Bool {
  board.has_room(@crane, @day, @jobs.size) and have_own_ids(@jobs) and every job in @jobs {
    board.unbooked.has(job) and job.is_ready() and @crane.can_lift(job)
  }
}

pub spec fn Order.is_apart_from(self, other: Order) -> Bool {
  share_no_id(@jobs, other.jobs) and (@crane.id != other.crane.id or @day != other.day)
}

// Each fits, and no two want the same job or the same day of a crane. So any of them can be booked,
// in any order.
pub spec fn all_fit(orders: [Order], board: Board) -> Bool {
  (every order in orders { order.fits(board) }) and every i, a in orders {
    every j, b in orders { i == j or a.is_apart_from(b) }
  }
}

pub fn book_all(edit board: Board, orders: [Order], today: Date) {
  proved require all_fit(orders, board)
  claim succeeds

  for at, order in orders {
    invariant every i in at..orders.size { orders[i].fits(board) }

    board.book(order.jobs.map(job => job.id), order.crane.id, order.day, today)
  }
}

// The crews that a day still has, once each of these new bookings has taken one.
pub spec fn crews_left_after(orders: [Order], board: Board, day: Date) -> Int {
  board.crews_left(day) - orders.count(order => order.day == day)
}

// Whether the crane is for hire that day, and the earlier orders have left it and a crew.
pub spec fn is_open(board: Board, today: Date, earlier: [Order], crane_id: Int, day: Date) -> Bool {
  is_for_hire(board, today, crane_id, day)
    and crews_left_after(earlier, board, day) > 0
    and every order in earlier { order.crane.id != crane_id or order.day != day }
}

// Whether the fitter is open that day, the crane isn't busy, and there are crews for all of that
// day's bookings, even once each of the new ones has been made.
pub spec fn Order.suits_diary(self, board: Board, new_bookings: [Order]) -> Bool {
  not board.closures.has(@day)
    and not board.is_busy(@crane.id, @day)
    and crews_left_after(new_bookings, board, @day) >= 0
}

// Whether no crane that can lift the job is open before `day`.
pub spec fn has_no_sooner_crane(
  job: Job,
  day: Date,
  board: Board,
  today: Date,
  earlier: [Order],
) -> Bool {
  every crane in board.fleet() {
    every other: Date {
      if crane.can_lift(job) and is_open(board, today, earlier, crane.id, other) { day <= other }
    }
  }
}

// A job is lifted late, or a home kept without hot water, only until the first crane that's open.
pub spec fn Order.is_timely(self, board: Board, today: Date, earlier: [Order]) -> Bool {
  every job in @jobs {
    (job.has_hot_water and @day <= job.promised)
      or has_no_sooner_crane(job, @day, board, today, earlier)
  }
}

// Whether the jobs could all be in time on a later day, if someone else took this one.
pub spec fn Order.has_day_to_spare(self, board: Board, today: Date, earlier: [Order]) -> Bool {
  any spare: Date {
    spare > @day
      and is_open(board, today, earlier, @crane.id, spare)
      and every job in @jobs { spare <= job.promised }
  }
}
