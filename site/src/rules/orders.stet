// Calls to the cranes' operators, and when the board is sure to take them.
import time { Date }
import ./board { Board }
import ./cranes { Crane }
import ./groups { Group }
import ./jobs { Job, have_own_ids, share_no_id }

pub data Order { jobs: List<Job>, crane: Crane, day: Date }

pub fn Order.for_group(group: Group, day: Date) -> Order {
  Order { jobs: group.jobs, crane: group.crane, day }
}

// Its jobs are ready and unbooked, and its crane covers them and has the time.
pub spec fn Order.fits(self, board: Board) -> Bool {
  board.has_room(@crane, @day, @jobs.size) and have_own_ids(@jobs) and every job in @jobs {
    board.unbooked.has(job) and job.is_ready() and @crane.can_lift(job)
  }
}

pub spec fn Order.is_apart_from(self, other: Order) -> Bool {
  share_no_id(@jobs, other.jobs) and (@crane.id != other.crane.id or @day != other.day)
}

// Each fits, and no two want the same job or the same day of a crane. So any of them can be booked,
// in any order.
pub spec fn all_fit(orders: [Order], board: Board) -> Bool {
  (every order in orders { order.fits(board) }) and every i, a in orders {
    every j, b in orders { i == j or a.is_apart_from(b) }
  }
}

pub fn book_all(edit board: Board, orders: [Order]) {
  claim if all_fit(orders, old board) { succeeds }

  for at, order in orders {
    invariant if all_fit(orders, old board) {
      every i in at..orders.size { orders[i].fits(board) }
    }

    board.book(order.jobs.map(job => job.id), order.crane.id, order.day)
  }
}
