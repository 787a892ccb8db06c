// Who the plan's cards name as late.
import test_tabs { css }
import ../rules/board { Board }
import ../rules/calendar { days_after }
import ../rules/cards { cards_on }
import ../rules/drawn { busy_board }
import ../rules/fixtures { book_home, cards_of, home, lorry_board, march }
import ../rules/free_days { FreeDays }
import ../rules/jobs { Job }
import ../rules/planner { make_plan }
import ./visits { open_board }

with test_tabs

test "a card names each customer who will be late, and a lift on the promised day isn't" {
  both = "Limassol home (promised Wed 3 Mar) and Ypsonas home"
  (has_hot_water, promised, named): (Bool, Int, Text) = each(
    (false, 3, "{both} (promised Wed 3 Mar)"),
    (true, 4, "{both} (promised Thu 4 Mar)"),
    (false, 5, "Limassol home (promised Wed 3 Mar)"),
    (true, 5, "Limassol home (promised Wed 3 Mar)"),
  )
  var board =
    lorry_board([home(:limassol, 3, has_hot_water: has_hot_water), home(:ypsonas, promised)])
  board.mark_busy(board.fleet()[0].id, march(2), march(4))
  expect open_board(board).texts(css(".plan-card h2, .plan-card .alert, .advised span"))
    == ["Limassol and Ypsonas", "{named} will be late.", "Book now, lift on Fri 5 Mar"]
}

test "a joining card names each customer who will be late, whether or not they're booked already" {
  var board = lorry_board([home(:ypsonas, 4), home(:kolossi, 5)])
  board.mark_busy(board.fleet()[0].id, march(2), march(4))
  book_home(edit board, :limassol, 5, promised: 3)
  expect open_board(board).texts(css(".verdict, .plan-card .alert")) == [
    "Add to Fri 5 Mar",
    "Limassol home (promised Wed 3 Mar) and Ypsonas home (promised Thu 4 Mar) will be late.",
  ]
}

// There's a crane to join. Each home has its own name, and a promise that's brought forward.
fn overdue_board(seed: u64) -> Board {
  var board = busy_board(seed)
  first_free = FreeDays(board, march(1)).first_free(board.fleet()[0])
  book_home(edit board, :limassol, first_free.day)
  for card in cards_on(copy board) {
    job = card.job
    promised = days_after(job.promised, -(job.id * 3 % 7))
    board.save_job(Job { ..job, customer: "Home {job.id}.", promised }, march(1))
  }

  board
}

test "whatever its advice, a card names as late just those whose lift is after their promise" {
  set_time_limit(120s)
  board = overdue_board(u64(each(0..30)))
  (cards, tab) = (cards_of(make_plan(board, march(1))), open_board(board))
  expect tab.count(css(".plan-card")) == cards.size
  for i, card in cards {
    said = tab.texts(css("#group-{i + 1} .alert")).filter(text => text.contains("late")).join("")
    for job in card.group.jobs {
      expect said.contains(job.customer) == (card.day > job.promised)
    }
  }
}
