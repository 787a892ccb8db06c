// Lemmas on lists of orders.
part of orders

pub proof fn fit_together(these: [Order], those: [Order], board: Board) {
  require all_fit(these, board), all_fit(those, board)
  require every a in these {
    every b in those { a.is_apart_from(b) }
  }

  claim all_fit(these + those, board)
}

pub proof fn open_day_suits_diary(order: Order, earlier: [Order], board: Board, today: Date) {
  require every other in earlier { other.suits_diary(board, earlier) }
  require is_open(board, today, earlier, order.crane.id, order.day)
  claim every other in earlier + [order] { other.suits_diary(board, earlier + [order]) }
}

// If a new booking takes a crew on a join's day, it's known to leave enough. If none does, the day
// is as it was.
pub proof fn joins_suit_diary(joins: [Order], placed: [Order], board: Board) {
  require every order in placed { order.suits_diary(board, placed) }
  require every join in joins { join.suits_diary(board, []) }
  claim every order in placed + joins { order.suits_diary(board, placed) }
}
