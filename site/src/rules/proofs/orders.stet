// Lemmas on lists of orders.
part of orders

pub proof fn fit_together(these: [Order], those: [Order], board: Board) {
  require all_fit(these, board), all_fit(those, board)
  require every a in these {
    every b in those { a.is_apart_from(b) }
  }

  claim all_fit(these + those, board)
}
