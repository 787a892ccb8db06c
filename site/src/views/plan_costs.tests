// What the plan's cards say of their costs and their shares.
import test_tabs { css, open_tab }
import ../rules/board { Board }
import ../rules/cranes { Crane }
import ../rules/fixtures { book_home, home, lorry_board, march, two_crane_board }
import ../rules/jobs { Job }
import ../rules/sample { sample_board }
import ../rules/towns { Town }
import ./visits { crane_on, open_board }

with test_tabs

test "adding a job to a crane that's coming makes each share smaller" {
  tab = open_tab("/")
  expect tab.texts(css("#group-4 .share")) == ["€60.00", "€60.00", "€60.00"]
  tab.click("Add to the booking…")
  tab.click("Book the crane")
  expect tab.texts(css(".figures dd")) == ["6", "1", "€540.00"]
}

test "a neighbour joins a booking with an invoice, which stays as it is and has to be checked" {
  set_time_limit(120s)
  (booked, extra, share) = each((1, "nothing", "€85.00"), (3, "€40.00", "€42.50"))
  var board = lorry_board([home(:ypsonas, 2, has_hot_water: false)])
  for _ in 0..booked { book_home(edit board, :limassol, 2, promised: 12) }
  tab = open_board(board)
  advice: List<Text> = [
    "Add to Tue 2 Mar",
    "A crane is already coming nearby. Adding Ypsonas home costs {extra} more, against €180.00 alone.",
  ]
  expect tab.texts(css(".verdict, .why, .plan-card .alert")) == advice

  tab.click("Lift lists")
  tab.type("Invoice, if it differs (€)", "170")
  for label in ["Update booking", "Plan"] { tab.click(label) }
  reminder: Text = "The shares are of the invoice that you entered, €170.00, which stays as it is. Check it with the operator."
  expect tab.texts(css(".verdict, .why, .plan-card .alert")) == advice + [reminder]
  shares = List<Text>.filled(booked + 1, share)
  expect tab.texts(css(".share")) == shares

  for label in ["Add to the booking…", "Book the crane", "Lift lists"] { tab.click(label) }
  expect tab.texts(css(".share, .total")) == shares + ["In all €170.00"]
  expect tab.value("Invoice, if it differs (€)") == "170.00"
}

// A card that costs more than its jobs would alone.

// The lorry is taken on Tuesday, and a €400 crane and a second crew are free. Limassol has no hot
// water.
fn board_with_lorry_taken(others: [Job], promised: Int = 12) -> Board {
  var board = lorry_board([home(:limassol, promised, has_hot_water: false)] + others)
  board.settings.crews = 2
  book_home(edit board, :nicosia, 2)
  long_boom = sample_board(march(1)).fleet()[1]
  board.save_crane(Crane { ..long_boom, id: board.new_id(), minimum_fee: 400 }, march(1))
  board
}

test "a card that costs more than its jobs would alone says what being in time costs, and saves nothing" {
  tab = open_board(board_with_lorry_taken([home(:ypsonas, 12)]))
  expect tab.texts(css(".advised > *"))
    == ["Book now, lift on Tue 2 Mar", "€400.00", "being in time costs €40.00 more"]
  expect tab.texts(css(".share")) == ["€200.00", "€200.00"]
  expect tab.texts(css(".figures dd"))[2] == "€0.00"
}

test "a dear card with one job says what being in time costs, and the other cards' savings still count" {
  tab = open_board(board_with_lorry_taken([home(:paphos, 12), home(:tala, 12)]))
  expect tab.texts(css(".option:first-child small"))
    == ["all on one customer, and being in time costs €220.00 more", "against €360.00 one by one"]
  expect tab.texts(css(".figures dd"))[2] == "€180.00"
}

test "a dear card that's late anyway says that coming sooner costs more" {
  (others, promised, note): (List<Job>, Int, Text) = each(
    ([], 1, "all on one customer, and coming sooner costs €220.00 more"),
    ([], 2, "all on one customer, and being in time costs €220.00 more"),
    ([home(:ypsonas, 12)], 1, "coming sooner costs €40.00 more"),
  )
  expect open_board(board_with_lorry_taken(others, promised: promised)).texts(css(".advised small"))
    == [note]
}

// A second lift under this crane takes it from €400 to €600.
test "a card for joining a dear booking says what being in time or coming sooner costs" {
  (promised, gain) = each((12, "being in time"), (2, "being in time"), (1, "coming sooner"))
  var board = board_with_lorry_taken([home(:ypsonas, 12)], promised: promised)
  dear = Crane { ..board.fleet()[1], lift_price: 300 }
  board.save_crane(dear, march(1))
  board.book([board.unbooked[1].id], dear.id, march(2), march(1))
  tab = open_board(board)
  expect tab.texts(css(".why")) == [
    "A crane is already coming nearby. Adding Limassol home costs €200.00 more, so {gain} costs €20.00 more than alone.",
  ]
  expect tab.texts(css(".figures dd"))[2] == "€0.00"
}

// A cheaper crane that's passed over.

// A second lift takes the lorry to €360, so the long boom would be cheaper for Limassol and
// Ypsonas. Nicosia needs it, and is below them, above them or booked.
test "a card says why it passes over a cheaper crane" {
  (promised, is_booked, why) = each(
    (12, false, "taking it would delay a home without hot water"),
    (2, false, "isn't free soon enough"),
    (12, true, "isn't free soon enough"),
  )
  var board = two_crane_board([
    home(:nicosia, promised, has_hot_water: false, reach: 20),
    home(:limassol, 5, has_hot_water: false),
    home(:ypsonas, 12),
  ])
  board.settings.crews = 2
  board.save_crane(Crane { ..board.fleet()[0], lift_price: 180 }, march(1))
  if is_booked {
    board.book([board.unbooked[0].id], board.fleet()[1].id, march(2), march(1))
  }

  expect open_board(board).texts(css(".plan-card footer small")).join("")
    == "Long boom would cost €340.00, but {why}."
}

test "two homes without hot water take the dearer crane while the cheaper is busy, and say why" {
  cold = [Town.limassol, :ypsonas].map(town => home(town, 12, has_hot_water: false))
  var board = two_crane_board(cold)
  board.mark_busy(board.fleet()[0].id, march(2), march(2))
  tab = open_board(board)
  expect crane_on(tab) == ["Long boom · 2 lifts", "Book now, lift on Tue 2 Mar", "€340.00"]
  expect tab.texts(css(".why, .share, .plan-card footer small")) == [
    "Limassol home and Ypsonas home have no hot water, so this doesn't wait for any saving.",
    "€170.00",
    "€170.00",
    "Lorry crane would cost €180.00, but isn't free soon enough.",
  ]
}
