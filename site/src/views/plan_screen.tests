import test_tabs { BrowserTab, css, open_tab, wait }
import ../rules/board { Board }
import ../rules/calendar { days_after }
import ../rules/cards { cards_on }
import ../rules/cranes { Crane }
import ../rules/drawn { busy_board }
import ../rules/fixtures { book_home, cards_of, home, lorry_board, march, two_crane_board }
import ../rules/free_days { FreeDays }
import ../rules/jobs { Job }
import ../rules/planner { make_plan }
import ../rules/sample { sample_board }
import ../rules/settings { Settings }
import ../rules/towns { Town }
import ./visits { open_board, return_on, with_crews }

with test_tabs

test "the sample's groups come most urgent first, each with its verdict" {
  tab = open_tab("/")
  expect tab.texts(css(".plan-card h2")) == [
    "Limassol, Ypsonas and Germasogeia",
    "Strovolos and Lakatamia",
    "Peyia",
    "Aradippou, Larnaca and Oroklini",
  ]
  expect tab.texts(css(".verdict"))
    == ["Book now", "Book now", "Wait until Tue 9 Mar", "Add to Wed 3 Mar"]
  expect tab.has_text(css("#group-1 .why"), "Eleni Georgiou has no hot water")
  expect tab.has_text(css("#group-2 .why"), "no longer worthwhile")

  // With one crew, each has a day to itself, and Wednesday is Larnaca's.
  expect tab.texts(css(".advised span"))
    == ["Book now, lift on Tue 2 Mar", "Book now, lift on Thu 4 Mar", "Wait, lift on Wed 10 Mar"]

  // Sharing saves €360 in Limassol, €180 in Strovolos and €180 in Oroklini.
  expect tab.texts(css(".figures dd")) == ["7", "1", "€720.00"]
}

// With two neighbours, Joan pays a third of €180, and a fourth customer would save her €5 more, of
// which five tenths count. A crew is first free on the 5th, when she'll have been ready for six
// days. One more costs €2, and the next four €4 each.
test "booking now is compared with the best day to wait for" {
  tab = open_tab("/")
  expect tab.texts(css("#group-3 .option:not(.advised) > *"))
    == ["Book now, lift on Fri 5 Mar", "€180.00", "all on one customer"]
  expect tab.texts(css("#group-3 .advised > *"))
    == ["Wait, lift on Wed 10 Mar", "€57.50", "likely, and the delay counts as €18.00 more"]
  expect tab.has_text(css("#group-3 .why"), "about €104.50 ahead")
}

fn promise_joan(tab: BrowserTab, day: Str) {
  tab.visit("/jobs")
  tab.press_in("Edit Joan Whitfield", "enter")
  tab.type("Promised by", day)
  tab.click("Save job")
  tab.click("Plan")
}

test "a nearer promise cuts the wait short, and then rules it out" {
  tab = open_tab("/")
  promise_joan(tab, "2027-03-06")
  expect tab.texts(css("#group-2 .advised span")) == ["Wait, lift on Fri 5 Mar"]
  promise_joan(tab, "2027-03-04")
  expect tab.texts(css("#group-2 .advised span")) == ["Book now, lift on Thu 4 Mar"]
  expect tab.is_visible("No later day keeps every promise.")
  promise_joan(tab, "2027-03-01")
  expect tab.has_text(css("#group-2 .why"), "even the first free crane is late")
}

test "a board that's left open stops advising a wait as the promise arrives" {
  set_time_limit(240s)
  tab = open_tab("/")
  promise_joan(tab, "2027-03-06")
  expect tab.texts(css("#group-2 .verdict")) == ["Wait until Thu 4 Mar"]
  wait(72h)
  expect tab.is_visible("Thursday 4 March 2027")
  expect tab.texts(css("#group-2 h2, #group-2 .verdict")) == ["Peyia", "Book now"]
}

test "adding a job to a crane that's coming makes each share smaller" {
  tab = open_tab("/")
  expect tab.texts(css("#group-4 .share")) == ["€60.00", "€60.00", "€60.00"]
  tab.click("Add to the booking…")
  tab.click("Book the crane")
  expect tab.texts(css(".figures dd")) == ["6", "1", "€540.00"]
}

test "once every group is booked there's nothing to book" {
  tab = open_tab("/")
  for _ in 0..4 {
    tab.click(css("#group-1 .book"))
    tab.click("Book the crane")
  }

  expect tab.is_visible("Nothing to book")
}

fn open_homes(homes: [Job], settings: Settings = Settings {}) -> BrowserTab {
  var board = lorry_board(homes)
  board.settings = settings
  open_board(board)
}

test "the day to wait until leaves the notice in working days, across a weekend" {
  tab = open_homes([home(:paphos, 10)], settings: Settings {
    notice_days: 2,
    works_saturdays: false,
  })

  expect tab.texts(css(".verdict, .option span"))
    == ["Wait until Fri 5 Mar", "Book now, lift on Wed 3 Mar", "Wait, lift on Tue 9 Mar"]
}

test "a wait that's cut short says who needs the crane, and ends in time for both" {
  set_time_limit(120s)
  others = [home(:larnaca, 8, expected: 6), home(:parekklisia, 9, expected: 8)]
  tab = open_homes([home(:paphos, 9)] + others)
  expect tab.texts(css(".verdict, .advised span"))
    == ["Wait until Fri 5 Mar", "Wait, lift on Sat 6 Mar"]
  expect tab.texts(css(".why")) == [
    "A new customer nearby could share the fee. Waiting comes out about €28.00 ahead. The wait has been cut short: Parekklisia home needs the crane too, and a promise would otherwise be missed.",
  ]
  expect tab.texts(css(".wait-chart li")) == ["3", "4", "5", "6"]
  wait(96h)
  expect tab.texts(css(".verdict, .advised span")) == ["Book now", "Book now, lift on Sat 6 Mar"]
}

test "a wait that's ruled out says who needs the crane, and shows no day to wait for" {
  cold = [Town.nicosia, :larnaca].map(town => home(town, 12, expected: 2, has_hot_water: false))
  tab = open_homes(cold + [home(:limassol, 4)])
  expect tab.texts(css(".verdict, .advised span")) == ["Book now", "Book now, lift on Tue 2 Mar"]
  expect tab.texts(css(".why")) == [
    "Waiting is ruled out: Larnaca home needs the crane too, and a promise would otherwise be missed.",
  ]
  expect tab.is_visible("No later day keeps every promise.") and tab.count(css(".wait-chart")) == 0
}

// Paphos would like the 12th, but would then be booked for it a day before Nicosia is ready. The
// 13th gains €58, and the 10th only €52.
test "the chart skips the days that are ruled out, and a wait may go past them" {
  others = [home(:larnaca, 11, expected: 10), home(:nicosia, 12, expected: 11)]
  tab = open_homes([home(:paphos, 17)] + others)
  expect tab.texts(css(".wait-chart li")).join(" ") == "3 4 5 6 8 9 10 13 16"
  expect tab.has_text(css(".why"), "€58.00 ahead. The wait has been made longer: Nicosia home")
}

// Each wait is rehearsed in this order. Booking a lower card first can lose a promise.
test "where there's more than one card to book, the plan says to begin at the top" {
  tab = open_tab("/")
  expect tab.texts(css(".order"))
    == ["Book from the top card down. A booking can change the advice on the other cards."]
  for _ in 0..2 {
    tab.click(css("#group-1 .book"))
    tab.click("Book the crane")
  }

  expect tab.texts(css(".verdict")) == ["Wait until Tue 9 Mar", "Add to Wed 3 Mar"]
  expect tab.count(css(".order")) == 0
}

test "a crane with no later day free isn't blamed on a distant promise" {
  var board = lorry_board([home(:paphos, 31)])
  for day in march(3).through(march(23)) {
    job = Job { ..home(:larnaca, 31), id: board.new_id() }
    board.save_job(job, march(1))
    board.book([job.id], board.fleet()[0].id, day, march(1))
  }

  expect open_board(board).texts(css(".why, .option:not(.advised) small")) == [
    "This crane has no other free day in the three weeks after Tue 2 Mar.",
    "No later day is free.",
  ]
}

test "the spare day keeps a promise when a home without hot water takes the day that was waited for" {
  monday = open_homes([home(:paphos, 8)])
  expect monday.texts(css(".verdict, .advised span"))
    == ["Wait until Fri 5 Mar", "Wait, lift on Sat 6 Mar"]
  expect monday.has_text(css(".why"), "about €28.00 ahead")

  tab = return_on(monday, 5)
  tab.click("New job")
  tab.type("Customer", "Zoe")
  tab.type("Town, or the nearest", "Larnaca")
  tab.type("Tank weight (kg)", "150")
  tab.type("Reach (m)", "10")
  tab.type("Promised by", "2027-03-12")
  for label in ["The home has no hot water", "Ready for the crane", "Save job"] { tab.click(label) }
  expect tab.texts(css(".plan-card h2, .advised span"))
    == ["Larnaca", "Book now, lift on Sat 6 Mar", "Paphos", "Book now, lift on Mon 8 Mar"]
}

test "a card says to book now if waiting would leave no day to spare" {
  expect open_homes([home(:paphos, 3)])
      .texts(css(".verdict, .why, .advised span, .option:not(.advised) small"))
    == [
      "Book now",
      "Paphos home was promised Wed 3 Mar, and waiting would leave no day to spare.",
      "Book now, lift on Tue 2 Mar",
      "No later day leaves one to spare.",
    ]
  expect open_homes([home(:paphos, 4)]).texts(css(".verdict, .advised span"))
    == ["Wait until Tue 2 Mar", "Wait, lift on Wed 3 Mar"]
}

test "a day that's booked isn't spare, and joining a booking needs no spare day" {
  (town, advice): (Town, List<Text>) = each(
    (:nicosia, ["Wait until Thu 4 Mar", "Wait, lift on Fri 5 Mar"]),
    (:geroskipou, ["Add to Mon 8 Mar"]),
  )
  var board = lorry_board([home(:paphos, 8)])
  book_home(edit board, town, 8)
  expect open_board(board).texts(css(".verdict, .advised span")) == advice
}

test "on a day off, a card says to book on the next working day, and counts notice from then" {
  set_time_limit(120s)
  (today, works_saturdays) = each((7, true), (7, false), (6, false))
  cold = home(:limassol, 12, has_hot_water: false)
  tab = return_on(open_homes([cold], settings: Settings { works_saturdays }), today)
  expect tab.texts(css(".verdict, .advised span"))
    == ["Book on Mon 8 Mar", "Book on Mon 8 Mar, lift on Tue 9 Mar"]
  expect not tab.has_text(css("main"), "Book now")
}

test "so does a card for joining a booking, which needs that notice too" {
  (booked_for, verdict) =
    each((9, "Book on Mon 8 Mar · Add to Tue 9 Mar"), (8, "Book on Mon 8 Mar"))
  var board = lorry_board([home(:paphos, 9)])
  book_home(edit board, :geroskipou, booked_for)
  tab = return_on(open_board(board), 7)
  expect tab.texts(css(".verdict")) == [verdict]
  expect tab.texts(css(".day-off")) == [
    "Operators aren't rung today. On Mon 8 Mar, mark the cards that are due as ready, and then go by the plan.",
  ]
  expect return_on(tab, 8).count(css(".day-off")) == 0
}

// The lorry is taken on Tuesday, and a €400 crane and a second crew are free. Limassol has no hot
// water.
fn board_with_lorry_taken(others: [Job], promised: Int = 12) -> Board {
  var board = lorry_board([home(:limassol, promised, has_hot_water: false)] + others)
  board.settings.crews = 2
  book_home(edit board, :nicosia, 2)
  long_boom = sample_board(march(1)).fleet()[1]
  board.save_crane(Crane { ..long_boom, id: board.new_id(), minimum_fee: 400 }, march(1))
  board
}

test "a card that costs more than its jobs would alone says what being in time costs, and saves nothing" {
  tab = open_board(board_with_lorry_taken([home(:ypsonas, 12)]))
  expect tab.texts(css(".advised > *"))
    == ["Book now, lift on Tue 2 Mar", "€400.00", "being in time costs €40.00 more"]
  expect tab.texts(css(".share")) == ["€200.00", "€200.00"]
  expect tab.texts(css(".figures dd"))[2] == "€0.00"
}

test "so does a card with one job, and the other cards' savings still count in full" {
  tab = open_board(board_with_lorry_taken([home(:paphos, 12), home(:tala, 12)]))
  expect tab.texts(css(".option:first-child small"))
    == ["all on one customer, and being in time costs €220.00 more", "against €360.00 one by one"]
  expect tab.texts(css(".figures dd"))[2] == "€180.00"
}

test "a dear card that's late anyway says that coming sooner costs more" {
  (others, promised, note): (List<Job>, Int, Text) = each(
    ([], 1, "all on one customer, and coming sooner costs €220.00 more"),
    ([], 2, "all on one customer, and being in time costs €220.00 more"),
    ([home(:ypsonas, 12)], 1, "coming sooner costs €40.00 more"),
  )
  expect open_board(board_with_lorry_taken(others, promised: promised)).texts(css(".advised small"))
    == [note]
}

// A second lift under this crane takes it from €400 to €600.
test "and so does a card for joining a dear booking" {
  (promised, gain) = each((12, "being in time"), (2, "being in time"), (1, "coming sooner"))
  var board = board_with_lorry_taken([home(:ypsonas, 12)], promised: promised)
  dear = Crane { ..board.fleet()[1], lift_price: 300 }
  board.save_crane(dear, march(1))
  board.book([board.unbooked[1].id], dear.id, march(2), march(1))
  tab = open_board(board)
  expect tab.texts(css(".why")) == [
    "A crane is already coming nearby. Adding Limassol home costs €200.00 more, so {gain} costs €20.00 more than alone.",
  ]
  expect tab.texts(css(".figures dd"))[2] == "€0.00"
}

test "a card with a home without hot water shows no price for waiting" {
  tab = open_homes([home(:limassol, 12, has_hot_water: false), home(:paphos, 12)])
  expect tab.texts(css("#group-1 .option span")) == ["Book now, lift on Tue 2 Mar"]
  expect tab.count(css("#group-2 .option b")) == 2
}

fn advice_on(tab: BrowserTab) -> List<Text> { tab.texts(css(".verdict, .advised span")) }

test "Green Monday has no lift and no ringing, unless it's reopened" {
  (today, is_reopened, advice): (Int, Bool, List<Text>) = each(
    (13, false, ["Book now", "Book now, lift on Tue 16 Mar"]),
    (15, false, ["Book on Tue 16 Mar", "Book on Tue 16 Mar, lift on Wed 17 Mar"]),
    (13, true, ["Book now", "Book now, lift on Mon 15 Mar"]),
  )
  var board = lorry_board([home(:limassol, 19, has_hot_water: false)])
  if is_reopened { board.reopen_day(march(15)) }
  expect advice_on(return_on(open_board(board), today)) == advice
}

test "a wait ends before the days that are closed, whose delay still counts" {
  var board = lorry_board([home(:paphos, 8)])
  board.close_days(march(4), march(5), "")
  tab = open_board(board)
  expect advice_on(tab) == ["Wait until Wed 3 Mar", "Wait, lift on Sat 6 Mar"]
  expect tab.has_text(css(".why"), "about €28.00 ahead")
}

test "a busy crane's operator can still be rung, but its day isn't spare" {
  (first, last, advice, gain): (Int, Int, List<Text>, Text) = each(
    (4, 5, ["Wait until Fri 5 Mar", "Wait, lift on Sat 6 Mar"], "€28.00"),
    (8, 8, ["Wait until Thu 4 Mar", "Wait, lift on Fri 5 Mar"], "€21.00"),
  )
  var board = lorry_board([home(:paphos, 8)])
  board.mark_busy(board.fleet()[0].id, march(first), march(last))
  tab = open_board(board)
  expect advice_on(tab) == advice and tab.has_text(css(".why"), "about {gain} ahead")
}

fn crane_on(tab: BrowserTab) -> List<Text> {
  tab.texts(css(".titles small, .advised span, .advised b"))
}

test "a card's button marks its crane busy, and Undo brings the card back" {
  tab = open_board(two_crane_board([home(:limassol, 12, has_hot_water: false)]))
  first_card: List<Text> = ["Lorry crane · 1 lift", "Book now, lift on Tue 2 Mar", "€180.00"]
  expect crane_on(tab) == first_card
  tab.click("Mark crane busy on Tue 2 Mar")
  expect crane_on(tab) == ["Long boom · 1 lift", "Book now, lift on Tue 2 Mar", "€340.00"]
  tab.click("Undo")
  expect crane_on(tab) == first_card
}

test "with one crane it gives the next day, and on a waiting card it marks the day waited for" {
  tab = open_homes([home(:limassol, 12, has_hot_water: false), home(:paphos, 8)])
  tab.click("Mark crane busy on Tue 2 Mar")
  tab.click("Mark crane busy on Sat 6 Mar")
  expect tab.texts(css(".advised span"))
    == ["Book now, lift on Wed 3 Mar", "Wait, lift on Fri 5 Mar"]
}

test "a card above takes a crew, whichever crane it has" {
  far = Job { ..home(:limassol, 12, has_hot_water: false), reach: 20 }
  tab = open_board(two_crane_board([far, home(:nicosia, 3)]))
  shown = css(".titles small, .advised span")
  expect tab.texts(shown) == [
    "Long boom · 1 lift", "Book now, lift on Tue 2 Mar",
    "Lorry crane · 1 lift", "Book now, lift on Wed 3 Mar",
  ]
  expect with_crews(tab, 2).texts(shown) == [
    "Long boom · 1 lift", "Book now, lift on Tue 2 Mar",
    "Lorry crane · 1 lift", "Book now, lift on Tue 2 Mar",
  ]
}

test "a day with no crew left isn't spare, but joining its booking needs no crew" {
  (town, crews, advice): (Town, Int, List<Text>) = each(
    (:nicosia, 1, ["Wait until Thu 4 Mar", "Wait, lift on Fri 5 Mar"]),
    (:nicosia, 2, ["Wait until Fri 5 Mar", "Wait, lift on Sat 6 Mar"]),
    (:geroskipou, 1, ["Add to Mon 8 Mar"]),
  )
  var board = two_crane_board([home(:paphos, 8)])
  board.settings.crews = crews
  book_home(edit board, town, 8, crane: 1)
  expect advice_on(open_board(board)) == advice
}

// The two homes without hot water need the long boom, and would take Thursday and Friday.
test "a wait is cut short for another crane's customers, if they need the only crew" {
  cold = [Town.nicosia, :larnaca].map(town => Job {
    ..home(town, 12, expected: 3, has_hot_water: false),
    reach: 20,
  })

  tab = open_board(two_crane_board(cold + [home(:limassol, 5)]))
  expect advice_on(tab) == ["Wait until Tue 2 Mar", "Wait, lift on Wed 3 Mar"]
  expect tab.has_text(css(".why"), "cut short: Larnaca home needs the crane or the crew too")
  expect advice_on(with_crews(tab, 2)) == ["Wait until Wed 3 Mar", "Wait, lift on Thu 4 Mar"]
}

test "a card names each customer who will be late, and a lift on the promised day isn't" {
  both = "Limassol home (promised Wed 3 Mar) and Ypsonas home"
  (has_hot_water, promised, named): (Bool, Int, Text) = each(
    (false, 3, "{both} (promised Wed 3 Mar)"),
    (true, 4, "{both} (promised Thu 4 Mar)"),
    (false, 5, "Limassol home (promised Wed 3 Mar)"),
    (true, 5, "Limassol home (promised Wed 3 Mar)"),
  )
  var board =
    lorry_board([home(:limassol, 3, has_hot_water: has_hot_water), home(:ypsonas, promised)])
  board.mark_busy(board.fleet()[0].id, march(2), march(4))
  expect open_board(board).texts(css(".plan-card h2, .plan-card .alert, .advised span"))
    == ["Limassol and Ypsonas", "{named} will be late.", "Book now, lift on Fri 5 Mar"]
}

test "so does a card for joining a booking, whether or not they're booked already" {
  var board = lorry_board([home(:ypsonas, 4), home(:kolossi, 5)])
  board.mark_busy(board.fleet()[0].id, march(2), march(4))
  book_home(edit board, :limassol, 5, promised: 3)
  expect open_board(board).texts(css(".verdict, .plan-card .alert")) == [
    "Add to Fri 5 Mar",
    "Limassol home (promised Wed 3 Mar) and Ypsonas home (promised Thu 4 Mar) will be late.",
  ]
}

// There's a crane to join. Each home has its own name, and a promise that's brought forward.
fn overdue_board(seed: u64) -> Board {
  var board = busy_board(seed)
  first_free = FreeDays(board, march(1)).first_free(board.fleet()[0])
  book_home(edit board, :limassol, first_free.day)
  for card in cards_on(copy board) {
    job = card.job
    promised = days_after(job.promised, -(job.id * 3 % 7))
    board.save_job(Job { ..job, customer: "Home {job.id}.", promised }, march(1))
  }

  board
}

test "whatever its advice, a card names as late just those whose lift is after their promise" {
  set_time_limit(120s)
  board = overdue_board(u64(each(0..30)))
  (cards, tab) = (cards_of(make_plan(board, march(1))), open_board(board))
  expect tab.count(css(".plan-card")) == cards.size
  for i, card in cards {
    said = tab.texts(css("#group-{i + 1} .alert")).filter(text => text.contains("late")).join("")
    for job in card.group.jobs {
      expect said.contains(job.customer) == (card.day > job.promised)
    }
  }
}

fn far_home(town: Town, promised: Int, has_hot_water: Bool = true) -> Job {
  Job { ..home(town, promised, has_hot_water: has_hot_water), reach: 20 }
}

// Ypsonas could share a crane with Limassol, but only the long boom reaches it.
fn open_with_ypsonas(promised: Int, others: [Job]) -> BrowserTab {
  limassol = home(:limassol, promised, has_hot_water: false)
  var board = two_crane_board([limassol] + others + [far_home(:ypsonas, 31)])
  board.settings.crews = 2
  open_board(board)
}

test "a home with hot water doesn't take the crane from a home without it" {
  promised = each(2, 31)
  tab = open_with_ypsonas(promised, [far_home(:nicosia, promised, has_hot_water: false)])
  expect tab.texts(css(".plan-card h2")) == ["Limassol", "Nicosia", "Ypsonas"]
  expect crane_on(tab)[..6] == [
    "Lorry crane · 1 lift", "Book now, lift on Tue 2 Mar", "€180.00",
    "Long boom · 1 lift", "Book now, lift on Tue 2 Mar", "€340.00",
  ]
  expect tab.texts(css("#group-3 .option:first-child span")) == ["Book now, lift on Wed 3 Mar"]
}

test "but it shares their crane if that delays none of them" {
  others: List<Job> = each([], [home(:nicosia, 2, has_hot_water: false)])
  tab = open_with_ypsonas(2, others)
  expect tab.texts(css("#group-1 h2, #group-1 .titles small, #group-1 .share"))
    == ["Limassol and Ypsonas", "Long boom · 2 lifts", "€117.69", "€222.31"]
  expect tab.texts(css(".advised span"))
    == List<Text>.filled(1 + others.size, "Book now, lift on Tue 2 Mar")
}

// A second lift takes the lorry to €360, so the long boom would be cheaper for Limassol and
// Ypsonas. Nicosia needs it, and is below them, above them or booked.
test "a card says why it passes over a cheaper crane" {
  (promised, is_booked, why) = each(
    (12, false, "taking it would delay a home without hot water"),
    (2, false, "isn't free soon enough"),
    (12, true, "isn't free soon enough"),
  )
  var board = two_crane_board([
    far_home(:nicosia, promised, has_hot_water: false),
    home(:limassol, 5, has_hot_water: false),
    home(:ypsonas, 12),
  ])
  board.settings.crews = 2
  board.save_crane(Crane { ..board.fleet()[0], lift_price: 180 }, march(1))
  if is_booked {
    board.book([board.unbooked[0].id], board.fleet()[1].id, march(2), march(1))
  }

  expect open_board(board).texts(css(".plan-card footer small")).join("")
    == "Long boom would cost €340.00, but {why}."
}

test "a neighbour joins a booking with an invoice, which stays as it is and has to be checked" {
  set_time_limit(120s)
  (booked, extra, share) = each((1, "nothing", "€85.00"), (3, "€40.00", "€42.50"))
  var board = lorry_board([home(:ypsonas, 2, has_hot_water: false)])
  for _ in 0..booked { book_home(edit board, :limassol, 2, promised: 12) }
  tab = open_board(board)
  advice: List<Text> = [
    "Add to Tue 2 Mar",
    "A crane is already coming nearby. Adding Ypsonas home costs {extra} more, against €180.00 alone.",
  ]
  expect tab.texts(css(".verdict, .why, .plan-card .alert")) == advice

  tab.click("Lift lists")
  tab.type("Invoice, if it differs (€)", "170")
  for label in ["Update booking", "Plan"] { tab.click(label) }
  reminder: Text = "The shares are of the invoice that you entered, €170.00, which stays as it is. Check it with the operator."
  expect tab.texts(css(".verdict, .why, .plan-card .alert")) == advice + [reminder]
  shares = List<Text>.filled(booked + 1, share)
  expect tab.texts(css(".share")) == shares

  for label in ["Add to the booking…", "Book the crane", "Lift lists"] { tab.click(label) }
  expect tab.texts(css(".share, .total")) == shares + ["In all €170.00"]
  expect tab.value("Invoice, if it differs (€)") == "170.00"
}

test "a neighbour with hot water is left late for the sake of a home without it, and is named" {
  var board = two_crane_board([
    home(:limassol, 2, has_hot_water: false),
    far_home(:nicosia, 2, has_hot_water: false),
    far_home(:ypsonas, 2),
  ])
  board.settings.crews = 2
  tab = open_board(board)
  expect tab.texts(css(".plan-card h2")) == ["Limassol", "Nicosia", "Ypsonas"]
  expect crane_on(tab) == [
    "Lorry crane · 1 lift", "Book now, lift on Tue 2 Mar", "€180.00",
    "Long boom · 1 lift", "Book now, lift on Tue 2 Mar", "€340.00",
    "Long boom · 1 lift", "Book now, lift on Wed 3 Mar", "€340.00",
  ]
  expect tab.texts(css("#group-3 .alert")) == ["Ypsonas home (promised Tue 2 Mar) will be late."]
}

test "a card says to book now if its lifts use up the minimum fee, or fill the crane's day" {
  (homes, cost, why): (Size, Text, Text) = each(
    (4, "€220.00", "These lifts use up the minimum fee, so another customer would save nothing."),
    (5, "€275.00", "The crane's day is full, so there's no room for another customer."),
  )
  tab = open_homes(List.filled(homes, home(:limassol, 12)))
  expect tab.texts(css(".why, .advised span, .advised b"))
    == [why, "Book now, lift on Tue 2 Mar", cost]
}

test "two homes without hot water take the dearer crane while the cheaper is busy, and say why" {
  cold = [Town.limassol, :ypsonas].map(town => home(town, 12, has_hot_water: false))
  var board = two_crane_board(cold)
  board.mark_busy(board.fleet()[0].id, march(2), march(2))
  tab = open_board(board)
  expect crane_on(tab) == ["Long boom · 2 lifts", "Book now, lift on Tue 2 Mar", "€340.00"]
  expect tab.texts(css(".why, .share, .plan-card footer small")) == [
    "Limassol home and Ypsonas home have no hot water, so this doesn't wait for any saving.",
    "€170.00",
    "€170.00",
    "Lorry crane would cost €180.00, but isn't free soon enough.",
  ]
}
