// What the plan's cards say of waiting, and why they say to book now.
import test_tabs { BrowserTab, css, open_tab, wait }
import ../rules/fixtures { book_home, home, lorry_board, march }
import ../rules/jobs { Job }
import ../rules/settings { Settings }
import ../rules/towns { Town }
import ./visits { advice_on, open_board, open_homes, return_on }

with test_tabs

// With two neighbours, Joan pays a third of €180, and a fourth customer would save her €5 more, of
// which five tenths count. A crew is first free on the 5th, when she'll have been ready for six
// days. One more costs €2, and the next four €4 each.
test "booking now is compared with the best day to wait for" {
  tab = open_tab("/")
  expect tab.texts(css("#group-3 .option:not(.advised) > *"))
    == ["Book now, lift on Fri 5 Mar", "€180.00", "all on one customer"]
  expect tab.texts(css("#group-3 .advised > *"))
    == ["Wait, lift on Wed 10 Mar", "€57.50", "likely, and the delay counts as €18.00 more"]
  expect tab.has_text(css("#group-3 .why"), "about €104.50 ahead")
}

test "a card says to book now if its lifts use up the minimum fee, or fill the crane's day" {
  (homes, cost, why): (Size, Text, Text) = each(
    (4, "€220.00", "These lifts use up the minimum fee, so another customer would save nothing."),
    (5, "€275.00", "The crane's day is full, so there's no room for another customer."),
  )
  tab = open_homes(List.filled(homes, home(:limassol, 12)))
  expect tab.texts(css(".why, .advised span, .advised b"))
    == [why, "Book now, lift on Tue 2 Mar", cost]
}

test "a crane with no later day free isn't blamed on a distant promise" {
  var board = lorry_board([home(:paphos, 31)])
  for day in march(3).through(march(23)) {
    job = Job { ..home(:larnaca, 31), id: board.new_id() }
    board.save_job(job, march(1))
    board.book([job.id], board.fleet()[0].id, day, march(1))
  }

  expect open_board(board).texts(css(".why, .option:not(.advised) small")) == [
    "This crane has no other free day in the three weeks after Tue 2 Mar.",
    "No later day is free.",
  ]
}

// A promise.

fn promise_joan(tab: BrowserTab, day: Str) {
  tab.visit("/jobs")
  tab.press_in("Edit Joan Whitfield", "enter")
  tab.type("Promised by", day)
  tab.click("Save job")
  tab.click("Plan")
}

test "a nearer promise cuts the wait short, and then rules it out" {
  tab = open_tab("/")
  promise_joan(tab, "2027-03-06")
  expect tab.texts(css("#group-2 .advised span")) == ["Wait, lift on Fri 5 Mar"]
  promise_joan(tab, "2027-03-04")
  expect tab.texts(css("#group-2 .advised span")) == ["Book now, lift on Thu 4 Mar"]
  expect tab.is_visible("No later day keeps every promise.")
  promise_joan(tab, "2027-03-01")
  expect tab.has_text(css("#group-2 .why"), "even the first free crane is late")
}

test "a board that's left open stops advising a wait as the promise arrives" {
  set_time_limit(240s)
  tab = open_tab("/")
  promise_joan(tab, "2027-03-06")
  expect tab.texts(css("#group-2 .verdict")) == ["Wait until Thu 4 Mar"]
  wait(72h)
  expect tab.is_visible("Thursday 4 March 2027")
  expect tab.texts(css("#group-2 h2, #group-2 .verdict")) == ["Peyia", "Book now"]
}

test "the day to wait until leaves the notice in working days, across a weekend" {
  tab = open_homes([home(:paphos, 10)], settings: Settings {
    notice_days: 2,
    works_saturdays: false,
  })

  expect tab.texts(css(".verdict, .option span"))
    == ["Wait until Fri 5 Mar", "Book now, lift on Wed 3 Mar", "Wait, lift on Tue 9 Mar"]
}

// A day to spare.

test "a card says to book now if waiting would leave no day to spare" {
  expect open_homes([home(:paphos, 3)])
      .texts(css(".verdict, .why, .advised span, .option:not(.advised) small"))
    == [
      "Book now",
      "Paphos home was promised Wed 3 Mar, and waiting would leave no day to spare.",
      "Book now, lift on Tue 2 Mar",
      "No later day leaves one to spare.",
    ]
  expect advice_on(open_homes([home(:paphos, 4)]))
    == ["Wait until Tue 2 Mar", "Wait, lift on Wed 3 Mar"]
}

test "the spare day keeps a promise when a home without hot water takes the day that was waited for" {
  monday = open_homes([home(:paphos, 8)])
  expect advice_on(monday) == ["Wait until Fri 5 Mar", "Wait, lift on Sat 6 Mar"]
  expect monday.has_text(css(".why"), "about €28.00 ahead")

  tab = return_on(monday, 5)
  tab.click("New job")
  tab.type("Customer", "Zoe")
  tab.type("Town, or the nearest", "Larnaca")
  tab.type("Tank weight (kg)", "150")
  tab.type("Reach (m)", "10")
  tab.type("Promised by", "2027-03-12")
  for label in ["The home has no hot water", "Ready for the crane", "Save job"] { tab.click(label) }
  expect tab.texts(css(".plan-card h2, .advised span"))
    == ["Larnaca", "Book now, lift on Sat 6 Mar", "Paphos", "Book now, lift on Mon 8 Mar"]
}

test "a day that's booked isn't spare, and joining a booking needs no spare day" {
  (town, advice): (Town, List<Text>) = each(
    (:nicosia, ["Wait until Thu 4 Mar", "Wait, lift on Fri 5 Mar"]),
    (:geroskipou, ["Add to Mon 8 Mar"]),
  )
  var board = lorry_board([home(:paphos, 8)])
  book_home(edit board, town, 8)
  expect advice_on(open_board(board)) == advice
}

// Days that another card needs.

test "a wait that's cut short says who needs the crane, and ends in time for both" {
  set_time_limit(120s)
  others = [home(:larnaca, 8, expected: 6), home(:parekklisia, 9, expected: 8)]
  tab = open_homes([home(:paphos, 9)] + others)
  expect advice_on(tab) == ["Wait until Fri 5 Mar", "Wait, lift on Sat 6 Mar"]
  expect tab.texts(css(".why")) == [
    "A new customer nearby could share the fee. Waiting comes out about €28.00 ahead. The wait has been cut short: Parekklisia home needs the crane too, and a promise would otherwise be missed.",
  ]
  expect tab.texts(css(".wait-chart li")) == ["3", "4", "5", "6"]
  wait(96h)
  expect advice_on(tab) == ["Book now", "Book now, lift on Sat 6 Mar"]
}

test "a wait that's ruled out says who needs the crane, and shows no day to wait for" {
  cold = [Town.nicosia, :larnaca].map(town => home(town, 12, expected: 2, has_hot_water: false))
  tab = open_homes(cold + [home(:limassol, 4)])
  expect advice_on(tab) == ["Book now", "Book now, lift on Tue 2 Mar"]
  expect tab.texts(css(".why")) == [
    "Waiting is ruled out: Larnaca home needs the crane too, and a promise would otherwise be missed.",
  ]
  expect tab.is_visible("No later day keeps every promise.") and tab.count(css(".wait-chart")) == 0
}

// Paphos would like the 12th, but would then be booked for it a day before Nicosia is ready. The
// 13th gains €58, and the 10th only €52.
test "the chart skips the days that are ruled out, and a wait may go past them" {
  others = [home(:larnaca, 11, expected: 10), home(:nicosia, 12, expected: 11)]
  tab = open_homes([home(:paphos, 17)] + others)
  expect tab.texts(css(".wait-chart li")).join(" ") == "3 4 5 6 8 9 10 13 16"
  expect tab.has_text(css(".why"), "€58.00 ahead. The wait has been made longer: Nicosia home")
}
