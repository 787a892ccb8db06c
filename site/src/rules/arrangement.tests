// Which jobs share a crane, and which crane and day they get.
import ./fixtures { board_with, groups_on, march, ready_job, small }
import ./planner { make_plan }

test "neighbours share the cheapest crane, and a distant job gets another day" {
  board = board_with([
    ready_job(1, promised: 2),
    ready_job(2, town: :paphos),
    ready_job(3, town: :ypsonas),
  ])
  expect groups_on(board) == [("Small", [1, 3], 2), ("Small", [2], 3)]
  expect make_plan(board, march(1)).saving() == 180
}

test "a group that waits leaves the first day to the next" {
  board = board_with([ready_job(1), ready_job(2, town: :paphos)])
  expect groups_on(board) == [("Small", [1], 2), ("Small", [2], 2)]
}

test "a chain of neighbours isn't a group, since every two have to be near" {
  board = board_with([
    ready_job(1, promised: 2),
    ready_job(2, town: :episkopi),
    ready_job(3, town: :parekklisia),
  ])
  expect groups_on(board) == [("Small", [1, 2], 2), ("Small", [3], 3)]
}

test "one long reach moves the group to a crane that covers them all" {
  expect groups_on(board_with([ready_job(1), ready_job(2, reach: 14.1)])) == [("Big", [1, 2], 2)]
}

test "a fifth job isn't worth moving four to the big crane" {
  board = board_with(List.filled_by(5, id => ready_job(id)))
  expect groups_on(board) == [("Small", [0, 1, 2, 3], 2), ("Small", [4], 3)]
}

test "a job that no crane covers is set aside" {
  plan = make_plan(board_with([ready_job(1, reach: 31)]), march(1))
  expect plan.proposals.is_empty() and plan.unliftable == [ready_job(1, reach: 31)]
}

test "a booking is joined only by neighbours that it covers and that can wait for it" {
  var board = board_with([
    ready_job(1),
    ready_job(2, promised: 5),
    ready_job(3, promised: 4),
    ready_job(4, has_hot_water: false),
    ready_job(5, reach: 20),
    ready_job(6, town: :paphos),
  ])
  board.book([1], small, march(5), march(1))
  [join] = make_plan(board, march(1)).joins else panic("there should be one")
  expect join.jobs() == [ready_job(2, promised: 5)] and join.extra_cost() == 0
}
