import ./fixtures { big_crane, group_under, ready_job, small_crane }

fn amounts(group: Group, cost: Euros) -> List<Euros> {
  group.split(cost).map(share => share.amount)
}

test "one tank that's too heavy keeps the whole group from a crane" {
  jobs = [ready_job(1), ready_job(2, weight: 201, reach: 12)]
  expect Group.of(small_crane(), jobs, []) is none
  expect Group.of(big_crane(), jobs, []) is not none
}

test "a group has at least one job, and no more than fit in the crane's day" {
  expect Group.of(small_crane(), [], []) is none
  expect Group.of(small_crane(), List.filled_by(4, id => ready_job(id)), []) is not none
  expect Group.of(small_crane(), List.filled_by(5, id => ready_job(id)), []) is none
}

test "the job that needs the big crane pays more of it" {
  group = group_under(big_crane(), [ready_job(1), ready_job(2, reach: 20)])
  expect group.cost() == 400 and group.cost_apart() == 580
  expect amounts(group, 400) == [124.14, 275.86]
}

test "an odd cent goes to someone" {
  group = group_under(small_crane(), [ready_job(1), ready_job(2), ready_job(3)])
  expect amounts(group, 200) == [66.67, 66.67, 66.66]
  expect amounts(group, 0.01) == [0.01, 0, 0]
}

test "a saved group whose new or old tank has been made too heavy isn't read" {
  job = each(ready_job(1, weight: 399), ready_job(1, old_tank: 399))
  saved = json.encode(group_under(small_crane(), [job]))
  expect json.try_decode<Group>(saved) is not none
  expect json.try_decode<Group>(saved.replace("399", "401")) is none
}
