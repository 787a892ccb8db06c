import ./fixtures { big_crane, ready_job, small_crane }

test "lifts cost nothing more until the minimum fee is used up" {
  expect [1, 2, 3, 4].map(lifts => small_crane().cost(lifts)) == [180, 180, 180, 240]
}

test "a job alone takes the cheapest crane that can lift it" {
  cranes = [big_crane(), small_crane()]
  expect price_alone(ready_job(1), cranes) == 180
  expect price_alone(ready_job(1, reach: 20), cranes) == 400
  expect price_alone(ready_job(1, weight: 301, reach: 20), cranes) is none
}

test "a crane has to cover the heavier of a job's two tanks, and not their sum" {
  expect small_crane().can_lift(ready_job(1, weight: 400, old_tank: 400))
  expect not small_crane().can_lift(ready_job(1, weight: 100, old_tank: 401))
  expect not small_crane().can_lift(ready_job(1, weight: 401, old_tank: 100))
  expect price_alone(ready_job(1, old_tank: 401), [small_crane(), big_crane()]) == 400
}
