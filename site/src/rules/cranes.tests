import ./fixtures { big_crane, ready_job, small_crane }

test "lifts cost nothing more until the minimum fee is used up" {
  expect [1, 2, 3, 4].map(lifts => small_crane().cost(lifts)) == [180, 180, 180, 240]
}

test "a job alone takes the cheapest crane that can lift it" {
  cranes = [big_crane(), small_crane()]
  expect price_alone(ready_job(1), cranes) == 180
  expect price_alone(ready_job(1, reach: 20), cranes) == 400
  expect price_alone(ready_job(1, weight: 301, reach: 20), cranes) is none
}
