import ./fixtures { ready_job }

test "a home without hot water comes before an earlier promise" {
  jobs = [ready_job(1, promised: 9), ready_job(2, promised: 5), ready_job(3, has_hot_water: false)]
  expect by_urgency(jobs).map(job => job.id) == [3, 2, 1]
}
