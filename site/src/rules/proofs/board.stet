// Lemmas on finding jobs by their ids.
part of board

proof fn one_job_for_each_id(jobs: [Job], ids: [Int]) {
  require have_own_ids(jobs), ids.all_distinct(id => id), every id in ids { has_id(jobs, id) }
  decreases ids.size
  claim jobs.count(job => ids.has(job.id)) == ids.size

  if ids.size > 0 {
    one_job_for_each_id(jobs, ids[1..])
    one_job_with_id(jobs, ids[0])
    first_id_counts_apart(jobs, ids)
  }
}

proof fn one_job_with_id(jobs: [Job], id: Int) {
  require have_own_ids(jobs)
  claim jobs.count(job => job.id == id) == Int(has_id(jobs, id))

  if jobs.size > 0 { one_job_with_id(jobs[..jobs.size - 1], id) }
}

proof fn first_id_counts_apart(jobs: [Job], ids: [Int]) {
  require ids.size > 0, not ids[1..].has(ids[0])
  claim jobs.count(job => ids.has(job.id))
    == jobs.count(job => job.id == ids[0]) + jobs.count(job => ids[1..].has(job.id))

  if jobs.size > 0 { first_id_counts_apart(jobs[..jobs.size - 1], ids) }
}
