import ../rules/yards { count_in }

test "each job starts with its whole flock in the holding yard" {
  job = each(Job.all)
  expect count_in(job.muster(), :holding) == job.ewes + job.lambs
  expect job.muster().count(animal => animal.kind == :lamb) == job.lambs
}
