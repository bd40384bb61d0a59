import ../rules/enclosures { Enclosure }
import ../rules/yards { count_in }

test "each job starts with its whole flock in the holding yard" {
  job = each(Job.all)
  expect count_in(job.muster(), :holding) == job.ewes + job.lambs
  expect job.muster().count(animal => animal.kind == :lamb) == job.lambs

  // pen_at also gives the holding yard for ground to the west of its fence.
  claim every animal in job.muster() { Enclosure.holding.holds(animal.spot) }
}
