import ./jobs { Job }
import ./staging { hand_over }

test "every job can be finished calmly, with every animal in the right pen" {
  job = each(Job.all)
  var run = Run(job)
  hand_over(edit run, 90)
  expect run.is_over()
  expect run.score().right == job.flock() and run.score().is_calm()
}
