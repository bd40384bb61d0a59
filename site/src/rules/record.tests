import ./scoring { Percent }

fn sorted(seconds: Size, peak_stress: Percent = 0) -> Score {
  Score { right: 9, wrong: 0, unsorted: 0, seconds, peak_stress }
}

test "the quickest run with every animal in the right pen holds the record" {
  stray = Score { ..sorted(30), right: 8, wrong: 1 }
  unfinished = Score { ..sorted(20), right: 8, unsorted: 1 }
  expect holder([]) is none and holder([stray, unfinished]) is none
  expect holder([sorted(95), stray, sorted(80, peak_stress: 70), unfinished, sorted(130)])
    == sorted(80, peak_stress: 70)
}

test "a rough run holds the record only until a calm one sorts them all" {
  (rough, calm) = (sorted(20, peak_stress: 71), sorted(1200))
  calm_stray = Score { ..sorted(10), right: 8, wrong: 1 }
  expect holder([sorted(25, peak_stress: 100), rough, calm_stray]) == rough
  expect holder([rough, calm]) == calm and holder([calm, rough]) == calm
}

test "a run is set against the record, and calm counts only where the quicker run was rough" {
  (calm, rough) = (70, 71)
  (record_stress, stress, quicker, slower): (Percent, Percent, Showing?, Showing?) = each(
    (calm, calm, :quicker(60), :slower(60)),
    (rough, rough, :quicker(60), :slower(60)),
    (rough, calm, :quicker(60), :calmer(60)),
    (calm, rough, none, :slower(60)),
  )
  earlier = [sorted(60, peak_stress: record_stress)]
  expect against_record(sorted(59, peak_stress: stress), earlier) == quicker
  expect against_record(sorted(60, peak_stress: stress), earlier) == :equal
  expect against_record(sorted(61, peak_stress: stress), earlier) == slower
  expect against_record(sorted(61, peak_stress: stress), []) == :first
  expect against_record(Score { ..sorted(59), right: 8, unsorted: 1 }, earlier) is none
}
