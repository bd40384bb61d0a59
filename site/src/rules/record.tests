import ./scoring { Percent }

fn sorted(seconds: Size, peak_stress: Percent = 0) -> Score {
  Score { right: 9, wrong: 0, unsorted: 0, seconds, peak_stress }
}

test "the quickest run with every animal in the right pen holds the record" {
  stray = Score { ..sorted(30), right: 8, wrong: 1 }
  unfinished = Score { ..sorted(20), right: 8, unsorted: 1 }
  expect record_time([]) is none and record_time([stray, unfinished]) is none
  expect record_time([sorted(95), stray, sorted(80, peak_stress: 70), unfinished, sorted(130)])
    == 80
}

test "a rough run never holds the record" {
  (rough, calm) = (sorted(20, peak_stress: 71), sorted(1200))
  calm_stray = Score { ..sorted(10), right: 8, wrong: 1 }
  expect record_time([sorted(25, peak_stress: 100), rough, calm_stray]) is none
  expect record_time([rough, calm]) == 1200 and record_time([calm, rough]) == 1200
}

test "a run is set against the record only if it's calm, and never against a rough one" {
  (calm, rough) = (70, 71)
  (record_stress, stress, comparisons): (Percent, Percent, List<RecordComparison?>) = each(
    (calm, calm, [:quicker(60), :equal, :slower(60)]),
    (rough, rough, [none, none, none]),
    (rough, calm, [:first, :first, :first]),
    (calm, rough, [none, none, none]),
  )
  earlier = [sorted(60, peak_stress: record_stress)]
  for index, comparison in comparisons {
    expect against_record(sorted(59 + index, peak_stress: stress), earlier) == comparison
  }

  expect (against_record(sorted(61, peak_stress: stress), []) == :first) == (stress == calm)
  expect against_record(Score { ..sorted(59), right: 8, unsorted: 1 }, earlier) is none
}
