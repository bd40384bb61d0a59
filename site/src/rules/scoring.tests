import ./geometry { point }

test "each animal is judged by the pen that it's in" {
  (ewe_pen, lamb_pen, race) = (point(23_000, 3_000), point(23_000, 12_000), point(17_000, 7_500))
  animals = [
    Animal { kind: :ewe, spot: ewe_pen },
    Animal { kind: :ewe, spot: ewe_pen },
    Animal { kind: :lamb, spot: lamb_pen },
    Animal { kind: :lamb, spot: ewe_pen },
    Animal { kind: :ewe, spot: lamb_pen },
    Animal { kind: :ewe, spot: race },
  ]
  expect score(animals, 61, 30)
    == Score { right: 3, wrong: 2, unsorted: 1, seconds: 61, peak_stress: 30 }
}

fn run(right: Size, seconds: Size, peak_stress: Percent) -> Score {
  Score { right, wrong: 10 - right, unsorted: 0, seconds, peak_stress }
}

test "reaching the limit is calm, and passing it isn't" {
  expect run(10, 60, 70).is_calm() and not run(10, 60, 71).is_calm()
}

test "a job is unfinished while any animal is unsorted, and done only if there's no stray" {
  (wrong, unsorted, outcome): (Size, Size, Outcome) =
    each((0, 0, :done), (1, 0, :strays), (0, 1, :unfinished), (1, 1, :unfinished))
  expect Score { ..run(8, 60, 0), wrong, unsorted }.outcome() == outcome
}

test "runs are ranked by calm, then accuracy, then time" {
  (rough, sloppy, slow, best) = (run(10, 20, 71), run(4, 30, 10), run(10, 800, 5), run(10, 90, 70))
  expect ranked([rough, sloppy, slow, best]) == [best, slow, sloppy, rough]
  expect ranked([]).is_empty()
  expect not best.outranks(best)
}
