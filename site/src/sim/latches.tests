import ./staging { ewes_at, play }

test "a gate swings to where it's set, and back" {
  gate = each(Gate.all)
  var run = ewes_at([])
  run.latches.toggle(gate)
  run.tick()
  expect run.latches.is_swinging(gate, run.yards)
  play(edit run, 1)
  expect run.yards.notch(gate) == last_notch
  run.latches.toggle(gate)
  play(edit run, 1)
  expect run.yards.notch(gate) == 0
}

test "sheep make way for a gate that's opened against them" {
  var run = ewes_at([(8.5, 7.0), (8.4, 8.0), (7.5, 7.0), (7.4, 6.0), (8.4, 5.2)])
  run.latches.toggle(:yard)
  play(edit run, 8)
  expect run.yards.notch(:yard) == last_notch
}

test "sheep who are driven behind an opening gate get out, and let it fold back" {
  var run = ewes_at([(8.6, 5.2), (8.6, 4.3), (8.6, 3.4), (7.8, 3.8)], hand: (8.3, 1.2))
  run.latches.toggle(:yard)
  play(edit run, 8)
  expect run.yards.notch(:yard) == last_notch
}
