import ./gates { Gate }

test "each pen is where the plan shows it" {
  expect pen_at(point(8_999, 7_500)) == :holding
  expect pen_at(point(9_001, 7_500)) == :forcing
  expect pen_at(point(14_000, 6_600)) == :forcing
  expect pen_at(point(14_000, 6_500)) == :ewes
  expect pen_at(point(17_000, 7_949)) == :race
  expect pen_at(point(17_000, 7_951)) == :lambs
  expect pen_at(point(21_000, 7_400)) == :race
  expect pen_at(point(25_000, 7_499)) == :ewes
}

// The pens that can be walked to from a spot, with these gates open and the rest at notch 0.
fn reachable(start: Point, open: [Gate]) -> List<Pen> {
  rails =
    fences + Gate.all.map(gate => gate.leaf(if open.has(gate) { gates.last_notch } else { 0 }))
  var seen = Set.of([start]), waiting: List<Point> = [start]
  while waiting.pop() is some(from) {
    expect west < from.x < east and north < from.y < south
    for (dx, dy) in [(230, 0), (-230, 0), (0, 230), (0, -230)] {
      step = Segment { from, to: point(from.x + dx, from.y + dy) }
      if seen.has(step.to) or not rails.all(rail => step.is_clear_of(rail)) { continue }
      _ = seen.add(step.to)
      waiting.push(step.to)
    }
  }

  Pen.all.filter(pen => seen.any(spot => pen_at(spot) == pen))
}

test "the fences have no gaps, and each gate joins the pens that it should" {
  start = point(5_003, 7_507)
  expect reachable(start, []) == [:holding]
  expect reachable(start, [:ewe_return]) == [:holding, :race, :ewes]
  expect reachable(start, [:lamb_return]) == [:holding, :lambs]
  expect reachable(start, [:yard]) == [:holding, :forcing, :race]
  expect reachable(start, [:yard, :race]) == [:holding, :forcing, :race, :ewes]
  expect reachable(start, [:yard, :race, :sorting]) == [:holding, :forcing, :race, :lambs]
}
