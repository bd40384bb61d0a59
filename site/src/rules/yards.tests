import ./geometry { point }

fn one_ewe(spot: Point) -> Yards { Yards([Animal { kind: :ewe, spot }]) }

fn Yards.swing_fully(edit self, gate: Gate, is_opening: Bool) {
  while @swing(gate, is_opening) {}
}

test "a sheep gets into the forcing pen only once the gate is open" {
  var yards = one_ewe(point(3_000, 7_500))
  expect not yards.walk(0, point(10_000, 7_500))
  expect Pen.all.map(pen => count_in(yards.animals, pen)) == [1, 0, 0, 0, 0]

  yards.swing_fully(:yard, true)
  expect yards.notch(:yard) == gates.last_notch
  expect yards.walk(0, point(10_000, 7_500))
  expect Pen.all.map(pen => count_in(yards.animals, pen)) == [0, 1, 0, 0, 0]
}

test "no leap is long enough to skip a fence" {
  var yards = one_ewe(point(3_000, 7_500))
  expect not yards.walk(0, each(point(-90_000, 7_500), point(90_000, 1), point(3_000, 90_000)))
}

test "a gate stops against a sheep, and goes on when she's moved" {
  var yards = one_ewe(point(8_000, 6_100))
  yards.swing_fully(:yard, true)
  expect yards.notch(:yard) == 8

  expect yards.walk(0, point(5_000, 5_000))
  yards.swing_fully(:yard, true)
  expect yards.notch(:yard) == gates.last_notch
}

type Stride = Int where -9_000 <= it <= 9_000

test "with the gates shut, a sheep stays in her pen" (strides: List<(Stride, Stride)>) {
  start = each(point(5_000, 7_500), point(15_000, 12_000))
  var yards = one_ewe(start)
  for (dx, dy) in strides {
    from = yards.animals[0].spot
    _ = yards.walk(0, point(from.x + dx, from.y + dy))
    expect pen_at(yards.animals[0].spot) == pen_at(start)
  }
}
