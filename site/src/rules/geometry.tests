const fence = Segment { from: point(0, 0), to: point(100, 100) }

fn can_step(from: Point, to: Point) -> Bool { Segment { from, to }.is_clear_of(fence) }

test "a step may run beside a fence, or pass its end" {
  expect can_step(point(1, 0), point(101, 100))
  expect can_step(point(90, 101), point(110, 101))
  expect can_step(point(101, 101), point(120, 120))
}

test "a step may not cross a fence, land on it or graze its post" {
  expect not can_step(point(50, 40), point(40, 50))
  expect not can_step(point(50, 40), point(50, 50))
  expect not can_step(point(90, 100), point(110, 100))
  expect not can_step(point(-10, -10), point(110, 110))
}

test "a leaf sweeps the ground between its two positions, whichever way it turns" {
  (tip, new_tip) = each((point(100, 0), point(100, 40)), (point(100, 40), point(100, 0)))
  leaf = Segment { from: point(0, 0), to: tip }
  expect leaf.sweeps(new_tip, point(50, each(0, 10, 20)))
  expect not leaf.sweeps(new_tip, each(point(50, -1), point(50, 21), point(101, 9), point(-50, -9)))
}
