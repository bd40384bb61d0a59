import ./staging { ewes_at, play }

test "she walks to where she's sent, and stays there" {
  var run = ewes_at([], hand: (3.0, 7.0))
  run.order = :walk_to(vec2(7.0, 7.0))
  play(edit run, 1)
  expect run.hand.at.x.is_near(5.6, 0.001)
  play(edit run, 3)
  expect run.hand.at == vec2(7.0, 7.0)
}

test "she climbs a fence slowly, and stops at the edge of the picture" {
  var run = ewes_at([], hand: (8.0, 4.0))
  run.order = :walk_along(eastward)
  play(edit run, 1)
  expect 10.0 < run.hand.at.x < 10.4
  play(edit run, 20)
  expect run.hand.at == vec2(26.6, 4.0)
}
