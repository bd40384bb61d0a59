import ./staging { ewes_at, play }

test "a sheep moves away from the hand, and stops once she's out of reach" {
  var run = ewes_at([(5.0, 6.0)], hand: (5.0, 4.0))
  play(edit run, 6)
  expect 7.5 < run.flock[0].at.y < 8.5 and run.flock[0].heading.y > 0.9
  expect run.flock[0].velocity.length() < 0.1
}

test "a sheep that's outside the flight zone follows one that moves off" {
  var alone = ewes_at([(7.5, 7.0)], hand: (4.0, 4.5))
  var together = ewes_at([(7.5, 7.0), (4.0, 6.0)], hand: (4.0, 4.5))
  play(edit alone, 3)
  play(edit together, 3)
  expect alone.flock[0].at == vec2(7.5, 7.0)
  expect together.flock[0].at.y > 7.7
}
