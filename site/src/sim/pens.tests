import ./staging { ewes_at, open, play, troubles_within }

test "sheep who are driven at an open gateway go through, and the far one follows" {
  var run = ewes_at([(7.5, 7.5), (6.6, 9.2)], hand: (5.5, 5.0))
  open(edit run, [:yard])
  play(edit run, 8)
  expect run.flock.map(it => it.pen) == [:forcing, :forcing]
}

test "left alone, sheep don't take an open gateway" {
  var run = ewes_at([(6.0, 8.0), (5.5, 9.0)])
  open(edit run, [:yard, :race])
  play(edit run, 20)
  expect run.flock.all(it => it.pen == :holding)
}

test "a sheep balks at the race while it's a dead end, and takes it once it's open" {
  var run = ewes_at([(13.0, 7.5)], hand: (10.5, 7.5))
  expect troubles_within(edit run, 6) == [:balk]
  expect run.flock[0].at.x < 13.8
  open(edit run, [:race])
  play(edit run, 12)
  expect run.flock[0].pen == :ewes
}

test "a sheep on her way to the race turns back if the hand gets in front of her" {
  var run = ewes_at([(10.5, 7.5)], hand: (10.0, 5.2))
  open(edit run, [:race])
  run.order = :walk_to(vec2(14.5, 6.0))
  expect troubles_within(edit run, 5) == [:turnback]
  expect run.flock[0].pen == :forcing and run.flock[0].heading.x < 0
}
