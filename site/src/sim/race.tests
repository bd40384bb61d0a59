import ../rules/plan { Pen }
import ./staging { ewes_at, open, play, troubles_within }

test "the sorting gate chooses the pen" {
  pen = each(Pen.ewes, Pen.lambs)
  var run = ewes_at([(18.0, 7.5)])
  open(edit run, [:race])
  if pen == :lambs { run.latches.toggle(:sorting) }
  expect troubles_within(edit run, 6).is_empty()
  expect run.flock[0].pen == pen
}

test "a sheep who has stalled in the race stays there until she's asked" {
  var run = ewes_at([(16.5, 7.5)])
  open(edit run, [:race])
  play(edit run, 5)
  expect run.flock[0].at.x == 16.5
}

test "behind her shoulder, the hand sends her on" {
  var run = ewes_at([(16.5, 7.5)], hand: (16.4, 9.5))
  open(edit run, [:race])
  expect troubles_within(edit run, 7).is_empty()
  expect run.flock[0].pen == :ewes
}

test "ahead of her shoulder, the hand turns her back" {
  var run = ewes_at([(16.5, 7.5)], hand: (17.0, 9.5))
  open(edit run, [:race])
  expect troubles_within(edit run, 4) == [:turnback]
  expect run.flock[0].at.x < 15.5
}

test "a sheep stops short of a race gate that's shut" {
  var run = ewes_at([(16.5, 7.5)], hand: (15.0, 9.0))
  expect troubles_within(edit run, 6) == [:balk]
  expect 17.7 < run.flock[0].at.x < 18.3
}
