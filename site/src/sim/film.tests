import vectors { vec2 }
import ./ground { distance }
import ./staging { ewes_at, open, shoot }

test "a replay moves smoothly between ticks" {
  var run = ewes_at([], hand: (3.0, 7.0))
  run.order = :walk_along(vec2(1.0, 0.0))
  var film = Film(run.frame())
  shoot(edit film, edit run, 1)
  (position, x) = each((0.0, 3.0), (0.25, 3.0325), (10.0, 4.3), (20.0, 5.6))
  expect film.at(position).hand.at.x.is_near(x, 0.0001)
}

test "between two ticks, a replay has a sheep that far along her step, and a gate along its swing" {
  var run = ewes_at([(5.0, 6.0)], hand: (4.0, 4.5))
  open(edit run, [:yard])
  var film = Film(run.frame())
  shoot(edit film, edit run, 1)
  (from, to) = (film.frames[9], film.frames[10])
  expect distance(from.figures[0].at, to.figures[0].at) > 0.05 and from.tip(:yard) != to.tip(:yard)

  part = each(0.0, 0.01, 0.25, 0.5, 0.99, 1.0)
  shown = film.at(9 + part)
  expect distance(shown.figures[0].at, from.figures[0].at * (1 - part) + to.figures[0].at * part)
    < 1e-6
  expect distance(shown.tip(:yard), from.tip(:yard) * (1 - part) + to.tip(:yard) * part) < 1e-6
}
