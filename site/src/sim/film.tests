import vectors { vec2 }
import ./ground { distance }
import ./run { Run }
import ./sheep { Sheep, Trouble, shoulder }
import ./staging { ewes_at, open }

fn shoot(edit film: Film, edit run: Run, seconds: Int) {
  for _ in 0..seconds * ticks_per_second {
    run.tick()
    film.record(run.frame())
  }
}

test "a jam is one moment until she steps back, and another when she steps in again" {
  var run = ewes_at([(18.0, 7.5), (16.9, 7.5)], hand: (16.5, 8.6))
  var film = Film(run.frame())
  shoot(edit film, edit run, 5)
  [jam, fright] = film.moments else panic("there should be just two")
  expect jam.mistake == :jam(:shut_gate) and jam.tags.size == 2 and fright.mistake == :over_limit
  expect (jam.first_tick, jam.last_tick) == (24, 100)

  for y in [13.0, 8.6] {
    run.order = :walk_to(vec2(16.5, y))
    shoot(edit film, edit run, 4)
  }

  jams = film.moments.filter(it => it.mistake != :over_limit)
  expect jams.map(it => it.first_tick / ticks_per_second) == [1, 11]
  expect film.frames[film.tensest_tick()].stress == run.stress.peak
  expect film.stress_outline(7).max() == Int(run.stress.peak) and film.stress_outline(7).size == 7
}

test "jams in two pens at once are two moments" {
  run = ewes_at([(25.6, 7.0), (25.6, 8.0), (24.6, 7.0)])
  var film = Film(run.frame())
  jammed = run.flock.map(it => Sheep { ..it, trouble: Trouble.jam(:fence) })
  film.record(Frame(run.yards, jammed, run.hand, 0))
  expect film.moments.map(it => (it.sheep.pen, it.mistake, it.tags.size))
    == [(:ewes, :jam(:fence), 2), (:lambs, :jam(:fence), 1)]
}

test "a turnback keeps the instant at which she stood ahead of the shoulder" {
  var run = ewes_at([(17.0, 7.5)], hand: (18.0, 9.0))
  open(edit run, [:race])
  var film = Film(run.frame())
  shoot(edit film, edit run, 3)
  [turnback] = film.moments else panic("there should be just one")
  expect turnback.mistake == :turnback and turnback.hand == vec2(18.0, 9.0)
  expect turnback.hand.x > shoulder(turnback.sheep.at, turnback.sheep.heading).x
  expect film.frames[turnback.first_tick].figures == [turnback.sheep]
}

test "a replay moves smoothly between ticks" {
  var run = ewes_at([], hand: (3.0, 7.0))
  run.order = :walk_along(vec2(1.0, 0.0))
  var film = Film(run.frame())
  shoot(edit film, edit run, 1)
  (position, x) = each((0.0, 3.0), (0.25, 3.0325), (10.0, 4.3), (20.0, 5.6))
  expect film.at(position).hand.at.x.is_near(x, 0.0001)
}

test "between two ticks, a replay has a sheep that far along her step, and a gate along its swing" {
  var run = ewes_at([(5.0, 6.0)], hand: (4.0, 4.5))
  open(edit run, [:yard])
  var film = Film(run.frame())
  shoot(edit film, edit run, 1)
  (from, to) = (film.frames[9], film.frames[10])
  expect distance(from.figures[0].at, to.figures[0].at) > 0.05 and from.tip(:yard) != to.tip(:yard)

  part = each(0.0, 0.01, 0.25, 0.5, 0.99, 1.0)
  shown = film.at(9 + part)
  expect distance(shown.figures[0].at, from.figures[0].at * (1 - part) + to.figures[0].at * part)
    < 1e-6
  expect distance(shown.tip(:yard), from.tip(:yard) * (1 - part) + to.tip(:yard) * part) < 1e-6
}

// Records the one sheep of this run as if she were in each of these pens in turn.
fn film_of_pens(run: Run, pens: [Pen]) -> Film {
  var film = Film(run.frame())
  for pen in pens {
    film.record(Frame(run.yards, run.flock.map(it => Sheep { ..it, pen }), run.hand, 0))
  }

  film
}

test "a ewe who's back in the lamb pen within two seconds has one moment, with its first gate" {
  // This is how long after she was last in it that she goes back, by the other gate.
  gap = each(2, 40, 41)
  pens = List.filled(60, Pen.lambs) + List.filled(gap - 1, Pen.race) + [Pen.lambs]
  film = film_of_pens(ewes_at([(5.0, 7.0)]), pens)
  moments = film.moments.map(it => (it.first_tick, it.mistake))
  expect moments[0] == (1, :wrong_pen(:lamb_return))
  expect if gap <= 40 { moments.size == 1 } else { moments[1..] == [(101, :wrong_pen(:sorting))] }
}

test "two ewes who go into the lamb pen together or in turn never share a moment" {
  run = ewes_at([(5.0, 7.0), (5.0, 9.0)])
  var film = Film(run.frame())
  second_tick = each(1, 2)
  for tick in 1..=2 {
    flock = run.flock.map(it => {
      is_in = tick == if it.tag == 1 { 1 } else { second_tick }
      Sheep { ..it, pen: if is_in { :lambs } else { :race } }
    })

    film.record(Frame(run.yards, flock, run.hand, 0))
  }

  expect film.moments.map(it => (it.first_tick, it.sheep.tag)) == [(1, 1), (second_tick, 2)]
}

test "a stray is put right only if she ends in her own pen" {
  last = each(Pen.all)
  film = film_of_pens(ewes_at([(5.0, 7.0)]), [:lambs, :race, :ewes, :race, last])
  expect film.is_put_right(film.moments[0]) == (last == :ewes)
}

// Records a tick in which the sheep of this run are as frightened as this.
fn frighten(edit film: Film, run: Run, frights: [F64]) {
  flock = List.filled_by(frights.size, i => Sheep { ..run.flock[i], fright: frights[i] })
  stress = flock.map(it => it.fright_percent()).max() else 0
  film.record(Frame(run.yards, flock, run.hand, stress))
}

test "stress is over the limit from 71%, as it's shown" {
  (fright, count) = each((0.7, 0), (0.704, 0), (0.706, 1))
  run = ewes_at([(5.0, 7.0)])
  var film = Film(run.frame())
  frighten(edit film, run, [fright])
  expect film.moments.size == count
}

test "stress that's over again within two seconds is the same moment, even in another pen" {
  (gap, moments) = each((40, List.filled(1, (1, 2))), (41, [(1, 2), (42, 3)]))
  run = ewes_at([(5.0, 7.0), (5.0, 9.0), (23.0, 3.0)])
  var film = Film(run.frame())

  // Both of these show as 71%.
  frighten(edit film, run, [0.708, 0.712, 0.0])
  for _ in 1..gap { frighten(edit film, run, [0.7, 0.7, 0.7]) }
  frighten(edit film, run, [0.0, 0.0, 0.8])
  expect film.moments.map(it => (it.first_tick, it.sheep.tag)) == moments
}
