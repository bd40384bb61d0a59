import ../rules/gates { Gate }
import ./ground { direction, distance_to }
import ./staging { ewes_at, hand_over, leaf_in, open, play, run_amok }

test "however roughly they're handled, sheep change pens only by an open gate" {
  set_time_limit(120s)
  var run = Run(each(Job.all))
  _ = run_amok(edit run, u32(each(0..15)), Gate.all)
}

test "rough handling leaves no sheep stuck where she can't be moved on" {
  set_time_limit(120s)
  var run = Run(each(Job.all))

  // The last four seeds once left sheep trapped behind the yard gate.
  _ = run_amok(edit run, u32(each(0, 1, 2, 3, 4, 5, 6, 7, 8, 9, 36, 47, 48, 52)), [
    :yard, :race, :sorting,
  ])
  hand_over(edit run, 180)
  expect run.score().unsorted == 0
}

test "a ewe in the lamb pen can be brought round again, and then counts as right" {
  var run = ewes_at([(22.0, 11.0)], hand: (25.0, 11.0))
  expect run.score().wrong == 1
  open(edit run, [:lamb_return])
  while run.flock[0].at.x > 8 and run.seconds() < 60 {
    at = run.flock[0].at
    run.order = :walk_to(at + direction(vec2(7.0, 13.0), at) * 2.5)
    run.tick()
  }

  run.latches.toggle(:lamb_return)
  hand_over(edit run, 60)
  expect run.score().right == 1 and run.score().wrong == 0 and run.score().is_calm()
}

test "a run that's left alone ends after twenty minutes" {
  var run = ewes_at([(5.0, 7.0)])
  play(edit run, 20 * 60 - 1)
  expect not run.is_over()
  play(edit run, 1)
  expect run.is_over() and run.score().unsorted == 1
}

test "a run ends by itself only when every animal is in the right pen" {
  (last, is_over) = each(((22.0, 3.0), true), ((23.0, 11.0), false), ((5.0, 7.0), false))
  var run = ewes_at([(23.0, 4.0), last])
  play(edit run, 5)
  expect run.is_over() == is_over
}

test "between two ticks, no sheep is drawn through a gate that's swinging" {
  set_time_limit(120s)
  var run = Run(each(Job.all))
  seed = each(0..8)
  hand_over(edit run, 3 * seed)
  film = run_amok(edit run, u32(seed), Gate.all)
  for tick in 0..film.last_tick() {
    for gate in Gate.all.filter(it => film.frames[tick].tip(it) != film.frames[tick + 1].tip(it)) {
      // In an eighth of a tick, a leaf and a sheep close by less than 10 cm, so none can slip past.
      for eighth in 0..=8 {
        frame = film.at(F64(tick) + F64(eighth) / 8)
        expect frame.figures.all(it => distance_to(leaf_in(frame, gate), it.at) > 0.05)
      }
    }
  }
}

test "a whole penful can be brought back calmly" {
  var run = ewes_at(
    [(22.0, 3.0), (23.0, 3.0), (24.0, 3.5), (22.0, 4.0), (23.0, 4.0), (23.5, 4.8)],
    hand: (26.5, 4.0),
  )
  open(edit run, [:ewe_return])
  while run.seconds() < 60
      and run.flock.filter(it => it.pen == :ewes).max_by(it => it.at.x) is some(tail) {
    run.order = :walk_to(tail.at + direction(vec2(9.0, 2.0), tail.at) * 2.7)
    run.tick()
  }

  expect run.frame().count(:holding) == 6 and run.score().is_calm()
}
