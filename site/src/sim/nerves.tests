import vectors { vec2 }
import ../rules/plan { Pen, pen_at }
import ../rules/scoring { stress_limit }
import ../rules/yards { Kind }
import ./ground { distance_to, ticks_per_second, to_point }
import ./jobs { Job }
import ./old_hand
import ./run { Run }
import ./staging { ewes_at, open, play, sheep_at, troubles_within }

test "pressing a sheep against a shut gate jams her, and stepping back settles her" {
  var run = ewes_at([(18.0, 7.5)], hand: (17.0, 9.0))
  expect troubles_within(edit run, 10) == [:balk, :jam(:shut_gate)]
  expect run.stress.now > stress_limit

  run.order = :walk_to(vec2(14.0, 13.0))
  play(edit run, 20)
  expect run.flock[0].trouble == :balk
  expect run.stress.now == 0 and run.stress.peak > stress_limit
}

test "a sheep who's held in a corner is jammed on the fence" {
  var run = ewes_at([(8.5, 13.5)], hand: (7.2, 12.2))
  expect troubles_within(edit run, 3) == [:jam(:fence)]
}

test "a sheep who has room to move off isn't frightened" {
  var run = ewes_at([(5.0, 6.0)], hand: (5.0, 4.0))
  expect troubles_within(edit run, 6).is_empty()
  expect run.stress.peak == 0
}

test "a crowded mob wedges in the mouth of the race until she steps back" {
  mob = [(14.2, 7.1), (14.1, 7.9), (13.5, 7.5), (13.3, 6.7), (13.3, 8.3), (12.7, 7.1), (12.7, 7.9)]
  var run = ewes_at(mob, hand: (11.8, 7.5))
  open(edit run, [:race])
  expect troubles_within(edit run, 4) == [:jam(:queue)]
  waiting = run.frame().count(:forcing)
  play(edit run, 5)
  expect run.frame().count(:forcing) == waiting

  run.order = :walk_to(vec2(10.2, 7.5))
  play(edit run, 8)
  expect run.frame().count(:forcing) < waiting
}

test "a fright makes the run rough, for a ewe or a lamb, and in any pen" {
  (pen, spot, hand) = each(
    (Pen.holding, (8.5, 13.5), (8.0, 13.0)),
    (Pen.forcing, (9.5, 5.5), (10.0, 6.0)),
    (Pen.race, (18.0, 7.5), (17.5, 8.0)),
    (Pen.ewes, (25.5, 7.0), (25.0, 6.5)),
    (Pen.lambs, (25.5, 8.0), (25.0, 8.5)),
  )
  var run = sheep_at(each(Kind.all), [spot], hand)
  play(edit run, 1)
  expect run.score().is_calm()
  play(edit run, 7)
  expect run.flock[0].pen == pen and run.flock[0].fright == 1
  expect run.score().peak_stress == 100 and not run.score().is_calm()
}

test "a lone sheep who's pinned on the fence beside an open gate isn't in a queue" {
  var run = ewes_at([(8.6, 11.0)], hand: (7.6, 10.9))
  open(edit run, [:yard])
  expect troubles_within(edit run, 3) == [:jam(:fence)]
}

test "opening the gate on a lone sheep's jam doesn't turn it into a queue" {
  var run = ewes_at([(18.0, 7.5)], hand: (17.0, 9.0))
  play(edit run, 4)
  open(edit run, [:race])
  expect troubles_within(edit run, 6) == [:jam(:shut_gate)]
  expect run.flock[0].pen == :ewes and run.flock[0].trouble is none
}

test "a sheep who's pressed at the yard gate is jammed by it while it's shut" {
  var run = ewes_at([(8.0, 7.5)], hand: (6.5, 7.5))
  expect troubles_within(edit run, 3) == [:balk, :jam(:shut_gate)]
}

test "once the race gate is open, only the sheep behind the leader is in a queue" {
  var run = ewes_at([(18.0, 7.5), (17.0, 7.5)], hand: (16.5, 8.6))
  play(edit run, 4)
  open(edit run, [:race])
  run.tick()
  expect run.flock[0].trouble == :jam(:shut_gate) and run.flock[1].trouble == :jam(:queue)
}

test "a ewe who's only kept from her hay isn't jammed" {
  var run = ewes_at([(18.0, 3.6)], hand: (20.0, 3.6))
  expect troubles_within(edit run, 10).is_empty()
  expect run.stress.peak == 0
}

test "a ewe who's only kept from her mate isn't jammed" {
  var run = ewes_at([(5.0, 5.7), (5.0, 9.5)], hand: (5.0, 7.5))
  expect troubles_within(edit run, 10).is_empty()
}

test "a ewe who has passed the race gate isn't jammed by it" {
  var run = ewes_at([(21.0, 7.3)], hand: (21.4, 6.3))
  play(edit run, 3)
  open(edit run, [:race])
  expect not troubles_within(edit run, 1).has(:jam(:shut_gate))
}

test "a gate that a ewe holds wide open isn't blamed for being shut" {
  var run = ewes_at([(7.0, 4.4)], hand: (5.0, 4.4))
  open(edit run, [:yard])
  play(edit run, 1)
  run.order = :walk_to(vec2(7.0, 4.4))
  play(edit run, 3)

  // She shuffles against the leaf, so try it at each point of that.
  for _ in 0..each(0..4) { run.tick() }
  run.latches.toggle(:yard)
  run.tick()
  expect run.yards.notch(:yard) == last_notch and run.flock[0].trouble == :jam(:fence)
}

test "the back of the hill mob is jammed by the shut race gate, and not by a fence" {
  var run = Run(:hill)
  while run.frame().count(:holding) > 0 {
    old_hand.work(edit run)
    run.latches.toggle(:race)
    run.tick()
  }

  run.order = :walk_to(vec2(8.7, 7.5))
  expect troubles_within(edit run, 5) == [:balk, :jam(:shut_gate)]
}

// Places for lambs who are packed as close to a pen's way out as they will go.
fn packed(pen: Pen, count: Int) -> List<(F64, F64)> {
  (mouth, rails) = (way_out(pen).mouth, ewes_at([]).yards.rails())
  List
    .filled_by(19 * 13, i => vec2(2.2 + 0.7 * F64(i / 13), 3.3 + 0.7 * F64(i % 13)))
    .filter(at => pen_at(to_point(at)) == pen and rails.all(rail => distance_to(rail, at) > 0.35))
    .sorted_by(at => distance(at, mouth))[..count]
    .map(at => (at.x, at.y))
}

test "a mob of any size that's driven straight at a gateway is jammed by its gate, or the queue" {
  set_time_limit(120s)
  (pen, is_open) = (each(Pen.holding, Pen.forcing), each(false, true))
  way = way_out(pen)
  var blamed = Set<Obstacle>()
  for count in 1..=Job.hill.flock() {
    var run = sheep_at(:lamb, packed(pen, count), (way.mouth.x - 8, 7.5))
    if is_open { open(edit run, [way.gate]) }
    for _ in 0..6 * ticks_per_second {
      tail = run.flock.filter(it => it.pen == pen).min_by(it => it.at.x) else break
      run.order = :walk_to(vec2(tail.at.x - 1.2, 7.5))
      run.tick()
      for sheep in run.flock.filter(it => it.pen == pen) {
        is_in_line = direction(run.hand.at, sheep.at).dot(direction(sheep.at, way.mouth)) > 0.95
        if is_in_line and sheep.trouble is some(:jam(obstacle)) { _ = blamed.add(obstacle) }
      }
    }
  }

  expect blamed.has(if is_open { :queue } else { :shut_gate }) and not blamed.has(:fence)
}
