import random
import vectors { vec2 }
import ../rules/yards { Animal, Kind }
import ./film { Film }
import ./ground { direction, distance, distance_to, to_point }
import ./jobs { Job }
import ./pens
import ./run { Run }
import ./sheep { Sheep, Trouble, shoulder }
import ./staging { ewes_at, hand_over, leaf_in, open, run_amok, shoot }

test "a jam is one moment until she steps back, and another when she steps in again" {
  var run = ewes_at([(18.0, 7.5), (16.9, 7.5)], hand: (16.5, 8.6))
  var film = Film(run.frame())
  shoot(edit film, edit run, 5)
  [jam, fright] = film.moments else panic("there should be just two")
  expect jam.mistake == :jam(:shut_gate) and jam.tags.size == 2 and fright.mistake == :over_limit
  expect (jam.first_tick, jam.last_tick) == (24, 100)

  for y in [13.0, 8.6] {
    run.order = :walk_to(vec2(16.5, y))
    shoot(edit film, edit run, 4)
  }

  jams = film.moments.filter(it => it.mistake != :over_limit)
  expect jams.map(it => it.first_tick / ticks_per_second) == [1, 11]
  expect film.frames[film.tensest_tick()].stress == run.stress.peak
  expect film.stress_outline(7).max() == Int(run.stress.peak) and film.stress_outline(7).size == 7
}

test "jams in two pens at once are two moments" {
  run = ewes_at([(25.6, 7.0), (25.6, 8.0), (24.6, 7.0)])
  var film = Film(run.frame())
  jammed = run.flock.map(it => Sheep { ..it, trouble: Trouble.jam(:fence) })
  film.record(Frame(run.yards, jammed, run.hand, 0))
  expect film.moments.map(it => (it.sheep.pen, it.mistake, it.tags.size))
    == [(:ewes, :jam(:fence), 2), (:lambs, :jam(:fence), 1)]
}

test "a turnback keeps the instant at which she stood ahead of the shoulder" {
  var run = ewes_at([(17.0, 7.5)], hand: (18.0, 9.0))
  open(edit run, [:race])
  var film = Film(run.frame())
  shoot(edit film, edit run, 3)
  [turnback] = film.moments else panic("there should be just one")
  expect turnback.mistake == :turnback and turnback.hand == vec2(18.0, 9.0)
  expect turnback.hand.x > shoulder(turnback.sheep.at, turnback.sheep.heading).x
  expect film.frames[turnback.first_tick].figures == [turnback.sheep]
}

// Records the one sheep of this run as if she were in each of these pens in turn.
fn film_of_pens(run: Run, pens: [Pen]) -> Film {
  var film = Film(run.frame())
  for pen in pens {
    film.record(Frame(run.yards, run.flock.map(it => Sheep { ..it, pen }), run.hand, 0))
  }

  film
}

test "a ewe who's back in the lamb pen within two seconds has one moment, with its first gate" {
  // This is how long after she was last in it that she goes back, by the other gate.
  gap = each(2, 40, 41)
  pens = List.filled(60, Pen.lambs) + List.filled(gap - 1, Pen.race) + [Pen.lambs]
  film = film_of_pens(ewes_at([(5.0, 7.0)]), pens)
  moments = film.moments.map(it => (it.first_tick, it.mistake))
  expect moments[0] == (1, :wrong_pen(:lamb_return))
  expect if gap <= 40 { moments.size == 1 } else { moments[1..] == [(101, :wrong_pen(:sorting))] }
}

test "two ewes who go into the lamb pen together or in turn never share a moment" {
  run = ewes_at([(5.0, 7.0), (5.0, 9.0)])
  var film = Film(run.frame())
  second_tick = each(1, 2)
  for tick in 1..=2 {
    flock = run.flock.map(it => {
      is_in = tick == if it.tag == 1 { 1 } else { second_tick }
      Sheep { ..it, pen: if is_in { :lambs } else { :race } }
    })

    film.record(Frame(run.yards, flock, run.hand, 0))
  }

  expect film.moments.map(it => (it.first_tick, it.sheep.tag)) == [(1, 1), (second_tick, 2)]
}

test "a stray is put right only if she ends in her own pen" {
  last = each(Pen.all)
  film = film_of_pens(ewes_at([(5.0, 7.0)]), [:lambs, :race, :ewes, :race, last])
  expect film.is_put_right(film.moments[0]) == (last == :ewes)
}

// Records a tick in which the sheep of this run are as frightened as this.
fn frighten(edit film: Film, run: Run, frights: [F64]) {
  flock = List.filled_by(frights.size, i => Sheep { ..run.flock[i], fright: frights[i] })
  stress = flock.map(it => it.fright_percent()).max() else 0
  film.record(Frame(run.yards, flock, run.hand, stress))
}

test "stress is over the limit from 71%, as it's shown" {
  (fright, count) = each((0.7, 0), (0.704, 0), (0.706, 1))
  run = ewes_at([(5.0, 7.0)])
  var film = Film(run.frame())
  frighten(edit film, run, [fright])
  expect film.moments.size == count
}

test "stress that's over again within two seconds is the same moment, even in another pen" {
  (gap, moments) = each((40, List.filled(1, (1, 2))), (41, [(1, 2), (42, 3)]))
  run = ewes_at([(5.0, 7.0), (5.0, 9.0), (23.0, 3.0)])
  var film = Film(run.frame())

  // Both of these show as 71%.
  frighten(edit film, run, [0.708, 0.712, 0.0])
  for _ in 1..gap { frighten(edit film, run, [0.7, 0.7, 0.7]) }
  frighten(edit film, run, [0.0, 0.0, 0.8])
  expect film.moments.map(it => (it.first_tick, it.sheep.tag)) == moments
}

test "whenever the debrief says that she was ahead of a shoulder, she was" {
  set_time_limit(120s)
  var run = Run(each(Job.all))
  film = run_amok(edit run, u32(each(0..15)), [:yard, :race])
  for moment in film.moments.filter(it => it.mistake == :turnback) {
    expect (moment.hand - moment.sheep.at).dot(moment.sheep.heading) > 0.25
  }
}

table gate_out_of(pen: Pen) -> Gate {
  :holding          => :yard
  :forcing or :race => :race
  :ewes             => :ewe_return
  :lambs            => :lamb_return
}

// A sheep, her neighbors, their neighbors and so on.
fn huddle_round(sheep: Figure, frame: Frame) -> List<Figure> {
  var huddle: List<Figure> = [sheep]
  while frame.figures.first_where(other => {
    not huddle.has(other) and huddle.any(it => distance(it.at, other.at) < 2)
  }) is some(neighbor) {
    huddle.push(neighbor)
  }

  huddle
}

// Expects every jam to be of sheep who had nowhere to go, and returns what each was blamed on.
fn check_jams(film: Film, job: Job) -> List<Obstacle> {
  film.moments.filter_map(moment => {
    :jam(obstacle) = moment.mistake else return none
    (frame, jammed) = (film.frames[moment.first_tick], moment.sheep)
    expect moment.hand == frame.hand.at and distance(frame.hand.at, jammed.at) < job.flight_zone

    huddle = huddle_round(jammed, frame)
    rails = plan.fences + Gate.all.map(gate => leaf_in(frame, gate))
    is_on_a_rail = huddle.any(it => rails.any(rail => distance_to(rail, it.at) < 0.9))
    expect is_on_a_rail or huddle.any(it => distance(it.at, pens.way_out(jammed.pen).mouth) < 2.2)

    way_out = gate_out_of(jammed.pen)
    match obstacle {
      :queue => expect huddle.size > 1
      :fence => expect is_on_a_rail
      :shut_gate => {
        expect leaf_in(frame, way_out) != way_out.leaf(gates.last_notch)
        expect jammed.pen != :race or jammed.at.x < frame.tip(:race).x + 0.2
      }
    }

    obstacle
  })
}

test "whatever the debrief blames for a jam is there in the replay, and so is she" {
  set_time_limit(120s)
  job = each(Job.all)
  var blamed = Set<Obstacle>()
  for seed in 0..15 {
    var run = Run(job)
    for obstacle in check_jams(run_amok(edit run, u32(seed), [:yard, :race]), job) {
      _ = blamed.add(obstacle)
    }
  }

  expect blamed.size == Obstacle.all.size
}

// Up to four sheep round the hand, anywhere in the yards. She stands still, or keeps after one.
fn loiter(seed: Int) -> Film {
  var rng = random.new(seed)
  hand = (3 + 21 * rng.float(), 3 + 9 * rng.float())
  spots = List
    .filled_by(4, _ => (hand.0 + 5 * rng.float() - 2.5, hand.1 + 5 * rng.float() - 2.5))
    .filter(((x, y)) => 2.5 < x < 25 and 2.5 < y < 12.5)
  var run = ewes_at(spots[..min(spots.size, 1 + rng.below(4))], hand: hand)
  var film = Film(run.frame())
  open(edit run, Gate.all.filter(_ => rng.chance(0.3)))
  is_following = rng.chance(0.5)
  for _ in 0..5 * ticks_per_second {
    if is_following and run.flock.first() is some(first) {
      run.order = :walk_to(first.at + direction(first.at, run.hand.at) * 2.0)
    }

    if rng.chance(0.02) { run.latches.toggle(Gate.all[rng.below(Gate.all.size)]) }
    run.tick()
    film.record(run.frame())
  }

  film
}

test "wherever she stands among a few sheep, they only jam on something that's there" {
  set_time_limit(120s)
  var blamed = Set<Obstacle>()
  for seed in 0..1500 {
    for obstacle in check_jams(loiter(seed), :house) { _ = blamed.add(obstacle) }
  }

  expect blamed.size == Obstacle.all.size
}

test "the debrief leaves out no jam or turnback, of any sheep in any pen" {
  set_time_limit(120s)
  var troubled_pens = Set<Pen>()
  for seed in 0..15 {
    var run = Run(:house)

    // The old hand gets further each time, so that there are sheep to upset in every pen.
    hand_over(edit run, 2 * seed)
    film = run_amok(edit run, u32(seed), [:yard, :race])
    for tick, frame in film.frames[1..] {
      for figure in frame.figures.filter(it => it.trouble is some(:jam(_) | :turnback)) {
        _ = troubled_pens.add(figure.pen)
        expect film.moments.any(it => {
          is_alike = match it.mistake {
            :turnback => figure.trouble == :turnback
            :jam(obstacle) => figure.trouble == :jam(obstacle)
            else => false
          }

          is_alike and it.tags.has(figure.tag) and it.first_tick <= tick + 1 <= it.last_tick
        })
      }
    }
  }

  expect troubled_pens.size == Pen.all.size
}

// A slow model of the rules under "The debrief" in README.md, which shares no code with the search
// that it checks. It lists each wrong pen and each time over the limit, with its tick and its
// sheep.
fn costly_moments(frames: [Frame]) -> List<(Int, Mistake, Int)> {
  var moments = List<(Int, Mistake, Int)>(), last_in_wrong_pen = Map<Int, Int>()
  for tick in 1..frames.size {
    for i, sheep in frames[tick].figures {
      if (sheep.kind, sheep.pen) is not ((:lamb, :ewes) | (:ewe, :lambs)) { continue }
      is_same_moment = last_in_wrong_pen.get(sheep.tag) is some(last) and tick - last <= 40
      last_in_wrong_pen[sheep.tag] = tick
      if is_same_moment { continue }

      (from, to) = (frames[tick - 1].figures[i].pen, sheep.pen)
      gate = match (sheep.kind, from, to) {
        (:lamb, :race, :ewes) | (:ewe, :race, :lambs) => Gate.sorting
        (:lamb, :holding, :ewes) => Gate.ewe_return
        (:ewe, :holding, :lambs) => Gate.lamb_return
        else => continue
      }

      moments.push((tick, :wrong_pen(gate), sheep.tag))
    }

    if frames[tick].stress > 70 and frames[max(0, tick - 40)..tick].all(it => it.stress <= 70) {
      moments.push((tick, :over_limit, frames[tick].figures.sorted_by(it => -it.fright)[0].tag))
    }
  }

  moments
}

// Lambs who stand by the open ewe return, and ewes by the open lamb return.
fn at_the_wrong_returns() -> Run {
  animals = List.filled_by(Job.house.flock(), i => {
    (kind, y) = if i % 2 == 0 { (Kind.ewe, 12.5) } else { (Kind.lamb, 2.5) }
    Animal { kind, spot: to_point(vec2(8.6 - 0.4 * F64(i), y)) }
  })

  var run = Run.staged(:house, animals, vec2(3.0, 7.5))
  open(edit run, [:ewe_return, :lamb_return])
  run
}

test "the debrief has each wrong pen and each time over the limit, in order, and no others" {
  set_time_limit(120s)
  var seen = Set<Mistake>()
  for seed in 0..40 {
    var run = if seed < 30 { Run(Job.all[seed % 3]) } else { at_the_wrong_returns() }
    if seed < 30 { hand_over(edit run, seed) }
    film = run_amok(edit run, u32(seed), Gate.all)
    listed = film.moments.filter(it => it.mistake is :wrong_pen(_) | :over_limit)
    expect listed.map(it => (it.first_tick, it.mistake, it.sheep.tag))
      == costly_moments(film.frames)
    expect film.moments == film.moments.sorted_by(it => it.first_tick)
    for moment in listed { _ = seen.add(moment.mistake) }
  }

  // That's the limit, and all three gates.
  expect seen.size == 4
}
