// The moments that are found in a run, for its debrief.
import random
import vectors { vec2 }
import ../rules/gates { Gate }
import ../rules/plan { Pen }
import ../rules/yards { Animal }
import ./film { Film, Mistake }
import ./frame { Figure, Frame }
import ./ground { direction, distance, distance_to, ticks_per_second, to_point }
import ./jobs { Job }
import ./pens
import ./run { Run }
import ./sheep { Obstacle }
import ./staging { ewes_at, hand_over, leaf_in, open, run_amok }

test "whenever the debrief says that she was ahead of a shoulder, she was" {
  set_time_limit(120s)
  var run = Run(each(Job.all))
  film = run_amok(edit run, u32(each(0..15)), [:yard, :race])
  for moment in film.moments.filter(it => it.mistake == :turnback) {
    expect (moment.hand - moment.sheep.at).dot(moment.sheep.heading) > 0.25
  }
}

table gate_out_of(pen: Pen) -> Gate {
  :holding          => :yard
  :forcing or :race => :race
  :ewes             => :ewe_return
  :lambs            => :lamb_return
}

// A sheep, her neighbors, their neighbors and so on.
fn huddle_round(sheep: Figure, frame: Frame) -> List<Figure> {
  var huddle: List<Figure> = [sheep]
  while frame.figures.first_where(other => {
    not huddle.has(other) and huddle.any(it => distance(it.at, other.at) < 2)
  }) is some(neighbor) {
    huddle.push(neighbor)
  }

  huddle
}

// Expects every jam to be of sheep who had nowhere to go, and returns what each was blamed on.
fn check_jams(film: Film, job: Job) -> List<Obstacle> {
  film.moments.filter_map(moment => {
    :jam(obstacle) = moment.mistake else return none
    (frame, jammed) = (film.frames[moment.first_tick], moment.sheep)
    expect moment.hand == frame.hand.at and distance(frame.hand.at, jammed.at) < job.flight_zone

    huddle = huddle_round(jammed, frame)
    rails = plan.fences + Gate.all.map(gate => leaf_in(frame, gate))
    is_on_a_rail = huddle.any(it => rails.any(rail => distance_to(rail, it.at) < 0.9))
    expect is_on_a_rail or huddle.any(it => distance(it.at, pens.way_out(jammed.pen).mouth) < 2.2)

    way_out = gate_out_of(jammed.pen)
    match obstacle {
      :queue => expect huddle.size > 1
      :fence => expect is_on_a_rail
      :shut_gate => {
        expect leaf_in(frame, way_out) != way_out.leaf(gates.last_notch)
        expect jammed.pen != :race or jammed.at.x < frame.tip(:race).x + 0.2
      }
    }

    obstacle
  })
}

test "whatever the debrief blames for a jam is there in the replay, and so is she" {
  set_time_limit(120s)
  job = each(Job.all)
  var blamed = Set<Obstacle>()
  for seed in 0..15 {
    var run = Run(job)
    for obstacle in check_jams(run_amok(edit run, u32(seed), [:yard, :race]), job) {
      _ = blamed.add(obstacle)
    }
  }

  expect blamed.size == Obstacle.all.size
}

// Up to four sheep round the hand, anywhere in the yards. She stands still, or keeps after one.
fn loiter(seed: Int) -> Film {
  var rng = random.new(seed)
  hand = (3 + 21 * rng.float(), 3 + 9 * rng.float())
  spots = List
    .filled_by(4, _ => (hand.0 + 5 * rng.float() - 2.5, hand.1 + 5 * rng.float() - 2.5))
    .filter(((x, y)) => 2.5 < x < 25 and 2.5 < y < 12.5)
  var run = ewes_at(spots[..min(spots.size, 1 + rng.below(4))], hand: hand)
  var film = Film(run.frame())
  open(edit run, Gate.all.filter(_ => rng.chance(0.3)))
  is_following = rng.chance(0.5)
  for _ in 0..5 * ticks_per_second {
    if is_following and run.flock.first() is some(first) {
      run.order = :walk_to(first.at + direction(first.at, run.hand.at) * 2.0)
    }

    if rng.chance(0.02) { run.latches.toggle(Gate.all[rng.below(Gate.all.size)]) }
    run.tick()
    film.record(run.frame())
  }

  film
}

test "wherever she stands among a few sheep, they only jam on something that's there" {
  set_time_limit(120s)
  var blamed = Set<Obstacle>()
  for seed in 0..1500 {
    for obstacle in check_jams(loiter(seed), :house) { _ = blamed.add(obstacle) }
  }

  expect blamed.size == Obstacle.all.size
}

test "the debrief leaves out no jam or turnback, of any sheep in any pen" {
  set_time_limit(120s)
  var troubled_pens = Set<Pen>()
  for seed in 0..15 {
    var run = Run(:house)

    // The old hand gets further each time, so that there are sheep to upset in every pen.
    hand_over(edit run, 2 * seed)
    film = run_amok(edit run, u32(seed), [:yard, :race])
    for tick, frame in film.frames[1..] {
      for figure in frame.figures.filter(it => it.trouble is some(:jam(_) | :turnback)) {
        _ = troubled_pens.add(figure.pen)
        expect film.moments.any(it => {
          is_alike = match it.mistake {
            :turnback => figure.trouble == :turnback
            :jam(obstacle) => figure.trouble == :jam(obstacle)
            else => false
          }

          is_alike and it.tags.has(figure.tag) and it.first_tick <= tick + 1 <= it.last_tick
        })
      }
    }
  }

  expect troubled_pens.size == Pen.all.size
}

// A slow model of the rules under "The debrief" in README.md, which shares no code with the search
// that it checks. It lists each wrong pen and each time over the limit, with its tick and its
// sheep.
fn costly_moments(frames: [Frame]) -> List<(Int, Mistake, Int)> {
  var moments = List<(Int, Mistake, Int)>(), last_in_wrong_pen = Map<Int, Int>()
  for tick in 1..frames.size {
    for i, sheep in frames[tick].figures {
      if (sheep.kind, sheep.pen) is not ((:lamb, :ewes) | (:ewe, :lambs)) { continue }
      is_same_moment = last_in_wrong_pen.get(sheep.tag) is some(last) and tick - last <= 40
      last_in_wrong_pen[sheep.tag] = tick
      if is_same_moment { continue }

      (from, to) = (frames[tick - 1].figures[i].pen, sheep.pen)
      gate = match (sheep.kind, from, to) {
        (:lamb, :race, :ewes) | (:ewe, :race, :lambs) => Gate.sorting
        (:lamb, :holding, :ewes) => Gate.ewe_return
        (:ewe, :holding, :lambs) => Gate.lamb_return
        else => continue
      }

      moments.push((tick, :wrong_pen(gate), sheep.tag))
    }

    if frames[tick].stress > 70 and frames[max(0, tick - 40)..tick].all(it => it.stress <= 70) {
      moments.push((tick, :over_limit, frames[tick].figures.sorted_by(it => -it.fright)[0].tag))
    }
  }

  moments
}

// Lambs who stand by the open ewe return, and ewes by the open lamb return.
fn at_the_wrong_returns() -> Run {
  animals = List.filled_by(Job.house.flock(), i => {
    (kind, y) = if i % 2 == 0 { (yards.Kind.ewe, 12.5) } else { (yards.Kind.lamb, 2.5) }
    Animal { kind, spot: to_point(vec2(8.6 - 0.4 * F64(i), y)) }
  })

  var run = Run.staged(:house, animals, vec2(3.0, 7.5))
  open(edit run, [:ewe_return, :lamb_return])
  run
}

test "the debrief has each wrong pen and each time over the limit, in order, and no others" {
  set_time_limit(120s)
  var seen = Set<Mistake>()
  for seed in 0..40 {
    var run = if seed < 30 { Run(Job.all[seed % 3]) } else { at_the_wrong_returns() }
    if seed < 30 { hand_over(edit run, seed) }
    film = run_amok(edit run, u32(seed), Gate.all)
    listed = film.moments.filter(it => it.mistake is :wrong_pen(_) | :over_limit)
    expect listed.map(it => (it.first_tick, it.mistake, it.sheep.tag))
      == costly_moments(film.frames)
    expect film.moments == film.moments.sorted_by(it => it.first_tick)
    for moment in listed { _ = seen.add(moment.mistake) }
  }

  // That's the limit, and all three gates.
  expect seen.size == 4
}
