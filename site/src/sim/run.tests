import random
import ../rules/gates { Gate }
import ../rules/plan { Pen }
import ./film { Film, Mistake }
import ./frame { Figure }
import ./ground { direction, distance, distance_to }
import ./sheep { Obstacle }
import ./staging { ewes_at, hand_over, open, play }

// Says which moves the yards allow, without looking at their geometry.
fn may_pass(from: Pen, to: Pen, yards: Yards) -> Bool {
  match (from, to) {
    (:holding, :forcing) => yards.notch(:yard) > 0
    (:holding, :ewes) => yards.notch(:ewe_return) > 0
    (:holding, :lambs) => yards.notch(:lamb_return) > 0
    (:forcing, :race) => true
    (:race, :ewes) => yards.notch(:sorting) < gates.last_notch
    (:race, :lambs) => yards.notch(:sorting) > 0
    else => from == to
  }
}

// She charges at one sheep after another, and slams these gates on them.
fn run_amok(edit run: Run, seed: u32, slammed: [Gate]) -> Film {
  var film = Film(run.frame())
  var rng = random.new(seed)
  for _ in 0..60 * ticks_per_second {
    if rng.chance(0.04) {
      run.order = :walk_to(run.flock[rng.below(run.flock.size)].at - vec2(1.0, 0.0))
    }

    if rng.chance(0.03) { run.latches.toggle(slammed[rng.below(slammed.size)]) }
    before = run.flock.map(it => it.pen)
    run.tick()
    for index, sheep in run.flock {
      expect may_pass(before[index], sheep.pen, run.yards)
        or may_pass(sheep.pen, before[index], run.yards)
      expect 1 < sheep.at.x < 26 and 1 < sheep.at.y < 14
      expect sheep.at == to_vec(run.yards.animals[index].spot)
    }

    frame = run.frame()
    expect Pen.all.sum(pen => frame.count(pen)) == run.job.flock()
    film.record(frame)
  }

  film
}

test "however roughly they're handled, sheep change pens only by an open gate" {
  set_time_limit(120s)
  var run = Run(each(Job.all))
  _ = run_amok(edit run, u32(each(0..15)), Gate.all)
}

test "rough handling leaves no sheep stuck where she can't be moved on" {
  set_time_limit(120s)
  var run = Run(each(Job.all))

  // The last four seeds once left sheep trapped behind the yard gate.
  _ = run_amok(edit run, u32(each(0, 1, 2, 3, 4, 5, 6, 7, 8, 9, 36, 47, 48, 52)), [
    :yard, :race, :sorting,
  ])
  hand_over(edit run, 180)
  expect run.score().unsorted == 0
}

test "a ewe in the lamb pen can be brought round again, and then counts as right" {
  var run = ewes_at([(22.0, 11.0)], hand: (25.0, 11.0))
  expect run.score().wrong == 1
  open(edit run, [:lamb_return])
  while run.flock[0].at.x > 8 and run.seconds() < 60 {
    at = run.flock[0].at
    run.order = :walk_to(at + direction(vec2(7.0, 13.0), at) * 2.5)
    run.tick()
  }

  run.latches.toggle(:lamb_return)
  hand_over(edit run, 60)
  expect run.score().right == 1 and run.score().wrong == 0 and run.score().is_calm()
}

test "a run that's left alone ends after twenty minutes" {
  var run = ewes_at([(5.0, 7.0)])
  play(edit run, 20 * 60 - 1)
  expect not run.is_over()
  play(edit run, 1)
  expect run.is_over() and run.score().unsorted == 1
}

test "a run ends by itself only when every animal is in the right pen" {
  (last, is_over) = each(((22.0, 3.0), true), ((23.0, 11.0), false), ((5.0, 7.0), false))
  var run = ewes_at([(23.0, 4.0), last])
  play(edit run, 5)
  expect run.is_over() == is_over
}

test "whenever the debrief says that she was ahead of a shoulder, she was" {
  set_time_limit(120s)
  var run = Run(each(Job.all))
  film = run_amok(edit run, u32(each(0..15)), [:yard, :race])
  for incident in film.incidents.filter(it => it.mistake == :turnback) {
    expect (incident.hand - incident.sheep.at).dot(incident.sheep.heading) > 0.25
  }
}

table gate_out_of(pen: Pen) -> Gate {
  :holding          => :yard
  :forcing or :race => :race
  :ewes             => :ewe_return
  :lambs            => :lamb_return
}

fn leaf_in(frame: Frame, gate: Gate) -> Segment {
  Segment { from: gate.leaf(0).from, to: to_point(frame.tip(gate)) }
}

test "between two ticks, no sheep is drawn through a gate that's swinging" {
  set_time_limit(120s)
  var run = Run(each(Job.all))
  seed = each(0..8)
  hand_over(edit run, 3 * seed)
  film = run_amok(edit run, u32(seed), Gate.all)
  for tick in 0..film.last_tick() {
    for gate in Gate.all.filter(it => film.frames[tick].tip(it) != film.frames[tick + 1].tip(it)) {
      // In an eighth of a tick, a leaf and a sheep close by less than 10 cm, so none can slip past.
      for eighth in 0..=8 {
        frame = film.at(F64(tick) + F64(eighth) / 8)
        expect frame.figures.all(it => distance_to(leaf_in(frame, gate), it.at) > 0.05)
      }
    }
  }
}

// A sheep, her neighbors, their neighbors and so on.
fn huddle_round(sheep: Figure, frame: Frame) -> List<Figure> {
  var huddle: List<Figure> = [sheep]
  while frame.figures.first_where(other => {
    not huddle.has(other) and huddle.any(it => distance(it.at, other.at) < 2)
  }) is some(neighbor) {
    huddle.push(neighbor)
  }

  huddle
}

// Expects every jam to be of sheep who had nowhere to go, and returns what each was blamed on.
fn check_jams(film: Film, job: Job) -> List<Obstacle> {
  film.incidents.filter_map(incident => {
    :jam(obstacle) = incident.mistake else return none
    (frame, jammed) = (film.frames[incident.first_tick], incident.sheep)
    expect incident.hand == frame.hand.at and distance(frame.hand.at, jammed.at) < job.flight_zone

    huddle = huddle_round(jammed, frame)
    rails = plan.fences + Gate.all.map(gate => leaf_in(frame, gate))
    is_on_a_rail = huddle.any(it => rails.any(rail => distance_to(rail, it.at) < 0.9))
    expect is_on_a_rail or huddle.any(it => distance(it.at, pens.way_out(jammed.pen).mouth) < 2.2)

    way_out = gate_out_of(jammed.pen)
    match obstacle {
      :queue => expect huddle.size > 1
      :fence => expect is_on_a_rail
      :shut_gate => {
        expect leaf_in(frame, way_out) != way_out.leaf(gates.last_notch)
        expect jammed.pen != :race or jammed.at.x < frame.tip(:race).x + 0.2
      }
    }

    obstacle
  })
}

test "whatever the debrief blames for a jam is there in the replay, and so is she" {
  set_time_limit(120s)
  job = each(Job.all)
  var blamed = Set<Obstacle>()
  for seed in 0..15 {
    var run = Run(job)
    for obstacle in check_jams(run_amok(edit run, u32(seed), [:yard, :race]), job) {
      _ = blamed.add(obstacle)
    }
  }

  expect blamed.size == Obstacle.all.size
}

// Up to four sheep round the hand, anywhere in the yards. She stands still, or keeps after one.
fn loiter(seed: Int) -> Film {
  var rng = random.new(seed)
  hand = (3 + 21 * rng.float(), 3 + 9 * rng.float())
  spots = List
    .filled_by(4, _ => (hand.0 + 5 * rng.float() - 2.5, hand.1 + 5 * rng.float() - 2.5))
    .filter(((x, y)) => 2.5 < x < 25 and 2.5 < y < 12.5)
  var run = ewes_at(spots[..min(spots.size, 1 + rng.below(4))], hand: hand)
  var film = Film(run.frame())
  open(edit run, Gate.all.filter(_ => rng.chance(0.3)))
  is_following = rng.chance(0.5)
  for _ in 0..5 * ticks_per_second {
    if is_following and run.flock.first() is some(first) {
      run.order = :walk_to(first.at + direction(first.at, run.hand.at) * 2.0)
    }

    if rng.chance(0.02) { run.latches.toggle(Gate.all[rng.below(Gate.all.size)]) }
    run.tick()
    film.record(run.frame())
  }

  film
}

test "wherever she stands among a few sheep, they only jam on something that's there" {
  set_time_limit(120s)
  var blamed = Set<Obstacle>()
  for seed in 0..1500 {
    for obstacle in check_jams(loiter(seed), :house) { _ = blamed.add(obstacle) }
  }

  expect blamed.size == Obstacle.all.size
}

test "the debrief leaves out no jam or turnback, of any sheep in any pen" {
  set_time_limit(120s)
  var troubled_pens = Set<Pen>()
  for seed in 0..15 {
    var run = Run(:house)

    // The old hand gets further each time, so that there are sheep to upset in every pen.
    hand_over(edit run, 2 * seed)
    film = run_amok(edit run, u32(seed), [:yard, :race])
    for tick, frame in film.frames[1..] {
      for figure in frame.figures.filter(it => it.trouble is some(:jam(_) | :turnback)) {
        _ = troubled_pens.add(figure.pen)
        expect film.incidents.any(it => {
          is_alike = match it.mistake {
            :turnback => figure.trouble == :turnback
            :jam(obstacle) => figure.trouble == :jam(obstacle)
            else => false
          }

          is_alike and it.tags.has(figure.tag) and it.first_tick <= tick + 1 <= it.last_tick
        })
      }
    }
  }

  expect troubled_pens.size == Pen.all.size
}

// Each wrong pen and each time over the limit, as its tick and its sheep, from the ticket's words.
fn costly_moments(frames: [Frame]) -> List<(Int, Mistake, Int)> {
  var moments = List<(Int, Mistake, Int)>(), last_in_wrong_pen = Map<Int, Int>()
  for tick in 1..frames.size {
    for i, sheep in frames[tick].figures {
      if (sheep.kind, sheep.pen) is not ((:lamb, :ewes) | (:ewe, :lambs)) { continue }
      is_same_moment = last_in_wrong_pen.get(sheep.tag) is some(last) and tick - last <= 40
      last_in_wrong_pen[sheep.tag] = tick
      if is_same_moment { continue }

      (from, to) = (frames[tick - 1].figures[i].pen, sheep.pen)
      gate = match (sheep.kind, from, to) {
        (:lamb, :race, :ewes) | (:ewe, :race, :lambs) => Gate.sorting
        (:lamb, :holding, :ewes) => Gate.ewe_return
        (:ewe, :holding, :lambs) => Gate.lamb_return
        else => continue
      }

      moments.push((tick, :wrong_pen(gate), sheep.tag))
    }

    if frames[tick].stress > 70 and frames[max(0, tick - 40)..tick].all(it => it.stress <= 70) {
      moments.push((tick, :over_limit, frames[tick].figures.sorted_by(it => -it.fright)[0].tag))
    }
  }

  moments
}

// Lambs who stand by the open ewe return, and ewes by the open lamb return.
fn at_the_wrong_returns() -> Run {
  animals = List.filled_by(Job.house.flock(), i => {
    (kind, y) = if i % 2 == 0 { (yards.Kind.ewe, 12.5) } else { (yards.Kind.lamb, 2.5) }
    Animal { kind, spot: to_point(vec2(8.6 - 0.4 * F64(i), y)) }
  })

  var run = Run.staged(:house, animals, vec2(3.0, 7.5))
  open(edit run, [:ewe_return, :lamb_return])
  run
}

test "the debrief has each wrong pen and each time over the limit, in order, and no others" {
  set_time_limit(120s)
  var seen = Set<Mistake>()
  for seed in 0..40 {
    var run = if seed < 30 { Run(Job.all[seed % 3]) } else { at_the_wrong_returns() }
    if seed < 30 { hand_over(edit run, seed) }
    film = run_amok(edit run, u32(seed), Gate.all)
    listed = film.incidents.filter(it => it.mistake is :wrong_pen(_) | :over_limit)
    expect listed.map(it => (it.first_tick, it.mistake, it.sheep.tag))
      == costly_moments(film.frames)
    expect film.incidents == film.incidents.sorted_by(it => it.first_tick)
    for incident in listed { _ = seen.add(incident.mistake) }
  }

  // That's the limit, and all three gates.
  expect seen.size == 4
}

test "a whole penful can be brought back calmly" {
  var run = ewes_at(
    [(22.0, 3.0), (23.0, 3.0), (24.0, 3.5), (22.0, 4.0), (23.0, 4.0), (23.5, 4.8)],
    hand: (26.5, 4.0),
  )
  open(edit run, [:ewe_return])
  while run.seconds() < 60
      and run.flock.filter(it => it.pen == :ewes).max_by(it => it.at.x) is some(tail) {
    run.order = :walk_to(tail.at + direction(vec2(9.0, 2.0), tail.at) * 2.7)
    run.tick()
  }

  expect run.frame().count(:holding) == 6 and run.score().is_calm()
}
