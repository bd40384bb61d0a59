import random
import vectors { vec2 }
import ./jobs { Job }
import ./staging { ewes_at }

// She charges at the sheep and slams gates. What she does goes by the seed and the tick alone.
fn blunder(edit attempt: Attempt, seed: Int) {
  var rng = random.new(seed * 100_000 + attempt.run.ticks)
  quarry = attempt.run.flock[(seed + attempt.run.ticks / 150) % attempt.run.flock.size]
  attempt.give(:walk_to(quarry.at - vec2(0.6, 0.0)))
  if rng.chance(0.03) { attempt.toggle(Gate.all[rng.below(Gate.all.size)]) }
  attempt.tick()
}

fn blunder_until(edit attempt: Attempt, seed: Int, tick: Int) {
  while attempt.run.ticks < tick { blunder(edit attempt, seed) }
}

// What she'd have had if she had stopped there and then.
fn expect_stopped(practice: Attempt, earlier: Attempt) {
  var run = copy earlier.run
  run.order = :stand
  expect practice.run == run and practice.film == earlier.film
}

test "taking over at any tick has the whole run and film just as they were, and nothing later" {
  set_time_limit(120s)
  (job, seed) = (each(Job.all), each(0..3))
  var whole = Attempt(Run(job))
  blunder_until(edit whole, seed, 400)
  expect whole.film.moments.any(it => it.last_tick > it.first_tick) and whole.run.stress.peak > 70

  var earlier = Attempt(Run(job))
  for tick in 0..=400 {
    blunder_until(edit earlier, seed, tick)
    expect_stopped(whole.taken_over(tick), earlier)
  }
}

type Tick = Int where 0 <= it <= 300
type Retries = List<(Tick, u8)> where it.size <= 4

// The model never goes back. It plays from the start, with each tick's seed as it was last set.
test "a practice of a practice is the run that the same moves give from the start" (
  job: Job,
  retries: Retries,
) {
  set_time_limit(120s)
  var attempt = Attempt(Run(job)), seeds = List.filled(300, 0)
  blunder_until(edit attempt, 0, 300)
  for (tick, seed) in retries {
    attempt = attempt.taken_over(tick)
    blunder_until(edit attempt, seed, 300)
    seeds[tick..].fill(seed)
  }

  var model = Attempt(Run(job))
  for seed in seeds { blunder(edit model, seed) }
  expect attempt.film == model.film and attempt.run.flock == model.run.flock
  expect attempt.run.score() == model.run.score()
}

test "the old hand's moves are hers up to the earliest tick that was taken over" {
  var watched = Attempt(Run(:house), is_watched: true)
  for _ in 0..200 { watched.tick() }
  var practice = watched.taken_over(130)
  expect practice.film == watched.film.up_to(130)
  for _ in 0..50 { practice.tick() }
  expect practice.run.hand == watched.film.frames[130].hand

  (tick, last_of_hers) = each((170, 130), (90, 90))
  again = practice.taken_over(tick)
  expect again.is_old_hands(last_of_hers) and not again.is_old_hands(last_of_hers + 1)
  expect again.origin == :practice(tick, Frozen.of(watched))
}

test "a practice ends when the original did, by being sorted or after twenty minutes" {
  // The first ewe is at the end of the race, and walks on into her pen.
  (spot, last) = each(((20.0, 7.5), 18), ((5.0, 7.0), 20 * 60 * ticks_per_second))
  var attempt = Attempt(ewes_at([spot]))
  while not attempt.run.is_over() {
    expect attempt.can_take_over(attempt.run.ticks)
    attempt.tick()
  }

  expect attempt.run.ticks == last and not attempt.can_take_over(last)
  expect attempt.film.frames[last - 1].count(:ewes) == 0
  var practice = attempt.taken_over(last - 1)
  expect not practice.run.is_over()
  practice.tick()
  expect practice.run.is_over()

  practice.tick()
  expect practice.film == attempt.film and practice.run.score() == attempt.run.score()
}
