// The old hand, who shows how it's done. She has only the controls that a player has.
import vectors { vec2 }
import ../rules/gates { Gate }
import ../rules/plan { Pen }
import ./ground { Vec, direction, distance, limited, ramp, turned_toward }
import ./hand { within_reach }
import ./pens { way_out }
import ./run { Run }
import ./sheep { Sheep }

// She works this far out in the flight zone, where a sheep moves but doesn't feel trapped.
const working_distance = 0.72

pub fn work(edit run: Run) {
  for gate in [Gate.yard, Gate.race] {
    if not run.latches.is_open(gate) { run.latches.toggle(gate) }
  }

  if run.lined_up().first() is some(next) and next.kind != run.latches.sorting_for() {
    run.latches.toggle(:sorting)
  }

  toward_place = limited(within_reach(place_to_stand(run)) - run.hand.at, 1.0)
  run.order = :walk_to(run.hand.at + (toward_place + give_room(run)) * 0.12)
}

fn place_to_stand(run: Run) -> Vec {
  reach = working_distance * run.job.flight_zone
  for pen in [Pen.holding, Pen.forcing] {
    mouth = way_out(pen).mouth
    mob = run.flock.filter(it => it.pen == pen)

    // Of two stragglers she keeps to the nearer, or she'd dither between them.
    tail =
      mob.max_by(it => distance(it.at, mouth) - 0.3 * distance(it.at, run.hand.at)) else continue

    // She gets behind it by going round a little at a time, and not by walking through it.
    bearing = turned_toward(direction(tail.at, run.hand.at), direction(mouth, tail.at), 0.7)
    return tail.at + bearing * reach
  }

  last = run.lined_up().last() else return run.hand.at
  last.at + vec2(-0.9, 0.4) * reach
}

fn give_room(run: Run) -> Vec {
  nearest = run.flock.min_by(it => distance(it.at, run.hand.at)) else return ground.still
  depth = distance(nearest.at, run.hand.at) / run.job.flight_zone
  direction(nearest.at, run.hand.at) * (1.5 * ramp(depth, working_distance, 0.56))
}
