// What frightens a sheep, and what lets her settle.
import ./ground { distance, eastward, ramp, tick_seconds }
import ./pens { way_out }
import ./race
import ./sheep { Intent, Obstacle, Sheep, Surroundings, Trouble }

// She's jammed once she has been pressed for this long without getting away.
const jam_seconds = 1.2

const hard_pressure = 0.42

// Returns her as she feels after this tick. She hasn't moved yet.
pub fn react(sheep: Sheep, intent: Intent, around: Surroundings) -> Sheep {
  change = if is_pinned(sheep, around) { tick_seconds } else { -tick_seconds }
  pinned = (sheep.pinned + change).clamp(0.0, jam_seconds + 0.6)
  is_jammed = pinned >= jam_seconds and intent.trouble != :turnback
  trouble = if is_jammed { some(Trouble.jam(obstacle(sheep, around))) } else { intent.trouble }
  fright = (sheep.fright + fright_per_second(sheep, trouble, around) * tick_seconds).clamp(0.0, 1.0)
  Sheep { ..sheep, urge: intent.urge, doubt: intent.doubt, pinned, trouble, fright }
}

fn is_pinned(sheep: Sheep, around: Surroundings) -> Bool {
  if sheep.pressure(around) < hard_pressure { return false }
  if sheep.pen != :race { return sheep.velocity.length() < 0.45 }
  not sheep.has_ahead_of_shoulder(around.hand) and sheep.velocity.dot(eastward) < 0.3
}

fn obstacle(sheep: Sheep, around: Surroundings) -> Obstacle {
  way = way_out(sheep.pen)
  is_driven_out = sheep.away_from_hand(around).dot(way.onward) > 0.2
  match sheep.pen {
    :race => if race.is_dead_end(sheep, around) { :shut_gate } else { :queue }
    _ if not is_driven_out or distance(sheep.at, way.mouth) > 4 => :fence
    else => if around.latches.is_open(way.gate) { :queue } else { :shut_gate }
  }
}

fn fright_per_second(sheep: Sheep, trouble: Trouble?, around: Surroundings) -> F64 {
  pressure = sheep.pressure(around)
  looming = 0.3 * ramp(pressure, 0.6, 0.9)
  looming + match trouble {
    some(:jam(_)) => 0.1
    some(:turnback) => 0.09
    else => -0.07 * ramp(pressure, 0.5, 0.2)
  }
}
