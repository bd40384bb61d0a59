// What frightens a sheep, and what lets her settle.
import ./ground { Vec, distance, eastward, ramp, tick_seconds }
import ./pens { way_out }
import ./race
import ./sheep { Intent, Obstacle, Sheep, Surroundings, Trouble, can_follow }

// She's jammed once she has been pressed for this long without getting away.
const jam_seconds = 1.2

const hard_pressure = 0.42

// In the race she starts to slow for a sheep who's this far ahead, in meters.
const queuing_distance = 1.7

// Returns her as she feels after this tick. She hasn't moved yet.
pub fn react(sheep: Sheep, intent: Intent, around: Surroundings) -> Sheep {
  change = if is_pinned(sheep, around) { tick_seconds } else { -tick_seconds }
  pinned = (sheep.pinned + change).clamp(0.0, jam_seconds + 0.6)
  is_jammed = pinned >= jam_seconds and intent.trouble != :turnback
  trouble = if is_jammed { some(Trouble.jam(obstacle(sheep, around))) } else { intent.trouble }
  fright = (sheep.fright + fright_per_second(sheep, trouble, around) * tick_seconds).clamp(0.0, 1.0)
  Sheep { ..sheep, urge: intent.urge, doubt: intent.doubt, pinned, trouble, fright }
}

fn is_pinned(sheep: Sheep, around: Surroundings) -> Bool {
  if sheep.pressure(around) < hard_pressure { return false }
  if sheep.pen != :race { return sheep.velocity.length() < 0.45 }
  not sheep.has_ahead_of_shoulder(around.hand) and sheep.velocity.dot(eastward) < 0.3
}

fn obstacle(sheep: Sheep, around: Surroundings) -> Obstacle {
  // A jam takes a moment to wear off once she's free, and nothing new is stopping her then.
  if sheep.trouble is some(:jam(cause)) and not is_pinned(sheep, around) { return cause }

  way = way_out(sheep.pen)
  if sheep.pen == :race {
    if race.is_dead_end(sheep, around) { return :shut_gate }
  } else {
    is_driven_out = sheep.away_from_hand(around).dot(way.onward) > 0.2
    if not is_driven_out or distance(sheep.at, way.mouth) > 4 { return :fence }
    if not around.latches.is_open(way.gate) { return :shut_gate }
  }

  if is_in_a_queue(sheep, way.onward, around.flock) { return :queue }
  if around.latches.is_swinging(way.gate, around.yards) { :shut_gate } else { :fence }
}

fn is_in_a_queue(sheep: Sheep, onward: Vec, flock: [Sheep]) -> Bool {
  is_wedged = sheep.pen == :forcing and pens.is_wedged(flock)
  flock.any(other => {
    is_close = other.tag != sheep.tag and distance(sheep.at, other.at) < queuing_distance
    is_ahead = (other.at - sheep.at).dot(onward) > 0
    is_close and can_follow(sheep.pen, other.pen) and (is_ahead or is_wedged)
  })
}

fn fright_per_second(sheep: Sheep, trouble: Trouble?, around: Surroundings) -> F64 {
  pressure = sheep.pressure(around)
  looming = 0.3 * ramp(pressure, 0.6, 0.9)
  looming + match trouble {
    some(:jam(_)) => 0.1
    some(:turnback) => 0.09
    else => -0.07 * ramp(pressure, 0.5, 0.2)
  }
}
