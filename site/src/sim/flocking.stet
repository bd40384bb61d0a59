// How a sheep moves in an open pen. Each instinct is a velocity, and she follows their sum.
import vectors { vec2 }
import ../rules/gates { Gate }
import ./ground { Vec, direction, distance, nearest_on, ramp, still, to_vec }
import ./sheep { Sheep, Surroundings }

const fleeing_speed = 2.6
const company_range = 5.0

pub fn instinct(sheep: Sheep, around: Surroundings) -> Vec {
  idling = keep_company(sheep, around) + amble(sheep, around)
  flee(sheep, around) + idling * (1 - sheep.urge)
}

fn flee(sheep: Sheep, around: Surroundings) -> Vec {
  sheep.away_from_hand(around) * (fleeing_speed * sheep.pressure(around))
}

// She drifts toward the others in her pen, and goes the way that they're going.
fn keep_company(sheep: Sheep, around: Surroundings) -> Vec {
  var center = still, drift = still, mates = 0.0
  for other in around.flock {
    if other.tag == sheep.tag or other.pen != sheep.pen { continue }
    if distance(sheep.at, other.at) > company_range { continue }
    center += other.at
    drift += other.velocity
    mates += 1
  }

  if mates == 0 { return still }
  loneliness = ramp(distance(sheep.at, center / mates), 0.9 + 0.3 * mates.sqrt(), company_range)
  direction(sheep.at, center / mates) * loneliness + drift * (0.55 / mates)
}

// She steps away from a big gate that's swinging, and out toward its tip, so it doesn't pin her.
pub fn dodge_gates(sheep: Sheep, around: Surroundings) -> Vec {
  var dodge = still
  for gate in [Gate.yard, Gate.ewe_return, Gate.lamb_return] {
    if not around.latches.is_swinging(gate, around.yards) { continue }
    leaf = around.yards.leaf(gate)
    nearest = nearest_on(leaf, sheep.at)
    way = direction(nearest, sheep.at) + direction(to_vec(leaf.from), to_vec(leaf.to))
    dodge += way * (1.3 * ramp(distance(nearest, sheep.at), 1.2, 0.6))
  }

  dodge
}

// Now and then she ambles a step or two. Her tag puts her out of time with the rest.
fn amble(sheep: Sheep, around: Surroundings) -> Vec {
  phase = F64(sheep.tag) * 2.4
  angle = phase * 3 + around.seconds * 0.21
  vec2(angle.cos(), angle.sin()) * (0.25 * ramp((around.seconds * 0.5 + phase).sin(), 0.85, 0.95))
}
