// What a sheep decides in the race. It's too narrow to turn in, so she goes on, waits or backs up.
import vectors { vec2 }
import ../rules/gates { last_notch, race_gate_post }
import ../rules/plan
import ./ground { Vec, direction, eastward, meters, ramp, still, tick_seconds, to_point }
import ./sheep { Intent, Sheep, Surroundings, Trouble }

const backing_speed = 0.8

// She stands this long before she backs away, so a hand who walks briskly past doesn't turn her.
const patience_seconds = 1.2

pub fn decide(sheep: Sheep, around: Surroundings) -> Intent {
  if sheep.at.x > meters(plan.race_end) - 0.35 {
    return Intent { wish: way_past_sorting_gate(sheep, around) * 1.8, urge: 0.8 }
  }

  if sheep.is_pressed(around) and sheep.has_ahead_of_shoulder(around.hand) {
    return face_the_hand(sheep)
  }

  if is_dead_end(sheep, around) and sheep.at.x > meters(race_gate_post) - 1.2 {
    recoil = ramp(sheep.at.x - meters(race_gate_post), -0.9, -0.5)
    return Intent { ..in_line(sheep, -backing_speed * recoil), trouble: Trouble.balk }
  }

  // Near the end she can see daylight, and needs no more asking.
  sees_daylight = sheep.at.x > meters(race_gate_post) - 1.6 and not is_dead_end(sheep, around)
  urge = max(sheep.urge_to_go(eastward, around), if sees_daylight { 0.7 } else { 0.0 })
  gap = room_ahead(sheep, around)
  speed = around.job.pace * ramp(urge, 0.25, 0.5) * ramp(gap, 1.1, 1.7) - 0.5 * ramp(gap, 1.0, 0.7)
  Intent { ..in_line(sheep, speed), urge }
}

fn in_line(sheep: Sheep, speed: F64) -> Intent {
  Intent { wish: vec2(speed, 2 * (meters(plan.middle) - sheep.at.y)), facing: eastward }
}

fn face_the_hand(sheep: Sheep) -> Intent {
  doubt = sheep.doubt + tick_seconds
  if doubt < patience_seconds { return Intent { wish: still, facing: eastward, doubt } }
  Intent { ..in_line(sheep, -backing_speed), doubt, trouble: Trouble.turnback }
}

pub fn is_dead_end(sheep: Sheep, around: Surroundings) -> Bool {
  has_gate_ahead(sheep, around) and not around.latches.is_open(:race)
}

// Whether the race gate is across her path, wholly or in part.
pub fn has_gate_ahead(sheep: Sheep, around: Surroundings) -> Bool {
  around.yards.notch(:race) < last_notch and sheep.at.x < meters(around.yards.leaf(:race).to.x)
}

fn room_ahead(sheep: Sheep, around: Surroundings) -> F64 {
  var room = F64.infinity()
  for other in around.flock {
    if other.pen == :race and other.at.x > sheep.at.x { room = min(room, other.at.x - sheep.at.x) }
  }

  room
}

// She takes whichever side of the leaf she finds herself on, so a late swing doesn't catch her.
fn way_past_sorting_gate(sheep: Sheep, around: Surroundings) -> Vec {
  is_north = around.yards.leaf(:sorting).side(to_point(sheep.at)) > 0
  aside = if is_north { -1.0 } else { 1.0 }
  direction(sheep.at, vec2(meters(plan.sorting_post), meters(plan.middle) + aside))
}
