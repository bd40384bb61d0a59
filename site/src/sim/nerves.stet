// What frightens a sheep, and what lets her settle.
import ../rules/gates { last_notch }
import ./ground { Vec, direction, distance, eastward, nearest_on, ramp, tick_seconds }
import ./pens { way_out }
import ./race
import ./sheep { Intent, Obstacle, Sheep, Surroundings, Trouble, can_follow }

// She's jammed once she has been pressed for this long with something in her way.
const jam_seconds = 1.2

const hard_pressure = 0.42

// In the race she starts to slow for a sheep who's this far ahead, in meters.
const queuing_distance = 1.7

// In a pen, a sheep or a rail is in her way if it's this near, in meters.
const crowding_distance = 1.3
const rail_distance = 0.7

// Returns her as she feels after this tick. She hasn't moved yet.
pub fn react(sheep: Sheep, intent: Intent, around: Surroundings) -> Sheep {
  pinned_by = if is_stalled(sheep, around) { obstacle(sheep, around) } else { none }
  change = if pinned_by is none { -tick_seconds } else { tick_seconds }
  pinned = (sheep.pinned + change).clamp(0.0, jam_seconds + 0.6)

  // A jam takes a while to wear off once she's free, and keeps its cause until it has.
  cause = if pinned_by is none and sheep.trouble is some(:jam(last)) {
    some(last)
  } else {
    pinned_by
  }

  is_jammed = pinned >= jam_seconds and intent.trouble != :turnback
  trouble = if is_jammed and cause is some(it) { some(Trouble.jam(it)) } else { intent.trouble }
  fright = (sheep.fright + fright_per_second(sheep, trouble, around) * tick_seconds).clamp(0.0, 1.0)
  Sheep { ..sheep, urge: intent.urge, doubt: intent.doubt, pinned, trouble, fright }
}

fn is_stalled(sheep: Sheep, around: Surroundings) -> Bool {
  if sheep.pressure(around) < hard_pressure { return false }
  if sheep.pen != :race { return sheep.velocity.length() < 0.45 }
  not sheep.has_ahead_of_shoulder(around.hand) and sheep.velocity.dot(eastward) < 0.3
}

// What stops her getting away. It's none if she only stays for the sake of her hay or her mates.
fn obstacle(sheep: Sheep, around: Surroundings) -> Obstacle? {
  if sheep.pen == :race { obstacle_in_race(sheep, around) } else { obstacle_in_pen(sheep, around) }
}

fn obstacle_in_race(sheep: Sheep, around: Surroundings) -> Obstacle {
  if race.is_dead_end(sheep, around) { return :shut_gate }
  if is_in_a_queue(sheep, eastward, around.flock) { return :queue }
  if race.has_gate_ahead(sheep, around) { :shut_gate } else { :fence }
}

fn obstacle_in_pen(sheep: Sheep, around: Surroundings) -> Obstacle? {
  (way, sent) = (way_out(sheep.pen), sheep.away_from_hand(around))
  crowd = crowd_ahead(sheep, sent, around.flock)
  is_on_a_rail = around.yards.rails().any(rail => {
    crowd.any(it => is_in_the_way(nearest_on(rail, it.at), it.at, sent, rail_distance))
  })

  // However far back she is, it's the way out that holds her if the crowd has come up to it, or has
  // fetched up on a rail beside it.
  reach = if is_on_a_rail { 4.0 } else { 2.0 }
  if sent.dot(way.onward) > 0.2 and crowd.any(it => distance(it.at, way.mouth) < reach) {
    is_wide_open = around.yards.notch(way.gate) == last_notch
    if not is_wide_open and not around.latches.is_open(way.gate) { return Obstacle.shut_gate }
    if is_in_a_queue(sheep, way.onward, around.flock) { return Obstacle.queue }
    if not is_wide_open { return Obstacle.shut_gate }
  }

  if is_on_a_rail { Obstacle.fence } else { none }
}

// She, the sheep who are in her way, those who are in theirs, and so on.
fn crowd_ahead(sheep: Sheep, sent: Vec, flock: [Sheep]) -> List<Sheep> {
  var crowd: List<Sheep> = [sheep]
  for other in flock.sorted_by(it => it.at.dot(sent)) {
    is_reached = crowd.any(it => {
      can_follow(it.pen, other.pen) and is_in_the_way(other.at, it.at, sent, crowding_distance)
    })

    if is_reached { crowd.push(other) }
  }

  crowd
}

fn is_in_the_way(thing: Vec, from: Vec, sent: Vec, reach: F64) -> Bool {
  distance(from, thing) < reach and direction(from, thing).dot(sent) > 0.2
}

fn is_in_a_queue(sheep: Sheep, onward: Vec, flock: [Sheep]) -> Bool {
  is_wedged = sheep.pen == :forcing and pens.is_wedged(flock)
  flock.any(other => {
    is_close = other.tag != sheep.tag and distance(sheep.at, other.at) < queuing_distance
    is_ahead = (other.at - sheep.at).dot(onward) > 0
    is_close and can_follow(sheep.pen, other.pen) and (is_ahead or is_wedged)
  })
}

fn fright_per_second(sheep: Sheep, trouble: Trouble?, around: Surroundings) -> F64 {
  pressure = sheep.pressure(around)
  looming = 0.3 * ramp(pressure, 0.6, 0.9)
  looming + match trouble {
    some(:jam(_)) => 0.1
    some(:turnback) => 0.09
    else => -0.07 * ramp(pressure, 0.5, 0.2)
  }
}
