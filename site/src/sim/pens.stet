// What a sheep decides in an open pen. She goes with the flock, and makes for the way out if she's
// driven toward it or sees another sheep going.
import vectors { vec2 }
import ../rules/gates { Gate, last_notch }
import ../rules/plan { Pen }
import ./flocking
import ./ground { Vec, direction, distance, eastward, meters, ramp, still, to_vec }
import ./sheep { Intent, Sheep, Surroundings, Trouble }

// `gate` is the one that makes this way a dead end when it's shut.
pub data WayOut { gate: Gate, mouth: Vec, onward: Vec }

const race_mouth: Vec = vec2(meters(plan.race_start), meters(plan.middle))

pub const ewe_hay: Vec = vec2(23.0, 3.6)
pub const lamb_hay: Vec = vec2(23.0, 11.4)

const balking_distance = 1.7

// With more urge than this, a sheep has made up her mind to go.
const on_her_way = 0.4

pub fn way_out(pen: Pen) -> WayOut {
  match pen {
    :holding => gateway(:yard, eastward)
    :forcing | :race => WayOut { gate: :race, mouth: race_mouth, onward: eastward }
    :ewes => gateway(:ewe_return, -eastward)
    :lambs => gateway(:lamb_return, -eastward)
  }
}

fn gateway(gate: Gate, onward: Vec) -> WayOut {
  shut = gate.leaf(0)
  WayOut { gate, mouth: to_vec(shut.from).mix(to_vec(shut.to), 0.5), onward }
}

// From off to one side she lines up in front of the opening first, so she doesn't meet the post.
fn WayOut.heading_from(self, at: Vec) -> Vec {
  lead = if @gate == :race { 0.5 } else { 0.8 - 1.7 * ramp((at.y - @mouth.y).abs(), 0.4, 1.2) }
  direction(at, @mouth + @onward * lead)
}

pub fn decide(sheep: Sheep, around: Surroundings) -> Intent {
  // A swinging gate comes before anything else, or she could be driven into the pocket behind it.
  dodge = flocking.dodge_gates(sheep, around)
  if dodge.length() > 0.3 { return Intent { wish: dodge } }

  way = way_out(sheep.pen)
  ahead = way.heading_from(sheep.at)
  range = distance(sheep.at, way.mouth)
  instinct = flocking.instinct(sheep, around) + hay_lure(sheep, around)

  is_cut_off = sheep.is_pressed(around) and sheep.away_from_hand(around).dot(ahead) < -0.3
  if is_cut_off { return give_ground(sheep, around, ahead, instinct) }

  is_open = around.latches.is_open(way.gate)
  urge = sheep.urge_to_go(ahead, around)
  if not is_open and range < balking_distance and urge > 0.3 {
    return Intent { ..hang_back(instinct, ahead, range), trouble: Trouble.balk }
  }

  // She only learns that the race is blocked when she looks down it. Any other gate she can see.
  if sheep.pen == :forcing {
    if range < 1.5 and (must_wait_her_turn(sheep, around) or is_wedged(around.flock)) {
      return Intent { ..hang_back(instinct, ahead, range), urge }
    }

    return go_on(instinct, ahead, urge)
  }

  // If she made for a gate before it had swung clear, she'd hold it half shut with her own nose.
  is_clear = is_open and around.yards.notch(way.gate) >= last_notch - 2
  go_on(instinct, ahead, if is_clear { urge_for_gateway(urge, range) } else { 0.0 })
}

// A gateway has to be near for her to notice it, and once she's in it she hurries through.
fn urge_for_gateway(urge: F64, range: F64) -> F64 {
  if range < 1.3 and urge > 0.3 { max(urge, 0.6) } else { min(urge, ramp(range, 11.0, 3.0)) }
}

// The more set she is on the way out, the more she turns her other instincts toward it.
fn go_on(instinct: Vec, ahead: Vec, urge: F64) -> Intent {
  resolve = ramp(urge, 0.25, 0.55)
  wish = instinct.mix(ahead * instinct.length(), 0.5 * resolve) + ahead * resolve
  Intent { wish, urge, facing: if urge > on_her_way { ahead } else { none } }
}

fn hang_back(instinct: Vec, ahead: Vec, range: F64) -> Intent {
  forward = max(0.0, instinct.dot(ahead))
  Intent { wish: instinct - ahead * (forward + ramp(range, 1.3, 0.4)), facing: ahead }
}

// The hand is between her and the way out. That's a turnback if she was on her way there.
fn give_ground(sheep: Sheep, around: Surroundings, ahead: Vec, instinct: Vec) -> Intent {
  was_going = sheep.urge > on_her_way and sheep.heading.dot(ahead) > 0.3
  if sheep.trouble == :turnback or (was_going and sheep.has_ahead_of_shoulder(around.hand)) {
    return Intent { wish: instinct - ahead * 0.6, trouble: Trouble.turnback }
  }

  // Otherwise she sidles round the hand toward an open gate, which gets her off a back fence.
  if not around.latches.is_open(way_out(sheep.pen).gate) { return Intent { wish: instinct } }
  sideways = sheep.away_from_hand(around).perpendicular()
  Intent { wish: instinct + sideways * (0.8 * sideways.dot(ahead).sign()) }
}

// The race takes one at a time, so she lets any sheep who's nearer to it go first.
fn must_wait_her_turn(sheep: Sheep, around: Surroundings) -> Bool {
  around.flock.any(other => other.pen is :forcing | :race and 0 < other.at.x - sheep.at.x < 0.8)
}

// Two sheep who are shoving from behind are enough to wedge the leaders in the mouth of the race.
pub fn is_wedged(flock: [Sheep]) -> Bool {
  flock.count(it => it.pen == :forcing and it.trouble == :jam(:queue)) >= 2
}

// Hay draws sorted sheep clear of the sorting gate, until their return gate is opened.
fn hay_lure(sheep: Sheep, around: Surroundings) -> Vec {
  hay = match sheep.pen {
    :ewes => ewe_hay
    :lambs => lamb_hay
    else => return still
  }

  if around.latches.is_open(way_out(sheep.pen).gate) { return still }
  direction(sheep.at, hay) * (1.1 * ramp(distance(sheep.at, hay), 1.2, 3.5))
}
