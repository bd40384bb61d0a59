// Turns where a sheep wants to go into the step that she tries. This keeps bodies from overlapping,
// for the look of it. It's Yards.walk that keeps her on her own side of a fence.
import ../rules/geometry { Segment }
import ./ground { Vec, direction, distance, limited, nearest_on, ramp, still, tick_seconds }
import ./sheep { Sheep, girth }

const top_speed = 2.4
const radians_per_second = 6.0

// She doesn't stir for a wish that's weaker than this, in meters a second.
const least_speed = 0.12

// `outward` points from the thing that she's touching to her.
data Contact { outward: Vec, depth: F64, retreat: F64 = 0.0 }

pub fn turned(heading: Vec, toward: Vec) -> Vec {
  if toward.length() < least_speed { return heading }
  most = radians_per_second * tick_seconds * ramp(toward.length(), 0.0, 0.8)
  ground.turned_toward(heading, toward, most)
}

pub fn next_step(sheep: Sheep, wish: Vec, flock: [Sheep], rails: [Segment]) -> Vec {
  wanted = if wish.length() < least_speed { still } else { limited(wish, top_speed) }
  var velocity = sheep.velocity.mix(wanted, 0.3), shove = still
  for contact in contacts(sheep, flock, rails) {
    closing = -velocity.dot(contact.outward) - contact.retreat
    if closing > 0 { velocity += contact.outward * closing }
    shove += contact.outward * contact.depth
  }

  limited(velocity * tick_seconds + shove * 0.2, top_speed * tick_seconds)
}

// The rails come last, so that they win over a neighbor who's pushing.
fn contacts(sheep: Sheep, flock: [Sheep], rails: [Segment]) -> List<Contact> {
  var found = List<Contact>()
  for other in flock {
    depth = girth(sheep.kind) + girth(other.kind) - distance(sheep.at, other.at)
    if other.tag == sheep.tag or depth <= 0 { continue }
    outward = direction(other.at, sheep.at)
    found.push(Contact { outward, depth, retreat: max(0.0, -other.velocity.dot(outward)) })
  }

  for rail in rails {
    nearest = nearest_on(rail, sheep.at)
    depth = 0.9 * girth(sheep.kind) - distance(nearest, sheep.at)
    if depth > 0 {
      found.push(Contact { outward: direction(nearest, sheep.at), depth: 2 * depth })
    }
  }

  found
}
