// The mobs that there are to sort. A job always starts the same way, so its runs can be compared.
import json { Json }
import random
import ../rules/geometry { point }
import ../rules/yards { Animal, Kind }

// `flight_zone` is how near she can come, in meters, before a sheep moves off. `pace` is how fast
// they file down the race, in meters a second.
pub table Job | title: Str    | ewes: Int | lambs: Int | flight_zone: F64 | pace: F64 {
  house       | "House mob"   | 5         | 4          | 4.0              | 0.9
  weaning     | "Weaning day" | 9         | 8          | 4.4              | 1.05
  hill        | "Hill mob"    | 13        | 13         | 4.8              | 1.25
}

pub Job is Json

pub fn Job.flock(self) -> Int { @ewes + @lambs }

// The flock stands in a sunflower's spiral, which spaces it evenly without looking like a grid.
pub fn Job.muster(self) -> List<Animal> {
  var kinds = List.filled(@ewes, Kind.ewe) + List.filled(@lambs, Kind.lamb)
  var rng = random.new(@flock())
  rng.shuffle(edit kinds)
  List.filled_by(kinds.size, i => {
    (angle, radius) = (F64(i) * 2.4, 560 * (F64(i) + 0.5).sqrt())
    x = (6_200 + 0.8 * radius * angle.cos()).to_int_clamped()
    y = (8_000 + 1.4 * radius * angle.sin()).to_int_clamped()
    Animal { kind: kinds[i], spot: point(x, y) }
  })
}
