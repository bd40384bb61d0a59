// The plan of the yards. Sheep go from west to east.
//
//     +-----------+----------------------------+
//     |           /  ewe return      ewe pen   |
//     |           +----.                       |
//     |  holding  /     `======/==             |
//     |   yard    / forcing   race  >----------+
//     |           /     ,=========             |
//     |           +----'                       |
//     |           /  lamb return    lamb pen   |
//     +-----------+----------------------------+
import ./geometry { Point, Segment, point }

pub const west = 1_000
pub const east = 26_000
pub const north = 1_000
pub const south = 14_000
pub const middle = 7_500

// The fence between the holding yard and everything else.
pub const divide = 9_000

pub const funnel_start = 11_000
pub const race_start = 15_000
pub const race_end = 20_500
pub const sorting_post = 21_700
pub const forcing_half_width = 2_500
pub const race_half_width = 450

pub table Pen | title: Str {
  holding     | "Holding yard"
  forcing     | "Forcing pen"
  race        | "Race"
  ewes        | "Ewe pen"
  lambs       | "Lamb pen"
}

// Every point is in just one pen. The ground that the sorting gate swings over belongs to the race,
// since an animal there could still go either way.
pub fn pen_at(spot: Point) -> Pen {
  if spot.x < divide { return :holding }

  off_center = (spot.y - middle).abs()
  if spot.x < race_start {
    if is_in_funnel(spot.x, off_center) { return :forcing }
  } else if is_in_race(spot.x, off_center) {
    return :race
  }

  if spot.y < middle { :ewes } else { :lambs }
}

fn is_in_funnel(x: Int, off_center: Int) -> Bool {
  (length, narrowing) = (race_start - funnel_start, forcing_half_width - race_half_width)
  off_center < forcing_half_width
    and (off_center - race_half_width) * length < (race_start - x) * narrowing
}

fn is_in_race(x: Int, off_center: Int) -> Bool {
  off_center < race_half_width
    and off_center * (sorting_post - race_end) < (sorting_post - x) * race_half_width
}

// The yards are the same to the north and to the south of the race.
pub fn mirrored(spot: Point) -> Point { point(spot.x, 2 * middle - spot.y) }

pub fn fence_through(posts: [Point]) -> List<Segment> {
  List.filled_by(posts.size - 1, i => Segment { from: posts[i], to: posts[i + 1] })
}

pub const return_gate_width = 2_000
pub const yard_gate_width = 2_600

fn northern_fences() -> List<Segment> {
  fence_through([
    point(west, middle), point(west, north + 2_500), point(west + 2_500, north),
    point(east - 1_500, north), point(east, north + 1_500), point(east, middle),
  ])
    + fence_through([
      point(divide, north + return_gate_width),
      point(divide, middle - yard_gate_width / 2),
    ])
    + fence_through([
      point(divide, middle - forcing_half_width),
      point(funnel_start, middle - forcing_half_width),
      point(race_start, middle - race_half_width),
      point(race_end, middle - race_half_width),
    ])
}

pub const fences: List<Segment> = northern_fences()
  + northern_fences().map(fence => Segment { from: mirrored(fence.from), to: mirrored(fence.to) })
  + fence_through([point(sorting_post, middle), point(east, middle)])
