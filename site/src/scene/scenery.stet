// The parts of the picture that never move.
import random
import ../rules/plan { divide, east, middle, north, south, west }
import ../sim/ground { Vec }
import ../sim/pens { ewe_hay, lamb_hay }
import ./units { cm, picture_height, picture_width }

data Speck { x: Int, y: Int, size: Int }

fn scatter(seed: Int, count: Int) -> List<Speck> {
  var rng = random.new(seed)
  List.filled_by(count, _ => Speck {
    x: rng.below(picture_width.to_int_clamped()),
    y: rng.below(picture_height.to_int_clamped()),
    size: 2 + rng.below(5),
  })
}

const pebbles = scatter(1, 420).map(it => "M{it.x} {it.y}h{it.size}").join("")
const tufts = scatter(2, 130).map(it => "M{it.x} {it.y}l-7-13m7 13v-17m0 17l8-12").join("")

pub view Ground() {
  <rect class="paddock" width={picture_width} height={picture_height}/>

  // The plan is in millimeters.
  <g transform="scale(0.1)">
    <HalfOfTheYards is_south={false}/>
    <g transform="translate(0 {2 * middle}) scale(1 -1)"><HalfOfTheYards is_south={true}/></g>
  </g>
  <path class="pebbles" d={pebbles}/>
  <path class="tufts" d={tufts}/>
  <Hay at={ewe_hay}/>
  <Hay at={lamb_hay}/>
}

// Each half laps over the middle a little, so that there's no seam.
view HalfOfTheYards(is_south: Bool) {
  (seam, wall, rail) =
    (middle + 20, middle - plan.forcing_half_width, middle - plan.race_half_width)

  <path class="dust" d="M{west} {seam}V{north + 2500}L{west + 2500} {north}H{divide}V{seam}"/>
  <path
    class={if is_south { "lamb-ground" } else { "ewe-ground" }}
    d="M{divide} {middle}V{north}H{east - 1500}L{east} {north + 1500}V{middle}"
  />
  <path
    class="trodden"
    d="M{divide} {seam}V{wall}H{plan.funnel_start}L{plan.race_start} {rail}H{plan.race_end}L{plan.sorting_post} {seam}"
  />
}

view Hay(at: Vec) {
  <g transform="translate({cm(at.x)} {cm(at.y)})">
    <ellipse class="hay" rx="105" ry="85"/>
    for turn in 0..22 {
      <path class="straw" transform="rotate({turn * 137})" d="M{10 + turn * 4} -18l12 38"/>
    }
  </g>
}

const rails = plan.fences.map(it => "M{it.from.x} {it.from.y}L{it.to.x} {it.to.y}").join("")

// A post stands at each end of a fence, and about every two meters along it.
const posts = plan.fences
  .flat_map(fence => {
    (run, rise) = (fence.to.x - fence.from.x, fence.to.y - fence.from.y)
    spans = max(run.abs(), rise.abs()).ceil_div(1900)
    List.filled_by(
      spans + 1,
      i => "M{fence.from.x + run * i / spans} {fence.from.y + rise * i / spans}h0",
    )
  })
  .join("")

pub view Fences() {
  <g transform="scale(0.1)">
    <path class="fence-shadow" transform="translate(70 110)" d={rails}/>
    <path class="fence" d={rails}/>
    <path class="fence-top" d={rails}/>
    <path class="posts" d={posts}/>
    <path class="post-tops" d={posts}/>
  </g>
}

pub view Trees() {
  <GumTree x={60} y={1440} scale={1.25}/>
  <GumTree x={40} y={30} scale={0.9}/>
  <GumTree x={2670} y={40} scale={0.85}/>
  <GumTree x={2690} y={1480} scale={0.8}/>
}

view GumTree(x: Int, y: Int, scale: F64) {
  <g transform="translate({x} {y}) scale({scale})">
    <circle class="shade" cx="28" cy="36" r="128"/>
    for clump in reverse 0..18 {
      <circle
        class="leaves-{clump % 3}"
        transform="rotate({clump * 137})"
        cx={15 + clump * 5}
        r={56 - clump}
      />
    }
  </g>
}
