// Each pen's name and count. The names lie on the ground, and the counts go over everything else.
import ../rules/plan { Pen }

// This is always inside the pen. The forcing pen and the race are too full of sheep to write in, so
// each has a board on its fence, with a pointer that comes to here.
table sign_place(pen: Pen) -> (Int, Int) {
  :holding => (560, 200)
  :forcing => (1060, 562)
  :race    => (1600, 760)
  :ewes    => (1850, 200)
  :lambs   => (1850, 1230)
}

// How far a board reaches to the west and to the east of its pointer.
table board(pen: Pen) -> (Int, Int)? {
  :forcing => (70, 350)
  :race    => (125, 150)
  else     => none
}

// A board is this tall, and stands on a pointer that's this tall.
const board_height = 86
const pointer_height = 70

// In a small picture, as on a phone, signs.css grows each sign about its place by this much.
const growth_percent = 150

// How far a sign reaches from its place, at its usual size.
data Reach { west: Int, east: Int, north: Int, south: Int }

fn reach_of(pen: Pen) -> Reach {
  // Without a board, it's the name and the count that's under it.
  (west, east) = board(pen) else return Reach { west: 150, east: 150, north: 46, south: 100 }
  Reach { west, east, north: pointer_height + board_height, south: -pointer_height }
}

fn grown(length: Int) -> Int { length * growth_percent / 100 }

// Whether this box touches a sign, even one that has grown.
pub fn touches_a_sign(left: F64, top: F64, right: F64, bottom: F64) -> Bool {
  Pen.all.any(pen => {
    ((x, y), reach) = (sign_place(pen), reach_of(pen))
    left < F64(x + grown(reach.east))
      and right > F64(x - grown(reach.west))
      and top < F64(y + grown(reach.south))
      and bottom > F64(y - grown(reach.north))
  })
}

// Every layer of a sign is put in its place, and grows, in the same way.
view Placed(pen: Pen, layer: Literal, children: view()) {
  (x, y) = sign_place(pen)

  <g class="{layer} {pen.name}" transform="translate({x} {y})" style.--growth="{growth_percent}%">
    children()
  </g>
}

pub view PenSign(pen: Pen, has_name: Bool) {
  <Placed pen={pen} layer="sign">
    if board(pen) is some((west, east)) {
      <path
        class="board"
        d="M0 0l-34-{pointer_height}H{-west}v-{board_height}H{east}v{board_height}H34Z"
      />
    }
    if has_name { <Name pen={pen}/> }
  </Placed>
}

// A name that's lifted off its sign, to go over a shade. A board would hide the sheep under it.
pub view LiftedName(pen: Pen) {
  <Placed pen={pen} layer="lifted"><Name pen={pen}/></Placed>
}

view Name(pen: Pen) {
  if board(pen) is some((west, _)) {
    <text class="pen-name on-board" x={18 - west} y="-97">{pen.title}</text>
  } else {
    <text class="pen-name">{pen.title}</text>
  }
}

pub view PenCount(pen: Pen, count: Int) {
  (across, down) = if board(pen) is some((_, east)) { (east - 60, -88) } else { (0, 92) }

  <Placed pen={pen} layer="count">
    <text class="pen-count" x={across} y={down}>{count}</text>
  </Placed>
}
