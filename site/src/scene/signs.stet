// Each pen's name and count. The names lie on the ground, and the counts go over everything else.
import ../rules/plan { Pen }

// This is always inside the pen. The forcing pen and the race are too full of sheep to write in, so
// each has a board on its fence, with a pointer that comes to here.
table sign_place(pen: Pen) -> (Int, Int) {
  :holding => (560, 200)
  :forcing => (1060, 562)
  :race    => (1600, 760)
  :ewes    => (1850, 200)
  :lambs   => (1850, 1230)
}

// How far a board reaches to the west and to the east of its pointer.
table board(pen: Pen) -> (Int, Int)? {
  :forcing => (70, 350)
  :race    => (125, 150)
  else     => none
}

// Whether this box touches a sign, even on a phone, where signs are half as big again.
pub fn touches_a_sign(left: F64, top: F64, right: F64, bottom: F64) -> Bool {
  Pen.all.any(pen => {
    (x, y) = sign_place(pen)
    (west, east, north, south) = if board(pen) is some((west, east)) {
      (west, east, 156, -70)
    } else {
      (150, 150, 46, 100)
    }

    left < F64(x + east * 3 / 2)
      and right > F64(x - west * 3 / 2)
      and top < F64(y + south * 3 / 2)
      and bottom > F64(y - north * 3 / 2)
  })
}

pub view PenSign(pen: Pen, has_name: Bool) {
  (x, y) = sign_place(pen)

  <g class="sign {pen.name}" transform="translate({x} {y})">
    if board(pen) is some((west, east)) {
      <path class="board" d="M0 0l-34-70H{-west}v-86H{east}v86H34Z"/>
    }
    if has_name { <Name pen={pen}/> }
  </g>
}

// A name that's lifted off its sign, to go over a shade. A board would hide the sheep under it.
pub view LiftedName(pen: Pen) {
  (x, y) = sign_place(pen)

  <g class="lifted {pen.name}" transform="translate({x} {y})"><Name pen={pen}/></g>
}

view Name(pen: Pen) {
  if board(pen) is some((west, _)) {
    <text class="pen-name on-board" x={18 - west} y="-97">{pen.title}</text>
  } else {
    <text class="pen-name">{pen.title}</text>
  }
}

pub view PenCount(pen: Pen, count: Int) {
  (x, y) = sign_place(pen)
  (across, down) = if board(pen) is some((_, east)) { (east - 60, -88) } else { (0, 92) }

  <g class="count {pen.name}" transform="translate({x} {y})">
    <text class="pen-count" x={across} y={down}>{count}</text>
  </g>
}
