// Each pen's name and count. The names lie on the ground, and the counts go over everything else.
import ../rules/plan { Pen }

// This is always inside the pen. The forcing pen and the race are too full of sheep to write in, so
// each has a board on its fence, with a pointer that comes to here.
table sign_place(pen: Pen) -> (Int, Int) {
  :holding => (560, 200)
  :forcing => (1060, 562)
  :race    => (1600, 760)
  :ewes    => (1850, 200)
  :lambs   => (1850, 1230)
}

// How far a board reaches to the west and to the east of its pointer.
table board(pen: Pen) -> (Int, Int)? {
  :forcing => (70, 350)
  :race    => (125, 150)
  else     => none
}

pub view PenSign(pen: Pen) {
  (x, y) = sign_place(pen)

  <g class="sign {pen.name}" transform="translate({x} {y})">
    if board(pen) is some((west, east)) {
      <path class="board" d="M0 0l-34-70H{-west}v-86H{east}v86H34Z"/>
      <text class="pen-name" x={18 - west} y="-97">{pen.title}</text>
    } else {
      <text class="pen-name">{pen.title}</text>
    }
  </g>
}

pub view PenCount(pen: Pen, count: Int) {
  (x, y) = sign_place(pen)
  (across, down) = if board(pen) is some((_, east)) { (east - 60, -88) } else { (0, 92) }

  <g class="count {pen.name}" transform="translate({x} {y})">
    <text class="pen-count" x={across} y={down}>{count}</text>
  </g>
}
