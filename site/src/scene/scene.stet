// One moment in the yards, to go inside an <svg>.
import ../rules/gates { Gate }
import ../rules/plan { Pen }
import ../sim/frame { Frame }
import ../sim/ground { Vec, meters, to_vec }
import ./figures { Bubble, HandFigure, SheepFigure }
import ./scenery { Fences, Ground, Trees }
import ./units { cm }

pub view Scene(frame: Frame, flight_zone: F64) {
  <Ground/>
  for pen in Pen.all { <PenSign pen={pen} count={frame.count(pen)}/> }
  <Arrow is_to_lambs={frame.tip(:sorting).y < meters(plan.middle)}/>
  <circle class="zone" cx={cm(frame.hand.at.x)} cy={cm(frame.hand.at.y)} r={cm(flight_zone)}/>
  for figure in frame.figures { <SheepFigure figure={figure}/> }
  <Fences/>
  for gate in Gate.all { <Leaf gate={gate} tip={frame.tip(gate)}/> }
  <Trees/>
  <HandFigure hand={frame.hand}/>
  for figure in frame.figures { <Bubble figure={figure}/> }
}

// Shows which way the sorting gate's leaf sends a sheep.
view Arrow(is_to_lambs: Bool) {
  <path
    class="arrow"
    class.to-lambs={is_to_lambs}
    transform="translate(2050 750) scale(1 {if is_to_lambs { -1 } else { 1 }})"
    d="M-30 0Q60-10 130-130m-55 14l55-14l14 55"
  />
}

table sign_place(pen: Pen) -> (Int, Int) {
  :holding => (520, 190)
  :forcing => (1090, 468)
  :race    => (1620, 670)
  :ewes    => (1650, 190)
  :lambs   => (1650, 1250)
}

view PenSign(pen: Pen, count: Int) {
  (x, y) = sign_place(pen)

  <g class="sign {pen.name}" transform="translate({x} {y})">
    <text class="pen-name">{pen.title}</text>
    // These two are too full of sheep to write in, so their signs are on the fence.
    if pen is :forcing | :race {
      <text class="pen-count" x={if pen == :race { 90 } else { 175 }}>
        {count}
      </text>
    } else {
      <text class="pen-count" y="92">{count}</text>
    }
  </g>
}

view Leaf(gate: Gate, tip: Vec) {
  post = to_vec(gate.leaf(0).from)
  line = "M{cm(post.x)} {cm(post.y)}L{cm(tip.x)} {cm(tip.y)}"

  <g class="leaf" data-gate={gate.name}>
    <path class="leaf-edge" d={line}/>
    <path class="leaf-bar" d={line}/>
    <circle class="hinge" cx={cm(post.x)} cy={cm(post.y)} r="13"/>
  </g>
}
