// One moment in the yards, to go inside an <svg>.
import ../rules/gates { Gate }
import ../rules/plan { Pen }
import ../sim/frame { Frame }
import ../sim/ground { Vec, to_vec }
import ./figures { HandFigure, SheepFigure }
import ./scenery { Fences, Ground, Trees }
import ./units { cm }

pub view Scene(frame: Frame, flight_zone: F64) {
  <Ground/>
  for pen in Pen.all { <PenSign pen={pen} count={frame.count(pen)}/> }
  <circle class="zone" cx={cm(frame.hand.at.x)} cy={cm(frame.hand.at.y)} r={cm(flight_zone)}/>
  for figure in frame.figures { <SheepFigure figure={figure}/> }
  <Fences/>
  for gate in Gate.all { <Leaf gate={gate} tip={frame.tip(gate)}/> }
  <Trees/>
  <HandFigure hand={frame.hand}/>
}

table sign_place(pen: Pen) -> (Int, Int) {
  :holding => (520, 190)
  :forcing => (1130, 720)
  :race    => (1620, 670)
  :ewes    => (1650, 190)
  :lambs   => (1650, 1250)
}

view PenSign(pen: Pen, count: Int) {
  (x, y) = sign_place(pen)

  <g class="sign {pen.name}" transform="translate({x} {y})">
    <text class="pen-name">{pen.title}</text>
    if pen == :race {
      <text class="pen-count" x="90">{count}</text>
    } else {
      <text class="pen-count" y="92">{count}</text>
    }
  </g>
}

view Leaf(gate: Gate, tip: Vec) {
  post = to_vec(gate.leaf(0).from)
  line = "M{cm(post.x)} {cm(post.y)}L{cm(tip.x)} {cm(tip.y)}"

  <g class="leaf" data-gate={gate.name}>
    <path class="leaf-edge" d={line}/>
    <path class="leaf-bar" d={line}/>
    <circle class="hinge" cx={cm(post.x)} cy={cm(post.y)} r="13"/>
  </g>
}
