// One instant in the yards, to go inside an <svg>. Its children go over all but the counts, and if
// they shade it, the pens' names.
import ../rules/gates { Gate }
import ../rules/plan { Pen }
import ../sim/frame { Frame }
import ../sim/ground { Vec, meters, to_vec }
import ./figures { Bubble, HandFigure, SheepFigure }
import ./scenery { Fences, Ground, Trees }
import ./signs { LiftedName, PenCount, PenSign }
import ./units { cm }

pub view Scene(frame: Frame, flight_zone: F64, is_shaded: Bool = false, children: view()) {
  <Ground/>
  for pen in Pen.all { <PenSign pen={pen} has_name={not is_shaded}/> }
  <Arrow is_to_lambs={frame.tip(:sorting).y < meters(plan.middle)}/>
  <circle class="zone" cx={cm(frame.hand.at.x)} cy={cm(frame.hand.at.y)} r={cm(flight_zone)}/>
  for figure in frame.figures { <SheepFigure figure={figure}/> }
  <Fences/>
  for gate in Gate.all { <Leaf gate={gate} tip={frame.tip(gate)}/> }
  <Trees/>
  <HandFigure hand={frame.hand}/>
  for figure in frame.figures { <Bubble figure={figure}/> }
  children()
  if is_shaded {
    for pen in Pen.all { <LiftedName pen={pen}/> }
  }
  for pen in Pen.all { <PenCount pen={pen} count={frame.count(pen)}/> }
}

// Shows which way the sorting gate's leaf sends a sheep.
view Arrow(is_to_lambs: Bool) {
  <path
    class="arrow"
    class.to-lambs={is_to_lambs}
    transform="translate(2050 750) scale(1 {if is_to_lambs { -1 } else { 1 }})"
    d="M-30 0Q60-10 130-130m-55 14l55-14l14 55"
  />
}

view Leaf(gate: Gate, tip: Vec) {
  post = to_vec(gate.leaf(0).from)
  line = "M{cm(post.x)} {cm(post.y)}L{cm(tip.x)} {cm(tip.y)}"

  <g class="leaf" data-gate={gate.name}>
    <path class="leaf-edge" d={line}/>
    <path class="leaf-bar" d={line}/>
    <circle class="hinge" cx={cm(post.x)} cy={cm(post.y)} r="13"/>
  </g>
}
