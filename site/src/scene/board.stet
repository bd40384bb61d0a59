// The yards while she's working in them. A press or a drag says where to walk.
import vectors { vec2 }
import ../rules/gates { Gate }
import ../sim/hand { within_reach }
import ../state/keys { gate_key }
import ../state/session
import ./scene { Scene }
import ./units { cm, picture_height, picture_width }

const right_button = 2

pub view Board() {
  var dragging_pointer: Int? = none

  <svg
    class="yards"
    viewBox="0 0 {picture_width} {picture_height}"
    role="img"
    aria-label="The yards"
    on.pointerdown={
      if event.button != 0 { return }
      @dragging_pointer = event.id
      walk_toward(event)
    }
    on.pointermove={if @dragging_pointer == event.id { walk_toward(event) }}
    on.pointerup={if @dragging_pointer == event.id { @dragging_pointer = none }}
    on.pointercancel={@dragging_pointer = none}
    on.mousedown={if event.button == right_button { session.toggle(:sorting) }}
    on.contextmenu={event.prevent_default()}
  >
    <Scene frame={session.frame} flight_zone={session.job.flight_zone}>
      if session.phase == :ready {
        <text class="you" x={cm(session.run.hand.at.x + 0.9)} y={cm(session.run.hand.at.y + 1)}>
          "You"
        </text>
      }
      if session.takes_orders {
        if session.run.order is :walk_to(goal) and goal != session.run.hand.at {
          <circle class="goal" cx={cm(goal.x)} cy={cm(goal.y)} r="18"/>
        }
        for gate in Gate.all { <Latch gate={gate}/> }
      }
    </Scene>
  </svg>
}

fn walk_toward(event: PointerEvent) {
  // A press during a pause may only be to bring the window forward.
  if not session.takes_orders { return }

  goal = vec2(event.x * picture_width / event.width, event.y * picture_height / event.height) / 100
  session.walk(:walk_to(within_reach(goal)))
}

table latch_place(gate: Gate) -> (Int, Int) {
  :yard        => (900, 560)
  :race        => (1900, 645)
  :ewe_return  => (965, 150)
  :lamb_return => (965, 1350)
  :sorting     => (2290, 750)
}

// A tag beside a gate shows its key, and works it when it's pressed.
view Latch(gate: Gate) {
  (x, y) = latch_place(gate)
  width = if gate == :sorting { 160 } else { 66 }

  <g
    class="latch"
    data-gate={gate.name}
    transform="translate({x} {y})"
    on.pointerdown={
      event.stop_propagation()
      if event.button == 0 { session.toggle(gate) }
    }
  >
    <circle r="70" fill="transparent"/>
    <rect x={-width / 2} y="-33" width={width} height="66" rx="14"/>
    <text y="14">{gate_key(gate)}</text>
  </g>
}
