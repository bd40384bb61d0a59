import ./panels/briefing { Briefing }
import ./panels/gate_bar { GateBar }
import ./panels/progress { Progress }
import ./scene/board { Board }
import ./state/keys
import ./state/session

view Page() {
  <main on.keydown={keys.press(event)} on.keyup={keys.release(event)}>
    <header>
      <h1>"Working the Sheep Yards"</h1>
      <p class="muted wide-only">"It’s all in where you stand, and when you step back."</p>
    </header>
    <div class="stage">
      <Board/>
      if session.phase == :paused { <p class="paused">"Paused"</p> }
      <GateBar/>
    </div>
    <aside class="panel">
      if session.phase == :ready { <Briefing/> } else { <Progress/> }
    </aside>
  </main>
}
