import ./panels/briefing { Briefing }
import ./panels/debrief { Debrief }
import ./panels/gate_bar { GateBar }
import ./panels/progress { Progress }
import ./panels/standings { Standings }
import ./panels/tally { Tally }
import ./panels/timeline { Timeline }
import ./scene/board { Board }
import ./scene/replay_board { ReplayBoard }
import ./scene/units { picture_height, picture_width }
import ./state/keys
import ./state/session

view Page() {
  <main
    style.--picture-shape={picture_width / picture_height}
    on.keydown={keys.press(event)}
    on.keyup={keys.release(event)}
  >
    <div id="top"></div>
    <header>
      <h1>"Working the Sheep Yards"</h1>
      <p class="muted wide-only">"It’s all in where you stand, and when you step back."</p>
    </header>
    <div class="work">
      <div class="stage">
        <div id="picture">
          if session.phase == :finished { <ReplayBoard/> } else { <Board/> }
          if session.is_practice { <p class="practice">"Practice"</p> }
          if session.phase == :paused { <p class="paused">"Paused"</p> }
        </div>
        <div class="controls">
          if session.phase == :finished { <Timeline/> } else { <GateBar/> }
        </div>
      </div>
      <aside class="panel">
        match session.phase {
          :ready if not session.is_practice => <Briefing/>
          :ready | :working | :paused => <Progress/>
          :finished => <Debrief key={session.is_practice}/>
        }
      </aside>
    </div>
    <div class="records">
      if session.phase == :finished { <Tally animals={session.run.yards.animals}/> }
      <Standings/>
    </div>
  </main>
}
