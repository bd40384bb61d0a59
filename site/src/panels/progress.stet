// How the run is going, while she works.
import icons { Icon }
import ../rules/scoring { stress_limit }
import ../rules/stress { Gauge }
import ../state/session
import ./practice { BackToOriginal }
import ./score_figures { ScoreFigures }
import ./work_button { WorkButton }

pub view Progress() {
  live is_waiting = session.phase == :ready

  // She may have scrolled down to start or to carry on, which would leave the meter out of sight.
  task show_the_meter {
    run while session.phase != :paused
    restart on @is_waiting

    Window.scroll_into_view("top")
  }

  <h2>
    if session.is_practice { "Practice: " }
    {session.job.title}
  </h2>
  <StressMeter gauge={session.run.stress}/>
  <ScoreFigures score={session.score} warns_of_strays={true}/>
  <div class="boss" class.waiting={@is_waiting}>
    <small>"The boss, from the rail"</small>
    <p role="status">
      if @is_waiting {
        "It’s all as it was. The clock waits until you start it, walk or work a gate."
      } else {
        {session.boss_says.words}
      }
    </p>
  </div>
  if session.is_watching {
    <p class="muted">"Watch how little of the old hand’s circle ever touches the mob."</p>
  } else {
    <ul class="hints">
      <li>
        <b>"Walk"</b>" by pressing the ground, or with the arrows or WASD. You can climb fences."
      </li>
      <li><b>"Swing the sorting gate"</b>" with Space, or a right click."</li>
      <li><b>"Too quick?"</b>" Shut the race gate and step back. P pauses."</li>
    </ul>
  }
  <div class="actions">
    if session.phase != :working {
      <WorkButton class="primary" on.press={session.start()}>
        <Icon name={icons.play}/>
        if @is_waiting { "Start the clock" } else { "Carry on" }
      </WorkButton>
    } else {
      <WorkButton on.press={session.pause()}><Icon name={icons.pause}/>"Pause"</WorkButton>
    }
    if session.is_watching {
      <WorkButton on.press={session.prepare(session.job)}>"My turn"</WorkButton>
    } else {
      <WorkButton on.press={session.finish()}>
        <Icon name={icons.flag}/>"Finish and count"
      </WorkButton>
    }
    <BackToOriginal/>
  </div>
}

view StressMeter(gauge: Gauge) {
  <div
    class="stress"
    class.rising={gauge.now > stress_limit / 2}
    class.over={gauge.now > stress_limit}
  >
    <p>
      <b>"Stress {gauge.now}%"</b>
      <span class.danger={gauge.peak > stress_limit}>
        "Peak {gauge.peak}%, limit {stress_limit}%"
      </span>
    </p>
    <div class="track" role="meter" aria-label="Stress" aria-valuenow={gauge.now}>
      <div class="peak" style.width="{gauge.peak}%"></div>
      <div class="level" style.width="{gauge.now}%"></div>
      <div class="limit" style.left="{stress_limit}%"></div>
    </div>
  </div>
}
