// The replay's controls, with a chart of the flock's stress to scrub along.
import icons { Icon }
import ../rules/scoring { stress_limit }
import ../sim/moments { Mistake, Moment }
import ../state/replay
import ../state/session
import ../words/moment_text { mistake_class }
import ../words/numbers { clock_at }

pub view Timeline() {
  <div class="timeline">
    <button
      class="primary icon"
      aria-label={if replay.is_playing { "Pause the replay" } else { "Play the replay" }}
      on.click={replay.play_or_pause()}
    >
      <Icon name={if replay.is_playing { icons.pause } else { icons.play }}/>
    </button>
    <div class="chart">
      <StressChart/>
      <MomentSpans/>
      <small style.bottom="{stress_limit}%">"Stress limit"</small>
      if session.attempt.origin is :practice(from, _) { <TakeoverMark tick={from}/> }
      <input
        type="range"
        aria-label="Replay position"
        aria-valuetext={clock_at(replay.tick)}
        min="0"
        max={replay.film.last_tick()}
        value={replay.tick}
        on.input={replay.seek(value)}
      />
    </div>
    <p class="readout">
      <b>{clock_at(replay.tick)}</b><span>"Stress {replay.frame.stress}%"</span>
    </p>
    <button
      class="take-over"
      disabled={not session.attempt.can_take_over(replay.tick)}
      on.click={session.take_over(replay.tick)}
    >
      "Take over from here"
    </button>
  </div>
}

// Its words go on whichever side has more room.
view TakeoverMark(tick: Int) {
  percent = (100 * F64(tick) / F64(replay.film.frames.size)).round_to(2)

  <div class="takeover" class.late={percent > 50} style.left="{percent}%">
    <span>"Took over"</span>
  </div>
}

// Each kind has a row of its own, so that one doesn't hide another.
table span_top(mistake: Mistake) -> Int {
  :jam(_)       => 90
  :turnback     => 80
  :wrong_pen(_) => 65
  :over_limit   => 100 - stress_limit - 5
}

// A wrong pen is marked where she went in, however long she stayed there.
fn span_ticks(moment: Moment) -> Int {
  if moment.mistake is :wrong_pen(_) { 0 } else { moment.last_tick - moment.first_tick }
}

view MomentSpans() {
  live ticks = replay.film.frames.size

  <svg viewBox="0 0 {@ticks} 100" preserveAspectRatio="none" aria-hidden="true">
    for index, moment in replay.film.moments key index {
      width = max(span_ticks(moment), @ticks / 150) + 1
      <rect
        class="span {mistake_class(moment.mistake)}"
        x={moment.first_tick}
        y={span_top(moment.mistake)}
        width={width}
        height="10"
      />
    }
  </svg>
}

view StressChart() {
  live levels = replay.film.stress_outline(300)
  live steps = @levels.map(level => "V{100 - level}h1").join("")

  <svg viewBox="0 0 {@levels.size} 100" preserveAspectRatio="none" aria-hidden="true">
    <path class="stress-area" d="M0 100{@steps}V100"/>
    <path class="stress-limit" d="M0 {100 - stress_limit}h{@levels.size}"/>
  </svg>
}
