// The mistakes of a finished run, each of which can be replayed.
import icons { Icon }
import ../sim/ground { ticks_per_second }
import ../sim/moments { Moment }
import ../state/replay
import ../state/session
import ../words/moment_text { explanation, mistake_class, summary, title }
import ../words/numbers { clock_at }

// Trying a moment again starts this long before it.
const run_up_ticks = 5 * ticks_per_second

fn pick(moment: Int) {
  replay.lead_up_to(moment)
  Window.scroll_into_view("picture")
}

pub view MomentList() {
  if replay.film.moments.is_empty() {
    <p class="all-clear">"No mistakes to replay."</p>
    return
  }

  <h3>"Pick a moment to replay"</h3>
  <ol class="moments">
    for index, moment in replay.film.moments key index {
      is_chosen = replay.chosen == index
      <li class={mistake_class(moment.mistake)} class.chosen={is_chosen}>
        <button class="plain" aria-expanded={is_chosen} on.click={pick(index)}>
          <time>{clock_at(moment.first_tick)}</time>
          <b>{title(moment)}</b>
          <small class="muted">
            {summary(moment)}
            if replay.film.is_put_right(moment) {
              " " <span class="badge success">"Put right"</span>
            }
          </small>
        </button>
        if is_chosen { <Lesson moment={moment}/> }
      </li>
    }
  </ol>
}

view Lesson(moment: Moment) {
  // It may have opened below the end of the list's box, or of the window.
  task show_the_button { Window.scroll_into_view("try-again") }

  <div class="lesson">
    <p>{explanation(moment, session.attempt.is_old_hands(moment.first_tick))}</p>
    <button id="try-again" on.click={session.take_over(max(0, moment.first_tick - run_up_ticks))}>
      <Icon name={icons.footprints}/>"Try it again"
    </button>
  </div>
}
