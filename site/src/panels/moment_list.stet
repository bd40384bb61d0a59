// The mistakes of a finished run, each of which can be replayed.
import icons { Icon }
import ../rules/scoring { stress_limit }
import ../sim/moments { Moment }
import ../sim/ground { distance, ticks_per_second }
import ../state/replay
import ../state/session
import ./words { clock_at, mistake_class }

// Trying a moment again starts this long before it.
const run_up_ticks = 5 * ticks_per_second

fn title(moment: Moment) -> Text {
  what = match moment.mistake {
    :jam(_) => "Jam"
    :turnback => "Turnback"
    :wrong_pen(_) => if moment.sheep.kind == :ewe { "Ewe" } else { "Lamb" }
    :over_limit => return "Over the limit"
  }

  "{what} in the {moment.sheep.pen.title.lower_ascii()}"
}

fn explanation(moment: Moment, worker: Str) -> Text {
  kind = moment.sheep.kind.name
  stood = "{worker} stood {distance(moment.hand, moment.sheep.at).to_fixed(1)} m from this {kind}"
  match moment.mistake {
    :turnback =>
      "{stood}, ahead of her shoulder, so she turned back. Stay behind that line to send her on."
    :jam(:shut_gate) => "{stood}, with a shut gate ahead of her. Open the way before you press."
    :jam(:queue) => "{stood}, while others blocked her way. Step back, and let the leaders clear."
    :jam(:fence) => "{stood}, and she was hemmed in. Back off, and come in from another side."
    :wrong_pen(gate) => {
      advice = if gate == :sorting {
        "swing it to the {kind} pen before she reaches it"
      } else {
        "open it only to bring a stray out, and shut it behind her"
      }

      "{worker} let this {kind} in by the {gate.title.lower_ascii()}. Next time, {advice}."
    }
    :over_limit => "{stood}, the most frightened of them, and she was {moment.sheep.plight()}. "
      + "Step back before the stress passes {stress_limit}%."
  }
}

fn summary(moment: Moment) -> Text {
  seconds = (moment.last_tick - moment.first_tick + 1).ceil_div(ticks_per_second)
  match moment.mistake {
    :turnback | :jam(_) => "{moment.tags.size} sheep, {seconds} s"
    :wrong_pen(gate) => "By the {gate.title.lower_ascii()}"
    :over_limit => "A {moment.sheep.kind.name} was {moment.sheep.plight()}"
  }
}

fn pick(moment: Int) {
  replay.lead_up_to(moment)
  Window.scroll_into_view("picture")
}

pub view MomentList() {
  if replay.film.moments.is_empty() {
    <p class="all-clear">"No mistakes to replay."</p>
    return
  }

  <h3>"Pick a moment to replay"</h3>
  <ol class="moments">
    for index, moment in replay.film.moments key index {
      is_chosen = replay.chosen == index
      <li class={mistake_class(moment.mistake)} class.chosen={is_chosen}>
        <button class="plain" aria-expanded={is_chosen} on.click={pick(index)}>
          <time>{clock_at(moment.first_tick)}</time>
          <b>{title(moment)}</b>
          <small class="muted">
            {summary(moment)}
            if replay.film.is_put_right(moment) {
              " " <span class="badge success">"Put right"</span>
            }
          </small>
        </button>
        if is_chosen { <Lesson moment={moment}/> }
      </li>
    }
  </ol>
}

view Lesson(moment: Moment) {
  // It may have opened below the end of the list's box, or of the window.
  task show_the_button { Window.scroll_into_view("try-again") }

  worker = if session.attempt.is_old_hands(moment.first_tick) { "The old hand" } else { "You" }

  <div class="lesson">
    <p>{explanation(moment, worker)}</p>
    <button id="try-again" on.click={session.take_over(max(0, moment.first_tick - run_up_ticks))}>
      <Icon name={icons.footprints}/>"Try it again"
    </button>
  </div>
}
