// The mistakes of a finished run, each of which can be replayed.
import icons { Icon }
import ../rules/scoring { stress_limit }
import ../sim/film { Incident }
import ../sim/ground { distance, ticks_per_second }
import ../state/replay
import ../state/session
import ./words { clock_at, mistake_class }

// Trying a moment again starts this long before it.
const run_up_ticks = 5 * ticks_per_second

fn title(incident: Incident) -> Text {
  what = match incident.mistake {
    :jam(_) => "Jam"
    :turnback => "Turnback"
    :wrong_pen(_) => if incident.sheep.kind == :ewe { "Ewe" } else { "Lamb" }
    :over_limit => return "Over the limit"
  }

  "{what} in the {incident.sheep.pen.title.lower_ascii()}"
}

fn explanation(incident: Incident, worker: Str) -> Text {
  kind = incident.sheep.kind.name
  stood =
    "{worker} stood {distance(incident.hand, incident.sheep.at).to_fixed(1)} m from this {kind}"
  match incident.mistake {
    :turnback =>
      "{stood}, ahead of her shoulder, so she turned back. Stay behind that line to send her on."
    :jam(:shut_gate) => "{stood}, with a shut gate ahead of her. Open the way before you press."
    :jam(:queue) => "{stood}, while others blocked her way. Step back, and let the leaders clear."
    :jam(:fence) => "{stood}, and she was hemmed in. Back off, and come in from another side."
    :wrong_pen(gate) => {
      advice = if gate == :sorting {
        "swing it to the {kind} pen before she reaches it"
      } else {
        "open it only to bring a stray out, and shut it behind her"
      }

      "{worker} let this {kind} in by the {gate.title.lower_ascii()}. Next time, {advice}."
    }
    :over_limit => "{stood}, the most frightened of them, and she was {incident.sheep.plight()}. "
      + "Step back before the stress passes {stress_limit}%."
  }
}

fn summary(incident: Incident) -> Text {
  seconds = (incident.last_tick - incident.first_tick + 1).ceil_div(ticks_per_second)
  match incident.mistake {
    :turnback | :jam(_) => "{incident.tags.size} sheep, {seconds} s"
    :wrong_pen(gate) => "By the {gate.title.lower_ascii()}"
    :over_limit => "A {incident.sheep.kind.name} was {incident.sheep.plight()}"
  }
}

fn pick(incident: Int) {
  replay.lead_up_to(incident)
  Window.scroll_into_view("picture")
}

pub view Incidents() {
  if replay.film.incidents.is_empty() {
    <p class="all-clear">"No mistakes to replay."</p>
    return
  }

  <h3>"Pick a moment to replay"</h3>
  <ol class="incidents">
    for index, incident in replay.film.incidents key index {
      is_chosen = replay.chosen == index
      <li class={mistake_class(incident.mistake)} class.chosen={is_chosen}>
        <button class="plain" aria-expanded={is_chosen} on.click={pick(index)}>
          <time>{clock_at(incident.first_tick)}</time>
          <b>{title(incident)}</b>
          <small class="muted">
            {summary(incident)}
            if replay.film.is_put_right(incident) {
              " " <span class="badge success">"Put right"</span>
            }
          </small>
        </button>
        if is_chosen { <Lesson incident={incident}/> }
      </li>
    }
  </ol>
}

view Lesson(incident: Incident) {
  // It may have opened below the end of the list's box, or of the window.
  task show_the_button { Window.scroll_into_view("try-again") }

  worker = if session.attempt.is_old_hands(incident.first_tick) { "The old hand" } else { "You" }

  <div class="lesson">
    <p>{explanation(incident, worker)}</p>
    <button id="try-again" on.click={session.take_over(max(0, incident.first_tick - run_up_ticks))}>
      <Icon name={icons.footprints}/>"Try it again"
    </button>
  </div>
}
