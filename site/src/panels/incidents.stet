// The jams and turnbacks of a finished run, each of which can be replayed.
import ../sim/film { Incident }
import ../sim/ground { distance, ticks_per_second }
import ../sim/sheep { Trouble }
import ../state/replay
import ../state/session
import ./words { clock_at }

table title(trouble: Trouble) -> Str {
  :jam(_)   => "Jam"
  :turnback => "Turnback"
  :balk     => "Balk"
}

fn explanation(incident: Incident, worker: Str) -> Text {
  who = "this {incident.sheep.kind.name}"
  stood = "{worker} stood {distance(incident.hand, incident.sheep.at).to_fixed(1)} m from {who}"
  match incident.trouble {
    :turnback =>
      "{stood}, ahead of her shoulder, so she turned back. Stay behind that line to send her on."
    :jam(:shut_gate) | :balk =>
      "{stood}, with a shut gate ahead of her. Open the way before you press."
    :jam(:queue) => "{stood}, while others blocked her way. Step back, and let the leaders clear."
    :jam(:fence) => "{stood}, and she was hemmed in. Back off, and come in from another side."
  }
}

fn extent(incident: Incident) -> Text {
  seconds = (incident.last_tick - incident.first_tick + 1).ceil_div(ticks_per_second)
  "{incident.tags.size} sheep, {seconds} s"
}

pub view Incidents() {
  if replay.film.incidents.is_empty() {
    <p class="all-clear">"No jams and no turnbacks."</p>
    return
  }

  worker = if session.is_watching { "The old hand" } else { "You" }

  <h3>"Pick a moment to replay"</h3>
  <ol class="incidents">
    for index, incident in replay.film.incidents key index {
      is_chosen = replay.chosen == index
      <li class.turnback={incident.trouble == :turnback} class.chosen={is_chosen}>
        <button class="plain" aria-expanded={is_chosen} on.click={replay.lead_up_to(index)}>
          <time>{clock_at(incident.first_tick)}</time>
          <b>"{title(incident.trouble)} in the {incident.sheep.pen.title.lower_ascii()}"</b>
          <small class="muted">{extent(incident)}</small>
        </button>
        if is_chosen { <p>{explanation(incident, worker)}</p> }
      </li>
    }
  </ol>
}
