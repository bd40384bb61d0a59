// All that's said of a moment, in the list, on the chart and over the replay.
import ../rules/scoring { stress_limit }
import ../sim/frame { Figure }
import ../sim/ground { distance, ticks_per_second }
import ../sim/moments { Mistake, Moment }

pub fn title(moment: Moment) -> Text {
  what = match moment.mistake {
    :jam(_) => "Jam"
    :turnback => "Turnback"
    :wrong_pen(_) => if moment.sheep.kind == :ewe { "Ewe" } else { "Lamb" }
    :over_limit => return "Over the limit"
  }

  "{what} in the {moment.sheep.pen.title.lower_ascii()}"
}

pub fn summary(moment: Moment) -> Text {
  seconds = (moment.last_tick - moment.first_tick + 1).ceil_div(ticks_per_second)
  match moment.mistake {
    :turnback | :jam(_) => "{moment.tags.size} sheep, {seconds} s"
    :wrong_pen(gate) => "By the {gate.title.lower_ascii()}"
    :over_limit => "A {moment.sheep.kind.name} was {plight(moment.sheep)}"
  }
}

pub fn explanation(moment: Moment, is_old_hands: Bool) -> Text {
  worker = if is_old_hands { "The old hand" } else { "You" }
  kind = moment.sheep.kind.name
  stood = "{worker} stood {range(moment)} from this {kind}"
  match moment.mistake {
    :turnback =>
      "{stood}, ahead of her shoulder, so she turned back. Stay behind that line to send her on."
    :jam(:shut_gate) => "{stood}, with a shut gate ahead of her. Open the way before you press."
    :jam(:queue) => "{stood}, while others blocked her way. Step back, and let the leaders clear."
    :jam(:fence) => "{stood}, and she was hemmed in. Back off, and come in from another side."
    :wrong_pen(gate) => {
      advice = if gate == :sorting {
        "swing it to the {kind} pen before she reaches it"
      } else {
        "open it only to bring a stray out, and shut it behind her"
      }

      "{worker} let this {kind} in by the {gate.title.lower_ascii()}. Next time, {advice}."
    }
    :over_limit => "{stood}, the most frightened of them, and she was {plight(moment.sheep)}. "
      + "Step back before the stress passes {stress_limit}%."
  }
}

pub fn caption(moment: Moment) -> Text {
  match moment.mistake {
    :turnback => "{range(moment)}, ahead of her shoulder"
    :jam(_) => "{range(moment)}, with nowhere to go"
    :wrong_pen(gate) => "In by the {gate.title.lower_ascii()}"
    :over_limit => "{range(moment)}, and {plight(moment.sheep)}"
  }
}

// How far the hand stood from the sheep.
fn range(moment: Moment) -> Text { "{distance(moment.hand, moment.sheep.at).to_fixed(1)} m" }

// What a frightened sheep is going through. Balking at a gate doesn't frighten her.
fn plight(sheep: Figure) -> Str {
  match sheep.trouble {
    some(:jam(_)) => "jammed"
    some(:turnback) => "turning back"
    some(:balk) | none => "simply crowded"
  }
}

// A mistake has the same color in the list and on the chart.
pub table mistake_class(mistake: Mistake) -> Literal {
  :jam(_)       => "jam"
  :turnback     => "turnback"
  :wrong_pen(_) => "wrong-pen"
  :over_limit   => "over-limit"
}
