// What the boss calls from the rail. The most pressing advice is listed first.
import ../rules/plan { Pen }
import ./run { Run }
import ./sheep { Trouble }

pub table Advice    | words: Str {
  no_way_through    | "Step back! That gate’s shut, and they’ve nowhere to go."
  crowding          | "Step back! They only fit one at a time, and you’re wedging them."
  cornered          | "Step back! You’ve got them pinned on the fence."
  ahead_of_shoulder | "You’re ahead of her shoulder, so she’s turning back. Get behind it."
  open_yard_gate    | "Set your gates first. Open the yard gate, so they’ve somewhere to go."
  open_race_gate    | "The race is a dead end until you open the race gate."
  fetch_back        | "There’s a stray in the wrong pen. Open that pen’s return gate and bring her round again, or finish as it is."
  shut_return       | "Shut the return gate once she’s through, or the rest will follow."
  sort              | "Here they come. Orange stripes to the ewe pen, blue spots to the lamb pen."
  start_the_race    | "She’s stalled in the race. Stand off to the side, just behind her shoulder."
  drive             | "Go wide round behind them, and walk them at the gateway."
  feed_the_race     | "Just touch the back of the mob with your circle. The leaders will find the race."
}

// The boss has no next step to give once the job is done, since the run ends there.
pub fn advise(run: Run) -> Advice? {
  if run.flock.filter_map(it => about(it.trouble)).min_by(it => Int(it)) is some(advice) {
    return advice
  }

  match run.score().outcome() {
    :unfinished => next_step(run)
    :strays => Advice.fetch_back
    :done => none
  }
}

fn next_step(run: Run) -> Advice {
  is_holding = has_sheep(run, :holding)
  if is_holding and not run.latches.is_open(:yard) { return :open_yard_gate }
  if not run.latches.is_open(:race) { return :open_race_gate }
  if is_holding and (run.latches.is_open(:ewe_return) or run.latches.is_open(:lamb_return)) {
    return :shut_return
  }

  if run.flock.any(it => it.pen == :race and it.velocity.x > 0.2) { return :sort }
  if has_sheep(run, :race) { return :start_the_race }
  if is_holding { :drive } else { :feed_the_race }
}

fn has_sheep(run: Run, pen: Pen) -> Bool { run.flock.any(it => it.pen == pen) }

table about(trouble: Trouble?) -> Advice? {
  some(:jam(:shut_gate)) => Advice.no_way_through
  some(:jam(:queue))     => Advice.crowding
  some(:jam(:fence))     => Advice.cornered
  some(:turnback)        => Advice.ahead_of_shoulder
  else                   => none
}
