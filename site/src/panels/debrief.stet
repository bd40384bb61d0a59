// How the run went.
import icons { Icon }
import ../rules/record { RecordComparison }
import ../rules/scoring { Outcome, stress_limit }
import ../state/logbook
import ../state/replay
import ../state/session
import ../words/numbers { clock, clock_at }
import ./moment_list { MomentList }
import ./practice { BackToOriginal, Comparison }
import ./score_figures { ScoreFigures }

table headline(is_calm: Bool, outcome: Outcome) -> Str {
  false | _           => "Too rough"
  true  | :unfinished => "Calm, but unfinished"
  true  | :strays     => "Calm, with strays"
  true  | :done       => "Calm and clean"
}

fn record_line(comparison: RecordComparison, seconds: Int) -> Text {
  match comparison {
    :first => "Your first record for this mob."
    :quicker(was) => "New record, {clock(was - seconds)} quicker than your {clock(was)}."
    :equal => "That equals your record of {clock(seconds)}."
    :slower(was) => "{clock(seconds - was)} off your record of {clock(was)}."
  }
}

pub view Debrief() {
  live score = session.score
  live tensest = replay.film.tensest_tick()

  // The focus comes here, so that a last press of Space doesn't land on a button.
  <h2 tabindex="-1" autofocus class.danger={not @score.is_calm()}>
    {headline(@score.is_calm(), @score.outcome())}
  </h2>
  if session.attempt.origin is :practice(from, original) {
    <p><b>"Practice"</b>" from {clock_at(from)}. It isn’t entered in your logbook."</p>
    <Comparison practice={@score} original={original.run.score()}/>
  } else {
    <ScoreFigures score={@score}/>
  }
  <p class="peak">
    if @score.peak_stress == 0 {
      "Not one of them was frightened."
    } else {
      "Stress peaked at "
      <button class="link" on.click={replay.seek(@tensest)}>
        "{@score.peak_stress}% at {clock_at(@tensest)}"
      </button>
      if @score.is_calm() {
        ", within the limit."
      } else {
        ". That’s over {stress_limit}%, so any calm run beats this one."
      }
    }
  </p>
  if session.place is some(place) {
    <p>"It’s number {place} of {logbook.standings(session.job).size} in your logbook."</p>
  } else if session.is_watching {
    <p>"That was the old hand’s run. Now see if you can match it."</p>
  }
  if session.record_comparison is some(comparison) {
    <p class="record">{record_line(comparison, @score.seconds)}</p>
  }
  <MomentList/>
  <div class="actions">
    <BackToOriginal/>
    <button class="primary" on.click={session.prepare(session.job)}>
      <Icon name={icons.rotate_ccw}/>"Back to the yards"
    </button>
  </div>
}
