// A run's three figures, at work and in the debrief.
import ../rules/scoring { Score }
import ../words/numbers { clock, right_of_flock }

pub view ScoreFigures(score: Score, warns_of_strays: Bool = false) {
  <dl class="figures">
    <div><dt>"Right pen"</dt><dd>{right_of_flock(score)}</dd></div>
    <div>
      <dt>"Wrong pen"</dt><dd class.danger={warns_of_strays and score.wrong > 0}>{score.wrong}</dd>
    </div>
    <div><dt>"Time"</dt><dd>{clock(score.seconds)}</dd></div>
  </dl>
}
