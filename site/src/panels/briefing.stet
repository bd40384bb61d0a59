// What the job is, before she starts.
import icons { Icon }
import ../rules/scoring { stress_limit }
import ../rules/yards { Kind }
import ../scene/figures { SheepIcon }
import ../sim/jobs { Job }
import ../state/logbook
import ../state/session
import ../words/numbers { clock }

table blurb(job: Job) -> Str {
  :house   => "A few quiet pets who take their time. Learn the yards on them."
  :weaning => "A fuller yard and a quicker race. Keep one eye on the sorting gate."
  :hill    => "They hardly see people. They shy from a long way off, and they run the race."
}

pub view Briefing() {
  live job = session.job

  <h2>"Sort the lambs from the ewes"</h2>
  <div class="segmented" role="group" aria-label="Job">
    for choice in Job.all {
      <button aria-pressed={choice == @job} on.click={session.prepare(choice)}>
        {choice.title}
      </button>
    }
  </div>
  <p class="muted">{blurb(@job)}</p>
  <p class="record">
    if logbook.record(@job) is some(seconds) {
      "Your record: {clock(seconds)}"
    } else {
      "No record yet"
    }
  </p>
  <ul class="mob">
    <Headcount kind={:ewe} count={@job.ewes}/>
    <Headcount kind={:lamb} count={@job.lambs}/>
  </ul>
  <ol>
    <li><b>"Open gates 1 and 2."</b>" Sheep balk at a dead end."</li>
    <li>
      <b>"Walk up behind them."</b>
      " Press the ground, or use the arrow keys. They move off from the edge of your circle."
    </li>
    <li><b>"Swing the sorting gate"</b>" as they file down the race, the narrow lane."</li>
    <li><b>"Step back"</b>" before their stress passes {stress_limit}%."</li>
  </ol>
  <div class="actions">
    <button class="primary" on.click={session.start()}>
      <Icon name={icons.play}/>"Start work"
    </button>
    <button on.click={session.watch()}><Icon name={icons.eye}/>"Watch the old hand"</button>
  </div>
}

view Headcount(kind: Kind, count: Int) {
  <li class={kind.name}>
    <SheepIcon class="small-sheep" kind={kind}/>
    "{count} {kind.name}s"
  </li>
}
