// A button for each gate, which says how it's set.
import widgets/shortcuts { KeyCaps }
import ../rules/gates { Gate }
import ../scene/figures { SheepIcon }
import ../state/keys { gate_key }
import ../state/session
import ./work_button { WorkButton }

pub view GateBar() {
  <div class="gate-bar" role="group" aria-label="Gates">
    for gate in [Gate.yard, Gate.race, Gate.ewe_return, Gate.lamb_return] {
      <GateButton gate={gate}/>
    }
    <SortingButton/>
  </div>
}

view GateButton(gate: Gate) {
  live is_open = session.run.latches.is_open(gate)

  <WorkButton
    class="plain gate"
    aria-label={gate.title}
    aria-pressed={@is_open}
    disabled={not session.takes_orders}
    on.press={session.toggle(gate)}
  >
    <span>{gate.title}<KeyCaps keys={gate_key(gate)}/></span>
    <strong>
      if @is_open { "Open" } else { "Shut" }
    </strong>
  </WorkButton>
}

view SortingButton() {
  live kind = session.run.latches.sorting_for()
  live next = session.run.lined_up().first()?.kind

  <WorkButton
    class="plain gate sorting for-{@kind.name}"
    aria-label="Sorting gate"
    aria-describedby="sorting-to"
    disabled={not session.takes_orders}
    on.press={session.toggle(:sorting)}
  >
    <span>"Sorting gate"<KeyCaps keys={gate_key(:sorting)}/></span>
    <strong id="sorting-to">"To the {@kind.name} pen"</strong>
    if @next is some(next) {
      <span class="next" class.wrong-way={next != @kind}>
        <SheepIcon class="small-sheep" kind={next}/>
        "Next: {next.name}"
      </span>
    }
  </WorkButton>
}
