// The keyboard. Walking keys act for as long as they're held, and the rest are shortcuts.
import vectors { vec2 }
import widgets/shortcuts { Command, Keys }
import ../rules/gates { Gate }
import ../sim/ground { Vec, still }
import ./session

pub type Shortcut = toggle(Gate) | pause | resume

pub table gate_key(gate: Gate) -> Keys {
  :yard        => "1"
  :race        => "2"
  :ewe_return  => "3"
  :lamb_return => "4"
  :sorting     => "space"
}

// These go by where a key is, so they're in the same place on any keyboard.
table way_of(code: Str) -> Vec? {
  "ArrowUp" or "KeyW"    => vec2(0.0, -1.0)
  "ArrowDown" or "KeyS"  => vec2(0.0, 1.0)
  "ArrowLeft" or "KeyA"  => vec2(-1.0, 0.0)
  "ArrowRight" or "KeyD" => vec2(1.0, 0.0)
  else                   => none
}

var held: List<Text> = []
var listener = shortcuts.Listener()

fn commands(is_on_control: Bool) -> List<Command<Shortcut>> {
  // Until work starts, Space is left to press whichever button has the focus.
  gates = Gate.all.filter(
    gate => session.takes_orders
      and (gate != :sorting or session.phase == :working or not is_on_control)
  )
  var all = gates.map(gate => Command {
    id: Shortcut.toggle(gate),
    label: gate.title,
    keys: gate_key(gate),
  })

  if session.phase == :working { all.push(Command { id: :pause, label: "Pause", keys: "p" }) }
  if session.phase == :paused {
    all.push(Command { id: :resume, label: "Carry on", keys: "p" })
  }

  all
}

pub fn press(event: KeyEvent) {
  is_plain = not (event.ctrl or event.meta or event.alt)
  if way_of(event.code) is not none and is_plain and session.takes_orders {
    event.prevent_default()
    if not @held.has(event.code) { @held.push(event.code) }
    steer()
    return
  }

  shortcut = @listener.press(event, commands(not event.target_is_self)) else return
  if event.repeat { return }
  match shortcut {
    :toggle(gate) => session.toggle(gate)
    :pause => session.pause()
    :resume => session.start()
  }
}

pub fn release(event: KeyEvent) {
  if not @held.has(event.code) { return }
  @held.retain(code => code != event.code)
  steer()
}

fn steer() {
  var way = still
  for each_way in @held.filter_map(code => way_of(code)) { way += each_way }
  if way != still and session.takes_orders {
    session.walk(:walk_along(way))
  } else {
    session.stand()
  }
}

// A key that's let go in another window is never reported, and nobody is minding the sheep.
task pause_when_away {
  loop {
    await Window.wait_for(["blur", "visibilitychange"])
    @held.clear()
    session.stand()
    session.pause()
  }
}
