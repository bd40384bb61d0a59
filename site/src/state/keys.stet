// The keyboard. Walking keys act for as long as they're held, and the rest are shortcuts.
import vectors { vec2 }
import widgets/shortcuts { Command, Keys }
import ../rules/gates { Gate }
import ../sim/ground { Vec, still }
import ./session

pub type Shortcut = toggle(Gate) | pause

pub table gate_key(gate: Gate) -> Keys {
  :yard        => "1"
  :race        => "2"
  :ewe_return  => "3"
  :lamb_return => "4"
  :sorting     => "space"
}

// These go by where a key is, so they're in the same place on any keyboard.
table way_of(code: Str) -> Vec? {
  "ArrowUp" or "KeyW"    => vec2(0.0, -1.0)
  "ArrowDown" or "KeyS"  => vec2(0.0, 1.0)
  "ArrowLeft" or "KeyA"  => vec2(-1.0, 0.0)
  "ArrowRight" or "KeyD" => vec2(1.0, 0.0)
  else                   => none
}

var held: List<Text> = []
var listener = shortcuts.Listener()

fn gate_command(gate: Gate) -> Command<Shortcut> {
  Command { id: Shortcut.toggle(gate), label: gate.title, keys: gate_key(gate) }
}

fn commands(is_on_control: Bool) -> List<Command<Shortcut>> {
  var all: List<Command<Shortcut>> = [Command { id: Shortcut.pause, label: "Pause", keys: "p" }]
  if session.takes_orders { all.append(Gate.all.map(gate_command)) }

  // Until work starts, Space is left to press whichever button has the focus.
  if session.phase == :ready and is_on_control { all.retain(it => it.keys != "space") }
  all
}

pub fn press(event: KeyEvent) {
  is_plain = not (event.ctrl or event.meta or event.alt)
  if way_of(event.code) is not none and is_plain and session.is_her_turn {
    event.prevent_default()
    if not @held.has(event.code) { @held.push(event.code) }
    steer()
    return
  }

  shortcut = @listener.press(event, commands(not event.target_is_self)) else return
  if event.repeat { return }
  match shortcut {
    :toggle(gate) => session.toggle(gate)
    :pause => if session.phase == :paused { session.start() } else { session.pause() }
  }
}

pub fn release(event: KeyEvent) {
  if not @held.has(event.code) { return }
  @held.retain(code => code != event.code)
  steer()
}

fn steer() {
  var way = still
  for each_way in @held.filter_map(code => way_of(code)) { way += each_way }
  if way != still and session.is_her_turn {
    session.walk(:walk_along(way))
  } else {
    session.stand()
  }
}

// A key that's let go in another window is never reported, and nobody is minding the sheep.
task pause_when_away {
  loop {
    await Window.wait_for(["blur", "visibilitychange"])
    @held.clear()
    session.stand()
    session.pause()
  }
}
