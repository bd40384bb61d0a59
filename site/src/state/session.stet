// The run that's in the yards now, and the clock that drives it.
import ../sim/frame { Frame }
import ../sim/ground { tick_seconds }
import ../sim/run { Run }

pub var run = Run(:house)

// The picture trails the run by up to a tick, so that it can move smoothly between two of them.
var previous = Run(:house).frame()
var part_of_tick = 0.0

live latest = @run.frame()
pub live frame: Frame = @previous.toward(@latest, @part_of_tick)

task keep_time {
  var last = await Window.next_frame()
  loop {
    now = await Window.next_frame()

    // A hidden tab gets no frames, and the sheep shouldn't make up for lost time when it's back.
    advance(min(now - last, 250.0) / 1000)
    last = now
  }
}

fn advance(seconds: F64) {
  @part_of_tick += seconds / tick_seconds
  while @part_of_tick >= 1 {
    @part_of_tick -= 1
    @previous = @run.frame()
    @run.tick()
  }
}
