// The film of the current run, and how far the debrief has played it.
import ../sim/film { Film }
import ../sim/frame { Frame }
import ../sim/ground { ticks_per_second }
import ../sim/run { Run }

pub var film = Film(Run(:house).frame())

// This is in ticks, and may fall between two.
var position = 0.0
pub var is_playing = false

pub live tick = @position.to_int_clamped(0, @film.last_tick())
pub live frame: Frame = @film.at(@position)

pub fn begin_film(first: Frame) {
  @film = Film(first)
  seek(0)
}

pub fn record(next: Frame) { @film.record(next) }

pub fn seek(to: Int) {
  @position = F64(to)
  @is_playing = false
}

pub fn play_or_pause() {
  if @tick == @film.last_tick() { @position = 0.0 }
  @is_playing = not @is_playing
}

task project {
  run while @is_playing

  var last = await Window.next_frame()
  loop {
    now = await Window.next_frame()
    end = F64(@film.last_tick())
    @position = min(@position + min(now - last, 250.0) / 1000 * F64(ticks_per_second), end)
    if @position == end { @is_playing = false }
    last = now
  }
}
