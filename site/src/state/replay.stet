// The film of the current run, and how far the debrief has played it.
import ../sim/frame { Frame }
import ../sim/ground { ticks_per_second }
import ../sim/moments { Moment }
import ./animation { on_every_frame }
import ./session

const lead_up_ticks = 3 * ticks_per_second

pub live film = session.attempt.film

// This is in ticks, and may fall between two.
var position = 0.0
pub var is_playing = false

// The index of the moment that's being looked at. The replay stops when it gets there.
pub var chosen: Int? = none

pub live tick = @position.to_int_clamped(0, @film.last_tick())
pub live frame: Frame = @film.at(@position)

live stopping_tick = if @chosen is some(index) {
  @film.moments[index].first_tick
} else {
  @film.last_tick()
}

pub live spotlit: Moment? = if @chosen is some(index) and @tick == @stopping_tick {
  @film.moments[index]
} else {
  none
}

pub fn seek(to: Int) {
  @position = F64(to)
  @is_playing = false
  @chosen = none
}

pub fn lead_up_to(moment: Int) {
  seek(max(0, @film.moments[moment].first_tick - lead_up_ticks))
  @chosen = moment
  @is_playing = true
}

pub fn play_or_pause() {
  if @tick == @stopping_tick { @chosen = none }
  if @tick == @film.last_tick() { @position = 0.0 }
  @is_playing = not @is_playing
}

// Each debrief opens with the replay stopped at its end, and no moment chosen. That includes going
// from a practice's debrief straight to the original's. It's done before anything is drawn.
task start_afresh {
  restart on session.phase, session.is_practice

  seek(session.run.ticks)
}

task project {
  run while @is_playing

  await on_every_frame(seconds => advance(seconds))
}

fn advance(seconds: F64) {
  end = F64(@stopping_tick)
  @position = min(@position + seconds * F64(ticks_per_second), end)
  if @position == end { @is_playing = false }
}
