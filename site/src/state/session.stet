// The run that's in the yards now, and the clock that drives it.
import ../rules/gates { Gate }
import ../rules/record { RecordComparison }
import ../sim/advice { Advice, advise }
import ../sim/attempt { Attempt }
import ../sim/frame { Frame }
import ../sim/ground { tick_seconds, ticks_per_second }
import ../sim/hand { Order }
import ../sim/jobs { Job }
import ../sim/run { Run }
import ./animation { on_every_frame }
import ./logbook

pub type Phase = ready | working | paused | finished

pub var attempt = Attempt(Run(:house))
pub var phase = Phase.ready

pub live is_practice = @attempt.is_practice()

// The old hand has the controls, and the player is only watching.
pub live is_watching = @attempt.origin == :watched

pub var boss_says = Advice.open_yard_gate
var said_at_tick = 0

pub live run = @attempt.run
pub live job = @run.job
pub live score = @run.score()

// Standing idle is calm, but it isn't a run.
live is_entered =
  @phase == :finished and @attempt.origin == :fresh and @score.unsorted < @score.flock()

// Where a finished run stands in the logbook. Of runs that tie, the newest is listed last.
pub live place: Int? = if @is_entered {
  logbook.standings(@job).find_last_where(it => it == @score).map(index => index + 1)
} else {
  none
}

// This is settled as a run is entered, so that no later run, in any tab, changes what she was told.
var last_comparison: RecordComparison? = none
pub live record_comparison: RecordComparison? = if @is_entered { @last_comparison } else { none }

pub live is_her_turn = @phase != :finished and not @is_watching
pub live takes_orders = @is_her_turn and @phase != :paused

// The picture trails the run by up to a tick, so that it can move smoothly between two of them.
var previous = Run(:house).frame()
var part_of_tick = 0.0

live latest = @attempt.film.frames[@run.ticks]
pub live frame: Frame = @previous.toward(@latest, @part_of_tick)

pub fn prepare(job: Job) { set_up(Attempt(Run(job))) }

fn set_up(take next: Attempt) {
  @attempt = next
  @previous = @latest
  @phase = :ready
  if advise(@run) is some(advice) { say(advice) }
}

pub fn start() {
  if @phase is :ready | :paused { @phase = :working }
}

pub fn watch() {
  set_up(Attempt(Run(@job), is_watched: true))
  start()
}

pub fn take_over(at_tick: Int) { set_up(@attempt.taken_over(at_tick)) }

pub fn back_to_original() {
  set_up(@attempt.original())
  @phase = :finished
}

pub fn pause() {
  if @phase == :working { @phase = :paused }
}

pub fn finish() {
  if @phase == :finished { return }
  @phase = :finished
  if @is_entered { @last_comparison = logbook.enter(@attempt) }
}

// Her first move starts the clock. One that's made during a pause waits for it to end.
pub fn walk(order: Order) {
  if not @is_her_turn { return }
  if @phase == :ready { start() }
  @attempt.give(order)
}

pub fn stand() { @attempt.give(:stand) }

pub fn toggle(gate: Gate) {
  if not @takes_orders { return }
  start()
  @attempt.toggle(gate)
}

task keep_time {
  run while @phase == :working

  await on_every_frame(seconds => advance(seconds))
}

fn advance(seconds: F64) {
  @part_of_tick += seconds / tick_seconds
  while @part_of_tick >= 1 {
    @part_of_tick -= 1
    if @phase == :working { tick() }
  }
}

fn tick() {
  @previous = @latest
  @attempt.tick()
  hear_the_boss()
  if @run.is_over() { finish() }
}

// Advice stays up long enough to be read, unless there's something more pressing to say.
fn hear_the_boss() {
  next = advise(@run) else return
  is_read = @run.ticks - @said_at_tick >= 2 * ticks_per_second
  if Int(next) < Int(@boss_says) or (is_read and next != @boss_says) { say(next) }
}

fn say(advice: Advice) { (@boss_says, @said_at_tick) = (advice, @run.ticks) }
