// Runs a strike: the leader feels its way down, the bolt flashes, and the thunder arrives.
import ./mixer { length_of }
import ./session
import ./sketch { Sketch }
import ./speaker { Speaker }
import ./storm { sample_rate }

// The leader also covers the time that it takes to work out the thunder.
const leader_ms = 500.0

// A leader's number is how far it has got, from 0 to 1. After the flash, it's the time in samples.
pub type Phase = resting | leader(F64) | after_flash(Int)

pub var phase = Phase.resting
pub var volume = 80

// The storm whose thunder last ran to its end.
pub var last_played: Sketch? = none
pub live has_played = @last_played is not none

// Whether any thunder has begun, even if it was then stopped.
pub var has_struck = false

// Whether the browser kept a thunder silent, and has played nothing since.
pub var was_silent = false

// A moment that's being pointed at on the timeline. It's shown, but makes no sound.
pub var peek: Size? = none

pub live shown: Phase = if @phase == :resting and @peek is some(at) {
  :after_flash(at)
} else {
  @phase
}

pub fn strike() { play(none) }
pub fn play_from(start: Size) { play(start) }

pub fn peek_at(moment: Size?) {
  if @phase == :resting { @peek = moment }
}

// Stops the thunder, and shows one moment of it.
pub fn seek(moment: Size) {
  stop()
  @peek = moment
}

pub fn stop() {
  play.stop()
  Speaker.hush()
  @phase = :resting
  @peek = none
}

pub fn set_volume(percent: Int) {
  @volume = percent

  // The ear hears equal steps along a curve, and not along a line.
  Speaker.set_volume((F64(percent) / 100.0).powi(2))
}

// Plays from a number of samples after the flash, or from the leader if that's none.
action play(start: Size?) {
  restart if running

  Speaker.hush()
  Speaker.wake()
  set_volume(@volume)
  @peek = none
  if start is some(moment) { @phase = :after_flash(moment) } else { await grow_leader() }
  await until session.thunder is not none
  @has_struck = true
  await roll_thunder(start else 0)
  @phase = :resting
  @last_played = session.sketch
}

fn grow_leader() {
  @phase = :leader(0.0)
  began = await Window.next_frame()
  loop {
    progress = ((await Window.next_frame()) - began) / leader_ms
    @phase = :leader(min(progress, 1.0))
    if progress >= 1.0 { return }
  }
}

// The time is always taken from the start, so a slow or hidden tab doesn't fall behind its sound.
fn roll_thunder(start: Size) {
  // With nothing left to play, the silence isn't the browser's doing.
  if start >= length_of(session.storm) { return }

  began = await Window.next_frame()
  var due = start, is_sounding = false
  loop {
    // The picture waits for the speaker, whose lag may change at any time.
    heard = due - samples_in(Speaker.lag() * 1_000.0)
    if heard >= length_of(session.storm) { break }

    if is_sounding {
      Speaker.catch_up(due)
    } else if session.thunder is some(sound) {
      is_sounding = Speaker.play(sound, due)
      if is_sounding { @was_silent = false }
    }

    // It never goes back, or it could flash twice.
    reached = if @phase is :after_flash(now) { now } else { 0 }
    if heard >= reached { @phase = :after_flash(heard) }
    due = start + samples_in((await Window.next_frame()) - began)
  }

  // A sound that the browser has paused would otherwise go on later, with no picture.
  Speaker.hush()
  @was_silent = not is_sounding
}

fn samples_in(milliseconds: F64) -> Size {
  (milliseconds * F64(sample_rate) / 1_000.0).to_int_clamped(0, 1 << 40)
}
