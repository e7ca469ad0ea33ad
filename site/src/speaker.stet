// Plays a thunder. It's a port so that tests can hear what the page plays.
import browser
import ./limiter { full_scale }
import ./storm { sample_rate, seconds }
import ./thunder { Thunder }

pub port Speaker {
  // A browser only allows sound that begins with a press, so call this during one.
  wake()

  // How many seconds a sound takes to come out, which is long for wireless headphones.
  lag() -> F64

  // Plays from the sample `start`. It returns false if the browser isn't allowing sound yet.
  play(thunder: Thunder, start: Size) -> Bool

  // Skips ahead to the sample `due`, if the sound has fallen behind it. A browser may pause a sound
  // without a word, as it does while someone is away on another page.
  catch_up(due: Size)
  hush()
  set_volume(level: F64)
}

// A browser's audio clock may move in steps of a tenth of a second, so less than this isn't a
// pause.
const least_pause_seconds = 0.25

data Output { context: AudioContext, volume: GainNode }

// `flash_time` is when the sound's first sample was due, on the audio clock.
data Playing { sound: AudioBuffer, source: AudioBufferSourceNode, fader: GainNode, flash_time: F64 }

var output: Output? = none
var playing: Playing? = none

pub data WebAudio {}

pub WebAudio is Speaker {
  fn wake(self) {
    if speaker.output is none and window.supports("AudioContext") { speaker.output = open_output() }
    if speaker.output is some(opened) { resume(opened.context) }
  }

  fn lag(self) -> F64 {
    context = speaker.output?.context else return 0.0
    if not context.supports("outputLatency") { return 0.0 }

    lag = context.output_latency
    if lag.is_finite() { lag.clamp(0.0, 0.5) } else { 0.0 }
  }

  fn play(self, thunder: Thunder, start: Size) -> Bool {
    opened = running_output() else return false
    start_sound(opened, buffer_of(thunder), start)
    true
  }

  fn catch_up(self, due: Size) {
    opened = running_output() else return
    Playing { sound, flash_time, .. } = speaker.playing else return
    if seconds(due) - (opened.context.current_time - flash_time) < least_pause_seconds { return }

    @hush()
    start_sound(opened, sound, due)
  }

  // A sound that stopped dead would click, so this fades it for a moment first.
  fn hush(self) {
    Playing { source, fader, .. } = speaker.playing.take() else return
    now = source.context.current_time
    fader.gain.set_target_at_time(0, now, 0.015)
    source.stop(now + 0.1)
  }

  fn set_volume(self, level: F64) {
    if speaker.output is some(opened) { opened.volume.gain.value = level }
  }
}

fn open_output() -> Output? {
  context = AudioContext(sample_rate: sample_rate) catch _ { return none }
  volume = GainNode(context)
  volume.connect(context.destination)
  Output { context, volume }
}

fn running_output() -> Output? {
  opened = try @output
  if opened.context.state == :running { opened } else { none }
}

fn start_sound(opened: Output, sound: AudioBuffer, start: Size) {
  source = AudioBufferSourceNode(opened.context, buffer: sound)
  fader = GainNode(opened.context)
  source.connect(fader)
  fader.connect(opened.volume)
  source.start(0, seconds(start))
  flash_time = opened.context.current_time - seconds(start)
  @playing = Playing { sound, source, fader, flash_time }
}

// If the browser refuses, the context stays suspended, and `play` reports that.
action resume(context: AudioContext) {
  overlap if running

  await context.resume() catch _ {}
}

fn buffer_of(thunder: Thunder) -> AudioBuffer {
  buffer = AudioBuffer(length: thunder.left.size, number_of_channels: 2, sample_rate: sample_rate)
  buffer.copy_to_channel(as_floats(thunder.left), 0)
  buffer.copy_to_channel(as_floats(thunder.right), 1)
  buffer
}

fn as_floats(track: [i16]) -> List<F32> { track.map(sample => F32(sample) / F32(full_scale)) }
