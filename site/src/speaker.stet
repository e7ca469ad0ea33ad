// Plays a thunder. It's a port so that tests can hear what the page plays.
import browser
import ./storm { sample_rate, seconds }
import ./thunder { Thunder, full_scale }

pub port Speaker {
  // A browser only allows sound that begins with a press, so call this during one.
  wake()

  // How many seconds a sound takes to come out, which is long for wireless headphones.
  lag() -> F64

  // Plays from the sample `start`. It returns false if the browser isn't allowing sound yet.
  play(thunder: Thunder, start: Size) -> Bool
  hush()
  set_volume(level: F64)
}

data Output { context: AudioContext, volume: GainNode }

var output: Output? = none
var playing: (AudioBufferSourceNode, GainNode)? = none

pub data WebAudio {}

pub WebAudio is Speaker {
  fn wake(self) {
    if speaker.output is none and window.supports("AudioContext") { speaker.output = open_output() }
    if speaker.output is some(opened) { resume(opened.context) }
  }

  fn lag(self) -> F64 {
    context = speaker.output?.context else return 0.0
    if not context.supports("outputLatency") { return 0.0 }

    lag = context.output_latency
    if lag.is_finite() { lag.clamp(0.0, 0.5) } else { 0.0 }
  }

  fn play(self, thunder: Thunder, start: Size) -> Bool {
    Output { context, volume } = speaker.output else return false
    if context.state != :running { return false }

    source = AudioBufferSourceNode(context, buffer: buffer_of(thunder))
    fader = GainNode(context)
    source.connect(fader)
    fader.connect(volume)
    source.start(0, seconds(start))
    speaker.playing = (source, fader)
    true
  }

  // A sound that stopped dead would click, so this fades it for a moment first.
  fn hush(self) {
    (source, fader) = speaker.playing.take() else return
    now = source.context.current_time
    fader.gain.set_target_at_time(0, now, 0.015)
    source.stop(now + 0.1)
  }

  fn set_volume(self, level: F64) {
    if speaker.output is some(opened) { opened.volume.gain.value = level }
  }
}

fn open_output() -> Output? {
  context = AudioContext(sample_rate: sample_rate) catch _ { return none }
  volume = GainNode(context)
  volume.connect(context.destination)
  Output { context, volume }
}

// If the browser refuses, the context stays suspended, and `play` reports that.
action resume(context: AudioContext) {
  overlap if running

  await context.resume() catch _ {}
}

fn buffer_of(thunder: Thunder) -> AudioBuffer {
  buffer = AudioBuffer(length: thunder.left.size, number_of_channels: 2, sample_rate: sample_rate)
  buffer.copy_to_channel(as_floats(thunder.left), 0)
  buffer.copy_to_channel(as_floats(thunder.right), 1)
  buffer
}

fn as_floats(track: [i16]) -> List<F32> { track.map(sample => F32(sample) / F32(full_scale)) }
