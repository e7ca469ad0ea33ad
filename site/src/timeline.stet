// The thunder from left to right, from the flash until it has died away. It has the sound's wave
// above the number of segments that make it, both in the bolt's own colors.
import ./lightning { hue_at }
import ./limiter { full_scale }
import ./mixer { length_of }
import ./playback
import ./session
import ./storm { sample_rate, seconds, tenth_length }
import ./summary
import ./words

// The drawing is in seconds across, and in these units down.
const wave_middle = 32.0
const wave_height = 31.0
const baseline = 100.0
const tallest_bar = 32.0

const wave_columns = 600

// In whole seconds, so that the scale seldom changes as the listener walks.
live span = length_of(session.storm).ceil_div(sample_rate)
live cursor: Int? = if playback.shown is :after_flash(now) { now } else { none }

fn sample_under(event: PointerEvent) -> Size {
  (event.x / event.width * F64(@span * sample_rate)).to_int_clamped(0, length_of(session.storm))
}

fn press_key(event: KeyEvent) {
  // With either of these, an arrow key is the browser's Back or Forward.
  if event.alt or event.meta { return }

  here = @cursor else session.storm.first().delay
  match event.key {
    "ArrowLeft" | "ArrowDown" => playback.seek(max(here - tenth_length, 0))
    "ArrowRight" | "ArrowUp" => playback.seek(min(here + tenth_length, length_of(session.storm)))
    "Enter" | " " => playback.play_from(here)
    else => return
  }

  event.prevent_default()
}

pub view Timeline() {
  <div class="timeline">
    <div class="rows" aria-hidden="true"><span>"Sound"</span><span>"Segments"</span></div>
    <div
      class="plot"
      role="slider"
      tabindex="0"
      aria-label="Time since the flash"
      aria-valuemin="0"
      aria-valuemax={@span}
      aria-valuenow={if @cursor is some(now) { seconds(now).to_fixed(1) } else { "0" }}
      on.pointermove={playback.peek_at(sample_under(event))}
      on.pointerleave={playback.peek_at(none)}
      on.blur={playback.peek_at(none)}
      on.click={playback.play_from(sample_under(event))}
      on.keydown={press_key(event)}
    >
      <svg viewBox="0 0 {@span} {baseline}" preserveAspectRatio="none" aria-hidden="true">
        <Colors/>
        <line class="silence" x2={@span} y1={wave_middle} y2={wave_middle}/>
        <Wave/>
        <Bars/>
      </svg>
      <Ticks/>
      if @cursor is some(now) {
        <div class="cursor" style.left="{100.0 * seconds(now) / F64(@span)}%">
          <span class.flipped={seconds(now) > 0.8 * F64(@span)}>{words.time(now)}</span>
        </div>
      }
    </div>
  </div>
}

view Colors() {
  live first = session.storm.first().delay
  live last = session.storm.last().delay

  <linearGradient
    id="by-time"
    gradientUnits="userSpaceOnUse"
    x1={seconds(@first)}
    x2={seconds(@last)}
  >
    for stop in 0..=8 {
      hue = hue_at(@first + (@last - @first) * stop / 8, session.storm)
      <stop offset={F64(stop) / 8.0} stop-color="hsl({hue} 100% 74%)"/>
    }
  </linearGradient>
}

view Wave() {
  if session.thunder is some(sound) {
    <path class="wave" d={outline(sound.left, 1.0) + outline(sound.right, -1.0)}/>
  }
}

// The left ear's peaks go above the middle, and the right ear's below it.
fn outline(track: [i16], upward: F64) -> Text {
  width = track.size / wave_columns + 1
  var path = "M 0 {wave_middle}"
  for column, samples in track.chunks(width) {
    peak = F64(samples.map(sample => Int(sample).abs()).max() else 0) / F64(full_scale)
    height = wave_middle - upward * peak * wave_height
    path.add(" V {height.to_fixed(1)} H {seconds((column + 1) * width).to_fixed(3)}")
  }

  "{path} V {wave_middle} Z "
}

view Bars() {
  live counts = summary.segments_by_tenth(session.storm)
  live most = @counts.max() else 1

  <g class="bars">
    for tenth, count in @counts key tenth {
      if count == 0 { continue }
      height = tallest_bar * F64(count) / F64(@most)
      <rect x={seconds(tenth * tenth_length)} y={baseline - height} width="0.08" height={height}/>
    }
  </g>
}

view Ticks() {
  live gap = if @span > 18 { 5 } else if @span > 10 { 2 } else { 1 }

  for second in 0..@span {
    if second % @gap != 0 { continue }
    <span class="tick" style.left="{100.0 * F64(second) / F64(@span)}%">
      if second == 0 { "flash" } else { "{second} s" }
    </span>
  }
}
