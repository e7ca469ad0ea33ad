import icons { Icon }
import ./gestures
import ./playback
import ./session
import ./shapes { Shape }
import ./sharing

fn try_shape(shape: Shape) {
  gestures.call_off()
  session.grow_shape(shape)
  playback.strike()
}

fn flip_forks() {
  gestures.call_off()
  session.flip_forks()
  playback.strike()
}

pub view Toolbar() {
  live is_playing = playback.phase != :resting

  <div class="toolbar">
    <button
      class="primary"
      on.click={if @is_playing { playback.stop() } else { playback.strike() }}
    >
      <Icon name={if @is_playing { icons.square } else { icons.zap }}/>
      if @is_playing { "Stop" } else { "Strike" }
    </button>
    <div class="shapes" role="group" aria-label="Bolts to try">
      <span>"Or try"</span>
      for shape in Shape.all {
        <button on.click={try_shape(shape)}>{shape.label}</button>
      }
    </div>
    <label class="forks">
      <input
        type="checkbox"
        role="switch"
        checked={session.sketch.has_forks}
        on.change={flip_forks()}
        on.keydown.enter={if not event.repeat { flip_forks() }}
      />
      "Forks"
    </label>
    <div class="volume">
      <Icon name={if playback.volume == 0 { icons.volume_x } else { icons.volume_2 }}/>
      <input
        type="range"
        aria-label="Volume"
        min="0"
        max="100"
        value={playback.volume}
        on.input={playback.set_volume(value)}
      />
    </div>
    <div class="sharing">
      <button class="ghost" data-tip="Copy a link to this bolt" on.click={sharing.copy_link()}>
        <Icon name={icons.link}/><span>"Copy link"</span>
      </button>
      <button
        class="ghost"
        data-tip="Save this thunder as a WAV file"
        on.click={sharing.save_sound()}
      >
        <Icon name={icons.download}/><span>"Save sound"</span>
      </button>
    </div>
  </div>
}
