import widgets/toasts
import widgets/tooltips
import ./figures { Figures }
import ./gestures
import ./playback
import ./speaker { Speaker, WebAudio }
import ./stage { Stage }
import ./timeline { Timeline }
import ./toolbar { Toolbar }

with Speaker = WebAudio {}

view Page() {
  <main
    class="dark"
    on.keydown.escape={if gestures.is_idle { playback.stop() } else { gestures.call_off() }}
  >
    <Stage/>
    <section class="panel" aria-label="The thunder">
      <Figures/>
      <Timeline/>
      <Toolbar/>
    </section>
    <toasts.ToastList/>
    <tooltips.Tooltips/>
  </main>
}
