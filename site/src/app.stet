import ./gestures
import ./stage { Stage }

view Page() {
  <main class="dark" on.keydown.escape={gestures.call_off()}>
    <Stage/>
  </main>
}
