// What the thunder is like, in words and numbers.
import ./session
import ./summary
import ./words

pub view Figures() {
  live first = session.storm.first()
  live together = summary.percent_together(session.storm)

  <div class="figures">
    <hgroup>
      <h2>{summary.character(session.storm.is_close(), @together)}</h2>
      <p>"{@together}% of its strength arrives within half a second"</p>
    </hgroup>
    <dl>
      <div><dt>"Nearest"</dt><dd>{words.distance(@first.distance)}</dd></div>
      <div><dt>"First heard"</dt><dd>{words.time(@first.delay)}</dd></div>
      <div><dt>"Last heard"</dt><dd>{words.time(session.storm.last().delay)}</dd></div>
      <div><dt>"Segments"</dt><dd>{session.storm.bolt.segments.size.with_commas()}</dd></div>
    </dl>
  </div>
}
