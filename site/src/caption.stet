// The line of text over the lake, which says what's happening and what to try next.
import ./gestures
import ./playback
import ./session
import ./sharing
import ./words

pub live text: Text = about_gesture() else about_thunder()

fn about_gesture() -> Text? {
  if gestures.stroke is some(stroke) {
    if not stroke.has_ink() { return "That's as long as a bolt can be. Let go to strike." }
    return "Follow a ring for a crack, or cross them for a rumble. Let go to strike."
  }

  if gestures.is_walking {
    return "You're {words.bearing(session.storm.listener - session.storm.bolt.foot().x)}."
  }

  if gestures.was_too_short {
    return "That was too short. Hold, and drag from the cloud to the ground."
  }

  none
}

fn about_thunder() -> Str {
  match playback.phase {
    :after_flash(now) if now >= session.storm.first().delay =>
      "Each part glows as its sound reaches you."
    :after_flash(_) | :leader(_) => "Count the seconds. The sound is on its way."
    :resting if playback.peek is not none =>
      "What glows is what you hear at this moment. Click to listen from here."
    :resting if playback.was_silent => "This browser didn't let the thunder sound. Try Strike."
    :resting if sharing.is_from_link and playback.last_played != session.sketch =>
      "Turn your sound on, and press Strike to hear this bolt."
    :resting if playback.has_played =>
      "Now hear the same bolt from somewhere else, or draw another."
    :resting => "Turn your sound on, and draw a line from the cloud to the ground."
  }
}
