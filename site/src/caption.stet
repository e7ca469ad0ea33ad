// The line of text over the lake, which says what's happening and what to try next.
import ./gestures
import ./session
import ./words

pub live text: Text = if gestures.stroke is some(stroke) {
  if stroke.has_ink() {
    "Let go to strike."
  } else {
    "That's as long as a bolt can be. Let go to strike."
  }
} else if gestures.is_walking {
  "You're {words.bearing(session.storm.listener - session.storm.bolt.foot().x)}."
} else if gestures.was_too_short {
  "That was too short. Hold, and drag from the cloud to the ground."
} else {
  "Draw a line from the cloud to the ground."
}
