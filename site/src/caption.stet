// The line of text over the lake, which says what's happening and what to try next.
import ./gestures { Setback }
import ./playback
import ./session
import ./sharing
import ./words

const how_to_draw = "Follow a ring for a crack, or cross them for a rumble. Let go to strike."

pub live text: Text = about_gesture() else about_thunder()

fn about_gesture() -> Text? {
  if gestures.stroke is some(stroke) {
    return if stroke.has_ink() {
      how_to_draw
    } else {
      "That's as long as a bolt can be. Let go to strike."
    }
  }

  if gestures.sprout is some(sprout) {
    if not session.sketch.has_ink_for_branch() { return about_setback(:no_branch(:no_ink)) }
    return if sprout.is_out_of_ink {
      "That's the last of the ink. Let go to strike."
    } else {
      how_to_draw
    }
  }

  if gestures.is_walking {
    return "You're {words.bearing(session.storm.listener - session.storm.bolt.foot().x)}."
  }

  about_setback(try gestures.setback)
}

table about_setback(setback: Setback) -> Str {
  :short_line            => "That was too short. Hold, and drag from the cloud to the ground."
  :no_branch(:too_short) => "That was too short. Hold, and drag from the bolt to add a branch."
  :no_branch(:too_close) => "That branch would be too short to see. Drag farther from the bolt."
  :no_branch(:no_ink)    => "The ink is used up. A bolt and its branches share 15 km."
}

fn about_thunder() -> Str {
  match playback.phase {
    :after_flash(now) if now >= session.storm.first().delay =>
      "Each part glows as its sound reaches you."
    :after_flash(_) | :leader(_) => "Count the seconds. The sound is on its way."
    :resting if playback.peek is not none =>
      "What glows is what you hear at this moment. Click to listen from here."
    :resting if playback.was_silent => "This browser didn't let the thunder sound. Try Strike."
    :resting => next_step(
      is_unheard_link: sharing.is_from_link and playback.last_played != session.sketch,
      has_branches: not session.sketch.branches.is_empty(),
      has_ink: session.sketch.has_ink_for_branch(),
      has_struck: playback.has_struck,
    )
  }
}

table next_step(is_unheard_link: Bool, has_branches: Bool, has_ink: Bool, has_struck: Bool) -> Str {
  true | true | _    | _    => "Turn your sound on, and press Strike. Click or tap a branch to remove it."
  true | _    | _    | _    => "Turn your sound on, and press Strike to hear this bolt."
  _    | true | true | _    => "Drag from the bolt to add a branch. Click or tap one to remove it."
  _    | true | _    | _    => "The ink is used up. Click or tap a branch to remove it."
  _    | _    | true | true => "Now hear the same bolt from somewhere else, or drag from it to add a branch."
  _    | _    | _    | true => "Now hear the same bolt from somewhere else, or draw another."
  _    | _    | _    | _    => "Turn your sound on, and draw a line from the cloud to the ground."
}
