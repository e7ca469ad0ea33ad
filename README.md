# Draw Your Own Thunder

Draw a line from the cloud to the ground, and it becomes forked lightning. The page then works out
that bolt's thunder for the place where you stand, by adding up a sound from each of its few
thousand segments. Nothing is recorded. You count the seconds, and see each part glow as it's heard.

It's written in Stet, whose pages are experimental. It has only been tried in Chromium.

    stet run --watch    # serves it at http://127.0.0.1:8080, and needs Node 22.15 or later
    stet release        # writes the site to site/dist

## Using it

- **Draw** in the sky. The rings are a second of sound apart, so follow one for a crack, or cross
  them for a rumble. Crack, Rumble, Three claps and Surprise draw a bolt for you.
- **Move** by dragging the figure or clicking the ground, and the same bolt strikes again. With the
  focus on the figure, the arrow keys walk it and Enter strikes.
- **Point at the timeline** to see which parts make the sound at that moment, and click to listen
  from there. The arrow keys and Enter do the same. The left ear's wave is above the line.
- **Escape** calls off a drag, or else stops the thunder.
- **Copy link** shares the bolt and your place, and **Save sound** gives a WAV file.

## The rules

These are proved for every bolt and every place, by `stet prove`. The proofs are about calls that
return. That the bolt finishes growing, and that nothing panics, is only tested.

| Rule | What's proved | Where |
|-|-|-|
| The first sound comes from the nearest segment, delayed by its distance | Each segment is delayed by its distance at 343 m/s, to the sample. Both ears' tracks are silent until the nearest one is due, and aren't silent at that sample. | storm.stet, thunder.stet |
| Every segment contributes exactly once | The arrivals are the bolt's segments, with none lost or repeated. Each sample is the sum of one voice for each, passed through a limiter. No voice has a gain of zero or is cut short. | storm.stet, thunder.stet |
| Moving the listener leaves the bolt untouched | The bolt is identical after a move, and the arrivals are those for the new place. | storm.stet |
| A bolt runs from cloud to ground | Its trunk has no break, and no segment is longer than 8 m. | bolt.stet |
| The timeline counts every segment | Each tenth of a second has the number that arrive in it. | summary.stet |

A segment's distance is measured to its middle, in whole centimeters.

These are only tested, by `stet test`, which needs Chromium:

- That moving the listener changes the sound, even by one meter.
- How loud and sharp each voice is, and so that equal distances make a crack and stretching away
  makes a rumble. The sound was tuned by measuring it, and nobody has yet checked it by ear.
- That the bolt follows the stroke, and that its forks hang from it.
- Everything on the page: that it plays the right track at the right time, what glows and when, the
  figures, the timeline, gestures that are interrupted, links and the WAV file. Most of those tests
  hear a fake speaker. Of the real one, a test only sees that it starts and doesn't fail.

## What the brief left open

- The world is a flat slice of sky, up to 9 km wide, with the cloud 2 km up. So a distance on the
  screen is the distance that's heard. The hills are only scenery, and there's no wind or echo.
- A line that stops short is joined straight to the cloud and the ground. It ends where it first
  lands, and may be from 150 m to 15 km long.
- Timing is physical, and loudness is only modeled on the real thing. Distance fades a sound less
  than it would outdoors, so that a small speaker can play both a crack and a rumble.
- Nothing sounds until it's asked for. Each strike flashes once, and someone who has asked for less
  motion gets no flash of the sky.

## The code

It's all in site/src.

| Part | Files |
|-|-|
| The rules, with no vars or views | world, stroke, bolt, storm, voices, loudness, thunder, summary, shapes, sketch, wav |
| The state | session, gestures, playback, speaker, sharing |
| The picture | camera, canvas, clouds, scenery, lightning, ripples |
| The views and their words | app, stage, overlay, listener, caption, figures, timeline, toolbar, words |

The page uses Stet's look, icons, toasts and tooltips. It leaves out widgets/shortcuts, since its
keys belong to the two sliders and aren't commands, and extra/gestures, since nothing pans or zooms.
