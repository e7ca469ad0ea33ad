# Draw Your Own Thunder

Draw a line from the cloud to the ground, and it becomes forked lightning. The page then works out
that bolt's thunder for the place where you stand, by adding up a sound from each of its few
thousand segments. Nothing is recorded. You count the seconds, and see each part glow as it's heard.

It's written in Stet, whose pages are experimental. It has only been tried in Chromium.

    stet run --watch    # serves it at http://127.0.0.1:8080, and needs Node 22.15 or later
    stet release        # writes the site to site/dist

## Using it

- **Draw** in the sky. The rings are a second of sound apart, so follow one for a crack, or cross
  them for a rumble. Crack, Rumble, Three claps and Surprise draw a bolt for you.
- **Add a branch** by dragging from the bolt, below the cloud, and **remove one** by clicking or
  tapping it. A mouse near the bolt shows where a branch would begin, and what a click would remove.
- **Turn Forks off** to see and hear just the shape that you drew, and on again to compare.
- **Move** by dragging the figure or clicking the ground, and the same bolt strikes again. With the
  focus on the figure, the arrow keys walk it and Enter strikes. After a key, the line to the nearest
  segment shows until the focus leaves the figure or a strike begins. A keyboard can't draw.
- **Point at the timeline** to see which parts make the sound at that moment, and click to listen
  from there. The arrow keys and Enter do the same. The left ear's wave is above the line.
- **Back and Forward** go from bolt to bolt, with you where you last stood for each. They stop a
  strike and call off a drag. Each new bolt is one step, and so is adding or removing a branch, or
  flipping Forks. Nothing else that you do on the page is. The browser sets two limits (see Limits).
- **Escape** calls off a drag, or else stops the thunder.
- **Copy link** shares the bolt, its branches, your place and whether Forks is on. **Save sound**
  gives a WAV file.

## The rules

`stet prove` proves what's said under each rule, for every bolt and every place, apart from what's
marked *only tested* or *checked*. A checked rule is one that the code tests each time, and it doesn't
go on if the rule is broken. Three gaps are shared by all of them:

- **The controls are only tested.** That's how a drag, a click, a key or the Forks switch becomes a
  change to the bolt, and what the address, Back, Forward, Copy link and Save sound do.
- **The screen and the speaker are only tested.** The proofs end at the two ears' tracks and at the
  call that draws a segment. The pixels, the figures, the heading and the playing come after that.
- **It's only tested that the page finishes its work.** The proofs say what holds when it does.

A segment's distance is measured to its middle, and is rounded down to a whole centimeter.

### The thunder

The claims are in storm, thunder, loudness, voices, bang, damper, summary and wav.

- **The first sound comes from the nearest segment, delayed by its distance.** Each segment's sound
  travels at 343 m/s. Both ears hear nothing until the nearest is due, and hear it at that very sample.
- **Every segment contributes exactly once.** The thunder is the sum of one sound for each segment,
  and none is left out, repeated, cut short or turned down to zero. That sum is then made louder for
  a nearby strike, turned down where it would be flattened, and squeezed where it's very loud.
- **A segment is never louder in the ear that's turned away from it.** All else being equal, the
  formulas for its loudness and sharpness give no more when it's farther off, more end on, or arrives
  with fewer others. How those formulas are fed and combined, and what it sounds like, are only tested.
- **A close strike is a bang, whatever its shape.** A strike is close exactly when a segment of its
  trunk or of a branch is within 150 m. The sound is then turned up until it's checked to have a
  loudness of 16,000 in its first second. It's only turned up for 0.6 s after the nearest of those
  segments is heard, and never from 300 m or more. How the bang fades between 150 and 300 m, and the
  roll that follows it, are only tested.
- **Nothing clips.** No sample reaches the full scale or wraps round.
- **No thunder is flattened.** In no tenth of a second from the flash, in either ear, are over half of
  the samples above 90% of that ear's peak. The sound is turned down until this is checked to hold,
  and a thunder that keeps it already isn't turned down at all. It's only tested that a scribble
  stays loud, and that the rest of its bolt is heard as it would have been.
- **The saved file is the thunder.** It has every sample of both ears, in order, at 16,000 a second.
  The rest of its header is only tested.
- **The timeline counts every segment,** in the tenth of a second in which it arrives.

### The line and the bolt

The claims are in stroke, pen, bolt and lightning.

- **A line ends where your hand first meets the ground,** and nothing changes it after that. One that
  has yet to get 40 m from its start goes on, and one that runs out of ink stops sooner. The
  arithmetic that finds where a move crosses the ground is only tested. So is the place of the landing
  when that move begins above 2.4 km, or within 40 m of the line's start.
- **A line goes all the way to your hand,** as far as the picture reaches, until it lands or runs out
  of ink. It's from 150 m to 15 km long, and the 150 m is checked. That's measured along the points
  that the page keeps (see Limits).
- **What's drawn above 2.4 km is left out at a line's ends.** A line that's wholly above is too short.
  One that comes down from there begins at 2.4 km. One that goes up ends at 2.4 km, unless it has
  already landed or has run out of ink. Where it crosses that height, and what
  becomes of a line that goes up and comes back, are only tested.
- **A bolt runs from cloud to ground.** Its trunk has no break, and runs between the line's two ends,
  once those are joined to the cloud and the ground. No segment is longer than 8 m. It's only tested
  that the trunk follows the line in between, that it grows forks, and that they hang from it. Turns
  of the line within 130 m may be lost.
- **Every segment is drawn, and glows as it's heard.** It's drawn at rest and after the flash. It glows
  for 0.6 s from the moment that it's heard, and at no other time. That all of it fits on the screen is
  only tested.

### Branches and forks

The claims are in branch, sprout, bolt and scene.

- **A branch runs from the bolt to the end of its line,** with no break and no fork. Its line is 150 m
  or more. It's only tested that a branch follows its line, that the line ends at your hand or where
  that first meets the ground, and that it keeps the rules for 2.4 km.
- **A new branch gets 100 m from where it hangs.** This is checked of the branch as it's struck, and
  no line that's long enough is refused for anything else. That a refused drag changes nothing and
  says why is only tested.
- **Every branch hangs from the bolt,** by a segment of the trunk, a fork or an earlier branch. This is
  checked whenever the branches change.
- **Adding or removing a branch leaves the rest as it was.** Adding one adds just its segments.
  Removing one takes just that branch and those that hang from it, and leaves the trunk, the other
  branches, your place and the switch. With Forks on it leaves the forks too. With Forks off a stem
  that's no longer needed goes, and it's only tested that no other comes back.
- **The trunk's line and the branches share 15 km of ink.** The total is checked for each bolt. A branch
  that's being drawn never has more ink than it was given, and under 150 m makes no branch. That it's
  given all that's left is only tested.
- **With Forks off, the bolt is its trunk and its branches,** and they and you stay in place. The only
  fork that's left is a *stem*, which leads to a branch that was drawn from a fork. That a stem reaches
  all the way to the trunk is only tested. Every other rule here holds with Forks off too.
- **Turning the forks off and on gives back the same bolt,** the same thunder and the same link.

### Moving and sharing

The claims are in storm, scene and sketch.

- **Moving the listener leaves the bolt untouched.** The thunder is the one that you'd have had if you
  had begun at the new place. That it differs from the old one is only tested.
- **The link, the bolt and the thunder agree.** The page's bolt is always the one that its link
  describes. Its thunder is that bolt's, from where you stand, or else isn't ready yet.
- **A link holds its storm.** Two storms with the same link have the same line, random seed,
  branches, place and Forks switch. Reading a link never crashes, and one that opens has no more than
  15 km of ink and no loose branch. It's only tested that a good link opens, that an old one gives the
  bolt that it always did, and that one that's cut short is refused (but see Limits).

### What else is tested

`stet test --scripts` needs Chromium. Besides what's called only tested above, it tests these:

- That nothing panics.
- That equal distances make a crack, stretching away makes a rumble, Crack is twice as loud as
  Rumble, and distant thunder can be heard. The sound was tuned by measuring it, and nobody has yet
  checked it by ear.
- The page: that it plays the right track at the right time, the pixel under each segment of the
  opening bolt, where the cloud is, the figures, the timeline, the caption, and gestures that are
  interrupted. Those tests hear a fake speaker. site/test/pointer.mjs adds drags that are never
  released.
- Branches on the page, by mouse and by touch: the 20 and 5 pixels, the marks, the leader, the ink and
  the steps of the history. site/test/branches.mjs spends all the ink on a chain of some eighty.
- The Forks switch, by mouse, touch and keyboard, and that a bang is still a bang with it off. The
  stems are compared with a slow model. site/test/forks.mjs adds the browser's own history.
- That Back and Forward bring back the storm that was left, and that the address opens the page's
  storm. site/test/history.mjs adds a key that's held for long, and the browser's own keys for Back.
- That each bolt is fitted as in a new window, with all of it and the listener on the screen.
- That the buttons show and no words overlap, on fifty-four screens from 320 pixels wide or 330 high,
  with text of the usual size.
- That the opening bolt is clear of the title and "Draw from here", on thirty-five phone screens.
- That no reflection is behind the caption or "you". site/test/reflection.mjs reads every pixel there,
  on five screens, as the words move and change.
- The real speaker, in site/test/speaker.mjs. That has Chromium render the built page's sound to
  memory, and compares each ear with the saved file, sample by sample. It covers a strike, Stop, a
  move, the timeline, the volume, and sound that's allowed late, comes out late or is paused. No test
  hears a real sound card. package.stet lets no file but speaker.stet use Web Audio.

## What the brief left open

- The world is a flat slice of sky, up to 9 km wide, with the cloud 2 km up. So a distance on the
  screen is the distance that's heard. The hills are only scenery, and there's no wind or echo.
- A line that stops short is joined straight to the cloud and the ground. It may be from 150 m to
  15 km long, counted all the way to where you let go.
- A line ends the first time that your hand reaches the ground, or comes within half a meter of it.
  Each move of the hand is taken as straight. A line that's begun just above the ground doesn't land
  until it has got 40 m from its start. If your hand is still down by then it lands there, and is too
  short.
- Whatever is drawn above 2.4 km at either end of a line is left out, and counts toward neither
  length. That end is where the line crosses 2.4 km, so a line that's wholly above is too short. If the
  ink runs out on a part that would be pressed flat, the line ends where it went up, unless that
  would leave it too short.
- The picture is fitted afresh for each bolt that appears, and when a branch or the forks come or go,
  as it would be in a new window, to show every segment and the listener. So a bolt may grow or shrink
  when you let go. Walking never zooms, and the picture never moves during a drag, so resizing the
  window calls one off.
- On a short screen the figures move below the buttons, and on the shortest so does the timeline.
  Strike and the ready-made bolts then show without scrolling, though Forks may not. The title and
  "Draw from here" keep clear of the opening bolt.
- The address holds the storm, so a reload keeps it. A walk is written there when the drag or the
  held key is let go. Going Back to the plain address brings back the opening storm, and a broken
  link is replaced by the address of the storm that's showing.
- Once it has flashed, a strike runs on while the page is out of sight. If the browser pauses the sound
  for a quarter of a second or more, the sound then skips ahead to where the picture is.
- Timing is physical, and loudness is only modeled on the real thing. Distance fades a sound less
  than it would outdoors, so that a small speaker can play both a crack and a rumble.
- A strike is close when any segment of its trunk or of a branch is within 150 m. Grown forks don't
  count. It's headed "A close strike", and it's a bang: it reaches a loudness of 16,000 within a
  second of the flash, and the rest rolls away after it. Loudness is the root mean square of the
  loudest tenth of a second, in the louder ear, out of 32,767.
- The bang is about 25,000 at the foot, and fades gradually until it's gone at 300 m from the trunk
  and the branches. Beyond that the shape counts for more than the distance, so a bolt may be louder
  from 2 km, where it's side on, than from 400 m. The faintest thunder, end on from across the world,
  is about 2,000.
- A thunder that would be flattened is turned down just where it's loudest, by as much in both ears,
  until no tenth has over a third of its samples near the peak. That's as an ordinary close strike
  has, and leaves it a loudness of about 24,000.
- A bolt from a straight line, with no branches, is louder at its foot than from 1 km or more from
  its trunk. One that follows a ring may be as loud from the ring's middle.
- The bolt's reflection is left out behind the caption and "you".
- Nothing sounds until it's asked for. Each strike flashes once, and someone who has asked for less
  motion gets no flash of the sky.

## Branches

A *fork* is grown by the page, and a *branch* is drawn by hand.

- A drag that begins below 2 km, within 20 pixels of any segment, draws a branch. It hangs from the
  end of the nearest segment, which may be in the trunk, a fork or another branch. Any other drag in
  the sky makes a new bolt with no branches, and the ground and the figure still walk.
- A branch is roughened as the trunk is, has four fifths of its strength all along, and grows no
  forks. It ends where you let go, or where it first lands, and isn't joined to the cloud or the
  ground. The rules for 2.4 km are a line's.
- Your own line has to be 150 m long. The way from the bolt to where you pressed is part of the
  branch, and uses ink, but doesn't count toward that.
- A branch that, as it would be struck, never gets 100 m from where it hangs is refused. That drag
  changes nothing, doesn't strike and is no step for Back, and the caption says why. A link that has
  such a branch still opens with it.
- The trunk's line and the branches share the 15 km of ink, and a branch stops where that runs out.
  With less than 150 m left, a drag from the bolt changes nothing, and the caption says why.
- A press within 20 pixels of the bolt that never moves 5 pixels is a click, even in the cloud. If
  the nearest segment is a branch's, that branch goes, with whatever hangs from it, and their ink
  comes back. The trunk and the forks can't be removed.
- Adding or removing a branch leaves every other segment as it was, and the bolt strikes. A branch
  lights up from where it hangs. A mouse that stays where it let go marks nothing during that strike.
  With Forks off, a removed branch's stem is no longer shown, as the next section says.
- Every branch hangs from the bolt. A link with one that doesn't, or with too much ink, is broken. A
  bolt with its forks on and no branches has the link that it always had.

## The Forks switch

- It's on when the page opens. With it off, the forks are left out of the picture and the thunder,
  and a pointer can't pick them. The trunk and the branches stay where they are, and the figures, the
  heading, the timeline and the saved file follow.
- Turning the forks off and on again gives back exactly the bolt and the thunder that you had.
- Space or Enter flips it too. Each flip calls off a drag, strikes the bolt and leaves you where you
  stand. The switch stays as it is when you walk, add or remove a branch, draw a new bolt or press a
  ready-made one.
- A link brings back the bolt as you saw and heard it, with its forks on or off. Links from before the
  switch have them on, and a bolt with its forks on has the link that it had then.
- **A branch that was drawn from a fork keeps its *stem*,** which is just the stretch of fork from the
  trunk to that branch. Every branch has to hang from the bolt, and this one would otherwise be left in
  the air. A stem is seen, heard and counted as the fork that it is. It's only there for its branches,
  so when the last of them is removed it's left out like any other fork.

## Limits

- A line that rises above 2.4 km in its middle, and comes back down, is pressed flat there.
- The trunk may touch the ground before its foot, when a line arches back or runs low, and so may a
  branch before its tip.
- A line keeps a point every 40 m or more, and one at its end. So a sharp turn that's drawn slowly is
  cut short, and the line counts for a little less than your hand's path.
- A line's points are on whole meters, so with barely 150 m of ink left, a branch may come out too
  short.
- The figure wins a press over a branch that's behind it, so you may have to walk away to remove one.
- A link with no branches that's cut at just the wrong place can, rarely, open as a shorter bolt. One
  with its forks off can't.
- Back reaches only as far as the browser keeps, which is 49 steps in Chromium. A bolt from before
  that is gone, unless you copied its link.
- Quick flips of Forks may share a step, since browsers limit how often an address may change. At three
  or four a second, that begins after some twenty-five. Quick bolts and presses of a key count too.
  The address is then behind, and a Back before it catches up loses the last of a walk.
- A strike that's hidden in its first half second, before the flash, waits until you come back.
- Three claps is now and then headed "A rumble", about once in 400.
- A wide, low window shows sky outside the world, and nothing marks the edge. A line that's drawn out
  there is pressed upright, 4.5 km from the middle.
- Turns of a line within 130 m may be lost when it's struck, and they still use ink.
- Larger text may not fit a narrow window. At 375 pixels wide, with the browser's font at 20, the
  caption is printed over "you", and Surprise runs off the side.
- The distance to the nearest segment is left off a line that's 70 pixels or shorter.

## The code

It's all in site/src, apart from the scripts in site/test.

| Part | Files |
|-|-|
| The rules, with no vars or views | world, stroke, pen, sprout, branch, bolt, storm, voices, loudness, bang, damper, thunder, summary, shapes, sketch, scene, wav |
| The state | session, gestures, playback, speaker, sharing |
| The picture | camera, aim, canvas, clouds, scenery, lightning, ripples |
| The views and their words | app, stage, overlay, listener, caption, figures, timeline, toolbar, words |

The page uses Stet's look, icons, toasts and tooltips. It leaves out widgets/shortcuts, since its
keys belong to the two sliders and aren't commands, and extra/gestures, since nothing pans or zooms.
