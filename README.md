# Draw Your Own Thunder

This web page lets you hear how the shape of lightning makes its thunder. You draw a line from the
cloud to the ground, and it becomes a bolt. The page works out that bolt's thunder for the place
where you stand, by adding up a sound from each of its few thousand pieces. Pieces at equal
distances arrive together as a crack, and pieces that stretch away make a rumble. Each one glows as
it's heard.

Nothing is recorded. The sound was tuned by measuring it, and **nobody has yet checked it by ear.**
The page is written in Stet, whose pages are experimental, and has only been tried in Chromium.

## The parts of a bolt

- A **line** is what your hand draws.
- The **trunk** is the lightning that follows your line from the cloud to the ground.
- A **fork** is a side shoot that the page grows by itself.
- A **branch** is a side shoot that you draw, with a line of its own.
- A **stem** is the stretch of fork that leads from the trunk to a branch that was drawn from a
  fork.
- A **segment** is one straight piece of any of these, and is one source of sound. Its distance from
  you is measured to its middle, and is rounded down to a whole centimeter.
- **Ink** is the length that you may draw. The trunk's line and the branches share 15 km of it.
- A **storm** is a bolt and the place where you stand. In a **strike**, a faint *leader* feels its
  way down for half a second, the bolt flashes, and its thunder plays.

The world is a flat slice of sky, up to 9 km wide, with the cloud 2 km up. So a distance on the
screen is the distance that's heard. The hills are only scenery, and there's no wind or echo.

## Hear a first thunder

You need Stet, and Node 22.15 or later. Run this in the project's folder:

    stet run --watch

1. Open http://127.0.0.1:8080. The figure with the lantern is you. The page opens with a bolt, which
   has the numbers in the first row below.
2. Turn your sound on, and press **Strike**. The bolt flashes, and its thunder begins 2.9 s later.
3. Click the figure, and press the right arrow key 13 times. That walks you 1,300 m, to the bolt's
   foot. Press Enter, and the same bolt is a bang.
4. Turn **Forks** off, to see and hear that bolt without its forks.

| After step | Heading | Nearest | First heard | Last heard | Segments |
|-|-|-|-|-|-|
| 1 | Claps and rolls | 985 m | 2.9 s | 6.7 s | 2,065 |
| 3 | A close strike | 42 m | 0.1 s | 6.4 s | 2,065 |
| 4 | A close strike | 42 m | 0.1 s | 6.4 s | 569 |

Then drag through the sky to draw a bolt of your own. The rings are a second of sound apart, so
follow one for a crack, or cross them for a rumble. The buttons Crack, Rumble, Three claps and
Surprise each give you a ready-made bolt.

## What is proved, and what is only tested

    stet prove             # proves the rules that are listed below as proved
    stet test --scripts    # runs the tests, and needs Chromium
    stet release           # writes the site to site/dist

A *proved* rule holds for every bolt and every place. Where it says *checked*, the code tests the
rule on every call, and doesn't go on if it's broken. A rule that's *only tested* has been tried on
examples, and a number that's given with "about" was measured. Three things are only tested for
every rule:

- The controls turn a drag, a click, a key or a button into the right change.
- The screen and the speaker show and play the result. The proofs end at each ear's samples, and at
  the call that draws a segment. They don't cover the pixels, the heading and its numbers, or the
  playing.
- The page finishes its work, and never panics. The proofs say what holds when it does finish.

## Drawing a line

A drag in the sky draws a new bolt with no branches, unless it begins a branch. Each move of your
hand is taken as straight. A keyboard can't draw.

**Proved**

- A line goes all the way to your hand, as far as the picture's edge, until it lands or runs out of
  ink.
- It lands where your hand first meets the ground, and nothing changes it after that. It can't land
  until it has got 40 m from its start.
- It's at most 15 km long, and is checked to be at least 150 m.
- What's drawn above 2.4 km at either end is left out, and counts toward neither length. So a line
  that comes down from there begins at 2.4 km, and one that's wholly above is too short. One that
  goes up ends at 2.4 km, unless it has already landed or run out of ink.

**Only tested**

- The place where a move crosses the ground, or 2.4 km, is worked out rightly. The same goes for the
  landing when that move begins above 2.4 km, or within 40 m of the line's start.
- A hand that comes within half a meter of the ground has met it.
- A line that's begun just above the ground, with your hand still down 40 m later, lands there and
  is too short.
- A line that rises above 2.4 km and comes back down is pressed flat there. If its ink runs out on
  the flat part, it ends where it went up, unless that would leave it too short.

**Limits**

- A line is measured along the points that it keeps, which are one every 40 m or more and one at its
  end. So a sharp turn that's drawn slowly is cut, and counts for a little less than your hand's
  path.
- A wide, low window shows sky outside the world, and nothing marks the edge. A line that's drawn
  out there is pressed upright, 4.5 km from the middle.

## The trunk and its forks

**Proved**

- A line that stops short is joined straight to the cloud and the ground. The trunk runs between
  those two ends with no break.
- No segment is longer than 8 m.

**Only tested**

- The trunk follows the line between its ends. It grows forks, and they hang from it.

**Limits**

- Turns of a line within 130 m may be lost when it's roughened into lightning, and they still use
  ink.
- The trunk may touch the ground before its foot, when its line arches back or runs low. A branch
  may do the same before its tip.

## Branches

To add a branch, drag from within 20 pixels of the bolt, below 2 km. It hangs from the end of the
nearest segment, which may be in the trunk, a fork or another branch. To remove one, click or tap
it, even in the cloud. A click is a press within 20 pixels of the bolt that never moves 5 pixels,
and it picks the nearest segment. The trunk and the forks can't be removed. After a branch is added
or removed, the bolt strikes.

**Proved**

- A branch runs from the bolt to the end of its line, with no break and no fork. It isn't joined to
  the cloud or the ground.
- Its line is 150 m or more. While it's being drawn, it never uses more ink than it was given, and
  under 150 m of ink makes no branch. Each bolt is checked to use no more ink than there is.
- A new branch is checked to get 100 m from where it hangs, once it's roughened. No line that's long
  enough is refused for anything else.
- Whenever the branches change, each is checked to hang from the trunk, a fork or an earlier branch.
- Adding a branch adds just its segments. Removing one takes just that branch and those that hang
  from it. Both leave the trunk, the other branches, your place and the Forks switch as they were,
  and with Forks on they leave the forks too.

**Only tested**

- A branch is roughened as the trunk is, has four fifths of its strength all along, and follows its
  own line. That line ends where you let go, where it first lands or where the ink runs out, and it
  keeps a line's rules for 2.4 km.
- A new branch is given all the ink that's left, and a removed one's ink comes back.
- The way from the bolt to where you pressed is part of the branch, and uses ink, but doesn't count
  toward the 150 m that you have to draw.
- A drag that's refused changes nothing and doesn't strike, and the caption says why.
- A mouse near the bolt marks where a branch would begin, and what a click would remove. One that
  stays where it let go marks nothing during that strike.
- In a strike, a branch lights up from where it hangs.

**Limits**

- A line's points are on whole meters, so with barely 150 m of ink left, a branch may come out too
  short.
- The figure wins a press over a branch that's behind it, so you may have to walk away to remove
  one.

## The Forks switch, and stems

Forks is on when the page opens. A click, a tap, Space or Enter flips it, and the bolt then strikes.
Every other rule in this file holds with Forks off too.

**Proved**

- With Forks off, the bolt is its trunk, its branches and their stems, and no other fork is left.
  The stems stay because their branches would otherwise hang from nothing.
- A flip leaves the trunk, the branches and you in place.
- Turning Forks off and on gives back the same bolt, the same thunder and the same link.
- A stem is left out once the last of its branches is removed.

**Only tested**

- A stem reaches all the way to the trunk, and is seen, heard and counted as the fork that it is.
  Removing a branch brings no other stem back.
- A fork that's left out can't be picked by a pointer. The picture, the heading and its numbers, the
  timeline and the saved file all follow the switch.
- The switch stays as it is when you walk, draw a new bolt or press a ready-made one.

## The thunder

Timing is physical, but loudness is only modeled on the real thing. Distance fades a sound less than
it would outdoors, so that a small speaker can play both a crack and a rumble. *Loudness* here is
the root mean square of the loudest tenth of a second, in the louder ear, out of a full scale of
32,767.

**Proved**

- The first sound comes from the nearest segment, delayed by its distance. Sound travels at 343 m/s.
  Both ears hear nothing until the nearest segment is due, and hear it at that very sample.
- Every segment contributes exactly once. The thunder is the sum of one sound for each, and none is
  left out, repeated, cut short or turned down to zero. That sum is then turned up for a bang,
  turned down where it would be flattened, and squeezed where it's very loud.
- A segment is never louder in the ear that's turned away from it. All else being equal, the
  formulas for its volume and sharpness give no more when it's farther off, points more nearly at
  you, or arrives with fewer others.
- A strike is *close* exactly when a segment of its trunk or of a branch is within 150 m. Forks
  don't count. A close strike is a bang: it's turned up until it's checked to have a loudness of
  16,000 in its first second.
- A thunder is only turned up for 0.6 s after the nearest segment of its trunk or branches is heard,
  and never when that's 300 m or more away.
- No sample reaches the full scale or wraps round.
- No thunder is *flattened*, which means that in some tenth of a second from the flash, over half of
  one ear's samples are above 90% of that ear's peak. A thunder is turned down until this is checked
  to hold, and one that isn't flattened isn't turned down at all.
- The file that **Save sound** gives is a WAV with every sample of both ears, in order, at 16,000 a
  second.

**Only tested**

- The formulas for a segment's sound are fed and combined rightly. Equal distances make a crack,
  stretching away makes a rumble, and Crack is twice as loud as Rumble.
- A close strike is headed "A close strike", and the rest of it rolls away after the bang. The bang
  is about 25,000 at the foot, and fades gradually with distance.
- Past the bang's range, shape counts for more than distance. So a bolt may be louder from 2 km,
  where it's side on, than from 400 m. The faintest thunder, end on from across the world, is about
  2,000, and distant thunder can be heard.
- A bolt from a straight line, with no branches, is louder at its foot than from 1 km or more from
  its trunk. One that follows a ring may be as loud from the ring's middle.
- A thunder that would be flattened is turned down just where it's loudest, by as much in both ears,
  until no tenth has over a third of its samples near the peak, as in an ordinary close strike. That
  leaves it a loudness of about 24,000, and the rest of its bolt is heard as it would have been.
- The rest of the saved file's header is right.

**Limits**

- Three claps is headed "A rumble" about once in 400 times.

## Walking, striking and the timeline

To walk, drag the figure or click the ground, even right by the bolt, and the same bolt strikes
again. With the focus on the figure, the arrow keys walk it and Enter strikes.

Point at the timeline to see which segments make the sound at that moment, and click to listen from
there. With the focus on it, the arrow keys and Enter do the same. The left ear's wave is above its
middle.

**Proved**

- Walking leaves the bolt untouched. The thunder is the one that you'd have had if you had begun at
  the new place.
- The timeline counts every segment, in the tenth of a second in which it arrives.
- Every segment is drawn, both at rest and after the flash. It glows for 0.6 s from the moment that
  it's heard, and at no other time.

**Only tested**

- Walking changes the sound.
- After you walk by a key, the line to the nearest segment shows until the focus leaves the figure
  or a strike begins.
- Nothing sounds until it's asked for, and the right thunder plays at the right time. Each strike
  flashes once, and someone who has asked for less motion gets no flash of the sky.
- Once it has flashed, a strike runs on while the page is out of sight. If the browser pauses the
  sound for a quarter of a second or more, the sound then skips ahead to where the picture is.
- Escape calls off a drag, or else stops the thunder. Flipping Forks, resizing the window, Back and
  Forward call off a drag too.

**Limits**

- A strike that's hidden in its first half second, before the flash, waits until you come back.
- The distance to the nearest segment is left off its line when that's 70 pixels or shorter.

## Links, Back and Forward

The page's address holds the storm, with its branches and whether Forks is on, and **Copy link**
shares it. site/src/link.stet gives the format.

**Proved**

- The page's bolt is always the one that its link describes. Its thunder is that bolt's, from where
  you stand, or else isn't ready yet.
- Two storms with the same link have the same line, random seed, branches, place and Forks switch.
- Reading a link never crashes. One with too much ink, or a branch that hangs from nothing, doesn't
  open.

**Only tested**

- A good link opens the storm as you saw and heard it, and so does a reload. A link that's cut short
  is refused, and a broken link is replaced by the address of the storm that's showing.
- An old link gives the bolt that it always did, even if it has a branch that never gets 100 m away.
  Links from before the Forks switch have it on. A bolt with Forks on has the link that it had
  before that switch, and if it has no branches, the link that it had before branches.
- A walk is written to the address when the drag or the held key is let go.
- Back and Forward go from bolt to bolt, stop any strike, and put you where you last stood for that
  bolt. The only things on the page that add a step are a new bolt, adding or removing a branch, and
  flipping Forks. Going Back to the plain address brings back the opening storm.

**Limits**

- A link with Forks on and no branches can, rarely, open as a shorter bolt if it's cut at just the
  wrong place. No other link can.
- Back reaches only as far as the browser keeps, which is 49 steps in Chromium. A bolt from before
  that is gone, unless you copied its link.
- Browsers limit how often an address may change, so quick flips of Forks may share a step. At three
  or four a second, that begins after some twenty-five. Quick bolts and presses of a key count too.
  The address is then behind, and a Back before it catches up loses the last of a walk.

## The picture

**Only tested**

- The picture is fitted afresh for each bolt, and when a branch or the forks come or go. It's fitted
  as it would be in a new window, to show every segment and you, so a bolt may grow or shrink when
  you let go. Walking never zooms, and the picture never moves during a drag.
- On a short screen the numbers move below the buttons, and on the shortest so does the timeline.
  Strike and the ready-made bolts then show without scrolling, though Forks may not.
- The buttons show and no words overlap, on fifty-four screens from 320 pixels wide or 330 high,
  with text of the usual size.
- The title and "Draw from here" keep clear of the opening bolt, on thirty-five phone screens.
- The bolt's reflection in the lake is left out behind the caption and the word "you".

**Limits**

- Larger text may not fit a narrow window. At 375 pixels wide, with the browser's font at 20, the
  caption is printed over "you", and Surprise runs off the side.

## The code

The program is in site/src. Its claims are in the files that have no vars or views, and in
lightning.

| Part | Files |
|-|-|
| From a hand to a line | world, stroke, hand, pen, sprout, shapes |
| From a line to a bolt | segment, roughness, forking, branch, and bolt with its parts hanging and stems |
| From a bolt to its thunder | storm, voices, tone, mixer, bang, damper, limiter, shaping, thunder, summary, wav |
| A storm and its link | sketch, scene, and link with its writer, reader and proofs |
| The state | session, gestures, playback, speaker, sharing |
| The picture | camera, aim, canvas, clouds, scenery, lightning, ripples |
| The views and their words | app, stage, overlay, listener, caption, figures, timeline, toolbar, words |

The page uses Stet's look, icons, toasts and tooltips. It leaves out widgets/shortcuts, since its
keys belong to the two sliders and aren't commands, and extra/gestures, since nothing pans or zooms.

The .tests files share three sets of helpers: samples makes lines and bolts, visitor works the page,
and hearing measures sound. They compare lines and stems with slow models. They work the page by
mouse, touch and keyboard, interrupt its gestures, and read back its numbers, timeline and caption,
where the cloud is, and the pixel under each segment of the opening bolt.

Those tests hear a fake speaker, and no test hears a real sound card. package.stet lets no file but
speaker.stet use Web Audio. The scripts in site/test share chromium.mjs and page.js, and try the
built page:

| Script | What it tries |
|-|-|
| speaker.mjs | It renders the real speaker's sound to memory, and compares each ear with the saved file, sample by sample. That covers a strike, Stop, a walk, the timeline, the volume, and sound that's allowed late, comes out late or is paused. |
| pointer.mjs | It makes drags that are never released. |
| branches.mjs | It spends all the ink on a chain of some eighty branches. |
| forks.mjs | It flips Forks, and goes through the browser's own history. |
| history.mjs | It holds a key for a long time, and presses the browser's own keys for Back. |
| reflection.mjs | It reads every pixel behind the caption and "you", on five screens, as the words move and change. |
