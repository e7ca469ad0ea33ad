# Reviews

Bugs 1 to 5 have since been fixed. The owner has accepted the rest, and README.md gives them.

## 2027-01-09, of 2ad5056

I drove the built page in Chromium, by mouse, touch and keys. Places are in meters, across from the
middle and up from the ground. Each case begins on the opening storm at 1280x800, unless it says
otherwise.

### Bugs, worst first

**1. A line often goes on after the hand has reached the ground.**

- Input: press at (-1500, 1900), move to (-1500, 30), down into the lake at (-1500, -200), and up to
  (-2500, 1200). Let go.
- Right answer: a bolt that ends at (-1500, 0). README.md says that a line "ends where it first
  lands". It does end there with 50 in place of 30, and a branch that dips in the same way lands.
- What it did: the landing is missed. The trunk turns round in the air, climbs to (-2500, 1200), and
  strikes the ground at -2500, a kilometer from where the hand did. It has about twice the segments,
  and another thunder. One such bolt is `#AWsKVNn9RAAA-iQHbPokAB72PASwAAM`.
- A smooth drag does it too. Straight down into the lake and straight back up, in moves of 6 pixels,
  missed the landing in 4 of 8 tries, and in 8 of 8 by touch at 375x667. So did a narrow V.

**2. A small loop makes a branch that can't be seen or removed, and still takes its ink.**

- Input: press on the trunk at (720, 600), drag through (800, 660), (840, 600) and (800, 540), and
  let go at (720, 600). That's a loop some 25 pixels wide. Dragging out to (835, 600) and back does
  the same, as someone might who has changed their mind.
- Right answer: a branch along that line, which a click removes, or else no branch and a caption that
  says why. README.md says that a branch follows its line, and that clicking it removes it.
- What it did: the bolt strikes, and gains one segment, from 2,065 to 2,066. No branch shows, and the
  caption says "Click or tap one to remove it". No pixel within 22 of that place marks it for
  removal, and a click there says "That was too short". It stays in the link, and with Forks off.
  Only Back or a new bolt gets rid of it.
- Going to and fro between (720, 600) and (835, 600) sixty times spends all of the ink on one segment.
  The caption then says "The ink is used up. Click or tap a branch to remove it", with none in sight.

**3. A line that's over 150 m is refused as too short if it's drawn smoothly.** This one is minor.

- Input: drag from (-1500, 1500) to (-1500, 1340), a pixel at a time. That's 160 m, or 34 pixels.
- Right answer: a bolt, since README.md says that a line "may be from 150 m to 15 km long". The same
  drag in one move makes one, and 160 m from the trunk, a pixel at a time, makes a branch.
- What it did: "That was too short", and no bolt. A line of 185 m in moves of 8 pixels was refused too.

### For the owner to decide

README.md names each of these, and I saw each one.

- **Quick flips share a step sooner than README.md says.** It gives some fifty presses. At three or
  four flips a second it began at the 27th, and 44 flips made 35 steps. At two a second all 44 were
  steps. After 80 presses of an arrow key in a second, Back and Forward lost the last 330 m of the walk.
- **With Forks off, some fork is still seen and heard** if a branch was drawn from it, though the
  ticket leaves out every fork. Try a branch from (-126, 798) to (-700, 700).
- **A link that's cut short can open as another bolt, with no warning.** The last ticket accepts this.
  `#AQAAAAEAAAAAAAAINAEsA-gAAgH0AAAAAAAE` has 2,050 segments, and without its last ten letters 1,709.
- **The figure wins a click over a branch behind it,** as with one from (330, 1150) to (-700, 150).
  The last ticket accepts this too.

### What else I tried, and found right

- The figures in the ticket's cases 1, 2, 4, 5 and 6, and case 3's on 3,000 seeds.
- 135 random draws, branches, removals, flips, walks, Backs and Forwards, against a plain list of
  bolts. At every fifth, the link gave the same figures and saved file in a window of another size,
  two flips gave that file back byte for byte, and it was silent until First heard.
- Escape, a reload, and leaving the page and coming back, with and without the browser's page cache.
- Dragging the figure from edge to edge during a strike, at sixteen sizes from 320 to 3,440 pixels wide.
- From 13 to 15 km of line along a ring, at the listener's feet and across the world, each ready within
  two seconds, and a broken link of 200,000 letters.
- That a straight line is louder at its foot than from 1 km, on 72 bolts, with Forks on and off.

I didn't listen to it, or try another browser or a real phone.

## 2027-01-09, of d7ff09b, a second look

The code is the same as above. I drove the built page in Chromium, and looked mostly at the sound,
fast drags, the timeline and the browser around the page. Cases begin as above, and the bugs'
numbers go on from there.

### Bugs, worst first

**4. A dense scribble is flattened almost into a square wave.**

- Input: press at (-1300, 2100), and go down to (-1300, 330). Follow the 2 s ring over the figure,
  through (-1040, 600), (-700, 690) and (-360, 600) to (-100, 330). Go to and fro along it, nine
  passes in all, and let go. Save the sound, and plot it from 1.9 to 2.2 s.
- Right answer: a loud crack whose wave keeps its shape. README.md says that "the densest scribbles
  aren't flattened just short of" the full scale. The ticket in a6813ac has as a must that nothing
  "clips, even under the densest scribble".
- What it did: the wave jumps between a flat top and a flat bottom. In three tries, 63 to 68% of the
  samples in the loudest tenth of a second were above 90% of the full scale, in both ears. From 38 to
  83 in a row stayed above 95% on one side, and up to 180 with a smoother arc. The opening storm has
  no sample above 90%.
- It needn't be a ring. That ticket's own case 6, drawn to and fro between (-850, 300) and
  (-550, 300), gave 51 and 59%. No sample of these reached 32,700, so the proved rule holds, and they
  would pass the tests' check for flattening.

**5. A quick stroke strikes past the place where it met the ground.**

- Input: drag through (-2800, 900), (-2380, 690), (-1960, 480), (-1540, 270), (-1120, 60) and
  (-700, -150), with no places in between. That's a straight line, in moves of 100 pixels.
- Right answer: a bolt that ends at (-1000, 0), since a line "ends where it first lands". In moves of
  2 pixels it ends at -994, and is "A rumble" from 297 m.
- What it did: the line bends, and ends at (-700, 0), on the figure. It's "A close strike" from 3 m.
- A branch does it too. One through (720, 600), (1120, 420), (1520, 240), (1920, 60) and (2320, -120)
  meets the ground at 2053, and ends at 2320. Unlike in bug 1, the hand never comes back up.

**6. Three claps is now and then headed "A rumble".** This one is minor.

- Input: press Three claps again and again. It's 25 of the first 10,000 seeds, with Forks on. The page
  gave me this one:
  `#AQPkXy38GAAAADUIbgB_CEgAyQgfARAH9AFXB8cBmweWAd4HZAIfBy8CXwb4ApwGvwLXBoQDEAZHAL8E0gDqBKcBEgR8AToETgFfBCABgwPwAaYDvwHGA40B5QNZAgIDJQIdAvACNwK6Ak4CggJkAksCdwIS_20CP_-TAgL_tQHD_9IBgf_rAT7__gD5AA0AswAXAGwAHAAkACQ`
- Right answer: "Claps and rolls", which the ticket in 1db2223 chose as that bolt's heading.
- What it did: "A rumble", and "18% of its strength arrives within half a second".

**7. A strike that's hidden in its first half second waits, and sounds when you come back.** Minor too.

- Input: press Strike, and go to another tab 0.3 s later. Come back after 15 s.
- Right answer: the thunder plays while you're away, and is over when you return. README.md says that
  "a strike runs on while the page is out of sight", and it does if you leave after a second.
- What it did: nothing played while I was away. The whole strike began on my return, in 3 of 3 tries.

### For the owner to decide

- **Back reaches only 49 steps,** since Chromium keeps no more. I drew a bolt and pressed Surprise 50
  times, and the bolt was gone for good. Each flip of Forks uses a step too. README.md doesn't say so.
- **A wide, low window shows sky that's outside the world, and nothing marks the edge.** At 1280x560
  that's some 100 pixels on each side. A zigzag between 4600 and 5200 became an upright line at 4500.
- **Turns that are lost still use ink.** README.md says that turns within 130 m may be lost. A tight
  zigzag, 120 m wide, from the cloud to the ground left a trunk of 890 segments and no ink for a branch.
- **Larger text doesn't fit a narrow window.** At 375x667, with the browser's font at 20 pixels, the
  caption is printed over "you", and Surprise runs off the side.

### What else I tried, and found right

- The proved rules, on 40 random bolts with up to three branches, drawn on six screens. I read the
  segments from the canvas. Their count, the first sample, the file's length and the bang were right,
  and a walk moved none. Each saved file had the same checksum as the one that native code makes.
- Crack's and Rumble's headings on 1,500 seeds, and their loudness on 100, with Forks on and off. The
  lulls of Three claps on 480, the faintest thunders, and the bang's fading by the meter on 16 bolts.
- The timeline by mouse, touch and keys, a pen, a second finger, a double click, and Enter held on
  Surprise.
- Coming back from another page to an earlier step, a worker that's slow or won't load, and ten odd
  addresses.
- Strike and Stop at every second width from 320 to 1,200, the words on six small screens with the
  listener near and far, and forced colors.

I didn't listen to it either, so bug 4 is judged from the wave. I tried no other browser or real phone.
