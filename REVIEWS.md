# Reviews

## 2027-01-09, of 2ad5056

I drove the built page in Chromium, by mouse, touch and keys. Places are in meters, across from the
middle and up from the ground. Each case begins on the opening storm at 1280x800, unless it says
otherwise.

### Bugs, worst first

**1. A line often goes on after the hand has reached the ground.**

- Input: press at (-1500, 1900), move to (-1500, 30), down into the lake at (-1500, -200), and up to
  (-2500, 1200). Let go.
- Right answer: a bolt that ends at (-1500, 0). README.md says that a line "ends where it first
  lands". It does end there with 50 in place of 30, and a branch that dips in the same way lands.
- What it did: the landing is missed. The trunk turns round in the air, climbs to (-2500, 1200), and
  strikes the ground at -2500, a kilometer from where the hand did. It has about twice the segments,
  and another thunder. One such bolt is `#AWsKVNn9RAAA-iQHbPokAB72PASwAAM`.
- A smooth drag does it too. Straight down into the lake and straight back up, in moves of 6 pixels,
  missed the landing in 4 of 8 tries, and in 8 of 8 by touch at 375x667. So did a narrow V.

**2. A small loop makes a branch that can't be seen or removed, and still takes its ink.**

- Input: press on the trunk at (720, 600), drag through (800, 660), (840, 600) and (800, 540), and
  let go at (720, 600). That's a loop some 25 pixels wide. Dragging out to (835, 600) and back does
  the same, as someone might who has changed their mind.
- Right answer: a branch along that line, which a click removes, or else no branch and a caption that
  says why. README.md says that a branch follows its line, and that clicking it removes it.
- What it did: the bolt strikes, and gains one segment, from 2,065 to 2,066. No branch shows, and the
  caption says "Click or tap one to remove it". No pixel within 22 of that place marks it for
  removal, and a click there says "That was too short". It stays in the link, and with Forks off.
  Only Back or a new bolt gets rid of it.
- Going to and fro between (720, 600) and (835, 600) sixty times spends all of the ink on one segment.
  The caption then says "The ink is used up. Click or tap a branch to remove it", with none in sight.

**3. A line that's over 150 m is refused as too short if it's drawn smoothly.** This one is minor.

- Input: drag from (-1500, 1500) to (-1500, 1340), a pixel at a time. That's 160 m, or 34 pixels.
- Right answer: a bolt, since README.md says that a line "may be from 150 m to 15 km long". The same
  drag in one move makes one, and 160 m from the trunk, a pixel at a time, makes a branch.
- What it did: "That was too short", and no bolt. A line of 185 m in moves of 8 pixels was refused too.

### For the owner to decide

README.md names each of these, and I saw each one.

- **Quick flips share a step sooner than README.md says.** It gives some fifty presses. At three or
  four flips a second it began at the 27th, and 44 flips made 35 steps. At two a second all 44 were
  steps. After 80 presses of an arrow key in a second, Back and Forward lost the last 330 m of the walk.
- **With Forks off, some fork is still seen and heard** if a branch was drawn from it, though the
  ticket leaves out every fork. Try a branch from (-126, 798) to (-700, 700).
- **A link that's cut short can open as another bolt, with no warning.** The last ticket accepts this.
  `#AQAAAAEAAAAAAAAINAEsA-gAAgH0AAAAAAAE` has 2,050 segments, and without its last ten letters 1,709.
- **The figure wins a click over a branch behind it,** as with one from (330, 1150) to (-700, 150).
  The last ticket accepts this too.

### What else I tried, and found right

- The figures in the ticket's cases 1, 2, 4, 5 and 6, and case 3's on 3,000 seeds.
- 135 random draws, branches, removals, flips, walks, Backs and Forwards, against a plain list of
  bolts. At every fifth, the link gave the same figures and saved file in a window of another size,
  two flips gave that file back byte for byte, and it was silent until First heard.
- Escape, a reload, and leaving the page and coming back, with and without the browser's page cache.
- Dragging the figure from edge to edge during a strike, at sixteen sizes from 320 to 3,440 pixels wide.
- From 13 to 15 km of line along a ring, at the listener's feet and across the world, each ready within
  two seconds, and a broken link of 200,000 letters.
- That a straight line is louder at its foot than from 1 km, on 72 bolts, with Forks on and off.

I didn't listen to it, or try another browser or a real phone.
