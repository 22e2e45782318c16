# Reviews

## 2027-01-09, after berries (c9ba720)
One small bug, in the layout. I found none in how fish, fruit or berries behave.

**Tried in the world:** four seasons of watching in worlds 1 to 3, which match that row of README's
table. Two seasons with 2,547 berries amid random fruit and sandbars, in which each berry that went
gave its fish 100, none was late, and the accounts balanced at every step. Heaps beside the banks, the
spit and five sandbars, which never put a fish on land.

**Tried on the page:** Feed by a slow press, Enter and Space. Enter, Space and a capital F held down
in a real Chromium, which each act once. Ctrl+F, a toss in a pause and then a lost GPU, feeding a fish
until it's full, a message beside Feed, random steps, and 16 window sizes.

### Bug: on a small phone that's on its side, Feed moves and the card runs under the toolbar
- **Input:** a touch screen, with the list folded. At 640 x 360, press four times with Fruit at
  (30, 51) on the river, and follow the tetra at (26, 30). Resize to 568 x 320, which is the ticket's
  320 x 568 phone turned. Wait until the card's line wraps, at "It meets nothing worse than the
  strain 98 that it's already in."
- **Right:** Feed stays where it was. The ticket says "The button stays put while the card's lines
  change", and README.md that its corner "stays put as the card grows".
- **Seen:** Feed goes from y = 209.6 to 217.3, and the card overlaps the toolbar. At 740 x 300 and
  844 x 300 it moves by 11 pixels. At 568 x 320 with the list open, as it is after a press on a row,
  the card overlaps the toolbar even with its ordinary lines, and the toolbar hides much of the last.
  The three sizes in the ticket's case 6 are right.

### For the owner to decide
- **On a phone, the card often hides the fish and its berry.** The ticket wants the berry "where I can
  see it, wherever the fish swims". At 320 x 568, pause at the start, press the hatchetfish's row, fold
  the list and press Feed: no berry shows until the card is shut. Over two seasons, about 53% of the
  fish were under the card's place at that size, 15% at 844 x 330, and 1% at 1280 x 720.
- **The list is clear of the lee at 1280 x 720, but not in some windows near that.** The lee begins 30
  units across. The list reaches 34.6 at 1280 x 600, 32.4 at 1366 x 650, and 33.4 at 1024 x 768.
- **Feed refuses a fish that a new sandbar is under,** which README.md gives and the ticket doesn't.
  That lasted at most 0.9 seconds in play. In a pause it lasts until the pause ends, though the sandbar
  hasn't yet broken the surface.
- **Feed on a fish above 1,900 gives no energy and no message for a while.** Its berry waits, as
  README.md says. At 1,991, that's about 15 seconds of upkeep.

## 2027-01-09, a second look: sandbars, the dolphin and long runs (8a58aac)
One rare bug, with the dolphin. I found no break of the spec's three rules.

**Tried in the world:** four seasons of watching in each of 24 new worlds, where the first shoal always
crossed within 140 seconds, and 60 seasons in one. Lone sandbars at the limits of their messages, walls
and rows of five, and 280 random clusters. Six seasons of random feasts and sandbars, with tolerance,
strain, strokes and pastures checked at every step, and no fruit afloat past 70 seconds.

**Tried on the page:** pressing a sandbar twice in a pause and 101 times over, many messages at once, a
picture that stays still in a pause, a tab hidden for ten minutes, Hurry at 30 and 144 frames a second,
the focus as rows change and the card shuts, a window of one pixel, and random steps.

### Bug: sandbars can trap the dolphin, which then circles and never leaves
- **Input:** in a new world, raise sandbars at (119, 53) and (128, 38) on the river, and watch. At
  1280 x 720, those are presses at (952, 424) and (1024, 304). Neither gets a message.
- **Right:** the dolphin swims up the river and goes, as it otherwise does in about 25 seconds, and
  comes back later. README.md says that it comes "now and then", and there's open water on both sides.
- **Seen:** it comes at 22 seconds, and then circles the sandbar at (128, 38), in the lee where shoals
  cross. On the page it was still there after five and a half minutes. In worlds 1 and 2, run without the
  page, it stayed between 116 and 142 units down the river for all of 30 minutes. Shoals still crossed.
  Raising (71, 51), (70, 37) and (50, 41) traps it too.
- **How often:** 5 of the 280 tight clusters of five, 6 of 6,000 random sets of four more sandbars near
  the seam, and 4 of 100,000 such pairs. A unit's difference can be enough to let it through.

### For the owner to decide
- **A sandbar that's sunk in a pause looks just as it did,** though a new one shows at once. Only the
  pointer's ring changes. A second press raises another in its place, so a viewer who presses again
  still has a sandbar when the pause ends.
- **A row can name the river that its shoal has nearly all left, for two minutes.** It only changes when
  26 of the 28 are at home, which README.md doesn't say. In world 1, just watching, the jaraquis' row
  says "brown" from 410 to 524 seconds, while 22 to 25 of them are at home in black and none in brown.
- **A sandbar can be no help and get no message.** With the first one sunk, one at (129, 56) gave no
  crossing in four seasons of worlds 1 to 3, and 175 fish well fed on average, against 179 with none.
  That's within the README's two limits, but near both.
- **Three other messages push out a season's count,** and it's shown nowhere else. With four presses a
  second on the bank as a season ended, it showed for under a second.
- **A fish can follow a fruit for a long time without coming near enough to bite.** In world 1, just
  watching, tetra 26 is bound for one from 224 seconds, and stays 3 to 12 units from it for 22 seconds.
  It ends 140 units from its shoal. That was the only such chase of over 10 seconds in 16 seasons.
- **A very wide window cuts off the banks, and the fish near them.** About 18% of the fish are out of
  the picture at 3840 x 950, and under 0.5% at 2560 x 950 or 844 x 330.
