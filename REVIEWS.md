# Reviews

## 2027-01-09, after berries (c9ba720)
One small bug, in the layout. I found none in how fish, fruit or berries behave.

**Tried in the world:** four seasons of watching in worlds 1 to 3, which match that row of README's
table. Two seasons with 2,547 berries amid random fruit and sandbars, in which each berry that went
gave its fish 100, none was late, and the accounts balanced at every step. Heaps beside the banks, the
spit and five sandbars, which never put a fish on land.

**Tried on the page:** Feed by a slow press, Enter and Space. Enter, Space and a capital F held down
in a real Chromium, which each act once. Ctrl+F, a toss in a pause and then a lost GPU, feeding a fish
until it's full, a message beside Feed, random steps, and 16 window sizes.

### Bug: on a small phone that's on its side, Feed moves and the card runs under the toolbar
- **Input:** a touch screen, with the list folded. At 640 x 360, press four times with Fruit at
  (30, 51) on the river, and follow the tetra at (26, 30). Resize to 568 x 320, which is the ticket's
  320 x 568 phone turned. Wait until the card's line wraps, at "It meets nothing worse than the
  strain 98 that it's already in."
- **Right:** Feed stays where it was. The ticket says "The button stays put while the card's lines
  change", and README.md that its corner "stays put as the card grows".
- **Seen:** Feed goes from y = 209.6 to 217.3, and the card overlaps the toolbar. At 740 x 300 and
  844 x 300 it moves by 11 pixels. At 568 x 320 with the list open, as it is after a press on a row,
  the card overlaps the toolbar even with its ordinary lines, and the toolbar hides much of the last.
  The three sizes in the ticket's case 6 are right.

### For the owner to decide
- **On a phone, the card often hides the fish and its berry.** The ticket wants the berry "where I can
  see it, wherever the fish swims". At 320 x 568, pause at the start, press the hatchetfish's row, fold
  the list and press Feed: no berry shows until the card is shut. Over two seasons, about 53% of the
  fish were under the card's place at that size, 15% at 844 x 330, and 1% at 1280 x 720.
- **The list is clear of the lee at 1280 x 720, but not in some windows near that.** The lee begins 30
  units across. The list reaches 34.6 at 1280 x 600, 32.4 at 1366 x 650, and 33.4 at 1024 x 768.
- **Feed refuses a fish that a new sandbar is under,** which README.md gives and the ticket doesn't.
  That lasted at most 0.9 seconds in play. In a pause it lasts until the pause ends, though the sandbar
  hasn't yet broken the surface.
- **Feed on a fish above 1,900 gives no energy and no message for a while.** Its berry waits, as
  README.md says. At 1,991, that's about 15 seconds of upkeep.
