# Where Two Rivers Meet

This is a small living world to watch and meddle with in a browser. A black river and a brown one run
side by side, seen from above, and eight shoals of 28 fish live along the swirling *seam* between them.
A fish slowly gets used to whatever water it's in, but a sudden crossing costs it dearly.

The seasons leave one river lean and then the other. Your aim is to get the shoals across in time, so
that all 224 fish come through well fed. Sandbars are how you do it. Behind each is a *lee*, a long
stretch of sheltered water where the rivers blend, and a shoal that lingers there can change sides a
little at a time.

## Play a first season
With Stet installed, run this in the project's folder. Then open http://127.0.0.1:8080 in a browser
that has WebGPU.

    stet run

1. Press **P** to pause, and look around. The top of the page says that it's high water, and that the
   black river is rich. A fish's color is the water that it's used to: cyan for black, violet for mixed
   and crimson for brown. One that glows white is in the wrong water, and is burning energy.
2. Press **pacus** in the list of shoals. In a small window, press **Shoals** first. A card opens on the
   hungriest pacu. Press **F**, and a yellow berry appears at its mouth in the card's close-up.
3. Press **P** again. The pacu swallows its berry.
4. Press **2**, and then the seam, a third of the way down the river. A second sandbar rises there.
5. Press **1**, and then press four times on one spot, just across the seam from a shoal. Twelve fruit
   fall, and fish that find the heap worth the strain leap for it.
6. Press **H** to hurry. After about a minute a message says "High water is over.", and how many fish
   came through well fed. Now it's low water, and the brown river is the rich one.

Each world is random, so which fish leap, which shoals cross and how many stay fed will vary.

There are three tools. **Fruit** (1) drops a handful at a press, and more along a drag. **Sandbar** (2)
raises one on open water, or sinks the one that's pressed. **Follow** (3) opens the nearest fish's card.
Whatever the tool, **Feed** (F) tosses that fish a berry, **Pause** (P) stops the world, and
**Hurry** (H) runs it three times as fast.

With the focus on the river, the arrow keys aim within the window, and Enter presses. A key that's held
down acts once, apart from the arrows, and each finger has its own drag. While the page says "This page
needs WebGPU.", it says nothing else, and presses and keys do nothing.

## The rules
The river is 160 units long and 90 across, and a place such as (104, 46) is given in that order. The
world takes 60 *steps* a second. A frame brings at most 6, or 18 in a hurry, so a slow browser slows it.

### Water and tolerance
Water has nine *grades*, from 0 for black to 8 for brown, and a fish's *tolerance* is one of them. A fish
is *at home* in the black river with a tolerance of 0 to 2, and in the brown with 6 to 8. Water more than
one grade from its tolerance is a *strain*, which grows with the square of the gap, up to 98.

Once in every 30 steps a fish has a *beat*, when it eats, feels the water that it's in, and plans. Its
tolerance moves one grade toward that water after 8 beats in mixed water, or 24 in either river.

A beat costs 3 energy and the strain, until the fish has nothing left. So a dip into the other river
that's over between two beats is free, though no fish can bite during one. A fish holds up to 2,000, and
is *hungry* below 600. Fish don't die or breed. A spent one turns pale and slow until it has grazed in
comfortable water.

### Where a fish goes
At each beat a fish weighs the places on offer. At each it expects some food, and some *company*, which is
the number of others of its shoal that are bound for within 7 units of there. If it would move to water
nearer its own, it also counts *relief*, which is the strain that it leaves behind.

- **Food and company count only for water that's on the way.** A fish's *way* is every grade from the
  blackest to the brownest of its tolerance and the water at six points of its course, as they were at
  its last beat. It bolts from any other straining water that sweeps over it.
- **A course is weighed by the strangest water on its way.** If that's a strain, and isn't the water that
  the fish is in, food, company and relief have to add up to more. Unless it's less strain than it has
  now, the fish also needs the energy for four beats of it. It refuses a course for no other reason.
- **A fish never makes for a place that's worse than going home.** Its food and company there have to
  make up for any strain beyond what the river that suits it better would cost.
- **With nowhere worth going, it *draws back*** toward that river, abreast of its shoal, without weighing
  the way. It expects nothing there, and only its own grade counts as on its way.

In each step the river carries a fish, and then it makes at most one *stroke* of its own. A stroke is
weighed as a course is, by the water at its end.

### Pastures and seasons
Each river has a *pasture*, which holds up to 12,000 energy and begins with 6,000. At a beat with no
strain, a fish grazes up to 12, to bring it back to 800, and gets less only if that leaves the pasture
bare. Grades 0 to 3 use the black pasture, 5 to 8 the brown, and grade 4 the fuller, or the black if
they're equal. The page has a gauge for each, and green specks in the water thin out as one empties.

High water and low water take turns, for three minutes each. High water comes first and makes the black
river rich, and low water the brown. At every 30th step, before any fish grazes, the rich river's pasture
grows by 600 and the other by 60. After a season's last step, a message counts the fish that aren't hungry.

At a place with no fruit, in grade g, a fish expects 28 × (black × (8 − g) + brown × g) / 96,000 food,
rounded down. That goes by the pastures once they've grown in that step, before any fish has grazed.

### Fruit
A handful is three fruit, and the river takes no more handfuls once it holds 60. The trees drop one about
every four seconds, even then. Fruit has to fall on the water, between the river's ends, and any of a
handful that would miss falls at its center. It takes 0.45 seconds to land. Unless it's eaten, it
washes away past the river's end, or after 70 seconds.

At a beat, a fish takes one bite of up to 120 from a floating fruit that's less than 2.4 units away, so
several fish can share one. Each point of food that it expects from a fruit stands for at least 40 energy
afloat within 8 units of that. It plans from the fruit as it was at the start of the step, so it may count
a bite that has just been taken.

### Berries
A berry has 100 energy, and belongs to the fish that it's tossed to. It falls as other fruit does, and
then stays at that fish's mouth. It draws no fish, no other fish bites it, it takes up none of the river's
room, and it never sinks or washes away. A fish has one at a time, and Feed does nothing while that waits.

The fish swallows it whole, at its first beat with room for it once it has landed. That's the beat's one
bite, and comes before other fruit. A fish with more than 1,900 bites other fruit as usual meanwhile,
and no message says why its berry is waiting.

For the moment that a rising sandbar is under a fish, Feed tosses nothing, and says "Fruit has to fall on
the water." In a pause, that lasts until the pause ends.

### Sandbars
A world begins with one sandbar, at (104, 46), and a sixth sinks the oldest. Even in a pause, a new one
has a ring of white water, and one that's sunk goes dark at once. A press on a dark one raises a new one.

A sandbar is raised wherever there's room, even where it draws shoals and gives them no way across. It's
*badly placed* if either of these applies, whatever other sandbars there are, and then raising it gets
the first message that does. One that's refused or sunk gets neither.

| Its center is | "This sandbar is …" |
|-|-|
| more than 10 units across the river from the line that the seam would follow without eddies | too far from the seam to be much help. |
| more than 130 units down the river | too near the river's end to be much help. |

### Shoals
A shoal sets out for a lee only while one pasture holds at least 4,000 more than the other, and only to
reach that pasture's river. It goes at once if any of its fish isn't at home there and a sandbar is
*near*, which is when the shoal is less than 45 units up or down the river from a point 20 behind it. A
badly placed sandbar only draws it if no well placed one is near.

It stays until all of its fish are at home in the new river, or for 75 seconds, and then thinks again. It
gives up sooner if the pasture that it's leaving gets 4,000 ahead, or if its sandbar sinks or is no longer
one that would draw it.

A shoal's row in the list names the river that it began in or last crossed to. It *has crossed* as soon as
15 of its fish are at home in the other river. The row changes in that step, and one message says so. The
row also counts the shoal's hungry fish. Pressing it follows the one with the least energy, or the first
such, whatever the tool.

### The dolphin
A dolphin first comes at 22 seconds, and then 55 seconds after it last went. It scatters the fish, and
usually passes in 25. If it's still here after 54, as when sandbars pen it in, it dives, and fades from
sight over 4 more.

### A fish's card
The card's strips show the fish's water and tolerance, from two minutes ago, on the left, to now. Feed is
in its bottom left corner, under a close-up that always shows the fish alone, and that no message covers.
A berry is at the fish's mouth there from the toss, and only the river shows it falling.

The card gives the sums as the fish did them at its last beat, with the water that it was in then. S is
the strain of the strangest water on its way, and the first row that applies is used.

| When | "Its course: …" |
|-|-|
| It drew back | nowhere is worth going, so it's drawing back to the black river. (Or "brown", if it chose that.) |
| S is above 0, and it was in that very grade | food F + company C. It meets nothing worse than the strain S that it's already in. |
| It counted relief | food F + company C + relief R, against strain S. |
| Otherwise, even if the sums are all 0 or it hasn't had a beat | food F + company C, against strain S. |

The line below has the best crossing that it refused, marked "(too tired)" if that was worth its strain,
or else says "It has passed nothing up."

### The window
The page fits any window from 568 x 300 up, or from 320 x 568 up if it's upright. In those, no panel
covers another, every line of the card can be read, and Feed stays put. If a browser's text is too large
for that, the card's sums scroll. A message may lie over a panel until it fades, and with the Sandbar tool
a press goes through it to the river.

The list begins folded in a window that's at most 700 wide or 480 high, and scrolls if there isn't room
for it. In one that's at least 1,100 wide and 481 high, the list and the card sit in opposite corners. At
1280 x 720, no panel covers the first sandbar's lee, from 104 to 160 units down and from 30 to 62 across.

## What to expect
These are the well fed fish at the end of each of four seasons, with no fruit from the viewer. The tests
run the first and the last row, and ask for an average under 190 and of at least 210.

| Sandbars | World 1 | World 2 | World 3 | Average | Crossings |
|-|-|-|-|-|-|
| None | 181, 163, 176, 188 | 183, 176, 178, 174 | 180, 193, 168, 184 | 178.7 | 0 |
| Just the first | 224, 221, 221, 214 | 224, 224, 224, 220 | 224, 224, 217, 224 | 221.8 | 57 |
| The first and (45, 43) | 221, 220, 224, 224 | 224, 224, 224, 220 | 219, 224, 224, 224 | 222.7 | 84 |

So the first sandbar does nearly as well as two, even if you do nothing. The shoals that are too far
upstream for it get by on the fruit that falls from the wooded spit.

You may also meet these limits:
- A sandbar that's nearly badly placed, such as one at (129, 56), can be no help and get no message.
- Three later messages push out a season's count, and it's shown nowhere else.
- Rarely, a fish chases a fruit for 20 seconds without getting a bite, and ends far from its shoal.
- The list covers the edge of the first sandbar's lee in some windows, such as 1366 x 650 and 1024 x 768.
- A very wide window, such as 3840 x 950, cuts off the banks and the fish near them.

## What's proved
`stet prove` shows that the three rules of the brief, SPEC.md, hold for every fish at every step.

1. **A fish's tolerance moves by at most one grade at a time, and only toward the water that it's in.** It
   moves at just the pace above, and never on two beats running. Every beat in other water brings the
   next move nearer, and eating doesn't move it.
2. **A fish only swims into different, straining water if the benefit exceeds the strain.** To swim into
   more strain, food and company alone have to outweigh it, the water has to be on its way, and the fish
   has to have the energy. It never refuses such a stroke, or one into water that's no strain or nearer
   to its own. Only the river moves it otherwise, and that goes by its place alone.
3. **A fish gains from fruit exactly what the fruit loses.** All the energy that fruit ever contained is
   on the water or in waiting berries, was gained by fish, or went with fruit that washed away.

These are proved too, with the figures that the rules give.
- **Beats.** Each fish has its beats on time, and pays what each costs. Its tolerance, energy and plan
  don't change between them. Nothing that the viewer does changes a fish or a pasture directly.
- **Plans.** A fish weighs and refuses courses as the rules say. It draws back exactly when each place on
  offer is refused or worse than going home, and just then its card says so. The food and company that it
  expects were real at its last beat. With no fruit afloat, no plan takes it out into water 7 or 8 grades
  from its own.
- **Pastures.** Only the season's growth adds to one. Fish graze as the rules say, and gain exactly what
  the pastures lose. Only fruit takes a fish above the level that it grazes to.
- **Fruit.** It only falls on the water, and only washes away when the rules say. A fish takes at most one
  bite in a beat, of no more than the rules allow, and only of its own berry or with a fruit in reach.
- **Berries.** Only a toss makes one. A toss works for any fish on the water that has none, and changes no
  fish and no other fruit or berry. A berry is only ever gone because its own fish has gained all of it,
  at the beat that the rules give. A fish that's hungry at the toss has it within a second.
- **Shoals.** A shoal only sets out to reach a much fuller pasture, and never when all of its fish are at
  home there. Its row changes when it has crossed and at no other time, and has its own count of hungry
  fish. The fish that's picked for a press on the row is the right one.
- **The dolphin.** No visit lasts more than 60 seconds, whatever the viewer does, and it frightens no fish
  while it's away.

### Where the proofs stop
- The rule for crossing doesn't bind the river. The current, the shore or a passing eddy can put a fish in
  strange water against its will.
- The proofs take the river's word for the grade, the current, the land and its push at a place, and say
  nothing of a step that panics.
- They don't cover the water in the middle of a stroke, or between a course's six points. A fish that
  draws back may have any water on its course, though its strokes still keep the rule.
- A fruit's landing and washing away go by the age that it has on record. That this keeps time with the
  steps is only tested, and only as far as its landing.

### What's only tested
**The river and the fish.** Tests cover the current, the mixing and the grades. They check that a fish
notices and bites fruit, what a meal is worth to it, which course it prefers, and where it draws back to.
They also check its speed, that it bolts, that it keeps off the land, and that a waiting berry doesn't
change what it does.

**Shoals and the dolphin.** Tests check that shoals begin with no fish on another, and keep together,
apart from fish that the seam hems in. A shoal keeps to its own river when there's no sandbar or feast,
leaps for a feast, and can change sides by a lee. When it sets out, which sandbar it takes and when it
gives up are tested too, as are the dolphin's timing and its dive.

**The page.** No proof says what the page shows, or what a press does. So tests play the first season
above, and try its pace, its controls, its messages and a lost GPU. They read back every panel, and check
that a card has its own fish's history and sums. The layout is tried in some 70 windows, with Chromium's
fonts.

**The picture.** Tests look in it for both rivers, the lee, the forest, fish, fruit, berries, specks,
sandbars, ripples, the dolphin, the egrets and the close-up. The shaders have only been run on Chromium's
software GPU.

No test looks for the lilies, the floating leaves or the glints. Nor does one hold Enter down on Feed, since
a test's browser doesn't repeat that press.

## The code
It's all in site/src. Start with world.stet, which moves everything and doesn't touch the GPU.
- **rules/** has the rules that are in whole numbers, each with its own claims.
- **river/** has the banks, the current, eddies, sandbars and silt.
- **life/** has the fish, their shoals, fruit and the dolphin. Its turn.stet says all that a step may do to
  a fish, and how that's proved.
- **paint/** has the shaders, from picture.stet down. They draw a finer copy of the silt that the fish feel.
- **ui/** has the page's state, tools, messages and panels.
- **page_tests/** opens the page in a browser, with the helpers in viewer.tests and pixels.tests.

The page uses Stet's look, icons, toasts, tooltips and shortcuts, and its data table for the list of
shoals. It has no dialog or menu, and the close-up isn't to be panned or zoomed, so it needs none of the
other parts.

A change has to pass both of these. The tests take a quarter of an hour, since the GPU is drawn in software.

    stet prove --thorough
    stet test --thorough --scripts
