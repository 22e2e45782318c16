# Where Two Rivers Meet

A black river and a brown one run side by side, seen from above, with eight shoals of fish along the
swirling seam between them. A fish's color is the water that it's used to: cyan for black, violet for
mixed and crimson for brown. One in the wrong water glows white and burns energy. But behind a
sandbar the rivers blend, and a shoal that lingers there can change sides a step at a time. Trees
drop fruit, egrets pass over, and now and then a dolphin scatters everyone. The seasons leave one
river lean and then the other, so the aim is to get the shoals across in time, and all 224 fish
through well fed.

    stet run    # serves it at http://127.0.0.1:8080, for a browser that has WebGPU

| Tool | Key | |
|-|-|-|
| Fruit | 1 | Press or drag to drop it. Heap enough across the seam, and hungry fish will leap for it. |
| Sandbar | 2 | Press open water to raise one, or press one to sink it. A sixth sinks the oldest. |
| Follow | 3 | Press near a fish to see its last two minutes, and the sums behind its choices. |

P pauses and H hurries. F, or Feed on its card, tosses the followed fish a berry, whatever the tool.
With the focus on the river, the arrow keys aim and Enter presses. While the page says
"This page needs WebGPU.", it says nothing else, and presses and keys do nothing.

A sandbar goes dark as soon as it's sunk, and a new one has a ring of white water, even in a pause. A
press on one that has gone dark raises a new one there.

A sandbar is raised wherever there's room, even where it draws shoals and gives them no way across. The
viewer gets the first of these messages that applies, if any. That goes by its place alone, whatever
other sandbars there are. A sandbar that's refused or sunk gets neither. With this tool, a press goes
through a message to the river under it.

| Its center is | "This sandbar is …" |
|-|-|
| more than 10 units across the river from the line that the seam would follow without eddies | too far from the seam to be much help. |
| more than 130 units down the river | too near the river's end to be much help. |

The page also has the season's clock, a gauge for each river's pasture, and a list of the shoals.
Green specks in the water thin out as a pasture empties. A shoal's row gives the river that it last
crossed to or began in, and how many of it are hungry. Pressing the row follows its fish with the least
energy, or the first such, whatever the tool. The list begins folded in a window that's at most 700
wide or 480 high, and scrolls if there isn't room for it. At 1280 x 720, no panel covers the first
sandbar's lee, from 104 to 160 units down the river and from 30 to 62 across.

The page fits any window from 568 x 300 up, or from 320 x 568 up if it's upright. In those, no panel
covers another, every line of the card can be read, and Feed stays put. If a browser's text is too
large for that, the card's sums scroll.

## The rules
Water has nine grades, from black to brown, and a fish's *tolerance* is one of them. Water more than
one grade from it is a *strain*, which grows with the square of the gap. Each fish feels the water
twice a second, which is one *beat*. A step of tolerance takes 8 beats in mixed water, and 24 in
either river.

- **Food and company count only for water that's on the way.** A fish's *way* is every grade from the
  blackest to the brownest of its tolerance and the water at six points of its course, as they were at
  its last beat. It bolts from any other straining water that sweeps over it.
- **A fish with nowhere worth going *draws back*** toward the river that suits it better. It expects
  nothing there, and only its own grade counts as on its way.
- **Each river has a *pasture*,** which holds up to 12,000 energy and begins with 6,000. At a beat with
  no strain, a fish grazes up to 12, to bring it back to 800, and gets only what's left there. Grades 0
  to 3 use the black pasture, 5 to 8 the brown, and grade 4 the fuller, or the black if they're equal.
- **High water and low water take turns,** for three minutes each. High water comes first and makes the
  black river rich, and low water the brown. At every 30th step, before any fish grazes, the rich
  river's pasture grows by 600 and the other by 60. After a season's last step, a message counts the
  fish with 600 energy or more. The rest are *hungry*.
- **A fish expects what the pastures hold.** At a place with no fruit, in grade g, that's
  28 × (black × (8 − g) + brown × g) / 96,000 food, rounded down. It goes by the pastures as they were
  in that step once they had grown, before any fish grazed.
- **A shoal sets out for a lee only while one pasture holds at least 4,000 more than the other,** and
  only to reach that pasture's river. It goes at once if any of its fish isn't at home there and a
  sandbar is *near*, which is when the shoal is less than 45 units up or down the river from a point
  20 behind it. A sandbar that would get one of the messages above only draws it if no other is near.
- **A shoal may finish a crossing that it has begun.** It stays until all of its fish are at home in
  the new river, or for 75 seconds, and then thinks again. It gives up sooner if the pasture that it's
  leaving gets 4,000 ahead, or if its sandbar sinks or is no longer one that would draw it.
- **A shoal *has crossed* as soon as more than half of its fish are at home in the other river.** That's
  15 of the 28, with a tolerance of 0 to 2 for the black river, or 6 to 8 for the brown. Its row changes
  in that step, and one message says so. While neither river has more than half, the row stays as it was.
- **The dolphin first comes at 22 seconds, and then 55 seconds after it last went.** It usually passes in
  25. If it's still here after 54, as when sandbars pen it in, it dives, and fades from sight over 4 more.
- **Strain is charged only at beats,** for the water that a fish is in then. A dip into the other river
  that's over between two beats is free, and no fish can bite during one.
- **A plan may count a bite that was taken in the same step,** since a fish plans from the fruit as it
  was at the start of that step.
- **A *berry* has 100 energy, and belongs to the fish that it's tossed to.** It falls for 0.45 seconds,
  as other fruit does, and then stays at that fish's mouth. No other fish bites it, it draws no fish,
  and it isn't one of the 60 fruit that fill the river. A fish has one waiting at a time, and a press
  in the meantime does nothing.
- **A fish swallows its berry whole, at its first beat with room for it** once it has landed. That's
  the beat's one bite, and comes before any other fruit. A fish holds 2,000, so one with more than 1,900
  bites other fruit as usual while its berry waits. A berry never sinks or washes away.
- **A berry has to fall on the water,** like any fruit. So for the moment that a rising sandbar is under
  a fish, Feed tosses nothing, and says "Fruit has to fall on the water."

These are proved, by `stet prove`, of every fish at every step of the world:
- **Each fish has just one beat in every 30 steps, in the water that it's in.** Its tolerance, energy
  and plan don't change between beats, and nothing that the viewer does changes a fish or a pasture
  directly.
- **Tolerance moves by at most one step in a beat, and only toward the water,** at just the pace above.
  It never moves on two beats running, every beat in other water brings the next step nearer, and
  eating doesn't move it.
- **A fish is moved only by the river, and by at most one *stroke* of its own in a step.** Where the
  river takes it depends on its place, and on nothing that it wants or does.
- **A stroke takes a fish into a different, straining water only if the benefit exceeds the strain.**
  The benefit is the food and company that it expects, if the new water is on its way. If the new water
  is nearer to its own, it also counts *relief*, which is the strain that it leaves behind.
- **A stroke takes it into more strain only if food and company alone outweigh that strain,** the water
  is on its way, and it has the energy for four beats there. It never refuses such a stroke, or one into
  water that's no strain, or nearer to its own.
- **What a fish expects was real at its last beat,** or else it expects nothing. Its company is the
  number of other fish of its shoal that were bound for within 7 units of its goal. Its food is either
  what the pastures offered there, by the sum above, or a fruit that was afloat there. Each point of
  food from fruit stands for at least 40 energy within 8 units.
- **Only fruit is worth a leap.** A plan that's made with no fruit afloat never takes a fish out into
  water 7 or 8 grades from its own.
- **A fish weighs a course by the strangest water on its way.** If that's a strain, and isn't the water
  that it's in, it takes the course only if food, company and relief add up to more. A course that it
  refuses adds up to no more than its strain, unless the fish hasn't the energy for four beats of that.
- **A fish never makes for a place that's worse than going home.** The food and company that it expects
  there make up for any strain beyond what the river that suits it better would cost.
- **A fish draws back exactly when each place on offer is either refused or worse than going home.**
  Then, and only then, the card's line on its course says that nowhere is worth going.
- **Fruit is only dropped over the water,** between the river's ends, and a berry is only tossed to a
  fish that's there.
- **A fish takes at most one bite in a beat, of up to 120, and only of its own berry or with a fruit in
  reach.** That's one that has had 0.45 seconds to land, and is less than 2.4 units away.
- **A fish gains from a bite exactly what the fruit loses.** All the energy that fruit ever contained
  is in fruit that's on the water or in waiting berries, was gained by fish, or went with fruit that
  washed away. A fruit with anything left only washes away past the river's end, or after 70 seconds.
- **No fish eats part of a berry, or another fish's.** A berry is only ever gone because its own fish
  has gained all 100, at its first beat with room once the berry has had 27 steps to land.
- **A fish that's hungry when its berry is tossed has it within 60 steps,** which is a second, whatever
  water and fruit it meets.
- **A toss gives a fish on the water one berry, unless it has one waiting,** however much fruit there
  is. Nothing else makes a berry, and a toss changes no fish, no other fruit and no other berry.
- **A beat in straining water costs that strain,** on top of the upkeep of 3, until the fish has nothing
  left. Only fruit raises a fish's energy above the 800 that grazing can bring it back to.
- **What fish gain by grazing is exactly what the pastures lose.** A beat takes from the one pasture
  that its water uses, and a fish gets less than its fill only if that leaves the pasture bare.
- **Only the season's growth adds to a pasture,** at just the steps and by just the amounts above.
- **A shoal only sets out for a lee to reach a pasture that holds at least 4,000 more,** and never
  when all of its fish are already at home in that river.
- **A row never names one river while more than half of its shoal is at home in the other,** and it
  doesn't change while neither has that many.
- **A shoal's row has its own count of fish under 600,** and the fish that's picked for a press is the
  first of that shoal with the least energy.
- **No visit of the dolphin lasts more than 60 seconds,** whatever the viewer does, and it frightens no
  fish while it's away.

Where the proofs stop:
- The rule for crossing doesn't bind the river. The current, the shore or a passing eddy can put a fish
  in strange water against its will.
- They take the river's word for the grade, the current, the land and its push at a place, and say
  nothing of a step that panics.
- A stroke is judged by the water at its end, and a course by the water at six points on the way.
- A fish that draws back doesn't weigh its course, which may lie through any water. The rules for a
  stroke still hold for it.
- The 0.45 and 70 seconds go by the age that a floating fruit has on record. That this keeps time with
  the steps is only tested, and only as far as its landing.

These are only tested:
- That the page takes 60 steps a second, and which grade a given amount of silt is.
- That a fish is offered the fruit around it at all, and does bite it. How much less a meal is worth
  when it's far off or the fish is fed, which of several worthwhile courses a fish prefers, and where
  it draws back to.
- How fast a fish can swim, and so how long a stroke is. That a shoal keeps together, wherever the lee
  that it's visiting lies, apart from fish that are hemmed in by the seam. That a fish bolts.
- That each finger has its own drag, that the keys' aim stays in the window, and that a shortcut that's
  held down acts once. That presses and keys do nothing while there's no GPU.
- That Feed and F toss to the followed fish and leave the tool alone, and that a berry splashes and is
  drawn at its fish's mouth. Enter that's held down on Feed is meant to act once too, but a test's
  browser doesn't repeat that press, so it isn't tested.
- That with no press of Feed the fish do just what they did before there were berries, and that a
  waiting berry changes nothing that they do.
- Which message a sandbar gets, and that raising or sinking one changes the picture at once.
- That a shoal does set out when it has a reason, which sandbar it takes, and when it gives up.
- That the dolphin comes back on time, and that it fades as it dives.
- The season's line, the gauges, and that a season's message comes once with the right count.
- That the list shows its rows, that a press on one follows the fish that was picked, and that a
  crossing gets one message.
- That no panel runs off the screen or covers another, and that the card can be read, in some 70 windows
  within the limits above, with Chromium's fonts. A message may lie over a panel until it fades.
- That Feed stays put in those as the card's lines wrap, the list opens or the tool changes, and that
  the panels keep off the lee at 1280 x 720.
- That the close-up shows the followed fish and its own berry, with nothing over it.
- That the shoals begin with no fish on another.
- How many fish come through a season well fed (below).
- That a press picks the fish under it, and that its card has that fish's own history.
- That the card has the followed fish's plan, prints the sums that it did or the river that it's
  drawing back to, keeps them until its next beat, and fits a phone.
- That fish keep off the banks and the sandbars, and keep to their own rivers when there's neither a
  sandbar nor a feast. That they leap for a feast, and that a whole shoal changes sides by a lee.
- The current, the mixing, and the picture. Page tests look in it for both rivers, the lee, the
  forest, fish, fruit, berries, specks, sandbars, ripples, the dolphin and the egrets, and read the
  page's text. No test looks for the lilies, the floating leaves or the glints. The shaders have only
  been run on Chromium's software GPU.

Where the brief is silent: fish don't die or breed. A spent one turns pale and slow until it has grazed
in comfortable water. Floating fruit is eaten in bites, so several fish share one. Any of a handful that would
miss the water falls at the handful's center.

## How the fish fare
These are the well fed fish, out of 224, at the end of each of four seasons with no fruit from the
viewer. The tests run the first and the last row, and ask for an average under 190 and of at least 210.

| Sandbars | World 1 | World 2 | World 3 | Average | Crossings |
|-|-|-|-|-|-|
| None | 181, 163, 176, 188 | 183, 176, 178, 174 | 180, 193, 168, 184 | 178.7 | 0 |
| (104, 46), as a world begins | 224, 221, 221, 214 | 224, 224, 224, 220 | 224, 224, 217, 224 | 221.8 | 57 |
| (104, 46) and (45, 43) | 221, 220, 224, 224 | 224, 224, 224, 220 | 219, 224, 224, 224 | 222.7 | 84 |

So the sandbar that a world begins with does nearly as well as two, even if the viewer does nothing.
The shoals that are too far upstream for it get by on the fruit that falls from the spit.

## The followed fish's card
Its strips run from two minutes ago, on the left, to now. Feed is in its bottom left corner, which
stays put as the card grows. In a window at least 1,100 wide, the card and the list sit in opposite
corners.

Above Feed is a close-up of the fish, alone in its water, with its berry if it has one. So both show
wherever the fish swims, even under a panel or a tree, and no message lies over them. A berry is at the
fish's mouth there from the toss, and only the river shows it falling.

The card gives the sums as the fish did them at its last beat, with the water that it was in then. The
strain S is that of the strangest water on its way. Its course reads as the first of these that applies:

| When | "Its course: …" |
|-|-|
| It drew back | nowhere is worth going, so it's drawing back to the black river. (Or "brown", if it chose that.) |
| S is above 0, and it was in that very grade | food F + company C. It meets nothing worse than the strain S that it's already in. |
| It counted relief | food F + company C + relief R, against strain S. |
| Otherwise | food F + company C, against strain S. |

A fish with nowhere worth going draws back toward its own river, abreast of its shoal, without
weighing the way. One that chose a real place keeps its sums even if they're all 0, and so does one
that hasn't had a beat yet.

The line below has the best crossing that it refused, marked "(too tired)" if that was worth its strain, or else
says "It has passed nothing up."

## The code
It's all in site/src. Start with world.stet, which moves everything and doesn't touch the GPU.

| | |
|-|-|
| rules/ | Tolerance, strain, crossing, energy, berries, pastures and seasons, in whole numbers. Each rule's own claims are here. |
| river/ | The banks, the current, eddies, sandbars and silt. |
| life/ | How fish choose and steer, and their shoals, fruit and the dolphin. turn.stet says all that a step may do to a fish, which `World.step` claims. |
| paint/ | The shaders, from picture.stet down. The fish feel a coarse grid of silt, and the GPU carries a finer copy that's held close to it. |
| ui/ | The page's state, tools and panels. |

The page uses Stet's look, icons, toasts, tooltips and shortcuts, and its data table for the list of
shoals. It has no dialog or menu, and the close-up isn't to be panned or zoomed, so it needs none of
the other parts.

    stet prove --thorough
    stet test --thorough --scripts    # takes a quarter of an hour, since the GPU is drawn in software
