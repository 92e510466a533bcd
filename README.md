# Never the Odd One

A pond seen from above, drawn in the browser by WebGPU and written in Stet. Its fish come in five
coats and three sizes, and a pike goes for whichever looks least like its companions. When shoals
meet, each fish weighs the safety of numbers against the danger of standing out, and some change
sides. Fear sorts the pond into ribbons of color, and quiet feeding blends them again.

    stet run     # serves it at http://127.0.0.1:8080. Add ?seed=7 to get the same pond each time.
    stet prove   # proves the claims
    stet test    # runs the tests. Those that look at the picture need Chromium.

## What you can do

- **Pour** in fish, assorted or of one coat or size. The pond holds 900.
- **Lead the pike,** which circles your hand until it has a fish to stalk. A dashed ring shows its
  reach, and a bold one closes on its mark.
- **Feed** the fish, which sends the pike home and draws the shoals together.
- **Follow** one fish, to see who is in its shoal and how it weighed its last choice. If it has
  stayed since it last changed sides, its card shows that change too, and how long ago it was, in
  whole seconds of the pond's time, rounded down.
- **Carry** that fish to another shoal, by dragging it, or by holding Space and using the arrows.
- **See as the pike does,** with each fish as bright as it is odd. Changing the view, even in a
  pause, at once gives the picture that you'd have had in that view all along.
- **Fold** the panel, the fish's card or the pickers to one line, to see more of the water. A tool's
  hint goes once you've used that tool, until the page is reloaded.
- Pause, or empty the pond for an experiment of your own. `?` lists the keys.

Left alone, the pike hunts and rests by turns. While it rests, food blows in, and a fish comes out
of the weeds for each one that was eaten, if there's room.

No touch gesture zooms the page, anywhere. One finger still scrolls the help.

### Limits

- A second finger may not be able to choose a tool while the first is on the water.
- In a window that's smaller than 360 by 640, or 640 by 360 on its side, the cards may cover the
  buttons.
- The page isn't made for forced colors, as in a high contrast theme. The coat buttons are blank
  there, and the bars lose their parts.

## The rules

A fish's *oddness* is its mean contrast with the rest of its shoal: 750 for a different coat, plus
125 for each step in size. A fish that's alone has the most, 1,000. Its *risk* in a shoal is

    4,000 / the shoal's size, counting itself  +  4 × its oddness there × its fear, from 0 to 1

So a calm fish only wants company, and a frightened one wants company that looks like it.

A pike that's hunting and ready *marks* one of the oddest fish in its reach, and *stalks* for 1.5
seconds. It swims after its mark, even while it's led. The mark moves if it leaves the reach, or an
odder fish is there, and the clock runs on. The stalk is dropped if the reach empties or the pike
stops hunting. When the time is up, the pike *loses track* if two or more other fish in reach have
the mark's coat and size. That cuts the mark's shoal, and the pike recovers for two seconds.
Otherwise it strikes.

The panel's *record* counts each stalk that ran its time as eaten, got away or lost track, once
that's known. It goes under "Stood out" if the mark's oddness was 200 or more when the time was up,
and otherwise under "Blended in". A line gives the latest, and a new pond starts a new record.

The panel says that *all is calm* only while the pike rests and every fish's card would say "Fear
0%". With the pike resting and any fish afraid, it says that the fear is wearing off.

With every tool, a touch is moved and lifted only by what began it: that one mouse or finger, or the
arrows and Space. Anything else on the water is ignored until then. A touch is cancelled if the
water loses the focus, since it might never hear of the lift.

A press with Follow picks out the nearest fish within 7 units. Once that touch is 3 units or more
from where it began, the fish is *carried:* it stays under the touch, as far as the shore. On the
way it keeps its shoal and weighs up no other, and the pike treats it like any fish. It counts in
its shoal's size and oddness, but no fish weighs up that shoal by way of it. When it's let go, it at
once weighs up the shoal of the nearest other fish within 7 units, and joins that shoal if it's
safer. If that fish is of its own shoal, or there's none so near, it keeps its shoal and its last
meeting. It's still the followed fish afterward. Choosing another tool, or a touch that's cancelled,
counts as letting go. If the fish is eaten, or a new pond starts, the carrying just ends. All of
this works in a paused pond, which stays paused.

### Proved

Three limits apply to all of these rules.

- They're about the simulation and its figures. The page around it is only tested: how it passes on
  your touches, starts a new pond, keeps the panel and the card up to date, and draws everything.
  Short of replacing the pond or its fish, though, the page has no way of its own to make a fish
  switch, split a shoal, have a fish eaten or overfill the pond. The compiler checks that.
- They say what happens when a fish weighs up a shoal, or a shoal is cut. That fish notice the
  shoals in sight, how often they look, and when and where a large shoal forks, are only tested.
- It isn't proved that the program never panics or hangs.

#### Shoals

- **Every fish belongs to exactly one shoal.** A fish that you pour starts as a shoal of one.
- **Each fish has its own number and body,** and keeps them when another is poured or eaten. Each
  shoal has one course to follow.
- **Counts survive every split and merger.** Each shoal's counts of its fish, coats and sizes are
  right, the shoals add up to all the fish, and every fish that was poured is swimming or eaten.
- **The pond never holds more than 900,** and turns no fish away before then. That Pour puts in the
  fish that you chose is only tested.
- **A fish that weighs up another shoal goes over exactly when that one is safer,** and takes no
  other fish with it. It goes by the oddness and the risk that are defined above, with its fear to
  the nearest hundredth. Oddness and both parts of the risk are rounded down, and in a tie it stays.
- **It only weighs up a shoal that has a fish within 13 units which isn't being carried.** A medium
  fish is about 3 long.
- **It remembers its latest choice,** with both risks, and staying doesn't make it forget its latest
  change of sides. The card takes both from the fish that you follow. That a fish keeps them between
  meetings, and the card's other figures, are only tested.
- **Only such a choice brings strangers together.** No split, pouring or catch does. A cut parts one
  shoal's fish by their side of a line, and leaves every other shoal whole.

#### Touches

- **Only what began a touch can move it or lift it,** and nothing else can take it over. It's only
  tested that the page tells the mouse, each finger and the keys apart, and that it cancels a touch
  when the water loses the focus.

#### Carrying

- **A touch that moves less than 3 units moves no fish.** Once a press with Follow has hold of a
  fish, carrying starts at 3 units. No touch moves any other fish.
- **A carried fish stays under the touch as far as the shore, and never leaves the water.** It
  weighs up no shoal on the way. Lifting, pressing again or choosing another tool ends the carrying.
- **Carrying never adds or loses a fish, and letting go changes the shoal of no fish but the carried
  one.**
- **A fish that's let go weighs up the shoal of the nearest other fish within 7 units,** and is
  still followed. If that shoal is its own, or no fish is so near, it keeps its shoal and its last
  meeting.

That a press takes hold of the nearest fish is only tested. The last rule is proved of letting go,
but it's only tested that the end of a touch lets go in just that way.

#### The pike

- **A pike that's hunting and ready starts a stalk as soon as a fish is in reach.** Its reach is a
  circle of radius 9, around a point 8 units ahead of its snout.
- **Its mark is one of the oddest fish in reach, after each step of the stalk.** It keeps the same
  mark for as long as that's true. The stalk is dropped exactly when the reach is empty or the pike
  stops hunting, with nothing cut or counted.
- **It only strikes at the end of a full stalk, and at one of the oddest fish then in reach.** It
  loses track instead exactly when two or more other fish in reach have that one's coat and size.
- **A strike keeps to one fish,** even if that's carried away or changes shoals. No other fish
  leaves the pond, and that one can only be eaten within 2.2 units of the snout.
- **Losing track, a catch and a miss each cut the mark's shoal** along the line of the pike's path.
- **The pike's snout stays in the water.** Changing the window's shape leaves it, the fish and the
  food in the water too, and every fish in its shoal.

That the pike keeps up with its mark, that a strike ends, the chance of a catch, and how long the
pike takes to recover, are only tested.

#### The panel, the record and the chart

- **The panel says that all is calm exactly when the pike rests and no fish is afraid,** with each
  fear rounded to a whole percent. If the pike rests and one is afraid, it says that the fear is
  wearing off. An empty pond has a sentence of its own.
- **A stalk that runs its time is counted once,** as the pike loses track or its strike ends, and
  nothing else is counted. Its row goes by the mark's oddness when the time was up. It counts as
  "eaten" exactly when a fish was, and any other strike as "got away".
- **The rows' "eaten" and "got away" add up to the totals in the panel.**
- **The chart's lines have every reading that they're given, in its place, and no other point.** A
  line only breaks where a reading is missing.

### Only tested

- Fear sorts the ponds in the next section, and calm blends a sorted pond of 450 gradually.
- The fish near a hunting pike are the most afraid, and frightened fish look around the most.
- Once the pike gets to it, the oddest possible fish is nearly always caught, and one among its
  likes seldom is.
- In ten stocked ponds, left alone for 80 seconds each, both rows of the record get at least 25
  stalks, and the share that's eaten is at least twice as high in "Stood out".
- The mark's ring closes with the stalk's time, holds still in a pause, and only shows in a stalk or
  a strike. The look-alikes flash when the pike loses track.
- Eaten fish are replaced by their likes, and a bite of food calms a fish.
- Food stays in the water, and a calm shoal gets to it wherever it's dropped.
- The fish stay in the water, each with a body of its own size, through random touches and resizes.
- With every tool, a touch belongs to the finger, mouse or key that began it. A tap lands where it
  was made, and a held shortcut acts once.
- Carrying works by mouse, finger and keys, in a pause too, and a drag between two frames isn't
  lost. A touch that moves less than 3 units leaves the pond just as it would have been. A new pond
  ends the carrying.
- A carried fish still counts when its shoal is weighed up, and is seen again once it's let go.
- A lone fish that's let go joins any company. In open water, a fish swims back to its shoal, or on
  from there if it has none.
- What a fish remembers is only for the viewer, and changes nothing that the fish or the pike do.
- A later choice to stay doesn't cut short the ring that marks a change of sides.
- Each part of a risk bar has the color of its cause. The longest card, the panel and the tools are
  clear of each other in a window of 360 by 640, 640 by 360 or 844 by 390, with a mouse or a touch
  screen.
- Spreading two fingers doesn't zoom the page, on the help, the tools or the water. That has been
  tried in Chromium's emulation of a phone, and not on a real one.
- Folding works by touch and by key, and changes nothing in the pond. At 360 by 640, with everything
  folded, two thirds of the window's height is clear water.
- A tool's hint goes once the tool is used, and a full pond still says that it's full.
- Changing the view leaves nothing of the other view in the picture, in play or in a pause.
- The panel stops saying that all is calm in the frame that the pike comes out.
- The chart has this pond's own fear and sorting, and starts afresh with each new pond.
- The page says that it's waiting for as long as its GPU is away, and the same pond then carries on.
- The picture has the fish, the pike, wakes, shadows, ripples, food and rings where they should be,
  and the page shows the right figures. It has only been run on Chromium's software GPU.

### Where the sorting has been checked

Sorting comes out of many choices, and no rule promises it. These tests each use one to eight seeds.

| Pond | What happens | How sorted it has to get |
|-|-|-|
| The stocked one, of 495 | A whole hunt, in a wide window or a tall one | 85% by coat |
| The stocked one | 80 seconds of fear, with no strikes | 75% by coat |
| 180 of one coat, small and large | The pike is led after them for 60 seconds | Four in five have an oddness under 30 |
| 100, 200, 400 or 900 assorted, poured in one place | A whole hunt | 90% by coat, as a mean |
| 60 of those, or 30 | A whole hunt | 80%, or 70%, as a mean |

After the pike's rest, each size of poured pond has to be back to a mean of 15% or less.

**The fewer the fish, the less surely they sort.** In a trial of twelve seeds, a hunt left 100 fish
90% to 100% sorted, 60 fish 95% to 100%, 30 fish 46% to 100%, and 15 fish anything from 0% to 100%.
With three of a coat, less those that are eaten, numbers are often the safer choice.

### Where the brief was silent

- A merger is no separate event. It's the last fish of a shoal choosing to go over.
- A split isn't a switch, so nobody judges it. The pike cuts a shoal along its path, and one that's
  too large forks. Both go by where the fish are, and never by their looks.
- The pike's mark becomes its prey as a strike starts, and it keeps to it for the moment that the
  strike lasts. It does so even if the prey changes shoals in that moment, and is no longer the
  oddest. The chance of a catch then goes by its new oddness, and the record by its old.
- A cut or a fork parts a carried fish by its side of the line, like any fish, however far off it's
  held. A strike on prey that has been carried away still ends in a cut.
- The coat and size pickers fold together, to one line that names both. A part stays folded when it
  goes and comes back, as the card does for another fish.
- Follow counts as used even if the touch found no fish. The note on the pike's view isn't a tool's
  hint, and shows for as long as that view does.
- A fish that's due to come out of the weeds while the pond is full never comes.
- The panel and the card are brought up to date four times a second, and at once when a calm ends.
- Each pair of bars on the card has its own scale, on which the greater risk fills its bar.
- If the browser takes its GPU away, the pond stands still, and the page says that it's waiting for
  the graphics, until it has them again. It asks every two seconds. It only says that it needs
  WebGPU in a browser that has never given it a GPU.
- With fewer than two coats in company there's no figure for sorting, and its line has a gap. A
  figure with a gap on each side is a dot. The line for fear is whole, and at 0 in an empty pond.

## The code

It's all in site/src, and app.stet runs the frames.

- rules/ has the roster, the sums that fish judge by and the record, in whole numbers. Start at
  roster.stet.
- pond/ moves everything, on the CPU. Start at pond.stet.
- picture/ draws it, with no images. Start at scene.stet.
- page/ has the tools and the cards.

The page uses Stet's look, icons, dialog, tooltips and shortcuts. It leaves out toasts, since its
one notice, that the pond is full, has to last as long as that's true. It leaves out data_table,
since the record is two fixed lines with a bar each, and has nothing to sort, filter or select. Stet
has no part for charts here, so the two small ones are plain SVG.
