# Never the Odd One

This pond shows how fear alone can sort fish into shoals of their own kind. Its fish come in five
coats and three sizes, and a pike goes for whichever looks least like its companions. When shoals
meet, each fish weighs the safety of numbers against the danger of standing out. Fear sorts the pond
into ribbons of color, and quiet feeding blends them again. It's written in Stet and drawn by
WebGPU.

## Watch it sort

Run `stet run`, and open <http://127.0.0.1:8080/?seed=1>. Nine mixed shoals set off, the pike comes
out after 9 seconds, and within a minute the shoals have sorted themselves by coat.

A seed only gives the same pond in a window of the same shape. This opens that pond at 960 by 600 in
Chromium, pauses it at 61.5 seconds, and reads the panel:

    stet eval site/src/app.stet --for 5m <<'END'
    tab = open_blank_tab(); tab.add_gpu(); tab.resize(960, 600); tab.visit("/?seed=1"); tab.set_gpu_drawing(false); tab.set_frame_rate(20); wait(61500ms); tab.click("Pause"); wait(300ms); tab.texts(css(".panel p"))
    END

The answer begins with "Among their own kind, the fish are hard to single out.", "490 fish 10 shoals
5 eaten 3 got away" and "Fear 76% Sorted 98%".

You can also **pour** in fish, lead the **pike**, **feed** the fish, or **follow** one and carry it
to another shoal. You can see as the pike does, with each fish as bright as it is odd, and you can
pause the pond or empty it for an experiment of your own. Press `?` for the keys.

## The rules, and how each is checked

`stet prove` proves the claims, and `stet test` runs the tests, of which the page's need Chromium.
Each proved rule below names the code that claims it. The proofs cover the simulation and its
figures, but not the page around them, and it isn't proved that the program never panics or hangs.
The compiler does check that, short of replacing the pond or its fish, the page has no way of its
own to make a fish switch, split a shoal, have a fish eaten or overfill the pond.

### Shoals

A fish's *oddness* is its mean contrast with the rest of its shoal: 750 for a different coat, plus
125 for each step in size. A fish that's alone has the most, 1,000. Its *risk* in a shoal is

    4,000 / the shoal's size, counting itself  +  4 × its oddness there × its fear, from 0 to 1

Fear is taken to the nearest hundredth, and oddness and both parts of the risk are rounded down.
Distances are in units, and a medium fish is about 3 long.

**Proved**

- Fish go by the oddness and the risk that are defined above (oddness.stet, `risk.judge`).
- Every fish keeps its own number and body, and belongs to exactly one shoal, which has one course.
  A poured fish starts as a shoal of one (`Roster`, `Population`).
- Each shoal's counts of fish, coats and sizes survive every split and merger, and every fish that
  was poured is swimming or eaten (`Roster`).
- The pond never holds more than 900, and turns no fish away before then (`Pond.pour`).
- A fish only weighs up a shoal that has a fish within 13 units which isn't being carried
  (`Pond.step`).
- It goes over exactly when that shoal is safer, so in a tie it stays. It takes no other fish with
  it. It remembers both risks, and staying doesn't make it forget its latest change of sides
  (`Population.consider`).
- Only such a choice brings strangers together, so a merger is just the last fish going over
  (`Population`).
- A *cut* parts one shoal's fish by their side of a line, whatever their looks and even if one is
  being carried far off. It leaves every other shoal whole (`splits.cut`).
- Changing the window's shape leaves the fish, the pike and the food in the water, and every fish in
  its shoal (`Pond.reshape`).

**Only tested**

- The fish near a hunting pike are the most afraid, and frightened fish look at other shoals the
  most. A shoal that's too large forks, by a cut down its middle.
- The fish stay in the water. What they remember lasts until their next meeting, and is only for the
  viewer.
- Food stays in the water, a calm shoal gets to it wherever it's dropped, and a bite calms a fish.
- While the pike rests, food blows in, and a fish like each one that was eaten comes out of the
  weeds. One that's due while the pond is full never comes.

### The pike

The pike's *reach* is a circle of radius 9, around a point 8 units ahead of its snout. The names in
this section are those of hunt_rules.stet.

**Proved**

- A pike that's hunting and ready *marks* a fish as soon as one is in reach (`marks_at_once`).
- It *stalks* for 1.5 seconds. Its mark is always one of the oddest in reach, and only moves when
  that stops being true. The clock then runs on (`stalks_the_oddest`).
- The stalk is dropped exactly when the reach empties or the pike stops hunting (`runs_its_time`).
- When the time is up, the pike *loses track* exactly if two or more other fish in reach have the
  mark's coat and size (`is_only_confused_by_look_alikes`).
- Otherwise it *strikes*, and keeps to that one fish even if it changes shoals or is carried away
  (`strikes_at_its_mark`).
- No other fish leaves the pond, and that one can only be eaten within 2.2 units of the snout
  (`takes_no_other_fish`, `eats_only_its_prey`).
- Losing track, a catch and a miss each cut the mark's shoal along the pike's path, and nothing else
  in a hunt does. The snout stays in the water (`cuts_if_confused`, and `Hunt.step` itself).
- The panel's *record* counts a stalk once, as the pike loses track or its strike ends. It's "eaten"
  exactly when a fish was, and any other strike "got away". It goes under "Stood out" if the mark's
  oddness was 200 or more when the time was up, and otherwise under "Blended in"
  (`counts_each_stalk`).

**Only tested**

- Left alone, the pike hunts and rests by turns. It circles your hand when you lead it, but swims
  after its mark even then. Food sends it home.
- A strike soon ends. The chance of a catch goes by the prey's oddness at that moment, so the oddest
  possible fish is nearly always caught, and one among its likes seldom is.
- The pike recovers for 2 seconds after losing track, 3.5 after a miss and 4.5 after a catch.
- In ten stocked ponds of 80 seconds each, both rows of the record get at least 25 stalks, and the
  share that's eaten is at least twice as high in "Stood out".

### Sorting

Sorting comes out of many choices, so it's **only tested**, with one to eight seeds for each row.

| Pond | What happens | How sorted it has to get |
|-|-|-|
| The stocked one, of 495 | A whole hunt, in a wide window or a tall one | 85% by coat |
| The stocked one | 80 seconds of fear, with no strikes | 75% by coat |
| 180 of one coat, small and large | The pike is led after them for 60 seconds | Four in five have an oddness under 30 |
| 100, 200, 400 or 900 assorted, poured in one place | A whole hunt | 90% by coat, as a mean |
| 60 of those, or 30 | A whole hunt | 80%, or 70%, as a mean |

Calm then blends a pond gradually, to a mean of 15% or less by the end of the pike's rest. The fewer
the fish, the less surely they sort: over twelve seeds, a hunt left 30 fish 46% to 100% sorted, and
15 fish anything from 0% to 100%.

### Touches

**Proved**

- Only what began a touch can move it or lift it, and nothing else can take it over (`Aim`).

**Only tested**

- With every tool, the page tells apart the mouse, each finger, and the arrows with Space.
- A touch is cancelled when the water loses the focus, since the page might never hear it lift.
- Pour puts in the fish that you chose. A tap keeps the place, the tool and the kind of fish that it
  was made with, and a drag between two frames isn't lost. A held shortcut acts once.
- No touch gesture zooms the page, though one finger scrolls the help.

### Following and carrying

**Proved**

- Once a press with Follow has moved 3 units, its fish is *carried*, and stays under the touch as
  far as the shore. No touch moves any other fish (`hand.apply`).
- On the way it weighs up no shoal (`Pond.step`).
- Lifting, pressing again or choosing another tool lets it go (`hand.apply`).
- Letting go makes it weigh up the shoal of the nearest other fish within 7 units. If that's its own
  shoal, or no fish is so near, it keeps its shoal and its last meeting. It's still followed, and no
  other fish comes, goes or changes its shoal (`following.let_go`).
- The card has the followed fish's latest choice, and its latest change of sides if it has stayed
  since (`followed_in`).

**Only tested**

- A press picks out the nearest fish within 7 units. If it moves less than 3, the pond goes on just
  as it would have.
- Carrying works by mouse, finger and keys, and in a pond that stays paused. A touch that's lifted
  or cancelled lets go where it ended. If the fish is eaten or a new pond starts, the carrying just
  ends.
- A carried fish keeps its shoal on the way, and still counts in its size and oddness. The pike
  treats it like any fish.
- A lone fish that's let go joins any company. In open water a fish swims back to its shoal, or on
  from there if it has none.
- The card's other figures are right. It gives the age of a change in whole seconds of the pond's
  time, rounded down. Each part of a risk bar has the color of its cause, and the greater risk of a
  pair fills its bar.

### The panel and the picture

**Proved**

- The panel says that all is calm exactly when the pike rests, there are fish, and each one's card
  would say "Fear 0%". If the pike rests and one is afraid, it says that the fear is wearing off
  (`Report.update`).
- The record's rows add up to the totals in the panel (`Report.update`, `Record.got_away`).
- The chart's lines have every reading that they're given and no other point, and only break where a
  reading is missing (`lines_through`).

**Only tested**

- The panel and the card are brought up to date four times a second, and at once when a calm ends. A
  line tells of the latest stalk, an empty pond has a sentence of its own, and a new pond starts a
  new record and chart.
- With fewer than two coats in company there's no figure for sorting, so its line has a gap, and a
  lone figure is a dot. The line for fear is whole, and at 0 in an empty pond.
- The panel, the card and the pickers each fold to one line, by touch or key, without stirring the
  pond. The pickers' line names the coat and the size. A part stays folded if it goes and comes
  back. At 360 by 640, folding them all leaves two thirds of the height clear.
- A tool's hint goes once the tool has touched the water, until the page is reloaded. A full pond
  still says that it's full, and the note on the pike's view lasts as long as that view.
- The picture has the fish, the pike, wakes, shadows, ripples and food where they should be.
- A dashed ring shows the reach. A bold one closes on the mark with the stalk's time, and goes when
  the stalk or the strike ends. Look-alikes flash as the pike loses track, and a ring marks a change
  of sides even if the fish then chooses to stay.
- Changing the view, even in a pause, at once gives the picture that you'd have had in it all along.
- If the browser takes its GPU away, the pond stands still, and the page says that it's waiting and
  asks again every two seconds. It only says that it needs WebGPU if it has never had a GPU.

## Limits

- A second finger may not be able to choose a tool while the first is on the water.
- The cards and the tools are tested to be clear of each other at 360 by 640, 640 by 360 and 844 by
  390. In a smaller window, the cards may cover the buttons.
- The page isn't made for forced colors, as in a high contrast theme. The coat buttons are blank
  there, and the bars lose their parts.
- It has only been run on Chromium's software GPU and its emulation of a phone.

## The code

It's all in site/src, and app.stet runs the frames.

- rules/ has the roster, the sums that fish judge by and the record, in whole numbers. Start at
  roster.stet.
- pond/ moves everything, on the CPU. Start at pond.stet.
- picture/ draws it, with no images. Start at scene.stet.
- page/ has the tools and the cards. Its controls.stet keeps the viewer's settings, and its
  touches.stet makes the gestures that pond/hand.stet applies.

A test is in the .tests file that's named for what it checks, such as page/touches.tests, or
picture/scene.tests for what's drawn. The helpers for page tests are in helpers/, and those for a
pond with no page are in pond/trials.tests.

The page uses Stet's look, icons, dialog, tooltips and shortcuts. It leaves out toasts, since its
one notice, that the pond is full, has to last as long as that's true. It leaves out data_table,
since the record is two fixed lines with nothing to sort, filter or select. Stet has no part for
charts here, so the two small ones are plain SVG.
