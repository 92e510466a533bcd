# Never the Odd One

A pond seen from above, drawn in the browser by WebGPU and written in Stet. Its fish come in five
coats and three sizes, and a pike goes for whichever looks least like its companions. When shoals
meet, each fish weighs the safety of numbers against the danger of standing out, and some change
sides. Fear sorts the pond into ribbons of color, and quiet feeding blends them again.

    stet run     # serves it at http://127.0.0.1:8080. Add ?seed=7 to get the same pond each time.
    stet prove   # proves the claims
    stet test    # runs the tests. Those that look at the picture need Chromium.

## What you can do

- **Pour** in fish, assorted or of one coat or size. The pond holds 900.
- **Lead the pike,** which circles your hand. A dashed ring shows its reach, and a smaller one its
  target.
- **Feed** the fish, which sends the pike home and draws the shoals together.
- **Follow** one fish, to see who is in its shoal and how it weighed its last choice.
- **See as the pike does,** with each fish as bright as it is odd.
- Pause, or empty the pond for an experiment of your own. `?` lists the keys.

Left alone, the pike hunts and rests by turns. While it rests, food blows in, and a fish comes out
of the weeds for each one that was eaten, if there's room.

## The rules

A fish's *oddness* is its mean contrast with the rest of its shoal: 750 for a different coat, plus
125 for each step in size. A fish that's alone has the most, 1,000. Its *risk* in a shoal is

    4,000 / the shoal's size, counting itself  +  its oddness there × its fear, from 0 to 1

So a calm fish only wants company, and a frightened one wants company that looks like it.

### Proved

These are claims about the roster in site/src/rules, which alone can change a fish's shoal. They
cover calls that return, and it isn't proved that none panics.

- **Every fish belongs to exactly one shoal.** A new fish is a shoal of one.
- **Counts survive every split and merger.** Each shoal's count of its fish, its coats and its
  sizes always equals a fresh count. The shoals add up to all the fish, and every fish that was
  poured is either swimming or eaten.
- **A fish that considers another shoal goes over exactly when it judges that one safer,** and no
  other fish moves. Its risk is then strictly lower, and it has more companions or less oddness.
- **A split only moves fish into an empty shoal,** so it can't put one among fish that it hasn't
  judged. Finding who is cut off is only tested.
- **Of the fish in reach, the pike's pick is one of the oddest,** and it has a pick whenever there
  are any. Finding who is in reach, and that the strike goes to the pick, are only tested.
- The oddness that the roster works out from its counts is the mean contrast that's defined above.

### Only tested

- The numbers in the formula for risk, and that fish only compare shoals that are in sight.
- Fear sorts the pond by coat, or by size if there's one coat, and calm blends it gradually.
- Through whole hunts, each strike starts at the oddest fish in reach, and no other fish is eaten.
  An odd fish is nearly always caught, and one among its likes seldom is.
- Each fish keeps its own body and stays in the water, through random touches and resizes.
- The picture has the fish, the pike, wakes, shadows, ripples, food and rings where they should be,
  and the page shows the right figures. It has only been run on Chromium's software GPU.

### Where the brief was silent

- A merger is no separate event. It's the last fish of a shoal choosing to go over.
- A split isn't a switch, so nobody judges it. A strike cuts a shoal along the pike's path, and one
  that's too large forks. Both go by where the fish are, and never by their looks.
- The pike picks its prey as a strike starts, and keeps to it for the moment that the strike lasts.

## The code

It's all in site/src, and app.stet runs the frames.

- rules/ has the roster and the sums that fish judge by, in whole numbers. Start at roster.stet.
- pond/ moves everything, on the CPU. Start at pond.stet.
- picture/ draws it, with no images. Start at scene.stet.
- page/ has the tools and the cards.

The page uses Stet's look, icons, dialog, tooltips and shortcuts. It leaves out toasts, since its
one notice, that the pond is full, has to last as long as that's true. Stet has no part for charts
here, so the two small ones are plain SVG.
