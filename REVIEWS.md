# Reviews

## 2027-01-08, at 99e972b

Two small bugs. I saw no lost fish, wrong count or panic, and no proved rule broken.

**Tried in Chromium,** with its software GPU: carrying by mouse, finger and keys, and by two of them
at once; carrying there and back, over the toolbar, and through the help, a hidden tab and a lost
GPU; a pond of 900; emptying and starting again twice; odd seeds; 80 random steps; and 22 window
sizes, down to 1 by 1.

**Tried on the pond,** at the page's step: 108,000 steps of random carrying, pouring, leading,
feeding, pausing and resizing, checking the counts, the shore and the pike's mark after each; the
ticket's case 5 from 600 starts (always back within 7 seconds); and carrying the pike's prey.

### Bugs

Both are in a window of 960 by 600, at `/?seed=1`. Places are in pixels.

**1. The mouse or a finger takes over a touch that Space began, and carries off its fish.**

- Input: pause at 1 second, choose Follow, and leave the mouse at (700, 200). Give the water the
  focus, press Left four times and Down six, and hold Space. The card has no. 21, "One of 50". Move
  the mouse one pixel, with no button down, and let go of Space. Tapping (700, 200) with a finger, in
  place of moving the mouse, does the same.
- Right answer: no. 21 is followed, and stays where it is, in its shoal. README.md says "A touch
  belongs to the finger, mouse or key that began it", and the ticket says "A touch that moves less
  than 3 units moves no fish." No arrow was pressed, and the mouse moved a sixth of a unit.
- What it did: no. 21 jumped 22 units to the mouse, and its card read "One of 57" and "changed
  sides". Carrying it back doesn't undo that, as the first question below shows.
- The arrows likewise carry a fish that a still mouse is pressing on. A test in app.tests lets a
  pointer aim Space on purpose, but it was written before a touch could carry a fish.

**2. The panel says "All is calm, so a fish will join any larger shoal" while many fish won't.**

- Input: leave the pond alone for 105 seconds, and pause. The panel has that sentence. With Follow,
  drag no. 4 from (764, 83) to (459, 307), which takes it from a shoal of 39 to one of 92.
- Right answer: the panel shouldn't promise this yet. The fish is right to stay, since it's still a
  little afraid.
- What it did: the card read "One of 39", "Fear 12%" and "it stayed", with Stay 136 and Go 392,
  beside the panel's promise. With seeds 1 to 4, the sentence was false for 7 to 11 seconds after the
  first hunt. When it first showed, 145 to 228 of the 495 fish would have refused a larger shoal.

### For the owner to decide

README.md gives the rule behind each of the first four.

1. **Should a carried fish be able to refuse?** This is README.md's open question, and it comes up
   often. In a calm pond, about half of 180 drops on another shoal were refused. A carry can't be
   taken back either: no. 21, above, goes from its shoal of 50 to one of 56, and "stayed" when it was
   carried home. With the card folded, nothing says why.
2. **Should other fish join a shoal by way of its carried fish?** Hold one of 30 calm golds beside 6
   corals, 110 units from the other golds. Within 3 seconds all six had joined the golds, in each of
   three seeds, so the shoal that the viewer chose was gone before they let go.
3. **Should a carried fish be parted from its shoal by a cut far away?** With seed 4, pick up no. 1 at
   9 seconds and hold it in the top right corner. At 28.6 seconds it goes from a shoal of 48 to being
   alone, with the pike 142 units off. The ticket says that it keeps its shoal on the way, but also
   that the pike treats it like any fish.
4. **Should a strike go on once its prey has been carried out of reach?** With seed 1, stop the pond
   in its first strike, and carry the prey to no. 444. The strike misses, and cuts the prey's new shoal
   of 58 in two, though none of those fish is within 50 units of the pike. A shoal over 20 units away
   was cut in 16 of 78 such rescues.
5. **Should a second finger be able to choose a tool?** In Chromium, tapping Feed while another finger
   carried a fish did nothing. So the ticket's case 4 couldn't be done by touch alone.
6. **Do smaller windows matter?** README.md promises three sizes. With a touch screen and nothing
   folded, the cards overlap buttons at 320 by 568 and at 740 by 300. At 375 by 553, the note on the
   pike's view covers the card's last line.

## 2027-01-08, a second look, at 1cfd5c2

Two more small bugs, both in the page. I found none in the pond's rules. The code hasn't changed
since the review above, so its bugs are still open. I looked elsewhere than at carrying.

**Tried in Chromium,** with its software GPU, mostly on the built site in real time: zooming on an
emulated phone; changing the view and the window's size in a pause; high contrast; shortcuts with
Caps Lock, Shift and the number pad; two mouse buttons at once; quick taps at 5 to 20 frames a second;
the longest card at 16 window sizes; and pouring to 900, then watching the memory and the chart for
nearly three minutes.

**Tried on the pond,** at the page's step: two hours left alone, in each of three window shapes (in
the widest, where I read the figures, all 48 hunts sorted it to 96% or more, and every eaten fish was
replaced); 180 ponds of 1 to 20 fish; and holding Feed for two minutes and Pike for ten, in the
middle, at an edge and in a corner. In twelve more ponds, 186 strikes and 158 losses of track agreed
with a fish-by-fish count, and each of some 40,000 changes of sides was to a lower risk.

### Bugs

Both are at `/?seed=1`. Places are in pixels.

**1. On a phone, zooming in on the help can leave the viewer with no tools and no way to zoom out.**

- Input: on a touch screen of 390 by 844, tap Pause and "How it works". Spread two fingers from
  (170, 120) and (330, 120) to (20, 120) and (384, 120), which zooms to 1.9 times. Tap "Back to the
  pond". Then pinch to zoom out, swipe, or double-tap.
- Right answer: the viewer can get back to the whole pond and its tools. The page let them zoom in,
  and the same pinch does zoom out while the help is open.
- What it did: the page stayed zoomed in, with no button in view, so the help couldn't be opened
  again either. None of the three gestures moved the view. The pinch and the swipe ended the pause
  and poured in fish instead, from 495 to about 650. Zooming on the middle of the help and closing it
  with Escape did the same. This was Chromium's emulation, and not a real phone.

**2. In a pause, the pike's view keeps the ribbons of the ordinary view.**

- Input: in a window of 960 by 600, leave the pond alone for 61.5 seconds, when it's 98% sorted. Click
  Pause, and then "See as the pike does".
- Right answer: the sorted shoals go dark, and only the few odd fish are bright, as they are after
  three seconds of play. The note says "the brightest fish are those least like their shoal", and the
  help says that the pond goes dark as it sorts itself.
- What it did: the fish went dark, but their wakes stayed gold, coral, azure, violet and white while
  the pond was paused. The well-hidden pearls showed as a pale ribbon, with red, green and blue of
  (114, 122, 125) at (230, 368). It goes the other way too: pause in the pike's view and leave it,
  and the sorted shoals have no ribbons of color.

### For the owner to decide

1. **Should the page work in high contrast?** With Chromium's forced colors, dark or light, the coat
   buttons are blank and all alike until one is chosen. The record's bar and the risk bars lose their
   parts. In the light theme, "Any coat" and "Any size" couldn't be read once another was chosen.
   Nothing promises this, though the coats have patterns so that nobody needs their colors.
