# Reviews

Of the bugs below, 4 and 7 are still open. The rest have since been fixed.

## 2027-01-09, at 8133019

Four bugs, all in the meadow or the page. I found none in the guards' decisions or the honey's accounts.

**What I tried,** on the page in Chromium with a software GPU, and on the world that it opens with:

- A whole day left alone. No strong hive fell below 388 drops. An hour each with every hive on full alert,
  at one gap and at four, and with Damson at two gaps.
- 9,728 turns in a gap, through a famine that left every hive one guard. Each matched her portrait.
- The last ticket's 126 seconds: 9 laden sisters refused, and Damson at 0 drops.
- 3,000 spills, 1,000 swaps and 500 rounds of planting, mowing and rain, all at once. The honey added up.
- Spills and flowers on and beside each other, keys in dialogs and on the slider, sorting the books, a drag
  that ends on the toolbar, windows from 1x1 to 3840x2160, and 150 random steps.
- Seven slips in a copy of the code, which all passed `stet prove`. README.md now says where those proofs stop.

I tried no real GPU, phone or screen reader.

### Bugs, worst first

Each begins with the page just opened, and paused. Places are pixels in a 1700x980 window, unless it says otherwise.

1. **Flowers on or near a spill feed nobody, and their bees turn robber.**
   - Input: spill at (1000, 560), and play 29 seconds, until it's dry. Plant poppies there, and play 15 more.
   - Right: bees who land among the poppies get nectar. README.md says that a bee feeds from the flower or
     the honey that she's at, however patches and puddles overlap.
   - Seen: the poppies stand in full flower, and fill with nectar. Bees land in them 116 times, none gets a
     drop, and 62 leave as robbers. With nothing planted, 50 do.
   - It reaches flowers that are clear of the honey too. Spill at (830, 740), and watch the cornflower at
     (821, 684), which has nectar throughout. At 20.6 seconds a bee on it takes ten drops from the puddle,
     which has shrunk to 22 pixels each side of its middle, 57 away. At 30.2 seconds a bee on it gets nothing.
2. **On a phone, a bee's card hides the bee.**
   - Input: at 390x664 with a touch screen, tap the bee at (150, 470), and play 2 seconds.
   - Right: she stays in sight, since README.md says "Look at a bee to follow her".
   - Seen: her card covers her at once, with the meadow from the hives' legs to the toolbar (y 348 to 571).
     Two seconds later, only the top of her ring shows. The card also overlaps the top of the tool buttons.
3. **Honey that's spilled on bare grass goes to a puddle nearby.**
   - Input: spill at (1000, 520), and then at (1000, 585), which is grass. Play 3 seconds.
   - Right: a second puddle where the tool's outline was. README.md says that spilled honey joins a puddle
     that's under the tap, or makes one there.
   - Seen: the first puddle doubles, and the place that was tapped is still grass. And with six puddles at
     y 520, from x 200 to 1200, a spill on the grass at (1000, 588) is accepted, where README.md has it refused.
4. **Tapping a flower at the side of a patch mows nothing.**
   - Input: choose Mow. Tap the sunflower's petals at (586, 632), or the daisy's at (1277, 636).
   - Right: they're cut. The hint says "Tap flowers to cut them down".
   - Seen: both patches stand, though the tool's ring takes in half of the sunflowers. The page says nothing.

### For the owner to decide

- **Should nine and ten drops get four points each?** That's README.md's open question. It costs little as it
  is: in ten minutes with every hive on full alert, 2,235 such loads were judged, and 9 were refused that the
  ticket's line would admit. One was a sister's.
- **Should a tap well inside a large puddle start another?** README.md allows that at the "very edge". After
  four spills at (1000, 545), the honey reaches about 110 pixels each way, and a spill 75 to the right starts
  a second puddle inside it. That uses up one of the six.
- **Should a spill on a hive be refused?** One on Alder's combs, at (210, 200), lands 300 pixels below, at the
  meadow's edge. A mouse gets an outline there first, but a finger doesn't.
- **Should the news say that "sisters pay for it" when they hardly do?** With Cedar's slider at 30%, it says so
  for all of the first 35 seconds. The five hives refuse 8 sisters in that time, against 4 when left alone.

## 2027-01-09, a second look, at e6b6b2f

Three more bugs, all in the page, and numbered on from the four above, which are still open. I found no new one
in the simulation.

**What I tried,** keeping to what the review above left:

- Hives' cards at a dozen common window sizes, phones on their side, dark mode, a double-density screen, and
  losing the GPU. I repeated bugs 5 to 7 on the page that `stet run` serves, with Chromium's own mouse and touches.
- Whether the news shifts the world as it grows, through a year at eight sizes and a famine at four. It doesn't,
  and the page's memory didn't grow in the famine.
- The field guide's advice. Narrowing Damson, planting as a drought begins and swapping two combs all do as it says.
- Ten minutes of drought, which left every hive empty with one guard. All were at full strength two minutes later.
- Twenty minutes of plantings and spills, on and beyond the meadow's edges. No bee was out for over 53 seconds.
- Mowing all but one patch, rain upon rain, and swapping a comb back.

I tried no real GPU, phone or screen reader.

### Bugs, worst first

Each begins with the page just opened, and paused. Places are pixels in the window.

5. **On a laptop, opening a hive's card pushes the hives under the header.**
   - Input: at 1366x650 with a mouse, click Alder's name.
   - Right: nothing moves, since the card opens about 700 pixels to the right of Alder's door. README.md moves the
     world "if the card would cover the door", and says that only zooming in and moving about can take the names and
     totals under a panel.
   - Seen: the world jumps up 100 pixels. The header hides the names and totals of Alder, Birch and Elder, and the
     tops of their combs. The card doesn't give the store either, so Alder's total is out of sight while you feed it.
     Three nameplates are also covered at 1536x730, four at 1280x800 and all five at 1024x768, but none at
     1440x850 or 1700x980. Closing the card brings them back.
6. **On a phone on its side, the toolbar hides the flowers.**
   - Input: open the page at 740x340 with a touch screen. Drag up from (60, 220) to (60, 80).
   - Right: the meadow is in sight, or can be dragged into it. It's where the viewer plants, spills and mows, and
     the owner has named this size in two tickets.
   - Seen: the toolbar takes two rows, from y 233 down. It covers the middles of all ten patches, and 142 of the
     170 flowers. The drag moves nothing. Pinching in does bring them out, a part of the meadow at a time. At
     667x375 it covers five patches' middles and 105 flowers. At 844x390 it has one row.
7. **Scrolling, pinching or dragging does nothing if it begins on a hive's name.**
   - Input: at 1700x980, scroll over Cedar's name, at (850, 144). Or at 390x664, put a finger on it, at (195, 188),
     and drag 120 pixels left, or pinch with a second finger 80 pixels below.
   - Right: the world zooms or moves. README.md says "Drag to move, and scroll or pinch to zoom", and the name looks
     like a part of the hive.
   - Seen: nothing happens. The same gestures work on the combs just below.

### For the owner to decide

- **Should a bee who has just been refused be told that she'd be let in?** At 1700x980, click the bee at (249, 614),
  and play 3 seconds. Her card reads "Turned away by her own sisters", and then "She smells 37% strange there, and
  the guards allow 39%. She'd be let in." That's true of her next try, since the scuffle has changed her scent, but
  it reads as if the guard broke the rule. It's so for 242 of the 874 refusals in the first 126 seconds.
- **Should swapping a comb back return its honey?** Swap the first combs of Cedar and Damson, and then the same two
  again. Cedar goes from 1,899 drops to 1,711, and then on to 1,617. That's README.md's quarter of each store, but
  the smells go back and the honey doesn't.
- **Should a spill on the grass beside the world be refused?** A wide window draws more grass than there's meadow,
  with no edge to be seen. At 740x340, a spill at (30, 200) lands 83 pixels to the right, as README.md allows.
- **Should rain cut down flowers that are in bloom?** Each "Bring rain" cuts two patches, drought or no drought.
  Five presses while paused leave only stubble, under the news that "The flowers are coming back".
- **Should the books open at their heading on a phone?** At 390x664 and 740x340 they open scrolled just past it,
  with Done some 1,200 pixels down, so nothing in sight names them or closes them. The field guide opens at its top.
