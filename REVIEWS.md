# Reviews

## 2027-01-09, at 8133019

Four bugs, all in the meadow or the page. I found none in the guards' decisions or the honey's accounts.

**What I tried,** on the page in Chromium with a software GPU, and on the world that it opens with:

- A whole day left alone. No strong hive fell below 388 drops. An hour each with every hive on full alert,
  at one gap and at four, and with Damson at two gaps.
- 9,728 turns in a gap, through a famine that left every hive one guard. Each matched her portrait.
- The last ticket's 126 seconds: 9 laden sisters refused, and Damson at 0 drops.
- 3,000 spills, 1,000 swaps and 500 rounds of planting, mowing and rain, all at once. The honey added up.
- Spills and flowers on and beside each other, keys in dialogs and on the slider, sorting the books, a drag
  that ends on the toolbar, windows from 1x1 to 3840x2160, and 150 random steps.
- Seven slips in a copy of the code, which all passed `stet prove`. README.md now says where those proofs stop.

I tried no real GPU, phone or screen reader.

### Bugs, worst first

Each begins with the page just opened, and paused. Places are pixels in a 1700x980 window, unless it says otherwise.

1. **Flowers on or near a spill feed nobody, and their bees turn robber.**
   - Input: spill at (1000, 560), and play 29 seconds, until it's dry. Plant poppies there, and play 15 more.
   - Right: bees who land among the poppies get nectar. README.md says that a bee feeds from the flower or
     the honey that she's at, however patches and puddles overlap.
   - Seen: the poppies stand in full flower, and fill with nectar. Bees land in them 116 times, none gets a
     drop, and 62 leave as robbers. With nothing planted, 50 do.
   - It reaches flowers that are clear of the honey too. Spill at (830, 740), and watch the cornflower at
     (821, 684), which has nectar throughout. At 20.6 seconds a bee on it takes ten drops from the puddle,
     which has shrunk to 22 pixels each side of its middle, 57 away. At 30.2 seconds a bee on it gets nothing.
2. **On a phone, a bee's card hides the bee.**
   - Input: at 390x664 with a touch screen, tap the bee at (150, 470), and play 2 seconds.
   - Right: she stays in sight, since README.md says "Look at a bee to follow her".
   - Seen: her card covers her at once, with the meadow from the hives' legs to the toolbar (y 348 to 571).
     Two seconds later, only the top of her ring shows. The card also overlaps the top of the tool buttons.
3. **Honey that's spilled on bare grass goes to a puddle nearby.**
   - Input: spill at (1000, 520), and then at (1000, 585), which is grass. Play 3 seconds.
   - Right: a second puddle where the tool's outline was. README.md says that spilled honey joins a puddle
     that's under the tap, or makes one there.
   - Seen: the first puddle doubles, and the place that was tapped is still grass. And with six puddles at
     y 520, from x 200 to 1200, a spill on the grass at (1000, 588) is accepted, where README.md has it refused.
4. **Tapping a flower at the side of a patch mows nothing.**
   - Input: choose Mow. Tap the sunflower's petals at (586, 632), or the daisy's at (1277, 636).
   - Right: they're cut. The hint says "Tap flowers to cut them down".
   - Seen: both patches stand, though the tool's ring takes in half of the sunflowers. The page says nothing.

### For the owner to decide

- **Should nine and ten drops get four points each?** That's README.md's open question. It costs little as it
  is: in ten minutes with every hive on full alert, 2,235 such loads were judged, and 9 were refused that the
  ticket's line would admit. One was a sister's.
- **Should a tap well inside a large puddle start another?** README.md allows that at the "very edge". After
  four spills at (1000, 545), the honey reaches about 110 pixels each way, and a spill 75 to the right starts
  a second puddle inside it. That uses up one of the six.
- **Should a spill on a hive be refused?** One on Alder's combs, at (210, 200), lands 300 pixels below, at the
  meadow's edge. A mouse gets an outline there first, but a finger doesn't.
- **Should the news say that "sisters pay for it" when they hardly do?** With Cedar's slider at 30%, it says so
  for all of the first 35 seconds. The five hives refuse 8 sisters in that time, against 4 when left alone.
