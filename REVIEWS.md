# Reviews

In both reviews, bugs 1 to 3 have since been fixed, or now fall under a limit that README.md gives.
Bug 4 of each is still open, and only moves the board between strokes.

## 2027-01-09, at 635a421

I drove the built page in Chromium, with a scripted mouse and fingers. I tried the edges of the
stroke's rules, each fault alone and mixed, tails and gaps, 500 generated hands, and a stroke of
100,000 samples. I played eleven rounds, and took back rotis freehand, guided, by keyboard and twice
over. I tried two tabs (hidden, frozen, and left and come back to), full, blocked and damaged storage,
and windows from 300 to 1920 wide. Nothing panicked, no proved rule failed, and taking back restored
what was saved byte for byte wherever I compared it.

Unless it says otherwise, a loop below starts at 12 o'clock and goes clockwise, with a radius of 0.3
of the board and 120 samples or more, in a window of 1366 by 768.

### Bugs, worst first

1. **A wobbly loop that stops short is given a large spiral, and four habits that it hasn't got.**
   - Input: draw eight loops with five lumps of 4%, one of them at 12 o'clock, and stop each at 340°.
     That's a radius of 1 + 0.04 cos 5t, where t is the angle from the start.
   - Right: nearly all tremor, with the gap as a small cost to Spiral, and no habit. README.md says
     that neither a tremor nor a gap has a vote, and that in any mixture lumps are found to 1.2%, and a
     spiral's growth to 4% with a gap of 20°. The same loops drawn to 360° lose all 14 points to
     Tremor, and give "No habit so far".
   - Seen: Tremor gets only 6 of the 14 points. The page says "Your hand has a habit", and offers a
     guide against four, each 8 of 8 alike: Oval 2.2%, Triangle 1.4%, Square 1.0%, and Spiral "winds
     inward by 13.1%". The stroke's ends are only 4.7% apart in radius, and no two spots more than 8%.
   - Also: with the lumps turned 9° clockwise, one loop "winds inward by 17.0%". Lumps of 2% give up
     to 8.5%, and lumps of 4% with a gap of only 10° give up to 6.7%.

2. **A roti that was taken back stays on the board of a tab that was away.**
   - Input: open two tabs. In the first, draw three lumps of 12%, which score 58. In the second, press
     that roti, and then go to another address. In the first, take it back and draw a true circle. In
     the second, press the browser's Back. Freezing the second tab, as a browser may do in the
     background, has the same result as leaving it.
   - Right: a bare board and a score of "?", as when that tab is only hidden, or no new roti is drawn.
     The ticket says that the roti "leaves no trace", and README.md that it "also leaves the board of
     another tab that's showing it".
   - Seen: the second tab still shows the roti and its score of 58, beside a stack that holds just one
     roti, of 100. What's saved is right.

3. **A true circle with a long straight tail is refused as doubling back.**
   - Input: draw a true circle with a radius of 0.15 of the board, centered at (0.5, 0.75). From its
     end go straight up to (0.5, 0.2), and let go. Landing there and coming straight down does the same.
   - Right: it counts, and scores 100, as it does if the tail stops at (0.5, 0.35). It goes exactly
     360° around its circle's center and never turns back, and README.md says that the pen's landing
     and lifting "are forgiven, however far they stray".
   - Seen: "That doubled back. Keep going the same way around." It begins at a tail of about two radii.
     With a radius of 0.11 and a tail of four, it's "That didn't get all the way around."

4. **At two narrow widths, the board moves as the button comes and goes.** This one is slight.
   - Input: in a phone's window of 363 or 364 by 800, draw a first roti, and take it back.
   - Right: the board stays still, as the ticket and README.md say.
   - Seen: it drops by 7.5 pixels, and then rises again. No other width from 300 to 479 did that, though
     with other fonts the widths may differ.

### For the owner to decide

README.md names each of these, so I haven't counted them as bugs.

- **A slip that's a round's eighth roti can't be taken back,** though the ticket makes no exception.
  Seven guided rotis of 89 and a slip of 1 left a report of 78 beside 79 freehand, as if the guide
  hadn't helped. This is README.md's open question.
- **Size and sampling rate do change the score at the limits,** though SPEC.md says that they don't. On
  a phone 320 wide, a true circle in whole pixels scored 96 at a radius of 31 pixels, and 99 at 87. Five
  lumps of 6% score 79, but scored 100 in ten steps, which can then be the best ever.
- **Chance alone often makes a habit.** With all four faults pointing at random, 9 of 30 stacks were
  told of one.
- **A gap can make a false spiral habit on a plain oval.** Eight upright ellipses of 1.6 to 1, each 20°
  short, also gave "Spiral winds inward by 3.2%". Yet eight circles that all stop 28° short give no
  habit, though the page calls Spiral "won't close".
- **A mess at either end costs nothing.** A true circle that ends in a scribble, over half a radius in
  and out, scored 100. So did a loop of 418° whose two ends flare out by 60% of the radius.
- **If the browser refuses the save, a roti that was "Taken back." returns on a reload.** The page does
  warn that it couldn't save. At 1366 by 768 that notice also covers half of "Take back my last roti",
  and its "Dismiss" is black on dark green.
- **A damaged save opens as a new page, with no word of why.** With the saved text cut short, the rotis
  and the best score were gone.
- **A tab that was away keeps an offer that should have ended.** Another tab drew a roti and took it
  back meanwhile, and the first still had its button.

## 2027-01-09, a second look, at 1d7127b

The code is the same as above, so I looked elsewhere, again in Chromium with scripted strokes. I
watched whether the board holds still during a stroke, in short, wide and scrolled windows, on tablets
and on phones on their sides. I tried inward and leaning flicks at many rates, pure spirals up to 40%,
polygons, thin ellipses, second loops, and strokes that leave the window. I also tried a pen, the
right button, Escape, interrupted animations, forced colors, verdicts at the edges of their angles
over twelve rounds, a round shared by two tabs, and starting over while another tab draws. Nothing
panicked, no saved roti was lost, and no proved rule failed.

Loops and the window are as above, unless it says otherwise.

### Bugs, worst first

1. **In a short window, the board jumps during a stroke, and a true circle scores 85.**
   - Input: use a window of 1093 by 500, which is about what a laptop of 1366 by 768 leaves at 125%.
     Draw any roti, and scroll to the bottom, where the habit is. Nearly all of the board is still in
     view. Draw a true circle on the screen, with the mouse.
   - Right: 100, as it scores in that window before scrolling. The page is meant to measure the hand,
     and SPEC.md says that position doesn't affect the score.
   - Seen: the board drops 19.5 pixels just after the stroke begins, and rises again as it ends. The
     circle scores 85, and "winds outward by 15.8%". Eight of them give "Your hand has a habit", with
     all four faults 8 of 8 alike, and a guide against them. Nothing warns of it.
   - Also: it's the same at widths of 1000 and 1366, and at a height of 480. The jump is 9 pixels at
     520, and there's none at 530. With the guide on it's 2 pixels, at heights up to 540, and costs 2
     points. Taking a roti back moves the board by the 19.5 pixels too.

2. **A true circle whose pen lifts toward the middle can count, and score 0.**
   - Input: draw a true circle centered at (0.5, 0.5). From its end go straight down to (0.5, 0.53),
     just past the center, and let go.
   - Right: 100, as it scores if the tail stops at (0.5, 0.47), or else a refusal. README.md says that
     the pen's lifting is forgiven however far it strays, and SPEC.md that the roti is compared with
     its best-fitting circle. The whole of that circle was drawn.
   - Seen: it's stacked with a score of 0, and "winds inward by 97.9%". The roti has a slice cut out
     of it, like a pie, and the "Best-fitting circle" lies about a third of the radius off the one
     that was drawn. A tail that stops right at the center scores 37.
   - Also: in whole pixels, moving the same stroke right by 0.7 of a pixel turns the 0 into "That
     doubled back". The first review's third bug is an outward tail, which is refused and not scored.

3. **A flick in the last 3° is read as going well over 3%, and makes false habits.**
   - Input: draw eight true circles that stop at 340°. End each with a straight flick inward, to a
     fifth of the radius from the center, at 342.5°.
   - Right: about 97 each, and no habit, as when the flick ends at 340°, under 2 pixels away. README.md
     says that a flick in the last 3° "is read as going at most 3% of the radius in or out".
   - Seen: 91 each, and four habits, each 8 of 8 alike: Oval 1.5%, Triangle 1.1%, Square 0.8%, and
     Spiral "winds inward by 9.1%".
   - Also: a flick of half the radius, from 335° to 337.5°, gives a spiral of 5.0% and an oval habit.

4. **On a laptop, taking back a roti can move the board sideways.** This one is slight.
   - Input: in a window of 1536 by 730, with scroll bars that take up room, draw eight with three
     lumps of 6%. Take back the last.
   - Right: the board stays still, as the ticket and README.md say.
   - Seen: it goes 7.5 pixels left with the eighth roti, as a scroll bar comes, and back again when
     that's taken back. At 1366 by 768 it did so for a hand with four habits, but not with one or two.

### For the owner to decide

README.md's rules allow each of these, so I haven't counted them as bugs.

- **An inward flick costs a lot once it leans past 3°, and near the center that's a pixel or two.** A
  true circle with a flick of 0.7 of the radius scored 100 when it was straight in, and 85 when it
  ended 5 pixels further around. With 0.9 of the radius, 2 pixels gave 72. A gap makes it worse: a
  circle of 335° scored 98, and 90 with a flick of just a fifth that leaned by 30°.
- **A flick that's held to 3% can still make a habit.** Eight true circles of 335°, each with a flick
  straight in by half the radius, gave Spiral "winds inward by 2.8%", 8 of 8 alike.
- **A spiral is a habit wherever it starts, so the habitual shape can be one that was never drawn.**
  Four outward spirals from 12 o'clock and four from 6 gave a shape and a guide with their step at 3
  o'clock. Eight that started 45° apart, and went each way in turn, were also "8 of 8 alike".
