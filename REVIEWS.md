# Reviews

## 2027-01-09, at eff8278: no bug found

Tried on the built page in Chromium, with its touch emulation, and no real phone or screen reader:

- **720 drill rows in four runs,** with hints, reloads and changes of pattern among them. The
  stitches and the written row were read off the page, and the counts and the first departure were
  worked out separately. Every count and tally agreed, the first departure was always accepted, Next
  row kept to the chosen pattern, and no slip was away for longer than its 10 or 16 rows. The
  slowest Next row took 0.3 seconds.
- **Free practice,** once for each of the 280 choices of pattern, slip and stage, with Show it
  mended. It left the drill alone.
- **Doing things twice:** double taps at five screen sizes, and double clicks at one, on causes,
  hints, Show me and Next row. Also the arrow keys down the Pattern menu and back, after a hint.
- **Saved work:** Back to a cached page after another tab had moved on, full storage over a good
  save, two unreadable saves running, answers beyond the row's ends, the largest seed, and a row
  with 2,000 wrong answers.

### For the owner to decide

README.md gives each of these as intended, but they could disappoint a knitter.

1. **Choosing a pattern doesn't always show at once,** though the ticket says that it does, with no
   exception. On a pair in Chevron, press Narrow it down and choose Horseshoe. The row stays, with
   "This row stays. Horseshoe starts with the next one." So she has to finish a pair in a pattern
   that she doesn't want. A solved row stays too.
2. **A slip that's found late as a partner doesn't return with fewer markers,** though SPEC.md says
   that late slips do. Take Chevron with seed 8, Extra yarn over at Canceling pair, and the rest at
   All markers. Find the first slip, and press Show me for the dropped stitch. It "isn't graded",
   keeps all of its markers, and comes no sooner.
3. **One unreadable part of a save costs her the whole drill.** A save with 200 rows read and a
   sound queue, but one unknown move in the current row, opens as a new drill. She's told, and the
   old text is kept, but the page has no way to bring it back.
4. **No knitter has checked the advice on mending,** and this review didn't either. She may follow
   it on a real shawl.

## 2027-01-09, at 7b4d3d4: four bugs, all in what the page shows

The review above checked counts, grades and saves, so this one looked at the picture and the
explanation. I found no wrong count and no lost data. Stitches are counted from the right. Each case
is a saved drill with the named slip in front, and the rest at All markers. Sizes are in pixels.

### Bugs, worst first

1. **A long miscount's explanation is drawn over its partner's, or off a phone's screen.** All of
   both explanations should be readable, whichever accepted stitch she taps.
   - At 1280 by 900, take Horseshoe with seed 12 and Miscounted knits at Canceling pair. Press Show
     me, and then answer Miscounted knits at the 19th stitch. Its two strips and their "uses 11,
     makes 11" run 88 past their column. They cover Swapped order's labels, and the start of its
     account and its advice. Seeds 1, 5 and 8 run over too.
   - At 390 by 800, take Horseshoe with seed 1 and Miscounted knits at All markers, and answer it at
     the 19th stitch. The page becomes 429 wide. The sums are off the screen, and lines of the
     explanation are cut at its edge. It's the same at widths of 320, 360 and 412.
2. **The first slip's tag hides the symbols that Spell it out gives for the second.** Take Double
   Eyelets with seed 3 and Extra decrease at Canceling pair. Press Show me, Narrow it down and Spell
   it out. She should be able to read a symbol for each of the lit stitches, 13 to 18. But the tag
   "Extra decrease" covers three of the six. The slip is a third yarn over, and one of the three is
   hidden, so what's left reads "yo, yo, ssk", just as the chart does. In Chevron with seed 2 and
   Wrong lean, it covers five of nine. At least one symbol was more than half hidden in 38 of 336
   pairs.
3. **In a pair, "Yours" can show a stitch that she didn't knit.** Take Chevron with seed 2 and
   Swapped order at Canceling pair. Press Show me, and then answer Miscounted knits at the 17th
   stitch. The needle's 16th to 20th stitches are "cdd, k4", so the miscount's Yours should begin
   that way. It begins "yo, k4", although the other slip's Yours, just beside it, has the cdd there.
   This happened in 2 of 112 pairs, each time at the first two of the accepted stitches.
4. **On a short phone, her own last answer doesn't end on the explanation,** though README.md says
   that it does when there's no room for both. At 390 by 664, take Chevron with seed 8 and Wrong
   lean at No markers, and answer it at the 21st stitch. The page ends on the knitting and the
   chart. "Found at first try" is the screen's last line, Next row is cut by the edge, and the whole
   explanation is below it. It's the same at heights of 650 to 670, and at 375 by 667. At heights
   of 620 to 640, the explanation is in sight.

### Tried, with nothing wrong

All on the built page in Chromium, with its touch emulation, and no real phone or screen reader:

- **Where a tap lands.** In 672 rows, on the needle, off it and in pairs, the middle of each drawn
  loop and lean of the row that's being read belongs to its own stitch.
- **An answer at every stitch** of 336 single slips, and for the second slip of 112 pairs. The
  accepted stitches were always one stretch, and "Read on" and "Go back" always pointed toward it.
- **Unknitting** after 140 dropped stitches off the needle. The marks always matched the number.
- **A double press on Start over** at 11 sizes never confirmed it, even where Forget my progress
  came up under the finger.
- **Back to a page that wasn't cached,** after a choice in Free practice or in another tab, left the
  drill's pattern right. With storage blocked, the drill went on and said that it couldn't save.
- A pair by keyboard alone, the Field guide in dark mode, and a row in forced colors.

### For the owner to decide

The four points above still stand. There are two more:

5. **Spell it out can show a symbol that nothing explains yet.** In Arrowhead Shawl with seed 8 and
   Dropped stitch at Off the needle, it shows an arrow. The key gains that only once the row is
   solved, as README.md intends, and the Field guide never shows it.
6. **"Unknit back to the ladder" and the number to unknit can differ by a stitch,** either way. They
   did for 18 of those 140 dropped stitches. The number follows README.md's rule, but a knitter who
   goes by the drawn ladder would stop elsewhere.
