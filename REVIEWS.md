# Reviews

## 2027-01-09, at eff8278: no bug found

Tried on the built page in Chromium, with its touch emulation, and no real phone or screen reader:

- **720 drill rows in four runs,** with hints, reloads and changes of pattern among them. The
  stitches and the written row were read off the page, and the counts and the first departure were
  worked out separately. Every count and tally agreed, the first departure was always accepted, Next
  row kept to the chosen pattern, and no slip was away for longer than its 10 or 16 rows. The
  slowest Next row took 0.3 seconds.
- **Free practice,** once for each of the 280 choices of pattern, slip and stage, with Show it
  mended. It left the drill alone.
- **Doing things twice:** double taps at five screen sizes, and double clicks at one, on causes,
  hints, Show me and Next row. Also the arrow keys down the Pattern menu and back, after a hint.
- **Saved work:** Back to a cached page after another tab had moved on, full storage over a good
  save, two unreadable saves running, answers beyond the row's ends, the largest seed, and a row
  with 2,000 wrong answers.

### For the owner to decide

README.md gives each of these as intended, but they could disappoint a knitter.

1. **Choosing a pattern doesn't always show at once,** though the ticket says that it does, with no
   exception. On a pair in Chevron, press Narrow it down and choose Horseshoe. The row stays, with
   "This row stays. Horseshoe starts with the next one." So she has to finish a pair in a pattern
   that she doesn't want. A solved row stays too.
2. **A slip that's found late as a partner doesn't return with fewer markers,** though SPEC.md says
   that late slips do. Take Chevron with seed 8, Extra yarn over at Canceling pair, and the rest at
   All markers. Find the first slip, and press Show me for the dropped stitch. It "isn't graded",
   keeps all of its markers, and comes no sooner.
3. **One unreadable part of a save costs her the whole drill.** A save with 200 rows read and a
   sound queue, but one unknown move in the current row, opens as a new drill. She's told, and the
   old text is kept, but the page has no way to bring it back.
4. **No knitter has checked the advice on mending,** and this review didn't either. She may follow
   it on a real shawl.
