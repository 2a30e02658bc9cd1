# Reading Back a Lace Row

A drill for lace knitters. You've ended a row with one stitch too many, or one short, or with the
right count and a bad feeling. The page draws the last few rows on the needle beside their chart,
and you find out why.

1. Read the row on the needle from right to left, against the chart's top row.
2. Tap the stitch where it first departs. The arrow keys move along the row too.
3. Name the cause. The page then traces the count to it, and says how to mend it.

There are seven patterns and eight kinds of slip. **Drill** chooses the rows, and remembers your
progress in the browser. **Free practice** lets you choose, and **Field guide** shows how each
stitch and each slip looks.

It's written in Stet, whose pages are experimental, and it has only been tried in Chromium.

    stet run --watch                   # serves it at http://127.0.0.1:8080
    stet prove --thorough              # proves the claims
    stet test --thorough --scripts     # runs the tests
    stet release                       # writes the site to site/dist

## Where the brief was silent

- **A slip is found late** if it took a wrong answer or a hint, or had to be shown. There's no
  clock, and moving the pin is free.
- **A late slip returns soon, one stage on:** from all markers to one, to none, to a pair. One that's
  found on time waits longer, as a rule, and moves on after two such finds running. Finding it on
  time at the pairs masters it.
- **A pair** has two different causes: one that adds a stitch and one that loses one, or two that
  each keep the count. They're answered in the order they were knitted, and the row counts as
  first try only if both were on time.
- **A slip is graded only on its turn,** which is when it's dealt at its own stage: alone, or as
  either half of a pair once it has reached the pairs. Before then it may serve as a partner, and
  still has to be found, but that changes nothing for it.
- **A late slip has its next turn within 10 rows, and every slip within 16.** Late on row 5 means
  back by row 15. A new drill has all eight in its first 16 rows, and so does one that was saved
  with no waits in it, from the row that it opens on.
- **The slip is always in the row on the needle,** and stays within its repeat or edge. So a missed
  decrease becomes two knits, and doesn't push the rest of the row along.
- **Something left out** has no stitch to tap, so the stitch on either side of the gap counts.
- **A reload** keeps the drill's row, its wrong answers and every wait. Free practice isn't saved.

## The rules, and how they're kept

**Every unspoiled chart row fits the row below it.** Proved: in any chart that the program can
hold, each row uses exactly the stitches that the one below made. A pattern that doesn't fit stops
the build.

**Stitches used and made always add up, including the slip.** Proved: the spoiled row uses exactly
the stitches below it, and makes the chart's count plus what its slips add or lose. In a pair, it
makes exactly the chart's count. These rest on the table of what each stitch uses and makes, in
stitch.stet. The counts between markers are only tested.

**Any place that gives the same fabric is accepted.** Proved: of the slips that the program lists
for a row, every one that would knit the same stitches is accepted, whichever was planted, and so
is every such pair when there are two. Nothing is accepted that would knit different stitches. That
the list has every slip of the eight kinds, and which stitches count as a slip's place, are only
tested. The first stitch that differs from the chart is tested to count for every single slip that
can be planted, and for a sample of pairs.

**Late slips return with fewer markers, and then in pairs.** Proved: a find is late just when it
took a wrong answer or help. A slip that's recorded as late on its turn goes to its next stage. Each
stage has fewer markers than the last until there are none, and only then come the pairs. A row
moves a slip on by one stage at most, and only if it's dealt at that slip's own stage. Otherwise the
slip keeps its stage and its run of finds on time.

**A late slip is back within 10 rows, and none is away for more than 16.** Proved, for a whole row,
once both slips of a pair have been graded: a slip that's recorded as late on its turn is due within
10 rows, and one on time within 16. Every slip whose turn it wasn't is one row nearer to being due.
No slip ever leaves the queue, or is too far back in it to come when it's due. Only tested: matching
each find to its slip, dealing the slip that's at the front, and keeping the queue from row to row
and across reloads. It's also only tested that late slips come back sooner on average, and that the
order varies after a new drill's opening rows.

**What's drawn and said is only tested.** With every single slip that can be planted, the stitches
stay apart and each decrease leans its own way. Page tests read back the needle, the chart, the
counts and the sums for each pattern and kind of slip, and try reloads, two tabs, bad saved data and
a phone's screen. No knitter has checked the advice on mending.

## The code

- site/src/rules has the knitting and the drill, with no vars or views. Read stitch, chart, slip,
  reading and puzzle first, and then deal, attempt, schedule and drill.
- site/src/drawing settles the stitches on springs, and turns them into yarn.
- site/src/views has the page, each view with its own styles.

It uses Stet's look, tabs, dialog, icons and list_keys. It leaves out these parts:

- extra/data_table, since the chart is a picture with ragged edges, and there's no table of records.
- extra/zoomable, since a row is read along one line at one size. On a phone it just scrolls.
- Toasts and tooltips, since feedback has to stay beside the question, and work without a pointer.
- Shortcuts, since the only keys are the arrows along the row.
