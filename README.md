# Reading Back a Lace Row

A drill for lace knitters. You've ended a row with one stitch too many, or one short, or with the
right count and a bad feeling. The page draws the last few rows on the needle beside their chart,
and you find out why.

1. Read the row on the needle from right to left, against the chart's top row.
2. Tap the stitch where it first departs. The arrow keys move along the row too.
3. Name the cause. The page then traces the count to it, and says how to mend it.

At the stage Off the needle, the slip is one chart row down, and that's the row to read and tap.

There are seven patterns and eight kinds of slip. **Drill** chooses the slips, in any pattern or in
the one that you pick, and remembers your progress in the browser. **Free practice** lets you choose
the slip and its stage too, and **Field guide** shows how each stitch and each slip looks.

It's written in Stet, whose pages are experimental, and it has only been tried in Chromium.

    stet run --watch                   # serves it at http://127.0.0.1:8080
    stet prove --thorough              # proves the claims
    stet test --thorough --scripts     # runs the tests
    stet release                       # writes the site to site/dist

## Drilling on one pattern

- **Drill's Pattern menu** has Any pattern and the seven. While a pattern is chosen, Next row always
  brings a row of it. With Any pattern, each next row is of another pattern than the last.
- **Choosing a pattern deals the row again at once,** from the same seed, for the same slip at the
  same stage, and with no pin. At the pairs, the partner may differ. Choosing Any pattern, or the
  row's own, leaves the row as it is. The menu keeps the focus.
- **Choosing never counts as a row read, and never takes back a result.** So a solved row stays,
  with its grade and its place in the tally. So does a pair once she has answered or asked for help,
  since the slip that she was looking for might not be in the new pair. She's then told, beside the
  menu, that the pattern starts with the next row.
- **A wrong answer or a hint still makes the slip late** after its row is dealt again, and the
  question says so. The hints start afresh.
- **The choice is saved with the drill.** A reload keeps it, and so does Start over, whose first row
  is in that pattern. A first visit and an older save have Any pattern.
- **Free practice has its own menu,** and neither changes the other.

## Off the needle

- **There's one slip and no markers.** The slip is in the chart row before the needle's, at any
  place where it could be planted on the needle. Pairs stay on the needle.
- **The needle's row is worked exactly as charted,** into whichever loops come next. A slip that
  adds a stitch leaves one loop on the other needle, and one that loses a stitch leaves the row's
  last stitch unmade. A dropped stitch's ladder runs up to the needle.
- **She answers in the earlier row,** which is numbered from its own right end. It's the one that's
  best lit in the knitting, and that the chart highlights and writes out.
- **A tap on the needle's row is no answer,** and isn't saved. It leaves the pin alone, and she's
  told where to look, on the knitting itself, until she next pins a stitch or makes a move.
- **Where the count changed, she's told how many stitches to unknit,** and they're marked: the first
  on the needle that uses a loop beyond the earlier row's sound start, and all that follow. The
  sound start is the stitches before the first that differs from the chart.
- **She's given just one place to stop unknitting.** Beside a number, the advice sends her to the
  marked stitches. The Field guide has no marks, and gives the same place in words.
- **Once it's solved,** the sum accounts for both rows, the advice is for a stitch two rows down,
  and Show it mended redraws both rows. The Field guide shows each slip both on the needle and off
  it.
- **A drill that was saved before this stage** keeps its row, stages and waits. If it was left on a
  solved row that had just sent a slip to the pairs, that slip stays at the pairs, as she was told.

## What the page shows, and when

- **Before a row is solved, she can learn its cause only from** the knitting, its counts, her own
  answers and the help that she asks for. So until the whole row is solved, Your slips shows no
  slip's stage or mastery. It has her tally, Start over, and how many of the eight are mastered.
- **One press never gives up more than one slip.** A double click or a double tap on any of the
  question's buttons is one press, in Drill and in Free practice. A double tap is two within half a
  second. Two presses a second apart count as two, and so do any two presses of a key.
- **At any width, every stitch on the needle is in sight, or the cue to swipe shows.** That includes
  a loop that's left over. The cue shows just when the row scrolls.
- **On a phone, the row that she's checking is written out under the knitting,** whenever the
  knitting sticks to the top and so can cover the chart. At 390 by 800, both are in sight with all
  of the question's buttons.
- **When she finds a slip or is shown it,** the row scrolls until the whole of its tag is in sight.
  If a screen is too short for both the knitting and the explanation, Show me ends on the knitting,
  and her own last answer on the explanation.
- **On any upright phone from 320 by 568, her own last answer ends on what happened,** wherever she
  had scrolled to. The outcome, Next row and the top explanation, as far as its sentence on what
  happened, are in sight and clear of the knitting.
- **Spell it out's symbols are wholly uncovered,** and the row scrolls until they're all in sight.
  For the second slip of a pair, they're below the first slip's tag.
- **A chart's row numbers and "3 times" keep their size at any width.** In a narrow card, a wide
  chart's squares are taller than they're wide, to leave room for the numbers.
- **At any width from 320, each explanation stays inside its card,** with nothing drawn over
  anything else. Its strips keep every stitch, with Chart just above Yours, and their symbols shrink
  if they must. Each sum is on one line: beside its strip, or else above Chart and below Yours.
- **The line on when a slip returns** is under that slip's own explanation.
- **Every stitch that she can meet is explained.** The Field guide has each one, even k3tog, which
  only a slip makes. The key has just the chart's stitches until the row is solved, and then also
  any other symbol that the explanation uses.
- **She's told when her saved drill can't be read,** just under the knitting, until her first move
  or choice of pattern in the new one. The old text is kept in the browser, and is then copied to
  "lace-drill.unread". A first visit, a good save and Start over bring no notice.

## Where the brief was silent

- **A slip is found late** if it took a wrong answer or a hint, or had to be shown. There's no
  clock, and moving the pin is free.
- **A late slip returns soon, one stage on:** from all markers to one, to none, to off the needle,
  to a pair. One that's found on time waits longer, as a rule, and moves on after two such finds
  running. Finding it on time at the pairs masters it.
- **A pair** has two different causes: one that adds a stitch and one that loses one, or two that
  each keep the count. They're answered in the order they were knitted, and the row counts as
  first try only if both were on time.
- **A slip may have several places, but only one cause.** A pair isn't dealt if two other causes
  would knit the same fabric, as two swaps can for an extra and a missed yarn over.
- **A slip is graded only on its turn,** which is when it's dealt at its own stage: alone, or as
  either half of a pair once it has reached the pairs. Before then it may serve as a partner, and
  still has to be found, but that changes nothing for it.
- **A late slip has its next turn within 10 rows, and every slip within 16.** Late on row 5 means
  back by row 15. A new drill has all eight in its first 16 rows, and so does one that was saved
  with no waits in it, from the row that it opens on.
- **A slip stays within its repeat or edge.** So a missed decrease becomes two knits, and doesn't
  push the rest of its own row along.
- **Something left out** has no stitch to tap, so the stitch on either side of the gap counts. A
  knit too many counts at that knit or the stitch after it, and any other slip at the stitches that
  it made.
- **A reload** keeps the drill's row, its wrong answers and every wait. The row is dealt again from
  its seed, so a version that deals differently may replace it. Free practice isn't saved.

## The rules, and how they're kept

The proofs are about the rules in site/src/rules. They all leave these things to the tests:

- **The page:** that it draws and says what the rules worked out, and that each tap, button and menu
  makes the right move.
- **The knitting facts:** how many loops each stitch uses and makes, and which chart belongs to each
  pattern's name.
- **Crashes:** dealing a row is proved never to crash, but playing a move and grading a row aren't.

**Every unspoiled chart row fits the row below it.** Proved: each row of every chart uses exactly
the stitches that the one below made. A pattern that doesn't fit stops the build, and so does one
with a row that doesn't end in a knit.

**Stitches used and made always add up, including the slip.** Proved: the spoiled row is the chart's
row, stitch for stitch, apart from its slips. It uses exactly the stitches below it, and makes the
chart's count plus what its slips add or lose. In a pair, it makes exactly the chart's count.

**Off the needle, the needle's row follows its chart, and uses each loop once.** Proved: it's the
chart's next row, stitch for stitch. If the slip lost a stitch, the row's last stitch is unmade, and
if the slip added one, a loop is left over. The row uses as many loops as the spoiled row made,
apart from that one. Only tested, for every slip that can be planted: that the drawing joins each
loop to just one stitch, in order.

**Unknitting as she's told is just enough.** Proved: there's a number to unknit just when the slip
is off the needle and changed the count. The stitches that stay were all worked into loops from
before the earlier row first left its chart, and that wouldn't be so if she unknitted any fewer. For
every slip that can be planted, a test also checks the number by following each loop.

**The counts between markers lead to the slip.** Proved, for a slip on the needle: each stitch is in
just one stretch between markers, and each stretch has its true count beside the chart's. No slip
crosses a marker, and every marker stays over the loops that it was put between. The stretch with
the slip is off by just what the slip adds or loses, and every other is knitted as charted. Off the
needle there's one count, which is only tested.

**Any place that gives the same fabric is accepted.** The same fabric means the same stitches in the
same order. Proved: an answer is accepted just when it points out and names a slip that would knit
this fabric, whether or not that's the one that was planted. The same goes for a pair, and for what
Show me gives. The proof takes two definitions on trust: what the eight kinds of slip are
(`can_happen` in slip.stet), and which stitches count as pointing one out (`shows_at` in
reading.stet). Those are tested on every fabric that can be dealt, including pairs and slips off the
needle:

- The accepted answers are just those of a separate model, which allows more ways to miss, add or
  lean a decrease.
- The first stitch that differs from the chart counts, and so does the first that differs after the
  first slip of a pair.
- The places that are framed are one stretch, and the hint lights all of it.

**Yours shows only what she knitted, and Chart only what's charted.** Proved, for every slip and
every pair, even where two slips touch: Yours is the stitches that she made in the slip's place, and
Chart is the chart's. Each has the true neighbor from its own row at each end, unless the row ends
there.

**A row has the pattern, slip and stage that were asked for.** Proved, for every row that's dealt.
At the pairs, the slip has a partner with another cause that cancels it. The drill asks for the slip
at the front of its queue, at that slip's own stage. A pattern with no place for some slip stops the
build. Only tested: that the stages other than Off the needle deal the rows that they always did.

**Late slips return with fewer markers, off the needle, and then in pairs.** This is for a slip on
its turn. A partner that hasn't reached the pairs isn't graded, so finding it late doesn't move it
on or bring it back sooner. Proved:

- A slip is late just when it took a wrong answer or a hint, even before a change of pattern, or
  when she pressed Show me for it.
- She's graded on the slips that she named or was shown, and each of a pair is graded by itself.
- A late slip goes to its next stage, or stays at the pairs if it's there. One that's on time moves
  on only when that has happened twice running at its stage.
- Each stage has fewer markers than the last until there are none. Then the slip goes off the
  needle, and only then come the pairs. The one exception is a saved row that was solved before Off
  the needle was added, which is graded as it was then.
- A row counts once it's solved, and as first try just when none of its slips was late.

Only tested: when a slip is called mastered.

**A slip that's late on its turn is back within 10 rows, and none is away for more than 16.** Proved
for any run of rows, whatever she answers, and the slip comes at the stage that it was waiting at.
Only going on from a solved row changes the queue. Only that, or choosing a pattern before the row
is solved, changes the row. Start over begins the waits afresh, and so does a save that can't be
read. Checked whenever a save is opened: it's used only if its queue has each slip once, and each
can still come in time. Only tested: that a reload gives back the drill that was saved, that late
slips come back sooner on average, and that the order varies after a new drill's opening rows.

**While a pattern is chosen, Next row brings a row of it.** Proved: going on from a solved row keeps
the choice, and the next row is in that pattern. With Any pattern, it's in another than the last. A
new drill that's given a pattern starts in it. Only tested: that a reload and Start over keep the
choice.

**Choosing a pattern never counts as a row read.** Proved: the tally, the queue and any grades are
the same after a choice as before it. Choosing another pattern deals the same slip again, at the
same stage and from the same seed, unless the row is solved or is a pair that she has begun. A slip
that had taken a wrong answer or a hint is then still late. Any other choice leaves the row as it
is. The pin and the focus are only tested.

**What's drawn and said is only tested.** With every single slip that can be planted, on the needle
or off it, the stitches stay apart and each decrease leans its own way. Page tests read back the
needle, the chart, the counts and the sums for each pattern and kind of slip, and try reloads, two
tabs, old and bad saved data, and a phone's screen. No knitter has checked the advice on mending.

**What the page shows, and when, is only tested.** An unsolved row's page is compared between drills
whose other slips are at different stages. Each of the question's buttons is double clicked and
double tapped, the taps being simulated. For every pattern, the key is read back for each kind of
slip, and the cue, the chart's labels and the outermost tags are measured at a range of widths. So
is the loop that's left over, in two patterns. The phone's screen is measured at each stage, with
the longest row.

**That the hints and the explanation can be read is only tested.** Each part of the explanation is
measured at widths from 320 to 1280, for each kind of slip and for a long miscount in each pattern.
Spell it out's symbols are measured for a close and a wide hint in each pattern's pairs, and for
each kind of slip by itself. Her last answer is tapped and double tapped on phones from 320 by 568
to 430 by 932. Each slip's advice off the needle, and the guide's, is read for its place to stop
unknitting.

## The code

- site/src/rules has the knitting and the drill, with no vars or views. Read stitch, chart, slip,
  reading, next_row and puzzle first, and then deal, attempt, schedule and drill. A `spec fn` there,
  and the model in model.tests, say a rule a second time on purpose, so don't merge them with the
  code.
- site/src/drawing settles the stitches on springs, and turns them into yarn.
- site/src/views has the page, each view with its own styles.

It uses Stet's look, tabs, dialog, icons and list_keys. It leaves out these parts:

- extra/data_table, since the chart is a picture with ragged edges, and there's no table of records.
- extra/zoomable, since a row is read along one line at one size. On a phone it just scrolls.
- Toasts and tooltips, since feedback has to stay beside the question, and work without a pointer.
- Combobox, since a menu has at most nine choices, which a plain select shows at once.
- Shortcuts, since the only keys are the arrows along the row.
