# Reading Back a Lace Row

This page is a drill for lace knitters. You've ended a row with one stitch too many, or one short,
or with the right count and a bad feeling. The page draws the last few rows beside their chart, and
you find the slip and name its cause. There are seven patterns and eight kinds of slip.

**Drill** chooses the slips, and remembers your progress in the browser. **Free practice** lets you
choose the pattern, the slip and how much help you get. **Field guide** shows how each stitch looks,
and each slip both on the needle and off it.

It's written in Stet, and has no server. The first of these commands starts it.

    stet run --watch                   # serves it at http://127.0.0.1:8080
    stet prove --thorough              # proves the claims
    stet test --thorough --scripts     # runs the tests
    stet release                       # writes the site to site/dist

## Reading your first row

Stitches are read and counted from the right, as they were knitted. A first visit always brings this
row of Chevron:

    Row 7: k3, [yo, ssk, k3, k2tog, yo, k1] 3 times, k2

Here k3 is three plain knits, and yo is a yarn over, which makes a hole and adds a stitch. An ssk
and a k2tog each join two stitches, leaning left and right. The part in brackets is the repeat.

1. Read the headline, "One stitch too many: you have 30, and the chart makes 29." So the slip is one
   of the two that add a stitch.
2. Read the counts between the markers on the needle. They're 3, 8, 8, "9, not 8" and 2, so the slip
   is in the third repeat. On a phone, swipe along the row to reach it.
3. Read that repeat against the chart. It goes yo, ssk, k3, k2tog, yo, yo, k1, which has two
   slanting yarn overs where the chart has one.
4. Tap either of them, the 26th or the 27th stitch, to pin it. The arrow keys move the pin too.
5. Press Extra yarn over. The page says "Found at first try", shows Chart above Yours, and tells you
   how to mend it. Its sum is "The row used 29 of the 29 stitches below, and made 29 + 1 = 30."

If you're stuck, there are two hints. Narrow it down lights a few stitches, and Spell it out gives
their symbols. Show me gives the answer.

## The rules

A rule that's **proved** holds for every input, and one that's **only tested** has been tried on
examples. The proofs cover site/src/rules, and leave three things to the tests:

- The page has to draw and say what the rules worked out, and each tap, button and menu has to make
  the right move. Tests read back the needle, the chart, the counts and the sums for each pattern
  and kind of slip.
- The proofs take the knitting facts as given. Those are how many loops each stitch uses and makes,
  and which chart belongs to each pattern's name.
- Dealing a row is proved never to crash, but playing a move and grading a row aren't.

### Rows and counts

These are proved:

- Each chart row uses exactly the stitches that the one below made. A pattern stops the build if it
  doesn't fit, if a row doesn't end in a knit, or if it has no place for some slip.
- A row is dealt with the pattern, slip and stage that were asked for.
- The spoiled row is the chart's row, stitch for stitch, apart from its slips. It uses exactly the
  stitches below it, and makes the chart's count plus what its slips add or lose.
- A slip stays within its repeat or edge, and never crosses a marker. So a missed decrease becomes
  two knits, and doesn't push the rest of its row along.
- A pair has two different causes, and makes exactly the chart's count. Either one adds a stitch and
  the other loses one, or both keep the count.
- For a slip on the needle, each stitch is in just one stretch between markers, and each stretch has
  its true count beside the chart's. Every marker stays over the loops that it was put between. The
  slip's stretch is off by just what it adds or loses, and every other is knitted as charted.

It's only tested, for every single slip that can be planted on the needle or off it, that the drawn
stitches stay apart and each decrease leans its own way.

### Answers

These are proved:

- An answer is accepted just when it points out and names a slip that would knit the same stitches
  in the same order, whether or not that's the one that was planted. The same goes for what Show me
  gives, and for a pair, whose slips are answered in the order they were knitted.
- A slip may have several places, but only one cause. So a pair isn't dealt if two other causes
  would knit the same fabric, as two swaps can for an extra and a missed yarn over.
- In the explanation, Yours is the stitches that she made in the slip's place, and Chart is the
  chart's. Each has the true neighbor from its own row at each end, even where two slips touch,
  unless the row ends there.

The proofs take on trust what the eight kinds of slip are (`can_happen` in slip.stet), and which
stitches point one out (`shows_at` in reading.stet). So these are only tested, on every fabric that
can be dealt:

- Something left out counts at the stitch on either side of the gap. A knit too many counts at that
  knit or the stitch after it, and any other slip at the stitches that it made. A separate model,
  which allows more ways to miss, add or lean a decrease, accepts just the same answers.
- The first stitch that differs from the chart counts, and so does the first that differs after the
  first slip of a pair.
- The places that are framed are one stretch, and the hint lights all of it.

### Off the needle

At this stage there's one slip and no markers, and the slip is in the chart row before the needle's.
Pairs stay on the needle. These are proved:

- The needle's row is worked exactly as charted, into whichever loops come next. If the slip lost a
  stitch, the row's last stitch is unmade, and if it added one, a loop is left on the other needle.
  The row uses as many loops as the spoiled row made, apart from that one.
- There's a number of stitches to unknit just when the slip is off the needle and changed the count.
  The stitches that stay were all worked into loops from before the earlier row first left its
  chart, and that wouldn't be so if she unknitted any fewer.

These are only tested:

- The slip may be at any place where it could be planted on the needle. For every such slip, the
  drawing joins each loop to just one stitch, in order, and following the loops gives the same
  number to unknit. A dropped stitch's ladder runs up to the needle.
- There's one count, which is the whole needle's.
- She answers in the earlier row, which is numbered from its own right end. It's the best lit in the
  knitting, and the chart highlights it and writes it out.
- A tap on the needle's row is no answer, isn't saved, and leaves the pin alone. She's told where to
  look, on the knitting itself, until she next pins a stitch or makes a move.
- She's given just one place to stop unknitting. The stitches are marked, and the advice beside the
  number sends her to the marks. The Field guide has no marks, and gives the same place in words.
- Once it's solved, the sum accounts for both rows, the advice is for a stitch two rows down, and
  Show it mended redraws both rows.

### Grades and turns

A slip goes through five stages, which are All markers, One marker, No markers, Off the needle and
Canceling pair. Its *turn* is a row that has it at its own stage: alone, or as either half of a pair
once it has reached the pairs. These are proved:

- A slip is late just when it took a wrong answer or a hint, or she pressed Show me for it.
- She's graded on the slips that she named or was shown, each by itself, and only on its turn. A
  slip may serve as a partner before it reaches the pairs. It still has to be found, but finding it
  late doesn't move it on or bring it back sooner.
- A late slip goes to the next stage, or stays at the pairs if it's there. One that's on time moves
  on only when that has happened twice running at its stage. Each stage has fewer markers than the
  last, until there are none.
- A row counts once it's solved, and as first try just when none of its slips was late.
- The drill asks for the slip at the front of its queue, at that slip's own stage. Only going on
  from a solved row changes the queue. Only that, or choosing a pattern, changes the row.
- Whatever she answers, a late slip has its next turn within 10 rows, and every slip within 16, at
  the stage that it was waiting at. Late on row 5 means back by row 15, and a new drill has all
  eight in its first 16 rows. Start over begins a new drill, with new waits.

These are only tested:

- There's no clock, and moving the pin is free.
- Finding a slip on time at the pairs masters it.
- Late slips come back sooner on average, and the order varies after a new drill's opening rows.

### Choosing a pattern

Drill's Pattern menu has Any pattern and the seven. These are proved:

- Next row keeps the choice, and brings a row of that pattern. With Any pattern, it brings another
  pattern than the last. A new drill that's given a pattern starts in it.
- Choosing another pattern deals the row again at once, from the same seed, for the same slip at the
  same stage. A slip that had taken a wrong answer or a hint is still late.
- The row stays if she chooses Any pattern or the row's own, or if it's solved. So does a pair once
  she has answered or asked for help, since the slip that she was looking for might not be in the
  new pair.
- Choosing never changes the tally, the queue or a grade.

These are only tested:

- The menu keeps the focus. A row that's dealt again has no pin, its hints start afresh, and a
  pair's partner may differ. If the slip is still late, the question says so.
- If the row stays in another pattern, she's told beside the menu that hers starts with the next.
- A first visit has Any pattern, and Start over keeps her choice.
- Free practice has its own menu, and neither changes the other.

### Saves

These are only tested, except where they say otherwise:

- A reload keeps the drill's row, its wrong answers, every wait and the chosen pattern, and two tabs
  share one drill. The row is dealt again from its seed, so a version that dealt differently could
  replace it. A test holds the dealing fixed at every stage but Off the needle.
- Free practice isn't saved.
- A save is used only if its queue has each slip once, and each can still come in time. That's
  checked whenever one is opened.
- If her save can't be read, she gets a new drill. She's told just under the knitting, until her
  first move or choice of pattern. The old text is kept in the browser, and is then copied to
  "lace-drill.unread". A first visit, a good save and Start over bring no notice.
- An old save keeps its row, its stages and any waits. If it has no waits, all eight slips come
  within 16 rows of the one that it opens on. If it has no chosen pattern, it has Any pattern.
- A save from before there was a stage Off the needle may have been left on a solved row that sent
  its slip from No markers to the pairs. That slip stays at the pairs, as she was told. It's proved
  that no other grade skips a stage.

### What the page shows

These are only tested, most of them for every pattern or kind of slip:

- Until the whole row is solved, she can learn its cause only from the knitting, its counts, her own
  answers and the help that she asks for. So Your slips then shows no slip's stage or mastery, but
  only her tally, Start over, and how many of the eight are mastered.
- Every stitch that she can meet is explained. The Field guide has each one, even k3tog, which only
  a slip makes. The key has just the chart's stitches until the row is solved, and then also any
  other symbol that the explanation uses.
- The line on when a slip returns is under that slip's own explanation.
- One press never gives up more than one slip. On any of the question's buttons, in Drill or in Free
  practice, a double click is one press, and so are two taps within half a second. Two presses a
  second apart count as two, and so do any two presses of a key.

### Fitting the screen

These are only tested, by measuring the page at widths from 320 pixels up, and on upright phones
from 320 by 568 to 430 by 932:

- Every stitch on the needle is in sight, with any loop that's left over, or else the cue to swipe
  shows. The cue shows just when the row scrolls.
- Whenever the knitting sticks to the top of a phone, and so can cover the chart, the row that she's
  checking is written out under it. At 390 by 800, both are in sight with all the question's
  buttons.
- A chart's row numbers and its "3 times" keep their size. To leave room for them in a narrow card,
  a wide chart's squares are taller than they're wide.
- Each explanation stays inside its card, with nothing drawn over anything else. Its strips keep
  every stitch, with Chart just above Yours, and their symbols shrink if they must. Each sum is on
  one line, beside its strip or else above Chart and below Yours.
- Spell it out's symbols are wholly uncovered, and the row scrolls until they're all in sight. For
  the second slip of a pair, they're below the first slip's tag.
- When she finds a slip or is shown it, the row scrolls until the whole of its tag is in sight.
- Her own last answer ends on the explanation, wherever she had scrolled to. The outcome, Next row
  and the top explanation, as far as its sentence on what happened, are in sight and clear of the
  knitting. Show me ends on the knitting if there's no room for both.

## Limits

- No knitter has checked the advice on mending.
- The number to unknit can end a stitch to either side of a dropped stitch's drawn ladder, so go by
  the marks.
- Spell it out can show a dropped stitch's arrow before the key explains it, and the Field guide
  never shows that arrow.
- One unreadable part of a save costs her the whole drill, and the page can't bring it back.
- When a pair's slips are very close, the line to the second tag may cross the end of the first.
- On a phone, a hint for the second slip may scroll the first slip's tag aside.
- On a small phone, enlarged text may put the outcome under the knitting.
- Stet's pages are experimental. This one has only been tried in Chromium, with simulated taps, and
  never on a real phone or with a screen reader.

## The code

- site/src/rules has the knitting and the drill, with no vars or views. Read stitch, chart, slip,
  reading, next_row and puzzle first, and then deal, attempt, schedule and drill.
- site/src/drawing settles the stitches on springs, and turns them into yarn.
- site/src/views has the page, each view with its own styles. Its scrolling.stet says where each
  move ends.
- The page's tests are in site/src, a file to a subject, and share helpers.tests.

Every `spec fn`, model.tests and read_back.tests say a rule a second time on purpose, so don't merge
them with the code that they check.

The page uses Stet's look, tabs, dialog, icons and list_keys. It leaves out these parts:

- It has no extra/data_table, since the chart is a picture with ragged edges, and there's no table
  of records.
- It has no extra/zoomable, since a row is read along one line at one size, and scrolls on a phone.
- It has no toasts or tooltips, since feedback has to stay beside the question, and work without a
  pointer.
- It has no combobox, since a menu has at most nine choices, which a plain select shows at once.
- It has no shortcuts, since the only keys are those that move the pin along the row.
