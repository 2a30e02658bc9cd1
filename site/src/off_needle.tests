// A slip that's one chart row under the needle's.
import test_tabs { BrowserTab, css }
import ./helpers {
  accepted_at, answer, go_to_wrong_lean, open_off_needle, open_row, pinned, press_over,
  read_symbols, stage_of,
}
import ./rules/cause { Cause }

with test_tabs

fn needles(tab: BrowserTab) -> (Int, Int) {
  (tab.count(css(".live")), tab.count(css(".left-over")))
}

// She's told of this many stitches to unknit, and just so many are marked.
fn expect_unknit(tab: BrowserTab, count: Int, left: Int) {
  expect tab.texts(css(".unknit"))
    == ["Unknit {count} stitches, as marked, which leaves {left} on the needle."]
  expect tab.count(css(".to-unknit")) == count and tab.texts(css(".count")) == ["Unknit {count}"]
}

fn ledger(tab: BrowserTab) -> Text { tab.texts(css(".ledger"))[0] }

test "a missed yarn over leaves the next row's last stitch unmade" {
  set_time_limit(120s)
  tab = open_off_needle(:chevron, 5, 14, :missed_yarn_over)
  expect tab.is_visible("Row 7 · Off the needle")
  expect tab.is_visible("You ran out one stitch before the end of row 7. Look in row 5.")
  expect needles(tab) == (28, 0) and tab.count(css(".marker")) == 0
  expect tab.texts(css(".count")) == ["28, not 29"]
  expect accepted_at(tab, :missed_yarn_over) == [13, 14]
  expect tab.count(css(".unknit, .to-unknit")) == 0

  tab.click("Show me")
  expect ledger(tab)
    == "Row 5 used 29 of the 29 stitches below, and made 29 − 1 = 28. "
      + "Row 7 needs 29. It used all 28, and the needle holds 28."
  expect_unknit(tab, 15, 13)
}

test "an extra yarn over leaves one loop on the other needle" {
  tab = open_off_needle(:chevron, 5, 19, :extra_yarn_over)
  expect tab.is_visible("Row 7 is done, and one stitch is left over. Look in row 5.")
  expect needles(tab) == (29, 1) and tab.texts(css(".count")) == ["29"]
  tab.click("19: yarn over")
  tab.click("Extra yarn over")
  expect tab.is_visible("Found at first try")
  expect ledger(tab)
    == "Row 5 used 29 of the 29 stitches below, and made 29 + 1 = 30. "
      + "Row 7 used 29 of them, the needle holds 29, and one is left over."
  expect_unknit(tab, 11, 18)
  expect tab.has_text(css(".slip .muted"), "let it run down two rows")

  tab.click("Show it mended")
  expect needles(tab) == (29, 0) and tab.count(css(".to-unknit")) == 0
}

test "a wrong lean lets the next row come out even" {
  set_time_limit(120s)
  tab = open_off_needle(:chevron, 7, 13, :wrong_lean)
  expect tab.is_visible("Row 9 came out even, but something is wrong in row 7.")
  expect needles(tab) == (29, 0) and accepted_at(tab, :wrong_lean) == [13]
  tab.click("Show me")
  expect ledger(tab)
    == "Row 7 used 29 of the 29 stitches below, and made 29 + 0 = 29. "
      + "Row 9 used all 29, and the needle holds 29."
  expect not tab.screen().lower_ascii().contains("unknit") and tab.count(css(".to-unknit")) == 0
}

test "a dropped stitch has a ladder up to the needle" {
  set_time_limit(120s)
  tab = open_off_needle(:chevron, 7, 15, :dropped_stitch)
  expect needles(tab) == (28, 0) and tab.count(css(".rung")) == 2
  expect accepted_at(tab, :dropped_stitch) == [15]
  tab.click("Show me")
  expect_unknit(tab, 14, 14)
  tab.click("Show it mended")
  expect needles(tab) == (29, 0) and tab.count(css(".rung")) == 0
}

test "either half of a double yarn over may be the one that was missed" {
  set_time_limit(120s)
  tab = open_off_needle(:windows, 5, each(12, 13), :missed_yarn_over)
  expect tab.is_visible("Row 7 · Off the needle") and needles(tab) == (27, 0)
  expect accepted_at(tab, :missed_yarn_over) == [11, 12, 13]
  tab.click("Show me")
  expect_unknit(tab, 15, 12)
}

test "in a shawl, the needle holds what its own row makes" {
  set_time_limit(120s)
  tab = open_off_needle(:shawl_wing, 9, 16, :missed_decrease)
  expect tab.is_visible("Row 11 · Off the needle") and needles(tab) == (35, 1)
  expect accepted_at(tab, :missed_decrease) == [16, 17]
  tab.click("Show me")
  expect ledger(tab)
    == "Row 9 used 31 of the 31 stitches below, and made 33 + 1 = 34. "
      + "Row 11 used 33 of them, the needle holds 35, and one is left over."
  expect_unknit(tab, 18, 17)
  tab.click("Show it mended")
  expect tab.is_visible("Mended: 35 stitches, just as the chart has them.")
  expect needles(tab) == (35, 0)
}

test "in a shawl, the one count is the needle's, against what its own row makes" {
  tab = open_row(:shawl_wing, 8, :missed_yarn_over, :off_needle)
  expect tab.texts(css(".count")) == ["30, not 31"] and tab.count(css(".section.off")) == 1
  tab.click("Show me")
  expect ledger(tab)
    == "Row 5 used 27 of the 27 stitches below, and made 29 − 1 = 28. "
      + "Row 7 needs 29. It used all 28, and the needle holds 30."
}

test "a loop that's left over doesn't put the needle's count off" {
  tab = open_row(:shawl_wing, 8, :missed_decrease, :off_needle)
  expect tab.texts(css(".count")) == ["31"] and tab.count(css(".section.off")) == 0
}

test "the one count's bracket takes in the last stitch, even beyond a ladder's rung" {
  tab = open_off_needle(:chevron, 7, 15, :dropped_stitch)
  bracket = tab.bounding_box(css(".section path"))
  for box in tab.bounding_boxes(css(".live")) {
    expect bracket.x < box.x + box.width / 2.0 < bracket.x + bracket.width
  }
}

test "the chart, the question, the keys and the hints are all about the earlier row" {
  tab = open_off_needle(:chevron, 5, 14, :missed_yarn_over)
  expect tab.texts(css(".chart-row text")) == ["1", "3", "5", "7"]
  expect tab.texts(css(".current text")) == ["5"]
  expect tab.texts(css(".instructions")) == ["Row 5: k3, [k2, yo, cdd, yo, k3] 3 times, k2"]
  expect tab.is_visible("Tap the stitch where row 5 first leaves the chart")
  expect tab.is_visible("With no markers, start at the right and check one repeat at a time.")
  expect tab.attribute(css("[role=radiogroup]"), "aria-label")
    == "Row 5’s stitches, from right to left"

  tab.click("Missed yarn over")
  expect tab.is_visible("First tap a stitch in row 5, to show where it happened.")
  tab.click("6: yarn over")
  tab.press("left")
  expect tab.is_focused("7: centered double decrease")
  tab.click("Missed yarn over")
  expect tab.is_visible("The row still follows the chart there. Read on, to the left.")

  tab.click("Narrow it down")
  tab.click("Spell it out")
  expect tab.texts(css(".hint")) == ["It’s in the lit stitches, 13 to 18 from the right."]
  expect read_symbols(tab, ".spelled") == "k1, cdd, yo, k3"
}

const wrong_row = "Row 7 follows its chart. Look in row 5."

test "a tap on the needle's row says where to look, leaves the pin, and isn't a wrong answer" {
  tab = open_off_needle(:chevron, 5, 19, :extra_yarn_over)
  part = tab.bounding_boxes(css(each(".live", ".last .leaning-loop", ".left-over")))[0]
  press_over(tab, part)
  expect tab.is_visible(wrong_row) and tab.count(css("[aria-checked=true]")) == 0

  tab.click("19: yarn over")
  expect not tab.is_visible(wrong_row)
  press_over(tab, part)
  expect tab.is_visible(wrong_row) and tab.attribute("19: yarn over", "aria-checked") == "true"
  tab.click("Extra yarn over")
  expect tab.is_visible("Found at first try") and not tab.is_visible(wrong_row)
}

test "a tap on the body of one of the earlier row's decreases pins that decrease" {
  set_time_limit(120s)
  tab = open_off_needle(:chevron, 7, 13, :wrong_lean)
  pins = tab.bounding_boxes(css(".lit .leaning-loop")).map(body => {
    press_over(tab, body)
    pinned(tab)
  })

  expect pins == [5, 9, 13, 17, 21, 25]
}

test "the marks are on the last stitches of the needle, and skip a ladder's rung" {
  (row, nth, cause) = each((5, 19, Cause.extra_yarn_over), (7, 15, Cause.dropped_stitch))
  tab = open_off_needle(:chevron, row, nth, cause)
  tab.click("Show me")
  (loops, marks) = (tab.bounding_boxes(css(".live")), tab.bounding_boxes(css(".to-unknit")))
  middles = loops.map(box => box.x + box.width / 2.0).sorted_by(x => x.to_int_clamped(0, 9999))
  for at, mark in marks.reversed() { expect (mark.x + mark.width / 2.0 - middles[at]).abs() < 2.0 }
}

test "a reload keeps the row, and its wrong answer" {
  tab = open_off_needle(:chevron, 5, 14, :missed_yarn_over)
  answer(tab, 14, :extra_decrease)
  tab.reload()
  expect tab.is_visible("You ran out one stitch before the end of row 7. Look in row 5.")
  expect tab.texts(css(".tried")) == ["Extra decrease"]
  answer(tab, 14, :missed_yarn_over)
  expect tab.is_visible("Found it")
}

fn find_on_time(tab: BrowserTab, cause: Cause) {
  answer(tab, accepted_at(tab, cause)[0], cause)
  expect tab.is_visible("Found at first try")
}

test "No markers leads off the needle, and that leads to the pairs" {
  set_time_limit(120s)
  is_late = each(true, false)
  tab = open_row(:chevron, 8, :wrong_lean, :no_markers)
  expect tab.is_visible("Row 7 · No markers")
  tab.click("Show me")
  expect stage_of(tab, :wrong_lean) == "Off the needle"
  expect tab.is_visible("Wrong lean: found late, so it returns soon, off the needle.")

  go_to_wrong_lean(tab, 10)
  expect tab.has_text(css("h2"), "came out even")
  if is_late {
    tab.click("Show me")
  } else {
    find_on_time(tab, :wrong_lean)
    expect stage_of(tab, :wrong_lean) == "Off the needle"
    go_to_wrong_lean(tab, 16)
    find_on_time(tab, :wrong_lean)
  }

  expect stage_of(tab, :wrong_lean) == "Canceling pair"
}
