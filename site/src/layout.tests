// These tests measure the page in Chromium, to check that what she needs is in sight.
import test_tabs { BoundingBox, BrowserTab, css, open_tab, wait }
import ./helpers { answer, is_inside, open_off_needle, open_pair, open_row, show_all, stitch_at }
import ./rules/cause { Cause }
import ./rules/deal { Order, deal }
import ./rules/patterns { Pattern }
import ./rules/stage { Stage }

with test_tabs

// Whether every match lies between the two sides of the cloth.
fn is_in_sight(tab: BrowserTab, selector: Str) -> Bool {
  cloth = tab.bounding_box(css(".cloth"))
  tab.bounding_boxes(css(selector))
    .all(box => cloth.x <= box.x and right_of(box) <= right_of(cloth))
}

fn right_of(box: BoundingBox) -> F64 { box.x + box.width }

const cue = "← Swipe along the row, and tap the slip"

test "the longest row has the cue to swipe at 880 pixels, and fits without it at 1280" {
  tab = open_row(:shawl_wing, 2, :wrong_lean, :every_repeat)
  expect tab.is_visible("Row 11 · All markers") and tab.count(css(".place")) == 35
  tab.resize(880, 800)
  expect is_in_sight(tab, ".place") or tab.is_visible(cue)
  tab.resize(1280, 800)
  expect is_in_sight(tab, ".place") and not tab.is_visible(cue)
}

test "at any width, every stitch is in sight, or else the row scrolls and the cue to swipe shows" {
  set_time_limit(120s)
  tab = open_row(Pattern.all[each(0..Pattern.all.size)], 2, :extra_yarn_over, :every_repeat)
  for width in 320..1400 by 36 {
    tab.resize(width, 800)
    expect is_in_sight(tab, ".place") or tab.is_visible(cue)
    expect tab.is_visible(cue) == tab.overflows_horizontally(css(".fabric"))
  }
}

test "at any width, the loop that's left over is in sight, or else the cue to swipe shows" {
  set_time_limit(120s)
  (pattern, row, nth, cause) = each(
    (Pattern.shawl_wing, 9, 16, Cause.missed_decrease),
    (Pattern.chevron, 5, 19, Cause.extra_yarn_over),
  )
  tab = open_off_needle(pattern, row, nth, cause)
  expect tab.count(css(".left-over")) == 1
  for width in 320..1400 by 18 {
    tab.resize(width, 800)
    expect is_in_sight(tab, ".left-over, .live, .place") or tab.is_visible(cue)
    expect tab.is_visible(cue) == tab.overflows_horizontally(css(".fabric"))
  }
}

test "what she's told on tapping the needle's row is on the screen, and doesn't cover the cue" {
  tab = open_off_needle(:chevron, 5, 19, :extra_yarn_over)
  tab.resize(390, 800)
  tab.click(css(".needle-row"))
  told = tab.bounding_box(css(".wrong-row p"))
  expect 0.0 <= told.y and told.y + told.height <= tab.bounding_box(css(".swipe")).y + 0.5
  expect told.y + told.height <= 800.0
}

test "on a phone, the whole tag of the slip that's shown is in sight" {
  tab = open_pair(:pair)
  tab.resize(390, 800)
  tab.click("Show me")
  wait(1s)
  expect tab.texts(css(".frame")) == ["Extra yarn over"] and is_in_sight(tab, ".tag")
  tag = tab.bounding_box(css(".tag"))
  expect 0.0 <= tag.y <= 800.0 - tag.height
}

// Of many rows of this pattern, those whose frame is furthest right, furthest left and widest.
fn extreme_rows(pattern: Pattern, stage: Stage) -> List<(Order, List<Int>)> {
  rows = List.filled_by(40 * Cause.all.size, seed => {
    order = Order { pattern, cause: Cause.all[seed / 40], stage, seed }
    (order, deal(order).places_after([]))
  })

  [
    rows.min_by(((_, places)) => places[0] + places[places.size - 1]),
    rows.max_by(((_, places)) => places[0] + places[places.size - 1]),
    rows.max_by(((_, places)) => places.size),
  ].map(row => row else panic("there are rows"))
}

test "wherever a slip is, its whole tag is in sight once she has found it or been shown it" {
  set_time_limit(120s)
  rows = extreme_rows(Pattern.all[each(0..Pattern.all.size)], :every_repeat)
  (width, is_shown) = each((320, true), (320, false), (1280, true))
  expect_tags_in_sight(rows, width, is_shown)
}

test "off the needle too, a slip's whole tag is in sight once she has been shown it" {
  set_time_limit(120s)
  expect_tags_in_sight(extreme_rows(Pattern.all[each(0..Pattern.all.size)], :off_needle), 320, true)
}

fn expect_tags_in_sight(rows: [(Order, List<Int>)], width: Int, is_shown: Bool) {
  for (order, places) in rows {
    tab = open_row(order.pattern, order.seed, order.cause, order.stage)
    tab.resize(width, 800)
    if is_shown { tab.click("Show me") } else { answer(tab, places[0] + 1, order.cause) }
    wait(1s)
    expect is_in_sight(tab, ".tag, .frame text")
    tab.close()
  }
}

test "each tag of a pair is brought into sight in its turn, even if she has swiped away" {
  is_shown = each(true, false)
  tab = open_pair(:pair)
  tab.resize(390, 800)
  for (nth, cause) in [(14, Cause.extra_yarn_over), (25, Cause.dropped_stitch)] {
    tab.click(stitch_at(nth))
    tab.scroll_by(css(".fabric"), 2000.0, 0.0)
    wait(1s)
    tab.click(if is_shown { "Show me" } else { cause.title })
    wait(1s)
    expect is_in_sight(tab, if nth == 14 { ".tag" } else { ".frame ~ .frame .tag" })
  }
}

// A line of 12-pixel text is about this high.
const readable_height = 13.0

test "the Arrowhead Shawl's row numbers and its 3 times are readable at 880 pixels" {
  tab = open_row(:shawl_wing, 2, :wrong_lean, :every_repeat)
  tab.resize(880, 800)
  expect tab.texts(css(".chart text")) == ["5", "7", "9", "11", "3 times"]
  for box in tab.bounding_boxes(css(".chart text")) { expect box.height >= readable_height }
}

fn middle_of(box: BoundingBox) -> (F64, F64) { (box.x + box.width / 2.0, box.y + box.height / 2.0) }

test "at any width, a chart's labels are readable, apart, in its card and beside what they label" {
  set_time_limit(120s)
  tab = open_row(Pattern.all[each(0..Pattern.all.size)], 2, :wrong_lean, :every_repeat)

  // The chart's card is narrowest on the smallest phone, and just after it gets its own column.
  for width in [320, 390, 600, 860, 861, 1024, 1280, 1920] {
    tab.resize(width, 800)
    card = tab.bounding_box(css(".chart"))
    labels = tab.bounding_boxes(css(".chart text"))
    for at, label in labels {
      expect label.height >= readable_height and right_of(label) <= right_of(card)
      expect not labels[..at].any(other => other.overlaps(label))
    }

    for level, square in tab.bounding_boxes(css(".chart-row .square:first-child rect")) {
      expect (middle_of(labels[level]).1 - middle_of(square).1).abs() < 2.0
      expect labels[level].x > right_of(square)
    }

    (times, repeat) = (tab.bounding_box(css(".times")), tab.bounding_box(css(".repeat")))
    expect (middle_of(times).0 - middle_of(repeat).0).abs() < 2.0
    expect not times.overlaps(repeat)
      and not times.overlaps(tab.bounding_boxes(css(".instructions"))[0])
  }
}

// Some of these rows have the slip whose turn it is first, and some have it second.
test "whichever slip comes first, its line on returning is just under its own explanation" {
  set_time_limit(120s)
  tab = open_row(:chevron, 8, Cause.all[each(0..Cause.all.size)], :pair)
  show_all(tab)
  for width in [390, 1280] {
    tab.resize(width, 800)
    for nth, title in tab.texts(css(".slip h4")) {
      line = tab.bounding_box(css(".outlook", showing: "{title}:"))
      remedy = tab.bounding_boxes(css(".slip .muted"))[nth]
      expect line.x == remedy.x and line.width == remedy.width
      expect 0.0 <= line.y - remedy.y - remedy.height < 12.0
    }
  }
}

// On the shorter screens the cloth doesn't stick, so it has scrolled away by the time she presses.
test "on a phone of any height, Show me ends with the tag in sight, even when it solves the row" {
  set_time_limit(120s)
  (width, height) = each((390, 800), (390, 664), (320, 568), (740, 360))
  tab = open_pair(:pair)
  tab.resize(width, height)
  for selector in [".tag", ".frame ~ .frame .tag"] {
    tab.click("Show me")
    wait(1s)
    tag = tab.bounding_box(css(selector))
    expect is_in_sight(tab, selector) and 0.0 <= tag.y <= F64(height) - tag.height
  }

  expect tab.is_focused(css("#outcome"))
}

// The knitting, the row in words and each of the question's buttons are on a screen that's 800
// high, and the cloth covers no button.
fn expect_all_on_screen(tab: BrowserTab) {
  cloth = tab.bounding_box(css(".cloth"))
  expect cloth.y >= 0.0 and is_in_sight(tab, ".row-in-words")
  expect tab.texts(css(".row-in-words")) == tab.texts(css(".instructions"))[..1]
  for box in tab.bounding_boxes(css(".question button")) {
    expect cloth.y + cloth.height <= box.y and box.y + box.height <= 800.5
  }
}

test "on a phone, the row can still be read once she has pressed both hints" {
  words = "Row 7: k3, [k2, yo, cdd, yo, k3] 3 times, k2"
  tab = open_row(:diamonds, 5, :miscount, :no_markers)
  expect not tab.is_visible(css(".row-in-words"))
  tab.resize(390, 800)
  tab.click("Narrow it down")
  tab.click("Spell it out")
  wait(1s)
  expect tab.is_visible(css(".row-in-words", text: words))
  expect_all_on_screen(tab)
}

// The shawl has the longest row to write out, and a wrong answer brings some of the longest words.
test "on a phone, at every stage, the row is in sight with the knitting and all the buttons" {
  set_time_limit(120s)
  stage = Stage.all[each(0..Stage.all.size)]
  order = Order { pattern: :shawl_wing, cause: :missed_yarn_over, stage, seed: 2 }
  tab = open_row(order.pattern, order.seed, order.cause, order.stage)
  tab.resize(390, 800)
  tab.hover("Show me")
  expect_all_on_screen(tab)

  answer(tab, deal(order).solution([]).place + 1, :swapped)
  tab.click("Narrow it down")
  tab.click("Spell it out")
  wait(1s)
  expect_all_on_screen(tab)

  // Nor does the taller cloth cover what comes next.
  show_all(tab)
  wait(1s)
  expect not tab.bounding_box(css(".cloth")).overlaps(tab.bounding_box(css("#outcome")))
}

test "on a phone nothing overflows, and the slip that's shown is brought into view" {
  tab = open_tab("/")
  tab.resize(360, 740)
  expect tab.bounding_box("26: yarn over").x < 0.0
  tab.click("Show me")
  wait(1s)
  frame = tab.bounding_box(css(".frame > path"))
  expect 0.0 < frame.x < 360.0 - frame.width and 0.0 < frame.y < 740.0 - frame.height

  for screen in ["Drill", "Free practice", "Field guide"] {
    tab.click(screen)
    expect not tab.overflows_horizontally(css("html"))
  }
}

test "on a short phone, a hint ends on its lit stitches, and Next row on the new knitting" {
  screen = BoundingBox { x: 0.0, y: 0.0, width: 390.0, height: 664.0 }
  tab = open_row(:chevron, 8, :wrong_lean, :no_markers)
  tab.resize(390, 664)
  tab.click("Narrow it down")
  wait(1s)
  expect tab.is_visible("It’s in the lit stitches, 21 to 26 from the right.")
  for nth in 21..=26 { expect is_inside(tab.bounding_box(stitch_at(nth)), screen) }

  answer(tab, 21, :wrong_lean)
  wait(1s)
  tab.click("Next row")
  wait(1s)
  expect tab.is_focused(css("h2")) and tab.has_text(css("h2"), "One stitch too many")
  expect is_inside(tab.bounding_box(css(".cloth")), screen)
}
