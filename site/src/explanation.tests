// The explanation of a solved row has to be readable and true.
import test_tabs { BrowserTab, css }
import ./helpers {
  answer, is_inside, longest_miscount, open_answered, open_row, read_symbols, show_all,
}
import ./rules/cause { Cause }
import ./rules/patterns { Pattern }
import ./rules/stage { Stage }

with test_tabs

// The Chart and the Yours of the `nth` slip.
fn strips(tab: BrowserTab, nth: Int) -> (Text, Text) {
  (read_symbols(tab, ".strip", nth: 2 * nth), read_symbols(tab, ".strip", nth: 2 * nth + 1))
}

// Two lines of the smallest text are higher than this.
const one_line = 26.0

// A symbol is never smaller than a line of that text.
const least_square = 13.0

// Each part of each explanation is inside its own column of the card, and clear of the others.
fn expect_readable(tab: BrowserTab) {
  expect not tab.overflows_horizontally(css("html, .reveal, .slip, .slip p, .slip dt, .sums"))
  card = tab.bounding_box(css(".reveal"))
  columns = tab.bounding_boxes(css(".slip"))
  for nth, column in columns {
    expect is_inside(column, card) and not columns[..nth].any(other => other.overlaps(column))
    parts = tab.bounding_boxes(css(".slip:nth-child({nth + 1}) :is(h4, dt, .square, .sums, p)"))
    for at, box in parts {
      expect is_inside(box, column) and not parts[..at].any(other => other.overlaps(box))
    }
  }

  for box in tab.bounding_boxes(css(".sums")) { expect box.height < one_line }
  for box in tab.bounding_boxes(css(".strip .square")) { expect box.width >= least_square }

  // Chart is just above Yours, and they start at the same place, so that she can compare them.
  starts = tab.bounding_boxes(css(".strip > :first-child"))
  for nth in 0..columns.size {
    (chart, yours) = (starts[2 * nth], starts[2 * nth + 1])
    expect (chart.x + chart.width - yours.x - yours.width).abs() < 0.5
    expect 0.0 <= yours.y - chart.y - chart.height < chart.height
  }
}

test "a long miscount's explanation is clear of its partner's" {
  tab = open_row(:horseshoe, 12, :miscount, :pair)
  tab.resize(1280, 900)
  tab.click("Show me")
  answer(tab, 19, :miscount)
  expect_readable(tab)
  expect strips(tab, 1) == ("yo, k7, yo, sk2p, yo, k2", "yo, k8, yo, sk2p, yo, k1")
  expect tab.texts(css(".sums"))[2..] == ["uses 11, makes 11", "uses 11, makes 11"]
}

test "a long miscount's explanation fits a phone, whichever stitch she taps" {
  set_time_limit(120s)
  tab = open_row(:horseshoe, 1, :miscount, :every_repeat)
  answer(tab, each(19..=27), :miscount)
  expect tab.is_visible("Found at first try")
  for width in [320, 360, 390, 412] {
    tab.resize(width, 800)
    expect_readable(tab)
  }
}

// An explanation is narrowest on the smallest phone, just after its card gets its own column, and
// just after a pair's two go side by side.
fn expect_readable_at_any_width(tab: BrowserTab) {
  for width in [320, 390, 600, 652, 860, 861, 1104, 1280] {
    tab.resize(width, 800)
    expect_readable(tab)
  }

  tab.close()
}

test "at any width, each pattern's longest strips are readable, alone or in a pair" {
  set_time_limit(120s)
  pattern = Pattern.all[each(0..Pattern.all.size)]
  for stage in [Stage.every_repeat, :pair] {
    (order, answers) = longest_miscount(pattern, stage)
    expect_readable_at_any_width(open_answered(order, answers))
  }
}

test "at any width, each kind of slip's explanation is readable, off the needle or in a pair" {
  set_time_limit(120s)
  cause = Cause.all[each(0..Cause.all.size)]
  for stage in [Stage.off_needle, :pair] {
    tab = open_row(:horseshoe, 1, cause, stage)
    show_all(tab)
    expect_readable_at_any_width(tab)
  }
}

test "where a pair's slips touch, Yours begins with the stitch that she really knitted" {
  tab = open_row(:chevron, 2, :swapped, :pair)
  tab.click("Show me")
  answer(tab, each(16, 17), :miscount)
  expect strips(tab, 1) == ("yo, k5, yo, cdd, yo, k1", "cdd, k4, yo, cdd, yo, k2")
  expect strips(tab, 0).1 == "yo, yo, cdd, k1"
}

test "with a number to unknit, the advice sends her to the marked stitches" {
  (seed, cause, count, left) = each(
    (1, Cause.dropped_stitch, 12, 16),
    (14, Cause.dropped_stitch, 8, 20),
    (1, Cause.missed_yarn_over, 15, 13),
  )
  tab = open_row(:chevron, seed, cause, :off_needle)
  tab.click("Show me")
  expect tab.texts(css(".unknit"))
    == ["Unknit {count} stitches, as marked, which leaves {left} on the needle."]
  advice = tab.texts(css(".slip .muted"))[0]
  expect advice.contains("the marked stitches") and not advice.contains("back to")
}

// Each clause that tells her to unknit, or how far to go back along the row.
fn places_to_stop(advice: Str) -> List<Text> {
  clauses = advice.lower_ascii().replace(":", ".").replace(", and", ".").split('.').list()
  clauses
    .map(clause => Text(clause.trim()))
    .filter(clause => ["unknit", "back to", "as far as", "stop"].any(it => clause.contains(it)))
}

test "off the needle, she has one place to stop unknitting, and the guide gives it in words" {
  set_time_limit(120s)
  cause = Cause.all[each(0..Cause.all.size)]
  tab = open_row(:chevron, 1, cause, :off_needle)
  tab.click("Show me")
  has_number = tab.count(css(".unknit")) > 0
  beside_marks = places_to_stop(tab.texts(css(".slip .muted"))[0])

  tab.click("Field guide")
  in_guide = tab.texts(css(".slips article:nth-child({Int(cause) + 1}) .muted"))[1]
  expect not in_guide.contains("mark") and has_number == (cause.count_change != 0)
  if has_number {
    expect beside_marks == ["unknit the marked stitches"]
    expect in_guide.contains("Find where the earlier row first leaves the chart")
    expect places_to_stop(in_guide)
      == ["unknit just until no stitch on the needle uses a loop from there on"]
  } else {
    expect beside_marks == [] and places_to_stop(in_guide) == []
  }
}
