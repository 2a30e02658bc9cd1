// The explanation of a solved row has to be readable and true.
import test_tabs { BoundingBox, BrowserTab, css }
import ./helpers { answer, is_inside, open_row, read_symbols }

with test_tabs

// The Chart and the Yours of the `nth` slip.
fn strips(tab: BrowserTab, nth: Int) -> (Text, Text) {
  (read_symbols(tab, ".strip", nth: 2 * nth), read_symbols(tab, ".strip", nth: 2 * nth + 1))
}

// Two lines of the smallest text are higher than this.
const one_line = 26.0

// Each part of each explanation is inside its own column of the card, and clear of the others.
fn expect_readable(tab: BrowserTab) {
  expect not tab.overflows_horizontally(css("html, .reveal, .slip, .slip p, .slip dt, .sums"))
  card = tab.bounding_box(css(".reveal"))
  columns = tab.bounding_boxes(css(".slip"))
  for nth, column in columns {
    expect is_inside(column, card) and not columns[..nth].any(other => other.overlaps(column))
    parts = tab.bounding_boxes(css(".slip:nth-child({nth + 1}) :is(h4, dt, .square, .sums, p)"))
    for at, box in parts {
      expect is_inside(box, column) and not parts[..at].any(other => other.overlaps(box))
    }
  }

  for box in tab.bounding_boxes(css(".sums")) { expect box.height < one_line }
}

test "a long miscount's explanation is clear of its partner's" {
  tab = open_row(:horseshoe, 12, :miscount, :pair)
  tab.resize(1280, 900)
  tab.click("Show me")
  answer(tab, 18, :miscount)
  expect_readable(tab)
  expect strips(tab, 1) == ("yo, k7, yo, sk2p, yo, k2", "yo, k8, yo, sk2p, yo, k1")
  expect tab.texts(css(".sums"))[2..] == ["uses 11, makes 11", "uses 11, makes 11"]
}

test "a long miscount's explanation fits a phone, whichever stitch she taps" {
  set_time_limit(120s)
  tab = open_row(:horseshoe, 1, :miscount, :every_repeat)
  answer(tab, each(19..=27) - 1, :miscount)
  expect tab.is_visible("Found at first try")
  for width in [320, 360, 390, 412] {
    tab.resize(width, 800)
    expect_readable(tab)
  }
}
