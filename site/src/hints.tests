// What the two hints give has to be right and readable.
import test_tabs { BrowserTab, css, open_tab, wait }
import ./helpers { is_inside, open_row, read_symbols }
import ./rules/cause { Cause }
import ./rules/deal { Order, deal }
import ./rules/patterns { Pattern }
import ./rules/stage { Stage }

with test_tabs

fn spell_out(tab: BrowserTab) {
  tab.click("Narrow it down")
  tab.click("Spell it out")
  wait(1s)
}

// Each symbol is in sight, and clear of the others and of any slip's frame and tag.
fn expect_uncovered(tab: BrowserTab) {
  fabric = tab.bounding_box(css(".fabric"))
  frames = if tab.count(css(".frame")) == 0 { [] } else { tab.bounding_boxes(css(".frame")) }
  symbols = tab.bounding_boxes(css(".spelled .square"))
  for at, symbol in symbols {
    expect not frames.any(frame => frame.overlaps(symbol))
    expect not symbols[..at].any(other => other.overlaps(symbol))
    expect is_inside(symbol, fabric)
  }
}

test "the first slip's tag and the symbols for the second can all be read" {
  (pattern, seed, cause, lit, symbols) = each(
    (Pattern.windows, 3, Cause.extra_decrease, "13 to 18", "k2tog, k2tog, yo, yo, yo, ssk"),
    (Pattern.chevron, 2, Cause.wrong_lean, "13 to 21", "k1, yo, k3tog, yo, k4, yo"),
  )
  tab = open_row(pattern, seed, cause, :pair)
  tab.resize(1280, 900)
  tab.click("Show me")
  spell_out(tab)
  expect tab.texts(css(".hint")) == ["It’s in the lit stitches, {lit} from the right."]
  expect read_symbols(tab, ".spelled") == symbols and tab.texts(css(".frame")) == [cause.title]
  expect is_inside(tab.bounding_box(css(".tag")), tab.bounding_box(css(".fabric")))
  expect_uncovered(tab)
}

// Of many pairs, the one whose second hint is nearest the first slip, and the one where it's
// widest.
fn extreme_pairs(pattern: Pattern) -> List<Order> {
  rows = List.filled_by(4 * Cause.all.size, seed => {
    order = Order { pattern, cause: Cause.all[seed % Cause.all.size], stage: :pair, seed }
    puzzle = deal(order)
    first = puzzle.solution([])
    (from, to) = puzzle.hint_span([first])
    (order, from - first.place, to - from)
  })

  [rows.min_by(row => row.1), rows.max_by(row => row.2)].map(
    row => (row else panic("there are rows")).0
  )
}

test "in any pattern, each symbol for a pair's second slip is uncovered and in sight" {
  set_time_limit(120s)
  for order in extreme_pairs(Pattern.all[each(0..Pattern.all.size)]) {
    for width in [320, 1280] {
      tab = open_row(order.pattern, order.seed, order.cause, order.stage)
      tab.resize(width, 800)
      tab.click("Show me")
      spell_out(tab)
      expect_uncovered(tab)
      tab.close()
    }
  }
}

// The stitches are closest together in these two patterns.
test "for any slip by itself, each symbol is uncovered and in sight on the smallest phone" {
  set_time_limit(120s)
  (pattern, stage) =
    each((Pattern.horseshoe, Stage.no_markers), (Pattern.shawl_wing, Stage.off_needle))
  for cause in Cause.all {
    tab = open_row(pattern, 18, cause, stage)
    tab.resize(320, 568)
    spell_out(tab)
    expect_uncovered(tab)
    tab.close()
  }
}

test "the hints narrow it down and spell it out, and Show me traces the count" {
  tab = open_tab("/")
  tab.click("Narrow it down")
  expect tab.count(css(".shade")) == 1 and tab.count(css(".spelled .square")) == 0
  expect tab.texts(css(".hint")) == ["It’s in the lit stitches, 25 to 30 from the right."]
  tab.click("Spell it out")
  expect tab.count(css(".spelled .square")) == 6 and tab.is_disabled("Spell it out")
  tab.click("Show me")
  expect tab.is_focused(css("h3", text: "Here’s what happened"))
  expect tab.texts(css(".sums")) == ["uses 0, makes 0", "uses 0, makes 1"]
  expect tab.texts(css(".ledger"))
    == ["The row used 29 of the 29 stitches below, and made 29 + 1 = 30."]
  tab.click("Show it mended")
  expect tab.count(css(".live")) == 29
}

test "the spelled hint and the comparison show the right symbols" {
  tab = open_tab("/")
  tab.click("Narrow it down")
  tab.click("Spell it out")
  expect read_symbols(tab, ".spelled") == "k2tog, yo, yo, k3"
  tab.click("Show me")
  expect tab.count(css(".changed .square")) == 1
  expect read_symbols(tab, "dl > :last-child .changed") == "yo"
}
