// What Spell it out gives has to be readable.
import test_tabs { BrowserTab, css, wait }
import ./helpers { is_inside, open_row, read_symbols }
import ./rules/cause { Cause }
import ./rules/patterns { Pattern }

with test_tabs

fn spell_out(tab: BrowserTab) {
  tab.click("Narrow it down")
  tab.click("Spell it out")
  wait(1s)
}

// Each symbol is in sight, and clear of the others and of any slip's frame and tag.
fn expect_uncovered(tab: BrowserTab) {
  fabric = tab.bounding_box(css(".fabric"))
  frames = if tab.count(css(".frame")) == 0 { [] } else { tab.bounding_boxes(css(".frame")) }
  symbols = tab.bounding_boxes(css(".spelled .square"))
  for at, symbol in symbols {
    expect not frames.any(frame => frame.overlaps(symbol))
    expect not symbols[..at].any(other => other.overlaps(symbol))
    expect is_inside(symbol, fabric)
  }
}

test "the first slip's tag and the symbols for the second can all be read" {
  (pattern, seed, cause, lit, symbols) = each(
    (Pattern.windows, 3, Cause.extra_decrease, "13 to 18", "k2tog, k2tog, yo, yo, yo, ssk"),
    (Pattern.chevron, 2, Cause.wrong_lean, "13 to 21", "k1, yo, k3tog, yo, k4, yo"),
  )
  tab = open_row(pattern, seed, cause, :pair)
  tab.resize(1280, 900)
  tab.click("Show me")
  spell_out(tab)
  expect tab.texts(css(".hint")) == ["It’s in the lit stitches, {lit} from the right."]
  expect read_symbols(tab, ".spelled") == symbols and tab.texts(css(".frame")) == [cause.title]
  expect is_inside(tab.bounding_box(css(".tag")), tab.bounding_box(css(".fabric")))
  expect_uncovered(tab)
}
