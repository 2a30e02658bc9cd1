// Your slips mustn't tell her the cause of a row that she's still reading.
import test_tabs { BrowserTab, css }
import ./helpers { open_row }

with test_tabs

fn expect_stages_hidden(tab: BrowserTab) {
  expect tab.count(css(".stage, .rungs, .mastered")) == 0
  expect tab.is_visible("Each slip’s stage shows here once the row is solved.")
}

test "the only slip at the row's stage isn't listed until the row is solved" {
  tab = open_row(:chevron, 8, :wrong_lean, :one_marker)
  expect tab.is_visible("Row 7 · One marker")
  expect_stages_hidden(tab)
  expect tab.is_visible("None of the eight is mastered.")

  tab.click("Show me")
  expect tab.texts(css(".stage"))
    == List<Text>.filled(5, "All markers") + ["No markers", "All markers", "All markers"]
  expect tab.count(css(".rungs")) == 8

  tab.click("Next row")
  expect_stages_hidden(tab)
  expect tab.is_visible("1 row read, 0 at first try") and tab.is_visible("Start over")
}
