// She's told when her saved drill can't be used, and at no other time.
import test_tabs { BrowserTab, css, open_tab }
import ./helpers { open_row }

with test_tabs

const notice = "Your saved drill couldn't be read, so this is a new one."

fn open_with(text: Str) -> BrowserTab {
  tab = open_tab("/")
  tab.store(:local, "lace-drill", text)
  tab.reload()
  tab
}

test "a save that was cut short brings a notice until the next row, and its text is kept" {
  text = `{"schedule":{"car`
  tab = open_with(text)
  expect tab.is_visible(notice) and tab.stored(:local, "lace-drill") == text
  tab.click("Show me")
  tab.click("Next row")
  expect not tab.is_visible(notice)
  tab.reload()
  expect not tab.is_visible(notice) and tab.stored(:local, "lace-drill.unread") == text
}

test "a first visit, a good save and Start over bring no notice" {
  expect not open_tab("/").is_visible(notice)
  tab = open_row(:chevron, 8, :wrong_lean, :one_marker)
  expect not tab.is_visible(notice)
  tab.click("Show me")
  tab.click("Start over")
  tab.click("Forget my progress")
  expect not tab.is_visible(notice) and tab.count(css(".tally")) == 0
}
