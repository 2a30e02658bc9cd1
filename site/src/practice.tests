// Free practice, and its menus.
import test_tabs { css, open_tab }

with test_tabs

test "free practice deals what she chooses, and leaves the drill alone" {
  tab = open_tab("/")
  tab.click("Free practice")
  tab.type("Pattern", "Horseshoe")
  tab.type("Slip", "Dropped stitch")
  tab.type("Stage", "One marker")
  expect tab.texts(css("h2")) == ["One stitch short: you have 32, and the chart makes 33."]
  expect tab.count(css(".marker")) == 1
  tab.click("Show me")
  expect tab.texts(css(".frame")) == ["Dropped stitch"]
  tab.click("Next row")
  expect tab.count(css(".frame")) == 0 and tab.count(css(".live")) == 32
  tab.click("Drill")
  expect tab.count(css(".tally")) == 0 and tab.count(css(".live")) == 30
}
