// Free practice, and its menus.
import test_tabs { BoundingBox, BrowserTab, css, open_tab }

with test_tabs

test "free practice deals what she chooses, and leaves the drill alone" {
  tab = open_tab("/")
  tab.click("Free practice")
  tab.type("Pattern", "Horseshoe")
  tab.type("Slip", "Dropped stitch")
  tab.type("Stage", "One marker")
  expect tab.texts(css("h2")) == ["One stitch short: you have 32, and the chart makes 33."]
  expect tab.count(css(".marker")) == 1
  tab.click("Show me")
  expect tab.texts(css(".frame")) == ["Dropped stitch"]
  tab.click("Next row")
  expect tab.count(css(".frame")) == 0 and tab.count(css(".live")) == 32
  tab.click("Drill")
  expect tab.count(css(".tally")) == 0 and tab.count(css(".live")) == 30
}

// For each of the three menus, its whole label and then the menu itself.
fn menus_at(tab: BrowserTab, width: Int) -> List<(BoundingBox, BoundingBox)> {
  tab.resize(width, 800)
  tab.click("Free practice")
  (labels, menus) = (tab.bounding_boxes(css(".choices label")), tab.bounding_boxes(css("select")))
  List.filled_by(3, nth => (labels[nth], menus[nth]))
}

test "on a phone, each menu is as wide as the knitting, with its label above it" {
  tab = open_tab("/")
  for (label, menu) in menus_at(tab, 390) {
    cloth = tab.bounding_box(css(".cloth"))
    expect menu.x == cloth.x and menu.width == cloth.width and menu.y > label.y + 13.0
  }
}

test "on anything wider, each label is beside its menu" {
  for (label, menu) in menus_at(open_tab("/"), 601) {
    expect menu.x > label.x + 13.0 and menu.y == label.y and menu.height == label.height
  }
}

test "Practice this changes only the slip, and puts the focus on the headline" {
  tab = open_tab("/")
  tab.resize(390, 800)
  tab.click("Free practice")
  tab.type("Pattern", "Horseshoe")
  tab.type("Stage", "Off the needle")
  tab.click("Field guide")
  tab.click("Practice this: Dropped stitch")
  expect ["Pattern", "Slip", "Stage"].map(menu => tab.value(menu))
    == ["horseshoe", "dropped_stitch", "off_needle"]
  expect tab.is_focused(css("#headline"))
}
