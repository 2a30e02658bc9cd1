// On a phone, her own last answer ends on the explanation.
import test_tabs { BoundingBox, BrowserTab, css, wait }
import ./helpers { is_inside, open_row }

with test_tabs

// Scrolls the page until the foot of this button is at `y`, or as near as the page allows.
fn scroll_button_to(tab: BrowserTab, label: Str, y: F64) {
  tab.hover(label)
  box = tab.bounding_box(label)
  tab.scroll_by(label, 0.0, box.y + box.height - y)
  wait(1s)
}

// The second half lands on whatever has come under her finger.
fn tap_in_place(tab: BrowserTab, label: Str, times: Int) {
  box = tab.bounding_box(label)
  for _ in 0..times {
    page = tab.bounding_box(css("main"))
    tab.finger_down(
      css("main"),
      box.x + box.width / 2.0 - page.x,
      box.y + box.height / 2.0 - page.y,
    )
    tab.finger_up()
    wait(300ms)
  }

  wait(1s)
}

// The outcome, Next row and the top explanation, as far as its sentence on what happened.
fn expect_explanation_in_sight(tab: BrowserTab, width: Int, height: Int) {
  screen = BoundingBox { x: 0.0, y: 0.0, width: F64(width), height: F64(height) }
  cloth = tab.bounding_box(css(".cloth"))
  for box in tab.bounding_boxes(
    css(".reveal header > *, .slip:first-child :is(h4, dl, .account)")
  ) {
    expect is_inside(box, screen) and not box.overlaps(cloth)
  }
}

test "a tap or a double tap on the right cause ends on what happened" {
  set_time_limit(120s)
  (width, height) = each((320, 568), (390, 640), (390, 664), (375, 667), (390, 700), (390, 800))
  tab = open_row(:chevron, 8, :wrong_lean, :no_markers)
  tab.resize(width, height)
  tab.click(css("#place-20"))
  scroll_button_to(tab, "Wrong lean", F64(height))
  tap_in_place(tab, "Wrong lean", each(1, 2))
  expect tab.is_visible("Found at first try")
  expect tab.texts(css(".account")) == ["The chart’s “ssk” was worked as “k2tog”."]
  expect_explanation_in_sight(tab, width, height)
}
