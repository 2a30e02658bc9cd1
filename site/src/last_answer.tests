// On a phone, her own last answer ends on the explanation.
import test_tabs { BoundingBox, BrowserTab, css, open_blank_tab, open_tab, wait }
import ./helpers { is_inside, longest_miscount, open_answered, open_row, show_all, stitch_at }
import ./rules/stage { Stage }

with test_tabs

// The same drill on a touch screen, where the buttons and the text are larger.
fn on_phone(saved_by: BrowserTab, width: Int, height: Int) -> BrowserTab {
  saved_by.close()
  tab = open_blank_tab()
  tab.add_touch_screen()
  tab.resize(width, height)
  tab.visit("/")
  tab
}

// Scrolls the page until the foot of this button is at `y`, or as near as the page allows.
fn scroll_button_to(tab: BrowserTab, label: Str, y: F64) {
  tab.hover(label)
  box = tab.bounding_box(label)
  tab.scroll_by(label, 0.0, box.y + box.height - y)
  wait(1s)
}

// The second half lands on whatever has come under her finger.
fn tap_in_place(tab: BrowserTab, label: Str, times: Int) {
  box = tab.bounding_box(label)
  for _ in 0..times {
    page = tab.bounding_box(css("main"))
    tab.finger_down(
      css("main"),
      box.x + box.width / 2.0 - page.x,
      box.y + box.height / 2.0 - page.y,
    )
    tab.finger_up()
    wait(300ms)
  }

  wait(1s)
}

// The outcome, Next row and the top explanation, as far as its sentence on what happened.
fn expect_explanation_in_sight(tab: BrowserTab, width: Int, height: Int) {
  screen = BoundingBox { x: 0.0, y: 0.0, width: F64(width), height: F64(height) }
  cloth = tab.bounding_box(css(".cloth"))
  for box in tab.bounding_boxes(
    css(".reveal header > *, .slip:first-child :is(h4, dl, .account)")
  ) {
    expect is_inside(box, screen) and not box.overlaps(cloth)
  }
}

test "a tap or a double tap on the right cause ends on what happened" {
  set_time_limit(120s)
  (width, height) = each((320, 568), (390, 640), (390, 664), (375, 667), (390, 700), (390, 800))
  tab = on_phone(open_row(:chevron, 8, :wrong_lean, :no_markers), width, height)
  tab.click(stitch_at(21))
  scroll_button_to(tab, "Wrong lean", F64(height))
  tap_in_place(tab, "Wrong lean", each(1, 2))
  expect tab.is_visible("Found at first try")
  expect tab.texts(css(".account")) == ["The chart’s “ssk” was worked as “k2tog”."]
  expect_explanation_in_sight(tab, width, height)
}

// Just under the knitting, or the top of the screen if the knitting has scrolled away.
fn scroll_button_to_top(tab: BrowserTab, label: Str) {
  scroll_button_to(tab, label, 0.0)
  (cloth, button) = (tab.bounding_box(css(".cloth")), tab.bounding_box(label))
  tab.scroll_by(css("main"), 0.0, button.y - max(cloth.y + cloth.height, 0.0))
  wait(1s)
}

// The shawl has the tallest cloth, and a long miscount the tallest explanation. They have least
// room at a height of 680, where the knitting begins to stick.
test "on any upright phone, and wherever she had scrolled to, she ends on what happened" {
  set_time_limit(120s)
  (order, answers) =
    longest_miscount(:shawl_wing, each(Stage.every_repeat, Stage.off_needle, Stage.pair))
  (width, height) = each((320, 568), (320, 679), (320, 680), (360, 740), (430, 932))
  last = answers[answers.size - 1]
  for is_at_top in [false, true] {
    tab = on_phone(open_answered(order, answers[..answers.size - 1]), width, height)
    tab.click(stitch_at(last.place + 1))
    if is_at_top {
      scroll_button_to_top(tab, last.cause.title)
    } else {
      scroll_button_to(tab, last.cause.title, F64(height))
    }

    tap_in_place(tab, last.cause.title, 2)
    expect_explanation_in_sight(tab, width, height)
    tab.close()
  }
}

test "in Free practice too, she ends on what happened" {
  tab = on_phone(open_tab("/"), 390, 664)
  tab.click("Free practice")
  tab.type("Slip", "Dropped stitch")
  tab.click(css(`.place[aria-label$="dropped stitch"]`))
  tab.click(css("button", text: "Dropped stitch"))
  wait(1s)
  expect_explanation_in_sight(tab, 390, 664)
}

test "where there's room for both, Show me ends on the knitting and on what happened" {
  tab = on_phone(open_row(:chevron, 8, :wrong_lean, :no_markers), 390, 800)
  show_all(tab)
  wait(1s)
  expect_explanation_in_sight(tab, 390, 800)
  expect tab.bounding_box(css(".cloth")).y >= 0.0
}
