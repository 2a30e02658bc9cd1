// Pinning a stitch and naming its cause, on the row of a first visit.
import test_tabs { css, open_tab }
import ./helpers { press_over }

with test_tabs

// From the right, the third repeat of this row reads yo, ssk, k3, k2tog, yo, yo, k1.
test "wrong answers steer her to the slip, and the right one frames it" {
  tab = open_tab("/")
  tab.click("Extra yarn over")
  expect tab.is_visible("First tap a stitch on the needle, to show where it happened.")
  tab.click("4: yarn over")
  tab.click("Extra yarn over")
  expect tab.is_visible("The row still follows the chart there. Read on, to the left.")
  tab.click("29: plain knit")
  tab.click("Extra yarn over")
  expect tab.is_visible("There’s a slip before that stitch. Go back, to the right.")
  tab.click("26: yarn over")
  tab.click("Missed yarn over")
  expect tab.is_visible(
    "That’s the place. But that would leave you one short, and you’re one over."
  )
  tab.click("Extra yarn over")
  expect tab.texts(css(".frame")) == ["Extra yarn over"]
}

test "the left arrow moves the pin along the row" {
  tab = open_tab("/")
  tab.click("3: plain knit")
  tab.press("left")
  expect tab.is_focused("4: yarn over") and tab.attribute("4: yarn over", "aria-checked") == "true"
}

test "a tap on the slanting body of a decrease pins that decrease" {
  tab = open_tab("/")
  press_over(tab, tab.bounding_box(css(".last .leaning-loop:last-child")), down: 0.7)
  expect tab.attribute(css("[aria-checked=true]"), "aria-label") == "25: right-leaning decrease"
}

test "either of two yarn overs is accepted as the extra one" {
  tab = open_tab("/")
  tab.click(each("26: yarn over", "27: yarn over"))
  tab.click("Extra yarn over")
  expect tab.is_visible("More than one place would give this same fabric, so any of them counts.")
  expect tab.texts(css(".tally")) == ["1 row read, 1 at first try"]
  expect tab.texts(css(".outlook"))
    == ["Extra yarn over: found on time, so it rests, and returns with every repeat marked."]
}

test "moving the pin, or naming a cause with no pin, doesn't make a find late" {
  tab = open_tab("/")
  tab.click("Wrong lean")
  tab.click("4: yarn over")
  tab.click("26: yarn over")
  tab.click("Extra yarn over")
  expect tab.is_visible("Found at first try")
}

test "random clicks and reloads never break the page" {
  set_time_limit(120s)
  open_tab("/").run_random_steps(150)
}
