// Pinning a stitch, naming its cause, and what the question tells her.
import test_tabs { BrowserTab, css, open_tab }
import ./helpers { answer, open_row, pinned, press_over, stitch_at }

with test_tabs

fn feedback(tab: BrowserTab) -> Text { tab.texts(css(".question [role=status]"))[0] }

test "the row of a first visit reads as README.md's example has it" {
  tab = open_tab("/")
  expect tab.texts(css(".instructions")) == ["Row 7: k3, [yo, ssk, k3, k2tog, yo, k1] 3 times, k2"]
  expect tab.is_visible("One stitch too many: you have 30, and the chart makes 29.")
  expect tab.texts(css(".count")) == ["3", "8", "8", "9, not 8", "2"]
  expect tab.is_visible("26: yarn over") and tab.is_visible("27: yarn over")
  answer(tab, each(26, 27), :extra_yarn_over)
  expect tab.is_visible("Found at first try") and tab.texts(css("dt")) == ["Chart", "Yours"]
  expect tab.is_visible("The row used 29 of the 29 stitches below, and made 29 + 1 = 30.")
}

// From the right, the third repeat of a first visit's row reads yo, ssk, k3, k2tog, yo, yo, k1.
test "wrong answers steer her to the slip, and the right one frames it" {
  tab = open_tab("/")
  tab.click("Extra yarn over")
  expect tab.is_visible("First tap a stitch on the needle, to show where it happened.")
  tab.click("4: yarn over")
  tab.click("Extra yarn over")
  expect tab.is_visible("The row still follows the chart there. Read on, to the left.")
  tab.click("29: plain knit")
  tab.click("Extra yarn over")
  expect tab.is_visible("There’s a slip before that stitch. Go back, to the right.")
  tab.click("26: yarn over")
  tab.click("Missed yarn over")
  expect tab.is_visible(
    "That’s the place. But that would leave you one short, and you’re one over."
  )
  tab.click("Extra yarn over")
  expect tab.texts(css(".frame")) == ["Extra yarn over"]
}

test "the left arrow moves the pin along the row" {
  tab = open_tab("/")
  tab.click("3: plain knit")
  tab.press("left")
  expect tab.is_focused("4: yarn over") and tab.attribute("4: yarn over", "aria-checked") == "true"
}

test "the arrows stop at the ends of the row, and Home and End go to them" {
  tab = open_tab("/")
  tab.click(stitch_at(1))
  for (key, nth) in [("right", 1), ("end", 30), ("left", 30), ("home", 1)] {
    tab.press(key)
    expect pinned(tab) == nth and tab.is_focused(stitch_at(nth))
  }
}

test "a tap on the slanting body of a decrease pins that decrease" {
  tab = open_tab("/")
  press_over(tab, tab.bounding_box(css(".last .leaning-loop:last-child")), down: 0.7)
  expect tab.attribute(css("[aria-checked=true]"), "aria-label") == "25: right-leaning decrease"
}

test "either of two yarn overs is accepted as the extra one" {
  tab = open_tab("/")
  tab.click(each("26: yarn over", "27: yarn over"))
  tab.click("Extra yarn over")
  expect tab.is_visible("More than one place would give this same fabric, so any of them counts.")
  expect tab.texts(css(".tally")) == ["1 row read, 1 at first try"]
  expect tab.texts(css(".outlook"))
    == ["Extra yarn over: found on time, so it rests, and returns with every repeat marked."]
}

test "moving the pin, or naming a cause with no pin, doesn't make a find late" {
  tab = open_tab("/")
  tab.click("Wrong lean")
  tab.click("4: yarn over")
  tab.click("26: yarn over")
  tab.click("Extra yarn over")
  expect tab.is_visible("Found at first try")
}

test "wrong answers steer her to each slip of a pair" {
  tab = open_row(:chevron, 8, :extra_yarn_over, :pair)
  expect feedback(tab) == "Their counts cancel, so the total can’t help. Find the first."
  answer(tab, 14, :missed_decrease)
  expect feedback(tab) == "That’s the place. But something else happened there. Look at it again."
  answer(tab, 14, :extra_yarn_over)
  expect tab.texts(css(".frame")) == ["Extra yarn over"]
  answer(tab, 20, :dropped_stitch)
  expect feedback(tab) == "The second slip is further on. Read on, to the left."
  answer(tab, 25, :dropped_stitch)
  expect tab.is_visible("Both found") and tab.is_visible("1 row read, 0 at first try")
}

test "a slip that keeps the count opens by saying that counting won't find it" {
  expect feedback(open_row(:chevron, 8, :wrong_lean, :no_markers))
    == "Counting won’t find this one. Start at the right, and check each hole and each lean."
}

test "with a marker, a slip that changes the count opens by sending her to its stretch" {
  tab = open_row(:chevron, 8, :extra_yarn_over, :one_marker)
  expect feedback(tab) == "Go to the stretch whose count is off, and read it from the right."
  expect tab.texts(css(".count")) == ["20, not 19", "10"]
}

test "random clicks and reloads never break the page" {
  set_time_limit(120s)
  open_tab("/").run_random_steps(150)
}
