// A double click or a double tap on one of the question's buttons is one press.
import test_tabs { BrowserTab, css, wait }
import ./helpers { answer, open_pair }

with test_tabs

fn expect_only_first_found(tab: BrowserTab) {
  expect tab.texts(css(".frame")) == ["Extra yarn over"] and tab.count(css(".stage")) == 0
  expect tab.texts(css(".question [role=status]"))
    == ["The first slip: extra yarn over. The total is right, so the second loses a stitch."]
}

test "a double click on Show me gives up one slip of a pair, and she can still master the other" {
  tab = open_pair(:pair)
  tab.double_click("Show me")
  expect_only_first_found(tab)
  answer(tab, 24, :dropped_stitch)
  expect tab.texts(css(".outlook")) == [
    "Extra yarn over: found late, so it returns soon, in a pair whose counts cancel.",
    "Dropped stitch: mastered. It will still turn up now and then.",
  ]
}

test "a double click on the first slip's cause doesn't ask her to tap a stitch" {
  tab = open_pair(:pair)
  tab.click("14: yarn over")
  tab.double_click("Extra yarn over")
  expect_only_first_found(tab)
}

test "a double click on Narrow it down spends one hint" {
  tab = open_pair(:pair)
  tab.double_click("Narrow it down")
  expect tab.count(css(".shade")) == 1 and tab.count(css(".spelled")) == 0
  expect tab.is_enabled("Spell it out")
}

test "Show me, and again a second later, shows both slips and makes both late" {
  tab = open_pair(:pair)
  is_by_finger = each(false, true)
  for _ in 0..2 {
    if is_by_finger { tab.tap("Show me") } else { tab.click("Show me") }
    wait(1s)
  }

  expect tab.texts(css(".frame")) == ["Extra yarn over", "Dropped stitch"]
  expect tab.count(css(".outlook"), showing: "found late") == 2
}
