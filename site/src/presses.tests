// A double click or a double tap on one of the question's buttons is one press.
import test_tabs { BrowserTab, css, wait }
import ./helpers { answer, open_pair, stitch_at }
import ./rules/cause { Cause }

with test_tabs

fn expect_only_first_found(tab: BrowserTab) {
  expect tab.texts(css(".frame")) == ["Extra yarn over"] and tab.count(css(".stage")) == 0
  expect tab.texts(css(".question [role=status]"))
    == ["The first slip: extra yarn over. The total is right, so the second loses a stitch."]
}

test "a double click on Show me gives up one slip of a pair, and she can still master the other" {
  tab = open_pair(:pair)
  tab.double_click("Show me")
  expect_only_first_found(tab)
  answer(tab, 25, :dropped_stitch)
  expect tab.texts(css(".outlook")) == [
    "Extra yarn over: found late, so it returns soon, in a pair whose counts cancel.",
    "Dropped stitch: mastered. It will still turn up now and then.",
  ]
}

test "a double click on the first slip's cause doesn't ask her to tap a stitch" {
  tab = open_pair(:pair)
  tab.click("14: yarn over")
  tab.double_click("Extra yarn over")
  expect_only_first_found(tab)
}

test "a double click on Narrow it down spends one hint" {
  tab = open_pair(:pair)
  tab.double_click("Narrow it down")
  expect tab.count(css(".shade")) == 1 and tab.count(css(".spelled")) == 0
  expect tab.is_enabled("Spell it out")
}

test "Show me, and again a second later, shows both slips and makes both late" {
  tab = open_pair(:pair)
  is_by_finger = each(false, true)
  for _ in 0..2 {
    if is_by_finger { tab.tap("Show me") } else { tab.click("Show me") }
    wait(1s)
  }

  expect tab.texts(css(".frame")) == ["Extra yarn over", "Dropped stitch"]
  expect tab.count(css(".outlook"), showing: "found late") == 2
}

// A pair, with its 14th stitch pinned. In the drill, that's the first slip.
fn open_pinned(screen: Str) -> BrowserTab {
  tab = open_pair(:pair)
  tab.click(screen)
  if screen == "Free practice" { tab.type("Stage", "Canceling pair") }
  tab.click(stitch_at(14))
  tab
}

// The saved drill has every move, even one that changes nothing in sight.
fn state(tab: BrowserTab) -> (Text, Text?) { (tab.screen(), tab.stored(:local, "lace-drill")) }

test "on any of the question's buttons, the second half of a double tap does nothing" {
  set_time_limit(120s)
  tab = open_pinned(each("Drill", "Free practice"))
  labels = tab.texts(css(".question button"))
  expect labels.size == Cause.all.size + 2

  label = labels[each(0..labels.size)]
  tab.tap(label)
  pressed_once = state(tab)
  wait(300ms)
  tab.tap(if label == "Narrow it down" { "Spell it out" } else { label })
  expect state(tab) == pressed_once
}

// The first half may move the page, or put Next row where the button was.
test "on any of the question's buttons, a double click does just what a click does" {
  set_time_limit(120s)
  (width, is_last_slip) = each((1280, false), (1280, true), (390, true))
  label = (Cause.all.map(cause => Text(cause.title)) + ["Narrow it down", "Show me"])[each(0..10)]
  states = [false, true].map(is_double => {
    tab = open_pair(:pair)
    tab.resize(width, 800)
    if is_last_slip { answer(tab, 14, :extra_yarn_over) }
    tab.click(stitch_at(if is_last_slip { 25 } else { 14 }))
    if is_double { tab.double_click(label) } else { tab.click(label) }
    pressed = state(tab)
    tab.close()
    pressed
  })

  expect states[0] == states[1]
}

test "a double click is one press in Free practice too" {
  tab = open_pinned("Free practice")
  tab.double_click("Narrow it down")
  expect tab.is_enabled("Spell it out")
  tab.double_click("Show me")
  expect tab.count(css(".frame")) == 1
}

test "each press of a key counts, even just after a tap, but a key that's held counts once" {
  key = each("enter", "space")
  tab = open_pair(:pair)
  tab.tap("Narrow it down")
  tab.press_in("Spell it out", key)
  expect tab.is_disabled("Spell it out")

  tab.focus("Show me")
  tab.key_down(key)
  tab.key_repeat(key)
  tab.key_up(key)
  expect_only_first_found(tab)
  tab.press(key)
  expect tab.count(css(".frame")) == 2
}
