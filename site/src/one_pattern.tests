// Drill's Pattern menu.
import test_tabs { BrowserTab, css, open_tab }
import ./helpers { accepted_at, answer, open_pair, open_row, show_all, stitch_at }
import ./rules/patterns { Pattern }

with test_tabs

const chevron_row = "Row 7: k3, [yo, ssk, k3, k2tog, yo, k1] 3 times, k2"
const horseshoe_row = "Row 7: k2, [k3, yo, sk2p, yo, k4] 3 times, k1"

fn open_wrong_lean() -> BrowserTab { open_row(:chevron, 8, :wrong_lean, :no_markers) }

fn row_in_words(tab: BrowserTab) -> Text { tab.texts(css(".instructions"))[0] }

fn is_in(tab: BrowserTab, pattern: Pattern) -> Bool {
  tab.has_text(css(".chart h3"), pattern.title)
}

fn beside_menu(tab: BrowserTab) -> Text { tab.texts(css(".choices [role=status]"))[0] }

fn pins(tab: BrowserTab) -> Int { tab.count(css("[aria-checked=true]")) }

// All that shows of the row, and of her search in it.
fn workbench(tab: BrowserTab) -> List<Text> { tab.texts(css(".workbench")) }

test "a first visit has Any pattern, and the seven to choose from" {
  tab = open_tab("/")
  expect tab.value("Pattern") == "" and is_in(tab, :chevron)
  expect tab.texts(css("option")) == [
    "Any pattern",
    "Chevron",
    "Cat’s Paw",
    "Horseshoe",
    "Diamonds",
    "Zigzag Trellis",
    "Double Eyelets",
    "Arrowhead Shawl",
  ]
}

test "choosing a pattern deals the same slip in it at once" {
  tab = open_wrong_lean()
  expect tab.value("Pattern") == "" and row_in_words(tab) == chevron_row
  tab.type("Pattern", "Horseshoe")
  expect tab.is_visible("All 33 stitches are there, but something is wrong.")
  expect tab.is_visible("Row 7 · No markers") and row_in_words(tab) == horseshoe_row
  expect tab.is_focused("Pattern") and tab.count(css(".tally")) == 0 and beside_menu(tab) == ""

  answer(tab, 7, :wrong_lean)
  expect tab.is_visible("Found at first try") and tab.is_visible("1 row read, 1 at first try")
}

test "choosing a pattern takes the pin out, and choosing the first again brings its row back" {
  set_time_limit(120s)
  tab = open_wrong_lean()
  tab.click(stitch_at(3))
  expect pins(tab) == 1
  tab.type("Pattern", "Horseshoe")
  expect pins(tab) == 0
  tab.type("Pattern", "Diamonds")
  tab.type("Pattern", "Chevron")
  expect row_in_words(tab) == chevron_row and pins(tab) == 0
  expect accepted_at(tab, :wrong_lean) == [21]
}

test "a reload keeps the choice, and its row off the needle" {
  set_time_limit(120s)
  tab = open_row(:chevron, 8, :missed_yarn_over, :off_needle)
  tab.type("Pattern", "Arrowhead Shawl")
  tab.reload()
  expect tab.value("Pattern") == "shawl_wing"
  expect row_in_words(tab) == "Row 5: k2, yo, k3, [yo, ssk, k1, k2tog, yo, k1] 3 times, k2, yo, k2"
  expect accepted_at(tab, :missed_yarn_over) == [16, 17]
  answer(tab, 16, :missed_yarn_over)
  expect tab.texts(css(".count")) == ["Unknit 13"]
}

test "a pair that's dealt again may have another partner" {
  set_time_limit(120s)
  tab = open_row(:chevron, 8, :extra_yarn_over, :pair)
  show_all(tab)
  expect tab.texts(css(".frame")) == ["Extra yarn over", "Dropped stitch"]
  tab.close()

  fresh = open_row(:chevron, 8, :extra_yarn_over, :pair)
  fresh.type("Pattern", "Horseshoe")
  expect fresh.is_visible("All 33 stitches are there, but two slips are hiding.")
  answer(fresh, each(5, 6), :missed_yarn_over)
  answer(fresh, 9, :extra_yarn_over)
  expect fresh.is_visible("Both found at first try")
}

test "Next row stays on the chosen pattern, until she chooses Any pattern" {
  set_time_limit(120s)
  tab = open_tab("/")
  tab.type("Pattern", "Cat’s Paw")
  for _ in 0..20 {
    expect is_in(tab, :cats_paw)
    show_all(tab)
    tab.click("Next row")
  }

  expect is_in(tab, :cats_paw) and tab.is_visible("20 rows read, 0 at first try")
  row = workbench(tab)
  tab.type("Pattern", "Any pattern")
  expect workbench(tab) == row
  show_all(tab)
  tab.click("Next row")
  expect not is_in(tab, :cats_paw) and tab.value("Pattern") == ""
}

test "Start over keeps the choice, and Free practice has its own" {
  tab = open_tab("/")
  tab.type("Pattern", "Diamonds")
  tab.click("Show me")
  tab.click("Start over")
  tab.click("Forget my progress")
  expect tab.value("Pattern") == "diamonds" and is_in(tab, :diamonds)
  expect tab.has_text(css(".setting"), "All markers") and tab.count(css(".tally")) == 0

  row = workbench(tab)
  tab.click("Free practice")
  expect tab.value("Pattern") == ""
  tab.type("Pattern", "Horseshoe")
  tab.click("Drill")
  expect tab.value("Pattern") == "diamonds" and workbench(tab) == row

  tab.type("Pattern", "Chevron")
  tab.click("Free practice")
  expect tab.value("Pattern") == "horseshoe" and is_in(tab, :horseshoe)
}

test "choosing the row's own pattern, or Any pattern, leaves even its pin and its hint" {
  tab = open_wrong_lean()
  tab.click("Narrow it down")
  tab.click(stitch_at(3))
  row = workbench(tab)
  for choice in ["Chevron", "Any pattern"] {
    tab.type("Pattern", choice)
    expect workbench(tab) == row and pins(tab) == 1
  }
}

test "a wrong answer or a hint still makes the slip late, in another pattern or back in the first" {
  tab = open_wrong_lean()
  if each(true, false) { tab.click("Narrow it down") } else { answer(tab, 21, :swapped) }
  tab.type("Pattern", "Horseshoe")
  tab.reload()
  expect row_in_words(tab) == horseshoe_row and tab.count(css(".shade, .tried")) == 0
  expect tab.is_visible("This slip has already taken a wrong answer or a hint, so it’s still late.")

  goes_back = each(true, false)
  if goes_back { tab.type("Pattern", "Chevron") }
  answer(tab, if goes_back { 21 } else { 7 }, :wrong_lean)
  expect tab.is_visible("Found it") and tab.is_visible("1 row read, 0 at first try")
  expect tab.texts(css(".outlook"))
    == ["Wrong lean: found late, so it returns soon, off the needle."]
}

test "an answer that was wrong doesn't solve the row in a pattern where it would be right" {
  tab = open_wrong_lean()
  answer(tab, 7, :wrong_lean)
  tab.type("Pattern", "Horseshoe")
  expect row_in_words(tab) == horseshoe_row
  expect tab.is_visible("Show me") and tab.count(css(".tally")) == 0
}

test "a solved row stays, with its grade, and she's told that the pattern starts with the next" {
  tab = open_wrong_lean()
  is_late = each(true, false)
  if is_late { tab.click("Show me") } else { answer(tab, 21, :wrong_lean) }
  solved = tab.texts(css(".workbench, .progress"))
  tab.type("Pattern", "Horseshoe")
  tab.reload()
  expect tab.texts(css(".workbench, .progress")) == solved
  expect beside_menu(tab) == "This row stays. Horseshoe starts with the next one."

  tab.click("Next row")
  expect is_in(tab, :horseshoe) and beside_menu(tab) == ""
  expect tab.is_visible("1 row read, {if is_late { 0 } else { 1 }} at first try")
}

test "a pair that she has begun stays, so both of its slips are graded as she found them" {
  tab = open_pair(:pair, was_on_time: true)
  answer(tab, 14, :extra_yarn_over)
  tab.click("Narrow it down")
  row = workbench(tab)
  tab.type("Pattern", "Horseshoe")
  expect workbench(tab) == row
  expect beside_menu(tab) == "This row stays. Horseshoe starts with the next one."

  answer(tab, 25, :dropped_stitch)
  expect tab.texts(css(".outlook")) == [
    "Extra yarn over: mastered. It will still turn up now and then.",
    "Dropped stitch: found late, so it returns soon, in a pair whose counts cancel.",
  ]
  tab.click("Next row")
  expect is_in(tab, :horseshoe)
}

test "she can step through the patterns with the arrow keys" {
  tab = open_wrong_lean()
  tab.focus("Pattern")
  for pattern in Pattern.all {
    tab.press("down")
    expect is_in(tab, pattern) and tab.value("Pattern") == pattern.name
    expect tab.is_focused("Pattern")
  }
}

test "two tabs share the choice, even if it's made while one is asking about Start over" {
  (one, other) = (open_tab("/"), open_tab("/"))
  one.type("Pattern", "Diamonds")
  expect other.value("Pattern") == "diamonds" and is_in(other, :diamonds)
  other.click("Show me")
  other.click("Start over")
  one.type("Pattern", "Horseshoe")
  other.click("Forget my progress")
  for tab in [one, other] {
    expect tab.value("Pattern") == "horseshoe" and is_in(tab, :horseshoe)
  }
}

test "the choice holds when nothing can be saved" {
  tab = open_tab("/")
  tab.set_storage_full(true)
  tab.type("Pattern", "Diamonds")
  tab.click("Show me")
  tab.click("Next row")
  expect tab.value("Pattern") == "diamonds" and is_in(tab, :diamonds)
}
