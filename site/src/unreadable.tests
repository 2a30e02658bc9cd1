// She's told when her saved drill can't be used, and at no other time.
import test_tabs { css, open_tab, wait }
import ./helpers { open_row, open_with }

with test_tabs

const notice = "Your saved drill couldn't be read, so this is a new one."

test "a save that was cut short brings a notice until the next row, and its text is kept" {
  text = `{"schedule":{"car`
  tab = open_with(text)
  expect tab.is_visible(notice) and tab.stored(:local, "lace-drill") == text
  tab.click("Show me")
  tab.click("Next row")
  expect not tab.is_visible(notice)
  tab.reload()
  expect not tab.is_visible(notice) and tab.stored(:local, "lace-drill.unread") == text
}

test "a first visit, a good save and Start over bring no notice" {
  expect not open_tab("/").is_visible(notice)
  tab = open_row(:chevron, 8, :wrong_lean, :one_marker)
  expect not tab.is_visible(notice)
  tab.click("Show me")
  tab.click("Start over")
  tab.click("Forget my progress")
  expect not tab.is_visible(notice) and tab.count(css(".tally")) == 0
}

test "choosing a pattern ends the notice too, and the old text is kept" {
  tab = open_with("nonsense")
  expect tab.is_visible(notice)
  tab.type("Pattern", "Horseshoe")
  expect not tab.is_visible(notice) and tab.stored(:local, "lace-drill.unread") == "nonsense"
}

// Each is a save that the page made, after one kind of damage.
fn damaged_saves() -> List<Text> {
  tab = open_row(:horseshoe, 0, :wrong_lean, :one_marker)
  tab.click("Show me")
  good = tab.stored(:local, "lace-drill") else panic("a move is saved")
  tab.close()
  [
    "",
    "null",
    good[..good.size - 1],
    good.replace("horseshoe", "feather_and_fan"),
    good.replace("give_up", "shrug"),
    good.replace("swapped", "miscount"),
    good.replace(`"due_in":16`, `"due_in":17`),
    good.replace(`"seed":0`, `"seed":-1`),
  ]
}

test "whatever spoiled the save she's told, and only until the next row, even if nothing saves" {
  set_time_limit(120s)
  saves = damaged_saves()
  text = saves[each(0..saves.size)]
  is_full = each(false, true)
  tab = open_with(text)
  tab.set_storage_full(is_full)
  tab.click("Free practice")
  tab.click("Drill")
  expect tab.is_visible(notice) and tab.has_text(css(".chart h3"), "Chevron")

  tab.click("Show me")
  tab.click("Next row")
  expect not tab.is_visible(notice) and tab.is_visible("1 row read, 0 at first try")
  expect tab.stored(:local, if is_full { "lace-drill" } else { "lace-drill.unread" }) == text
}

test "if the save is spoiled while she's on the page, she keeps her drill, with no notice" {
  tab = open_row(:horseshoe, 0, :wrong_lean, :one_marker)
  tab.click("Narrow it down")
  tab.store(:local, "lace-drill", "nonsense")
  expect not tab.is_visible(notice)
  tab.click("Spell it out")
  tab.reload()
  expect not tab.is_visible(notice) and tab.is_visible("Row 9 · One marker")
  expect tab.is_disabled("Spell it out")
}

test "the notice and the knitting are on the first screen together" {
  (width, height) = each((1280, 800), (360, 740))
  tab = open_with("nonsense")
  tab.resize(width, height)
  for target in [css("p", text: notice), css(".fabric")] {
    box = tab.bounding_box(target)
    expect 0.0 <= box.y and box.y + box.height <= F64(height)
  }
}

test "the notice is in sight even after a reload of a page that was scrolled down" {
  (width, height) = each((1280, 600), (360, 740))
  tab = open_tab("/")
  tab.resize(width, height)
  tab.click("Show me")
  tab.hover("Start over")
  expect tab.bounding_box(css("h1")).y < -100.0
  tab.store(:local, "lace-drill", "nonsense")
  tab.reload()
  wait(1s)
  box = tab.bounding_box(css("p", text: notice))
  expect 0.0 <= box.y and box.y + box.height <= F64(height)

  // A click fails if something covers its target.
  tab.click(css("p", text: notice))
}
