// What a reload keeps, and how a save opens if it's old or can't be read.
import test_tabs { BrowserTab, css, open_tab, wait }
import ./helpers { answer, go_to_wrong_lean, open_row, open_saved, open_with, show_all, stage_of }
import ./rules/saved_text { SavedCard, card, queue, saved_text }
import ./rules/stage { Stage }

with test_tabs

test "a reload keeps the row, and doesn't forget a wrong answer" {
  tab = open_tab("/")
  tab.click("4: yarn over")
  tab.click("Extra yarn over")
  tab.reload()
  tab.click("26: yarn over")
  tab.click("Extra yarn over")
  expect tab.texts(css(".outlook"))
    == ["Extra yarn over: found late, so it returns soon, with only one marker."]
  tab.click("Next row")
  expect tab.is_focused(css("h2")) and tab.has_text(css("h2"), "One stitch short")
  expect tab.count(css("[aria-checked=true]")) == 0
}

test "two tabs share one drill, and a row counts once" {
  (one, other) = (open_tab("/"), open_tab("/"))
  other.click("4: yarn over")
  one.click("Show me")
  other.click("Next row")
  expect one.texts(css("h2")) == other.texts(css("h2")) and one.has_text(css("h2"), "short")
  expect one.texts(css(".tally")) == ["1 row read, 0 at first try"]
  expect other.count(css("[aria-checked=true]")) == 0
}

test "the drill goes on when nothing can be saved" {
  tab = open_tab("/")
  tab.set_storage_full(true)
  tab.click("Show me")
  tab.click("Next row")
  expect tab.texts(css(".tally")) == ["1 row read, 0 at first try"]
}

const tried_in_chevron =
  `"pattern":"horseshoe","chosen":"horseshoe","seed":8,"moves":["tried_before"],"is_old":false`

const still_late = "This slip has already taken a wrong answer or a hint, so it’s still late."

test "a hint that was taken in another pattern is saved as tried_before" {
  tab = open_row(:chevron, 8, :wrong_lean, :no_markers)
  tab.click("Narrow it down")
  tab.type("Pattern", "Horseshoe")
  expect (tab.stored(:local, "lace-drill") else "").ends_with(tried_in_chevron + "}")
}

test "a save with tried_before opens with its slip still late" {
  tab = open_saved(queue(front: [card(:wrong_lean, :no_markers)]), tried_in_chevron)
  expect tab.value("Pattern") == "horseshoe" and tab.texts(css(".missed")) == [still_late]
  answer(tab, 7, :wrong_lean)
  expect tab.is_visible("Found it")
}

// The page only ever saves it first, but a save may be written by hand.
test "wherever a save has tried_before, she's told that it's still late until her next answer" {
  (tried, wrong) = (`"tried_before"`, `{"answer":{"cause":"swapped","place":20}}`)
  (moves, told) = each(
    ([tried, `"hint"`], still_late),
    ([wrong, tried], still_late),
    ([tried, wrong], "That’s the place. That cause fits the count, but not these stitches."),
  )
  cards = queue(front: [card(:wrong_lean, :no_markers)])
  tab = open_saved(cards, `"seed":8,"moves":[` + moves.join(",") + "]")
  expect tab.texts(css(".missed")) == [told]
    and tab.count(css(".tried")) == moves.count(it => it == wrong)
}

test "a solved row skips a stage only if its save is old, and it was at No markers" {
  (stage, is_old, phrase) = each(
    (Stage.no_markers, `,"is_old":false`, "off the needle"),
    (Stage.no_markers, `,"is_old":true`, "in a pair whose counts cancel"),
    (Stage.one_marker, "", "with no markers"),
  )
  tab = open_saved(
    queue(front: [card(:wrong_lean, stage)]),
    `"seed":8,"moves":["give_up"]` + is_old,
  )
  expect tab.texts(css(".outlook")) == ["Wrong lean: found late, so it returns soon, {phrase}."]
}

// As the page saved it before there was a stage off the needle, with Wrong lean's turn at No
// markers.
fn open_old_save(moves: Str, was_on_time: Bool = false) -> BrowserTab {
  cards = queue(front: [card(:wrong_lean, :no_markers, was_on_time)])
  open_saved(cards, `"seed":8,"moves":` + moves)
}

// The slip is at the 21st stitch. A save counts its places from 0.
fn old_answer(nth: Int) -> Text { `[{"answer":{"cause":"wrong_lean","place":` + "{nth - 1}}}]" }

test "a slip that an old save's solved row had just sent to the pairs stays there" {
  is_late = each(true, false)
  moves: Text = if is_late { `["give_up"]` } else { old_answer(21) }
  tab = open_old_save(moves, was_on_time: not is_late)
  expect stage_of(tab, :wrong_lean) == "Canceling pair"
  tab.click("Next row")
  tab.reload()
  tab.click("Show me")
  expect stage_of(tab, :wrong_lean) == "Canceling pair"
}

test "choosing a pattern doesn't take that slip back from the pairs" {
  tab = open_old_save(`["give_up"]`)
  tab.type("Pattern", "Horseshoe")
  tab.reload()
  expect stage_of(tab, :wrong_lean) == "Canceling pair"
}

test "an old save's row that isn't solved yet leads off the needle, even after a reload" {
  tab = open_old_save(each(Text("[]"), Text(`["hint"]`), old_answer(1)))
  tab.click("Show me")
  tab.reload()
  expect stage_of(tab, :wrong_lean) == "Off the needle"
}

test "a slip that an old save's solved row left at No markers still has to go off the needle" {
  set_time_limit(120s)
  tab = open_old_save(old_answer(21))
  expect stage_of(tab, :wrong_lean) == "No markers"
  go_to_wrong_lean(tab, 16)
  tab.click("Show me")
  expect stage_of(tab, :wrong_lean) == "Off the needle"
}

test "saved text that makes no sense gives a fresh drill" {
  all_alike = saved_text(List.filled(8, SavedCard { cause: :swapped }))
  tab = open_with(each(Text("nonsense"), saved_text([]), all_alike))
  tab.click("Show me")
  expect tab.texts(css(".frame")) == ["Extra yarn over"]
}

test "a saved wait that couldn't be kept to gives a fresh drill" {
  last = card(:miscount, :pair, due_in: each(-1, 7, 17))
  tab = open_saved(queue(others: :pair, back: [last]), `"seed":8`)
  show_all(tab)
  expect stage_of(tab, :miscount) == "All markers"
}

// She's told when her saved drill can't be used, and at no other time.
const notice = "Your saved drill couldn't be read, so this is a new one."

test "a save that was cut short brings a notice until the next row, and its text is kept" {
  text = `{"schedule":{"car`
  tab = open_with(text)
  expect tab.is_visible(notice) and tab.stored(:local, "lace-drill") == text
  tab.click("Show me")
  tab.click("Next row")
  expect not tab.is_visible(notice)
  tab.reload()
  expect not tab.is_visible(notice) and tab.stored(:local, "lace-drill.unread") == text
}

test "a first visit, a good save and Start over bring no notice" {
  expect not open_tab("/").is_visible(notice)
  tab = open_row(:chevron, 8, :wrong_lean, :one_marker)
  expect not tab.is_visible(notice)
  tab.click("Show me")
  tab.click("Start over")
  tab.click("Forget my progress")
  expect not tab.is_visible(notice) and tab.count(css(".tally")) == 0
}

test "choosing a pattern ends the notice too, and the old text is kept" {
  tab = open_with("nonsense")
  expect tab.is_visible(notice)
  tab.type("Pattern", "Horseshoe")
  expect not tab.is_visible(notice) and tab.stored(:local, "lace-drill.unread") == "nonsense"
}

// Each is a save that the page made, after one kind of damage.
fn damaged_saves() -> List<Text> {
  tab = open_row(:horseshoe, 0, :wrong_lean, :one_marker)
  tab.click("Show me")
  good = tab.stored(:local, "lace-drill") else panic("a move is saved")
  tab.close()
  [
    "",
    "null",
    good[..good.size - 1],
    good.replace("horseshoe", "feather_and_fan"),
    good.replace("give_up", "shrug"),
    good.replace("swapped", "miscount"),
    good.replace(`"due_in":16`, `"due_in":17`),
    good.replace(`"seed":0`, `"seed":-1`),
  ]
}

test "whatever spoiled the save she's told, and only until the next row, even if nothing saves" {
  set_time_limit(120s)
  saves = damaged_saves()
  text = saves[each(0..saves.size)]
  is_full = each(false, true)
  tab = open_with(text)
  tab.set_storage_full(is_full)
  tab.click("Free practice")
  tab.click("Drill")
  expect tab.is_visible(notice) and tab.has_text(css(".chart h3"), "Chevron")

  tab.click("Show me")
  tab.click("Next row")
  expect not tab.is_visible(notice) and tab.is_visible("1 row read, 0 at first try")
  expect tab.stored(:local, if is_full { "lace-drill" } else { "lace-drill.unread" }) == text
}

test "if the save is spoiled while she's on the page, she keeps her drill, with no notice" {
  tab = open_row(:horseshoe, 0, :wrong_lean, :one_marker)
  tab.click("Narrow it down")
  tab.store(:local, "lace-drill", "nonsense")
  expect not tab.is_visible(notice)
  tab.click("Spell it out")
  tab.reload()
  expect not tab.is_visible(notice) and tab.is_visible("Row 9 · One marker")
  expect tab.is_disabled("Spell it out")
}

test "the notice and the knitting are on the first screen together" {
  (width, height) = each((1280, 800), (360, 740))
  tab = open_with("nonsense")
  tab.resize(width, height)
  for target in [css("p", text: notice), css(".fabric")] {
    box = tab.bounding_box(target)
    expect 0.0 <= box.y and box.y + box.height <= F64(height)
  }
}

test "the notice is in sight even after a reload of a page that was scrolled down" {
  (width, height) = each((1280, 600), (360, 740))
  tab = open_tab("/")
  tab.resize(width, height)
  tab.click("Show me")
  tab.hover("Start over")
  expect tab.bounding_box(css("h1")).y < -100.0
  tab.store(:local, "lace-drill", "nonsense")
  tab.reload()
  wait(1s)
  box = tab.bounding_box(css("p", text: notice))
  expect 0.0 <= box.y and box.y + box.height <= F64(height)

  // A click fails if something covers its target.
  tab.click(css("p", text: notice))
}
