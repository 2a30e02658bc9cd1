// These tests open a saved drill, and read back how the page grades each slip and when it returns.
import test_tabs { BrowserTab, css, open_tab }
import ./rules/cause { Cause }
import ./rules/stage { Stage }

with test_tabs

fn card(cause: Cause, stage: Stage, was_on_time: Bool = false) -> Text {
  `{"cause":"` + cause.name + `","stage":"` + stage.name + `","was_on_time":` + "{was_on_time}}"
}

// `rest` has the drill's other fields.
fn open_saved(cards: [Text], rest: Str) -> BrowserTab {
  tab = open_tab("/")
  tab.store(:local, "lace-drill", `{"schedule":{"cards":[` + cards.join(",") + "]}," + rest + "}")
  tab.reload()
  tab
}

// The row has an extra yarn over at its 14th stitch, and a dropped stitch at its 25th.
fn open_pair(partner_stage: Stage, was_on_time: Bool = false) -> BrowserTab {
  pair = [card(:extra_yarn_over, :pair), card(:dropped_stitch, partner_stage, was_on_time)]
  others = Cause.all.filter(cause => cause is not :extra_yarn_over | :dropped_stitch)
  open_saved(pair + others.map(cause => card(cause, :every_repeat)), `"seed":8`)
}

fn answer(tab: BrowserTab, place: Int, cause: Cause) {
  tab.click(css("#place-{place}"))
  tab.click(cause.title)
}

fn show_all(tab: BrowserTab) {
  while tab.is_visible("Show me") { tab.click("Show me") }
}

// What Your slips shows for this one.
fn stage_of(tab: BrowserTab, cause: Cause) -> Text { tab.texts(css(".stage"))[Int(cause)] }

test "a late partner that hasn't reached the pairs isn't graded, and comes as promised" {
  tab = open_pair(:one_marker)
  show_all(tab)
  expect tab.texts(css(".outlook")) == [
    "Extra yarn over: found late, so it returns soon, in a pair whose counts cancel.",
    "Dropped stitch: here only as a partner, so it isn’t graded. It returns with only one marker.",
  ]
  expect stage_of(tab, :dropped_stitch) == "One marker"

  tab.click("Next row")
  expect tab.count(css(".marker")) == 1
  show_all(tab)
  expect tab.texts(css(".frame")) == ["Dropped stitch"]
}

test "a partner that's on time keeps its stage and its run, and the row counts as first try" {
  tab = open_pair(:one_marker, was_on_time: true)
  answer(tab, 13, :extra_yarn_over)
  answer(tab, 24, :dropped_stitch)
  expect stage_of(tab, :extra_yarn_over) == "Mastered"
  expect stage_of(tab, :dropped_stitch) == "One marker"
  expect tab.texts(css(".tally")) == ["1 row read, 1 at first try"]

  tab.click("Next row")
  tab.click(css(".place[aria-label*=dropped]"))
  tab.click("Dropped stitch")
  expect stage_of(tab, :dropped_stitch) == "No markers"
}

test "a late partner costs the row its first try, even if it isn't graded" {
  tab = open_pair(:every_repeat)
  answer(tab, 13, :extra_yarn_over)
  tab.click("Show me")
  expect tab.texts(css(".tally")) == ["1 row read, 0 at first try"]
  expect stage_of(tab, :extra_yarn_over) == "Mastered"
  expect stage_of(tab, :dropped_stitch) == "All markers"
}
