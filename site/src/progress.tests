// Your slips shows how far she has come, but mustn't tell her the cause of a row that she's still
// reading.
import test_tabs { BrowserTab, css, open_tab }
import ./helpers { answer, open_row, open_saved }
import ./rules/cause { Cause }
import ./rules/saved_text { card, saved_text }
import ./rules/stage { Stage }

with test_tabs

fn expect_stages_hidden(tab: BrowserTab) {
  expect tab.count(css(".stage, .rungs, .mastered")) == 0
  expect tab.is_visible("Each slip’s stage shows here once the row is solved.")
}

test "the only slip at the row's stage isn't listed until the row is solved" {
  tab = open_row(:chevron, 8, :wrong_lean, :one_marker)
  expect tab.is_visible("Row 7 · One marker")
  expect_stages_hidden(tab)
  expect tab.is_visible("None of the eight is mastered.")

  tab.click("Show me")
  expect tab.texts(css(".stage"))
    == List<Text>.filled(5, "All markers") + ["No markers", "All markers", "All markers"]
  expect tab.count(css(".rungs")) == 8

  tab.click("Next row")
  expect_stages_hidden(tab)
  expect tab.is_visible("1 row read, 0 at first try") and tab.is_visible("Start over")
}

// It's Wrong lean's turn. The others are at every stage, `turn` decides which is where, and just
// one of them is mastered. This gives all that the page says, after each move short of solving it.
fn said_before_solving(stage: Stage, turn: Size) -> List<Text> {
  others = Cause.all.filter(cause => cause != :wrong_lean)
  waiting = List.filled_by(7, at => card(others[(at + turn) % 7], Stage.all[at % 5], at < 5))
  tab = open_saved([card(:wrong_lean, stage)] + waiting, `"seed":8`)
  var said: List<Text> = [tab.screen()]
  answer(tab, 1, :swapped)
  said.push(tab.screen())
  tab.click("Narrow it down")
  said.push(tab.screen())
  if stage == :pair {
    tab.click("Show me")
    said.push(tab.screen())
  }

  tab.close()
  said
}

test "until the row is solved, the page is the same whichever slip is at which stage" {
  set_time_limit(120s)
  stage = Stage.all[each(0..Stage.all.size)]
  said = said_before_solving(stage, 0)
  expect said_before_solving(stage, each(1, 2, 3)) == said
  expect said.all(screen => screen.contains("1 of the eight is mastered."))
}

test "she's told how many are mastered, and a slip counts only once it's on time at the pairs" {
  mastered = each(0, 2, 7, 8)
  cards = List.filled_by(8, at => {
    if at == 7 and mastered < 8 {
      card(Cause.all[at], :no_markers, was_on_time: true)
    } else {
      card(Cause.all[at], :pair, was_on_time: at < mastered)
    }
  })

  tab = open_saved(cards, `"seed":8`)
  expect_stages_hidden(tab)
  expect tab.is_visible(
    if mastered == 0 {
      "None of the eight is mastered."
    } else {
      "{mastered} of the eight are mastered."
    }
  )
}

test "progress shows at once, and is forgotten only if she confirms" {
  tab = open_tab("/")
  tab.click("Show me")
  expect tab.texts(css(".stage"))[..2] == ["One marker", "All markers"]
  tab.click("Start over")
  tab.click("Cancel")
  expect tab.texts(css(".tally")) == ["1 row read, 0 at first try"]
  tab.click("Show it mended")
  tab.click("Start over")
  tab.click("Forget my progress")
  expect tab.count(css(".tally")) == 0
  expect tab.count(css(".live")) == 30 and tab.count(css(".place")) == 30

  // Every slip is back on its first rung, and this takes just one of them up to its second.
  tab.click("Show me")
  expect tab.count(css(".reached")) == 8 + 1
}

test "the drill says so once every slip is mastered, and takes it back after a late one" {
  cards = Cause.all.map(cause => card(cause, :pair, was_on_time: true))
  tab = open_tab("/")
  tab.store(:local, "lace-drill", saved_text(cards))
  expect tab.is_visible("8 of the eight are mastered.") and tab.count(css(".alert")) == 1
  tab.click("Show me")
  tab.click("Show me")
  expect tab.count(css(".mastered")) == 6 and tab.count(css(".alert")) == 0
}
