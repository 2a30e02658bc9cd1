// These tests open a saved drill, and read back how the page grades each slip and when it returns.
import test_tabs { BrowserTab, css, open_tab }
import ./helpers { answer, open_pair, open_saved, show_all, stage_of, stitch_at }
import ./rules/cause { Cause }
import ./rules/saved_text { card, queue }

with test_tabs

test "a late partner that hasn't reached the pairs isn't graded, and comes as promised" {
  tab = open_pair(:one_marker)
  show_all(tab)
  expect tab.texts(css(".outlook")) == [
    "Extra yarn over: found late, so it returns soon, in a pair whose counts cancel.",
    "Dropped stitch: here only as a partner, so it isn’t graded. It returns with only one marker.",
  ]
  expect stage_of(tab, :dropped_stitch) == "One marker"

  tab.click("Next row")
  expect tab.count(css(".marker")) == 1
  show_all(tab)
  expect tab.texts(css(".frame")) == ["Dropped stitch"]
}

test "a partner that's on time keeps its stage and its run, and the row counts as first try" {
  tab = open_pair(:one_marker, was_on_time: true)
  answer(tab, 14, :extra_yarn_over)
  answer(tab, 25, :dropped_stitch)
  expect stage_of(tab, :extra_yarn_over) == "Mastered"
  expect stage_of(tab, :dropped_stitch) == "One marker"
  expect tab.texts(css(".tally")) == ["1 row read, 1 at first try"]

  tab.click("Next row")
  tab.click(css(".place[aria-label*=dropped]"))
  tab.click("Dropped stitch")
  expect stage_of(tab, :dropped_stitch) == "No markers"
}

test "a late partner costs the row its first try, even if it isn't graded" {
  tab = open_pair(:every_repeat)
  answer(tab, 14, :extra_yarn_over)
  tab.click("Show me")
  expect tab.texts(css(".tally")) == ["1 row read, 0 at first try"]
  expect stage_of(tab, :extra_yarn_over) == "Mastered"
  expect stage_of(tab, :dropped_stitch) == "All markers"
}

test "once the first slip is shown she's told what it was, even if she had named one with no pin" {
  tab = open_pair(:pair)
  tab.click("Wrong lean")
  tab.click("Show me")
  expect tab.texts(css(".question [role=status]"))
    == ["The first slip: extra yarn over. The total is right, so the second loses a stitch."]
}

type Press = stitch | cause | hint | show_me

test "she's reminded to tap a stitch only from naming a cause without one, until a tap or a find" {
  set_time_limit(120s)
  tab = open_pair(:pair)
  var has_pin = false, is_reminded = false
  for _ in 0..3 {
    match Press.all[each(0..Press.all.size)] {
      :stitch => {
        tab.click(stitch_at(1))
        (has_pin, is_reminded) = (true, false)
      }
      :cause => {
        tab.click("Wrong lean")
        is_reminded = not has_pin
      }
      :hint => if tab.is_visible("Narrow it down") { tab.click("Narrow it down") }
      :show_me => {
        tab.click("Show me")
        (has_pin, is_reminded) = (false, false)
      }
    }

    expect tab.is_visible("First tap a stitch on the needle, to show where it happened.")
      == is_reminded
    if tab.is_visible("Next row") { return }
  }
}

// Every slip is at the pairs, and it's the extra yarn over's turn.
fn open_all_pairs(rest: Str) -> BrowserTab {
  open_saved(queue(front: [card(:extra_yarn_over, :pair)], others: :pair), rest)
}

fn graded_slips(tab: BrowserTab) -> List<Text> {
  tab.texts(css(".outlook")).map(outlook => Text(outlook.cut(':').0))
}

// The first pair that this seed tries is an extra and a missed yarn over, which turn "k2tog, yo,
// k2tog, yo" into "yo, k2tog, yo, k2tog" from the 5th stitch. Two swaps would do the same.
test "she's graded on the slips that she named or was shown" {
  tab = open_all_pairs(`"pattern":"zigzag","seed":823`)
  answer(tab, 5, :swapped)
  answer(tab, 7, :swapped)
  show_all(tab)
  expect graded_slips(tab) == tab.texts(css(".frame"))
  expect graded_slips(tab).has("Extra yarn over")
}

// The first pair that this seed tries could also be two miscounts, from the 7th stitch.
test "a cause that's struck out isn't then shown as the answer" {
  tab = open_all_pairs(`"pattern":"horseshoe","seed":866`)
  for nth in 1..=tab.count(css(".place")) {
    answer(tab, nth, :extra_yarn_over)
    if tab.count(css(".tried")) + tab.count(css(".frame")) > 0 { break }
  }

  struck_out = tab.texts(css(".tried"))
  show_all(tab)
  expect not struck_out.has(tab.texts(css(".frame"))[0])
}

// Presses Show me on each slip of the next rows, and reloads after each. For each row, this gives
// how many markers it had, and its slips.
fn show_rows(tab: BrowserTab, rows: Int) -> List<(Int, List<Text>)> {
  List.filled_by(rows, _ => {
    markers = tab.count(css(".marker"))
    show_all(tab)
    slips = graded_slips(tab)
    tab.click("Next row")
    tab.reload()
    (markers, slips)
  })
}

test "a partner that has reached the pairs is graded by itself, and is back within 10 rows" {
  set_time_limit(120s)
  tab = open_pair(:pair)
  answer(tab, 14, :extra_yarn_over)
  tab.click("Narrow it down")
  answer(tab, 25, :dropped_stitch)
  expect stage_of(tab, :extra_yarn_over) == "Mastered"
  expect stage_of(tab, :dropped_stitch) == "Canceling pair"

  tab.click("Next row")
  expect show_rows(tab, 10).any(((_, slips)) => slips.has("Dropped stitch"))
}

test "a drill that was saved with no waits opens as it was, and no slip is away for over 16 rows" {
  set_time_limit(120s)
  cards = Cause.all.map(cause => {
    card(cause, if cause.count_change == 0 { :every_repeat } else { :pair })
  })

  wrong_answer = `"moves":[{"answer":{"place":13,"cause":"missed_decrease"}}]`
  tab = open_saved(
    cards,
    `"tally":{"rows":31,"on_time":2},"pattern":"chevron","seed":8,` + wrong_answer,
  )
  expect tab.texts(css(".tally")) == ["31 rows read, 2 at first try"]
  expect tab.texts(css(".tried")) == ["Missed decrease"]
  expect tab.is_visible("14: yarn over") and tab.is_visible("25: dropped stitch")

  show_all(tab)
  expect tab.texts(css(".stage"))
    == List<Text>.filled(5, "Canceling pair") + List<Text>.filled(3, "All markers")

  rows = show_rows(tab, 16)
  expect rows[0] == (0, ["Extra yarn over", "Dropped stitch"])
  expect rows.has((4, ["Wrong lean"]))
  expect rows.has((4, ["Swapped order"]))
  expect rows.has((4, ["Miscounted knits"]))
}

test "a slip at the back with no rows to spare isn't passed, even across reloads" {
  set_time_limit(120s)
  tab = open_saved(queue(back: [card(:miscount, :one_marker, due_in: 8)]), `"seed":8`)
  expect show_rows(tab, 8)[7] == (1, ["Miscounted knits"])
}

test "each slip of a pair has the line on when it returns with its own explanation" {
  tab = open_pair(:pair)
  tab.click("Show me")
  answer(tab, 25, :dropped_stitch)
  expect tab.texts(css(".slip h4, .slip .outlook")) == [
    "Extra yarn over",
    "Extra yarn over: found late, so it returns soon, in a pair whose counts cancel.",
    "Dropped stitch",
    "Dropped stitch: mastered. It will still turn up now and then.",
  ]
}

test "a slip that's found late comes back with fewer markers, off the needle, and at last in a pair" {
  set_time_limit(120s)
  tab = open_tab("/")
  var met = List<(Int, Bool, Int)>()
  while met.size < 5 {
    is_off_needle = tab.has_text(css("h2"), "Look in row")
    markers = tab.count(css(".marker"))
    show_all(tab)
    found = tab.texts(css(".frame"))
    is_partner = tab.texts(css(".outlook")).any(it => it.starts_with("Extra yarn over: here only"))
    if found.has("Extra yarn over") and not is_partner {
      met.push((markers, is_off_needle, found.size))
    }

    tab.click("Next row")
  }

  expect met == [(4, false, 1), (1, false, 1), (0, false, 1), (0, true, 1), (0, false, 2)]
}
