// The Field guide, and the key and the note that explain a chart.
import test_tabs { css, open_tab }
import ./helpers { open_pair, open_row }

with test_tabs

test "the field guide leads to practice on one slip" {
  tab = open_tab("/")
  tab.click("Field guide")
  expect tab.count(css(".stitches article")) == 7 and tab.count(css(".slips article")) == 8
  tab.click("Practice this: Swapped order")
  tab.click("Show me")
  expect tab.texts(css(".frame")) == ["Swapped order"]
}

test "the field guide shows each slip off the needle, with its own advice" {
  tab = open_tab("/")
  tab.click("Field guide")

  // As charted, each swatch has six stitches.
  for nth, change in [1, 1, -1, -1, -1, 0, 0, 0] {
    entry = ".slips article:nth-child({nth + 1})"
    expect tab.texts(css("{entry} figcaption")) == ["As charted", "With the slip", "Off the needle"]
    expect tab.count(css("{entry} .off-needle .live")) == 6 + min(change, 0)
    expect tab.count(css("{entry} .left-over")) == max(change, 0)
    expect tab.count(css("{entry} .rung")) == if nth == 4 { 2 } else { 0 }
    expect tab.texts(css("{entry} .muted"))[1].starts_with("To mend it two rows down: ")
  }
}

test "k3tog is in the key once the row that has it is solved, and in the field guide" {
  (charted, sk2p) = (["k plain knit", "yo yarn over"], "sk2p left-leaning double decrease")
  tab = open_row(:horseshoe, 0, :wrong_lean, :every_repeat)
  expect tab.is_visible("Row 9 · All markers")
  expect tab.texts(css(".key li")) == [charted[0], charted[1], sk2p]
  tab.click("Show me")
  expect tab.texts(css(".key li"))
    == [charted[0], charted[1], "k3tog right-leaning double decrease", sk2p]

  tab.click("Field guide")
  entry = ".stitches article:has([data-stitch=k3tog])"
  expect tab.texts(css("{entry} small")) == ["uses 3, makes 1"]
  expect tab.texts(css("{entry} p")) == ["Three loops, and the front one points right."]
  expect tab.attribute(css("{entry} .cloth"), "aria-label") == "k2, k3tog, k2"
}

test "the key lists the dropped stitch only once the whole pair is solved" {
  tab = open_pair(:pair)
  charted = tab.texts(css(".key li"))
  tab.click("Show me")
  expect tab.texts(css(".key li")) == charted
  tab.click("25: dropped stitch")
  tab.click("Dropped stitch")
  expect tab.texts(css(".key li")) == charted + ["dropped stitch"]
}

test "only a chart with double yarn overs says how to work them" {
  note = "On the way back, work p1, k1 into each double yarn over."
  tab = open_tab("/")
  expect not tab.is_visible(note)
  tab.click("Free practice")
  tab.type("Pattern", "Double Eyelets")
  expect tab.is_visible(note)
}
