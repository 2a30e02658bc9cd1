// The knitting and the chart are drawn as the first visit's row has them.
import test_tabs { css, open_tab, wait }
import ./helpers { stitch_at }

with test_tabs

test "the needle holds a loop for each stitch that the row made" {
  // The chevron has 29 stitches, and there's an extra yarn over.
  expect open_tab("/").count(css(".live")) == 30
}

test "the headline and the markers' counts agree with the needle" {
  tab = open_tab("/")
  expect tab.texts(css("h2")) == ["One stitch too many: you have 30, and the chart makes 29."]
  expect tab.count(css(".marker")) == 4
  expect tab.texts(css(".off .count")) == ["9, not 8"]
}

test "the markers and the frame are drawn at their stitches" {
  tab = open_tab("/")

  // The right edge has 3 stitches, and the repeats have 8, 8 and 9.
  for nth, after in [3, 11, 19, 28] {
    bead = tab.bounding_box(css(".section:nth-child({2 * nth + 3}) + .marker circle"))
    gap = tab.bounding_box(stitch_at(after)).x
    expect (bead.x + bead.width / 2.0 - gap).abs() < 16.0
  }

  (first, last) = (tab.bounding_box("26: yarn over"), tab.bounding_box("27: yarn over"))
  tab.click("Show me")
  wait(1s)
  frame = tab.bounding_box(css(".frame > path"))
  expect (frame.x - last.x).abs() < 5.0
  expect (frame.x + frame.width - first.x - first.width).abs() < 5.0
}

test "the chart runs from right to left, with its box round the repeat" {
  tab = open_tab("/")
  repeat = tab.bounding_box(css(".repeat"))

  // The repeat is the 4th to the 11th square, and each square is an eighth of it.
  for nth in 1..=13 {
    square = tab.bounding_box(css(".current .square:nth-child({nth}) rect"))
    expect ((square.x - repeat.x) / repeat.width * 8.0).round() == F64(11 - nth)
    expect (square.y - repeat.y).abs() < 3.0
  }
}

test "a decrease's symbol leans the way that the stitch does" {
  tab = open_tab("/")

  // Each is a line from the foot of its square to the top.
  expect tab.attribute(css(".current [data-stitch=k2tog] path"), "d") == "M6 18L18 6"
  expect tab.attribute(css(".current [data-stitch=ssk] path"), "d") == "M18 18L6 6"
}

test "the fabric under the needle is knitted from the chart's earlier rows" {
  tab = open_tab("/")
  expect tab.texts(css(".chart-row text")) == ["1", "3", "5", "7"]

  // Rows 1, 3 and 7 have two single decreases in each repeat, and row 5 has one double.
  expect tab.count(css(".course")) == 8
  expect tab.count(css(".leaning-loop")) == 3 * (2 + 2 + 1 + 2)
  expect tab.count(css(".hidden-loop")) == 3 * (2 + 2 + 2 + 2)
}
