import test_tabs { css, open_tab }

test "the needle holds a loop for each stitch that the row made" with test_tabs {
  // The chevron has 29 stitches, and there's an extra yarn over.
  expect open_tab("/").count(css(".live")) == 30
}
