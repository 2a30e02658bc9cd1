import test_tabs { css, open_tab }

test "the needle holds a loop for each stitch that the row made" with test_tabs {
  // The chevron has 29 stitches, and there's an extra yarn over.
  expect open_tab("/").count(css(".live")) == 30
}

test "the headline and the markers' counts agree with the needle" with test_tabs {
  tab = open_tab("/")
  expect tab.texts(css("h2")) == ["One stitch too many: you have 30, and the chart makes 29."]
  expect tab.count(css(".marker")) == 4
  expect tab.texts(css(".off .count")) == ["9, not 8"]
}
