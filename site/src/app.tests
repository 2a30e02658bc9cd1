import test_tabs { css, open_tab, wait }
import ./helpers { open_pair, open_row, press_over, read_symbols, show_all, stitch_at }
import ./rules/cause { Cause }
import ./rules/saved_text { card, saved_text }

test "the needle holds a loop for each stitch that the row made" with test_tabs {
  // The chevron has 29 stitches, and there's an extra yarn over.
  expect open_tab("/").count(css(".live")) == 30
}

test "the headline and the markers' counts agree with the needle" with test_tabs {
  tab = open_tab("/")
  expect tab.texts(css("h2")) == ["One stitch too many: you have 30, and the chart makes 29."]
  expect tab.count(css(".marker")) == 4
  expect tab.texts(css(".off .count")) == ["9, not 8"]
}

// From the right, the third repeat of this row reads yo, ssk, k3, k2tog, yo, yo, k1.
test "wrong answers steer her to the slip, and the right one frames it" with test_tabs {
  tab = open_tab("/")
  tab.click("Extra yarn over")
  expect tab.is_visible("First tap a stitch on the needle, to show where it happened.")
  tab.click("4: yarn over")
  tab.click("Extra yarn over")
  expect tab.is_visible("The row still follows the chart there. Read on, to the left.")
  tab.click("29: plain knit")
  tab.click("Extra yarn over")
  expect tab.is_visible("There’s a slip before that stitch. Go back, to the right.")
  tab.click("26: yarn over")
  tab.click("Missed yarn over")
  expect tab.is_visible(
    "That’s the place. But that would leave you one short, and you’re one over."
  )
  tab.click("Extra yarn over")
  expect tab.texts(css(".frame")) == ["Extra yarn over"]
}

test "the left arrow moves the pin along the row" with test_tabs {
  tab = open_tab("/")
  tab.click("3: plain knit")
  tab.press("left")
  expect tab.is_focused("4: yarn over") and tab.attribute("4: yarn over", "aria-checked") == "true"
}

test "the hints narrow it down and spell it out, and Show me traces the count" with test_tabs {
  tab = open_tab("/")
  tab.click("Narrow it down")
  expect tab.count(css(".shade")) == 1 and tab.count(css(".spelled .square")) == 0
  expect tab.texts(css(".hint")) == ["It’s in the lit stitches, 25 to 30 from the right."]
  tab.click("Spell it out")
  expect tab.count(css(".spelled .square")) == 6 and tab.is_disabled("Spell it out")
  tab.click("Show me")
  expect tab.is_focused(css("h3", text: "Here’s what happened"))
  expect tab.texts(css(".sums")) == ["uses 0, makes 0", "uses 0, makes 1"]
  expect tab.texts(css(".ledger"))
    == ["The row used 29 of the 29 stitches below, and made 29 + 1 = 30."]
  tab.click("Show it mended")
  expect tab.count(css(".live")) == 29
}

test "a tap on the slanting body of a decrease pins that decrease" with test_tabs {
  tab = open_tab("/")
  press_over(tab, tab.bounding_box(css(".last .leaning-loop:last-child")), down: 0.7)
  expect tab.attribute(css("[aria-checked=true]"), "aria-label") == "25: right-leaning decrease"
}

test "progress shows at once, and is forgotten only if she confirms" with test_tabs {
  tab = open_tab("/")
  tab.click("Show me")
  expect tab.texts(css(".stage"))[..2] == ["One marker", "All markers"]
  tab.click("Start over")
  tab.click("Cancel")
  expect tab.texts(css(".tally")) == ["1 row read, 0 at first try"]
  tab.click("Show it mended")
  tab.click("Start over")
  tab.click("Forget my progress")
  expect tab.count(css(".tally")) == 0
  expect tab.count(css(".live")) == 30 and tab.count(css(".place")) == 30

  // Every slip is back on its first rung, and this takes just one of them up to its second.
  tab.click("Show me")
  expect tab.count(css(".reached")) == 8 + 1
}

test "free practice deals what she chooses, and leaves the drill alone" with test_tabs {
  tab = open_tab("/")
  tab.click("Free practice")
  tab.type("Pattern", "Horseshoe")
  tab.type("Slip", "Dropped stitch")
  tab.type("Stage", "One marker")
  expect tab.texts(css("h2")) == ["One stitch short: you have 32, and the chart makes 33."]
  expect tab.count(css(".marker")) == 1
  tab.click("Show me")
  expect tab.texts(css(".frame")) == ["Dropped stitch"]
  tab.click("Next row")
  expect tab.count(css(".frame")) == 0 and tab.count(css(".live")) == 32
  tab.click("Drill")
  expect tab.count(css(".tally")) == 0 and tab.count(css(".live")) == 30
}

test "only a chart with double yarn overs says how to work them" with test_tabs {
  note = "On the way back, work p1, k1 into each double yarn over."
  tab = open_tab("/")
  expect not tab.is_visible(note)
  tab.click("Free practice")
  tab.type("Pattern", "Double Eyelets")
  expect tab.is_visible(note)
}

test "the field guide leads to practice on one slip" with test_tabs {
  tab = open_tab("/")
  tab.click("Field guide")
  expect tab.count(css(".stitches article")) == 7 and tab.count(css(".slips article")) == 8
  tab.click("Practice this: Swapped order")
  tab.click("Show me")
  expect tab.texts(css(".frame")) == ["Swapped order"]
}

test "the field guide shows each slip off the needle, with its own advice" with test_tabs {
  tab = open_tab("/")
  tab.click("Field guide")

  // As charted, each swatch has six stitches.
  for nth, change in [1, 1, -1, -1, -1, 0, 0, 0] {
    entry = ".slips article:nth-child({nth + 1})"
    expect tab.texts(css("{entry} figcaption")) == ["As charted", "With the slip", "Off the needle"]
    expect tab.count(css("{entry} .off-needle .live")) == 6 + min(change, 0)
    expect tab.count(css("{entry} .left-over")) == max(change, 0)
    expect tab.count(css("{entry} .rung")) == if nth == 4 { 2 } else { 0 }
    expect tab.texts(css("{entry} .muted"))[1].starts_with("To mend it two rows down: ")
  }
}

test "on a phone nothing overflows, and the slip that's shown is brought into view" with test_tabs {
  tab = open_tab("/")
  tab.resize(360, 740)
  expect tab.bounding_box("26: yarn over").x < 0.0
  tab.click("Show me")
  wait(1s)
  frame = tab.bounding_box(css(".frame > path"))
  expect 0.0 < frame.x < 360.0 - frame.width and 0.0 < frame.y < 740.0 - frame.height

  for screen in ["Drill", "Free practice", "Field guide"] {
    tab.click(screen)
    expect not tab.overflows_horizontally(css("html"))
  }
}

test "a slip that's found late comes back with fewer markers, off the needle, and at last in a pair"
    with test_tabs {
  set_time_limit(120s)
  tab = open_tab("/")
  var met = List<(Int, Bool, Int)>()
  while met.size < 5 {
    is_off_needle = tab.has_text(css("h2"), "Look in row")
    markers = tab.count(css(".marker"))
    show_all(tab)
    found = tab.texts(css(".frame"))
    is_partner = tab.texts(css(".outlook")).any(it => it.starts_with("Extra yarn over: here only"))
    if found.has("Extra yarn over") and not is_partner {
      met.push((markers, is_off_needle, found.size))
    }

    tab.click("Next row")
  }

  expect met == [(4, false, 1), (1, false, 1), (0, false, 1), (0, true, 1), (0, false, 2)]
}

test "either of two yarn overs is accepted as the extra one" with test_tabs {
  tab = open_tab("/")
  tab.click(each("26: yarn over", "27: yarn over"))
  tab.click("Extra yarn over")
  expect tab.is_visible("More than one place would give this same fabric, so any of them counts.")
  expect tab.texts(css(".tally")) == ["1 row read, 1 at first try"]
  expect tab.texts(css(".outlook"))
    == ["Extra yarn over: found on time, so it rests, and returns with every repeat marked."]
}

test "moving the pin, or naming a cause with no pin, doesn't make a find late" with test_tabs {
  tab = open_tab("/")
  tab.click("Wrong lean")
  tab.click("4: yarn over")
  tab.click("26: yarn over")
  tab.click("Extra yarn over")
  expect tab.is_visible("Found at first try")
}

test "random clicks and reloads never break the page" with test_tabs {
  set_time_limit(120s)
  open_tab("/").run_random_steps(150)
}

test "the spelled hint and the comparison show the right symbols" with test_tabs {
  tab = open_tab("/")
  tab.click("Narrow it down")
  tab.click("Spell it out")
  expect read_symbols(tab, ".spelled") == "k2tog, yo, yo, k3"
  tab.click("Show me")
  expect tab.count(css(".changed .square")) == 1
  expect read_symbols(tab, "dl > :last-child .changed") == "yo"
}

test "the markers and the frame are drawn at their stitches" with test_tabs {
  tab = open_tab("/")

  // The right edge has 3 stitches, and the repeats have 8, 8 and 9.
  for nth, after in [3, 11, 19, 28] {
    bead = tab.bounding_box(css(".section:nth-child({2 * nth + 3}) + .marker circle"))
    gap = tab.bounding_box(stitch_at(after)).x
    expect (bead.x + bead.width / 2.0 - gap).abs() < 16.0
  }

  (first, last) = (tab.bounding_box("26: yarn over"), tab.bounding_box("27: yarn over"))
  tab.click("Show me")
  wait(1s)
  frame = tab.bounding_box(css(".frame > path"))
  expect (frame.x - last.x).abs() < 5.0
  expect (frame.x + frame.width - first.x - first.width).abs() < 5.0
}

test "the chart runs from right to left, with its box round the repeat" with test_tabs {
  tab = open_tab("/")
  repeat = tab.bounding_box(css(".repeat"))

  // The repeat is the 4th to the 11th square, and each square is an eighth of it.
  for nth in 1..=13 {
    square = tab.bounding_box(css(".current .square:nth-child({nth}) rect"))
    expect ((square.x - repeat.x) / repeat.width * 8.0).round() == F64(11 - nth)
    expect (square.y - repeat.y).abs() < 3.0
  }
}

test "a decrease's symbol leans the way that the stitch does" with test_tabs {
  tab = open_tab("/")

  // Each is a line from the foot of its square to the top.
  expect tab.attribute(css(".current [data-stitch=k2tog] path"), "d") == "M6 18L18 6"
  expect tab.attribute(css(".current [data-stitch=ssk] path"), "d") == "M18 18L6 6"
}

test "the fabric under the needle is knitted from the chart's earlier rows" with test_tabs {
  tab = open_tab("/")
  expect tab.texts(css(".chart-row text")) == ["1", "3", "5", "7"]

  // Rows 1, 3 and 7 have two single decreases in each repeat, and row 5 has one double.
  expect tab.count(css(".course")) == 8
  expect tab.count(css(".leaning-loop")) == 3 * (2 + 2 + 1 + 2)
  expect tab.count(css(".hidden-loop")) == 3 * (2 + 2 + 2 + 2)
}

test "the drill says so once every slip is mastered, and takes it back after a late one"
    with test_tabs {
  cards = Cause.all.map(cause => card(cause, :pair, was_on_time: true))
  tab = open_tab("/")
  tab.store(:local, "lace-drill", saved_text(cards))
  expect tab.is_visible("8 of the eight are mastered.") and tab.count(css(".alert")) == 1
  tab.click("Show me")
  tab.click("Show me")
  expect tab.count(css(".mastered")) == 6 and tab.count(css(".alert")) == 0
}

test "k3tog is in the key once the row that has it is solved, and in the field guide"
    with test_tabs {
  (charted, sk2p) = (["k plain knit", "yo yarn over"], "sk2p left-leaning double decrease")
  tab = open_row(:horseshoe, 0, :wrong_lean, :every_repeat)
  expect tab.is_visible("Row 9 · All markers")
  expect tab.texts(css(".key li")) == [charted[0], charted[1], sk2p]
  tab.click("Show me")
  expect tab.texts(css(".key li"))
    == [charted[0], charted[1], "k3tog right-leaning double decrease", sk2p]

  tab.click("Field guide")
  entry = ".stitches article:has([data-stitch=k3tog])"
  expect tab.texts(css("{entry} small")) == ["uses 3, makes 1"]
  expect tab.texts(css("{entry} p")) == ["Three loops, and the front one points right."]
  expect tab.attribute(css("{entry} .cloth"), "aria-label") == "k2, k3tog, k2"
}

test "the key lists the dropped stitch only once the whole pair is solved" with test_tabs {
  tab = open_pair(:pair)
  charted = tab.texts(css(".key li"))
  tab.click("Show me")
  expect tab.texts(css(".key li")) == charted
  tab.click("25: dropped stitch")
  tab.click("Dropped stitch")
  expect tab.texts(css(".key li")) == charted + ["dropped stitch"]
}
