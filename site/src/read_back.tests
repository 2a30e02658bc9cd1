// These tests read a row back as a knitter would, from nothing but what the page shows. They use
// none of the program's own rules, so that a slip in those can't hide here too.
import test_tabs { BrowserTab, css, open_tab }

with test_tabs

const patterns: List<Str> = [
  "Chevron", "Cat’s Paw", "Horseshoe", "Diamonds", "Zigzag Trellis", "Double Eyelets",
  "Arrowhead Shawl",
]

const slips: List<Str> = [
  "Extra yarn over", "Missed decrease", "Missed yarn over", "Extra decrease", "Dropped stitch",
  "Wrong lean", "Swapped order", "Miscounted knits",
]

table abbreviation(label: Str) -> Str {
  "plain knit"                    => "k"
  "yarn over"                     => "yo"
  "right-leaning decrease"        => "k2tog"
  "left-leaning decrease"         => "ssk"
  "right-leaning double decrease" => "k3tog"
  "left-leaning double decrease"  => "sk2p"
  "centered double decrease"      => "cdd"
  else                            => "dropped"
}

table loops_under(stitch: Str) -> Int {
  "yo"                       => 0
  "k2tog" or "ssk"           => 2
  "k3tog" or "sk2p" or "cdd" => 3
  else                       => 1
}

fn attribute(tab: BrowserTab, selector: Str, name: Str) -> Text {
  tab.attribute(css(selector), name) else panic("{selector} has no {name}")
}

fn being_read(tab: BrowserTab) -> List<Text> {
  List.filled_by(tab.count(css(".place")), place => {
    abbreviation(attribute(tab, "#place-{place}", "aria-label").split_text(": ").list()[1])
  })
}

// Spells out words such as "k2, yo", one stitch to an item.
fn spelled_out(words: Str) -> List<Text> {
  var stitches = List<Text>()
  for word in words.replace(",", " ").words() {
    knits = word[1..].to_int()
    if knits is some(count) { stitches.grow_by(count, "k") } else { stitches.push(word) }
  }

  stitches
}

// The written row's right edge, repeat and left edge.
fn written_parts(tab: BrowserTab) -> List<List<Text>> {
  row = tab.texts(css(".instructions"))[0].split(':').list()[1]
  row.replace("] 3 times", "[").split('[').list().map(spelled_out)
}

fn charted(tab: BrowserTab) -> List<Text> {
  parts = written_parts(tab)
  parts[0] + parts[1] + parts[1] + parts[1] + parts[2]
}

fn expect_chart_matches_words(tab: BrowserTab) {
  squares = List.filled_by(tab.count(css(".current .square")), at => {
    attribute(tab, ".current .square:nth-child({at + 1})", "data-stitch")
  })

  expect squares == written_parts(tab).flat_map(part => part)
}

// How far to the right of their feet the tips of a loop's two legs are, read from its path.
fn drawn_lean(path: Str) -> F64 {
  numbers = path.replace("M", " ").replace("C", " ").replace("Z", " ").words().list()
  xs = [0, 6, 14, 20].map(at => numbers[at].to_float() else panic("a path has numbers"))
  (xs[1] + xs[3] - xs[0] - xs[2]) / 2.0
}

fn expect_drawing_matches(tab: BrowserTab, stitches: [Text]) {
  loops = stitches.sum(stitch => loops_under(stitch))
  leaning = stitches.filter(stitch => loops_under(stitch) > 1)
  expect tab.count(css(".live")) == stitches.count(stitch => stitch != "dropped")
  expect tab.count(css(".last > g")) == loops
  expect tab.count(css(".last .strand")) == stitches.count(stitch => stitch == "dropped")
  expect tab.count(css(".last .leaning-loop")) == leaning.size

  // The leaning loops are drawn last, from right to left.
  for nth, stitch in leaning {
    lean =
      drawn_lean(attribute(tab, ".last > g:nth-child({loops - leaning.size + nth + 1}) .legs", "d"))
    expect (lean > 15.0) == (stitch is "k2tog" | "k3tog")
    expect (lean < -15.0) == (stitch is "ssk" | "sk2p")
  }
}

fn first_difference(one: [Text], other: [Text]) -> Int {
  for at, stitch in one {
    if stitch != other[at] { return at }
  }

  panic("the rows are the same")
}

fn practice(pattern: Str, stage: Str) -> BrowserTab {
  tab = open_tab("/")
  tab.click("Free practice")
  tab.type("Pattern", pattern)
  tab.type("Stage", stage)
  tab
}

test "each slip is drawn as it's described, and is found where the row first departs" {
  set_time_limit(120s)
  tab = practice(patterns[each(0..patterns.size)], "All markers")
  for slip in slips {
    tab.type("Slip", slip)
    (knitted, wanted) = (being_read(tab), charted(tab))
    expect_chart_matches_words(tab)
    expect_drawing_matches(tab, knitted)

    count = knitted.count(stitch => stitch != "dropped")
    counts = tab.texts(css(".count")).map(label => label.split(',').list()[0].to_int() else -99)
    expect counts.size == 5 and counts.sum() == count
    expect tab.count(css(".off")) == (count - wanted.size).abs()

    tab.click(css("#place-{first_difference(knitted, wanted)}"))
    tab.click(slip)
    expect tab.is_visible("Found at first try") and tab.texts(css(".frame")) == [slip]

    below = wanted.sum(stitch => loops_under(stitch))
    ledger = tab.texts(css(".ledger"))[0]
    expect ledger.starts_with(
      "The row used {below} of the {below} stitches below, and made {wanted.size} "
    )
    expect ledger.ends_with(" = {count}.")

    tab.click("Show it mended")
    expect_drawing_matches(tab, wanted)
  }
}

test "each slip off the needle is found where the written row first departs, and its sums add up" {
  set_time_limit(120s)
  tab = practice(patterns[each(0..patterns.size)], "Off the needle")
  for slip in slips {
    tab.type("Slip", slip)
    (knitted, wanted) = (being_read(tab), charted(tab))
    expect_chart_matches_words(tab)
    number = tab.texts(css(".current text"))[0].to_int() else panic("a row has a number")
    expect tab.is_visible("Row {number + 2} · Off the needle") and tab.count(css(".marker")) == 0

    count = knitted.count(stitch => stitch != "dropped")
    (held, left_over) = (tab.count(css(".live")), tab.count(css(".left-over")))
    expect left_over == max(count - wanted.size, 0)

    tab.click(css("#place-{first_difference(knitted, wanted)}"))
    tab.click(slip)
    expect tab.is_visible("Found at first try") and tab.texts(css(".frame")) == [slip]
    ledger = tab.texts(css(".ledger"))[0]
    expect ledger.contains(" = {count}. Row {number + 2} ") and ledger.contains("holds {held}")
    expect ledger.contains(" {count - left_over}{if left_over == 1 { " of them" } else { "," }}")
    expect (tab.count(css(".to-unknit")) > 0) == (count != wanted.size)

    tab.click("Show it mended")
    expect tab.count(css(".live")) == held + max(wanted.size - count, 0)
    expect tab.count(css(".left-over, .rung")) == 0
  }
}

// Taps a stitch and tries each cause, until one more slip is framed.
fn find_slip_at(tab: BrowserTab, place: Int) {
  found = tab.count(css(".frame"))
  tab.click(css("#place-{place}"))
  for slip in slips {
    tab.click(slip)
    if tab.count(css(".frame")) > found { return }
    expect tab.has_text(css(".question [role=status]"), "That’s the place.")
  }

  panic("no cause was accepted")
}

test "a pair leaves the count right, and both of its slips have to be found" {
  set_time_limit(120s)
  tab = practice(patterns[each(0..patterns.size)], "Canceling pair")
  tab.type("Slip", "Missed yarn over")
  (knitted, wanted) = (being_read(tab), charted(tab))
  expect_drawing_matches(tab, knitted)
  expect tab.texts(css("h2")) == ["All {wanted.size} stitches are there, but two slips are hiding."]
  expect tab.count(css(".live")) == wanted.size and tab.count(css(".marker")) == 0

  find_slip_at(tab, first_difference(knitted, wanted))
  expect tab.is_visible("Now tap the second slip") and tab.count(css("[aria-checked=true]")) == 0

  // Read from the other end, the row first departs at the second slip.
  find_slip_at(tab, knitted.size - 1 - first_difference(knitted.reversed(), wanted.reversed()))
  ledger = tab.texts(css(".ledger"))[0]
  expect ledger.contains("+ 1 − 1") or ledger.contains("− 1 + 1")
  expect tab.texts(css(".frame")).has("Missed yarn over") and tab.count(css(".slip")) == 2
}

const stitch_names: List<Str> = ["k", "yo", "k2tog", "ssk", "k3tog", "sk2p", "cdd", "dropped"]

fn symbols_in(tab: BrowserTab, selector: Str) -> List<Str> {
  stitch_names.filter(name => tab.count(css(":is({selector}) [data-stitch={name}]")) > 0)
}

test "the key has just the symbols of the chart and the explanation, and the guide has each stitch" {
  set_time_limit(120s)
  tab = practice(patterns[each(0..patterns.size)], each("All markers", "Canceling pair"))
  var met = Set<Text>()
  for slip in slips {
    tab.type("Slip", slip)
    for stitch in being_read(tab) { met.add(stitch) }
    tab.click("Narrow it down")
    tab.click("Spell it out")
    while tab.is_visible("Show me") {
      expect symbols_in(tab, ".key") == symbols_in(tab, ".chart-row")
      tab.click("Show me")
    }

    expect symbols_in(tab, ".key") == symbols_in(tab, ".chart-row, .reveal")
  }

  // A dropped stitch has its card among the slips.
  tab.click("Field guide")
  explained = symbols_in(tab, ".stitches") + ["dropped"]
  for stitch in met { expect explained.has(stitch) }
}
