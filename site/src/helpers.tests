// What the page tests share, to open a saved drill and play it. They count stitches as the page
// does, from the right and from 1. The rules count from 0, so add 1 to a place that comes from
// them.
import test_tabs { BoundingBox, BrowserTab, css, open_tab }
import ./rules/cause { Cause }
import ./rules/deal { Order, deal }
import ./rules/patterns { Pattern }
import ./rules/puzzle { Answer, Puzzle }
import ./rules/saved_text { SavedCard, card, queue, saved_text }
import ./rules/stage { Stage }
import ./rules/stitch { Stitch, written }

pub fn open_with(text: Str) -> BrowserTab {
  tab = open_tab("/")
  tab.store(:local, "lace-drill", text)
  tab.reload()
  tab
}

// `rest` has the drill's other fields.
pub fn open_saved(cards: [SavedCard], rest: Str) -> BrowserTab {
  open_with(saved_text(cards, rest: rest))
}

// The row has an extra yarn over at its 14th stitch, and a dropped stitch at its 25th.
pub fn open_pair(partner_stage: Stage, was_on_time: Bool = false) -> BrowserTab {
  pair = [card(:extra_yarn_over, :pair), card(:dropped_stitch, partner_stage, was_on_time)]
  open_saved(queue(front: pair), `"seed":8`)
}

pub fn stitch_at(nth: Int) -> Text { css("#place-{nth - 1}") }

// Which stitch has the pin.
pub fn pinned(tab: BrowserTab) -> Int {
  label = tab.attribute(css("[aria-checked=true]"), "aria-label") else panic("a stitch has a label")
  label.cut(':').0.to_int() else panic("its label starts with its number")
}

pub fn answer(tab: BrowserTab, nth: Int, cause: Cause) {
  tab.click(stitch_at(nth))
  tab.click(cause.title)
}

// Tries this cause at each stitch in turn, going back to the unsolved row after each.
pub fn accepted_at(tab: BrowserTab, cause: Cause) -> List<Int> {
  unsolved = tab.stored(:local, "lace-drill")
  List.filled_by(tab.count(css(".place")), place => place + 1).filter(nth => {
    answer(tab, nth, cause)
    is_accepted = tab.is_visible("Found at first try")
    tab.store(:local, "lace-drill", unsolved)
    is_accepted
  })
}

pub fn show_all(tab: BrowserTab) {
  while tab.is_visible("Show me") { tab.click("Show me") }
}

// What Your slips shows for this one.
pub fn stage_of(tab: BrowserTab, cause: Cause) -> Text { tab.texts(css(".stage"))[Int(cause)] }

// Presses whatever is on top of this part of the drawing, halfway across it and `down` of the way
// down.
pub fn press_over(tab: BrowserTab, part: BoundingBox, down: F64 = 0.5) {
  cloth = tab.bounding_box(css(".cloth"))
  (x, y) = (part.x + part.width / 2.0, part.y + part.height * down)
  tab.point_at(css(".cloth"), x - cloth.x, y - cloth.y)
  tab.pointer_down()
  tab.pointer_up()
}

// It's this slip's turn, and every other is at All markers.
pub fn open_row(pattern: Pattern, seed: Int, cause: Cause, stage: Stage) -> BrowserTab {
  rest = `"pattern":"` + pattern.name + `","seed":` + "{seed}"
  open_saved(queue(front: [card(cause, stage)]), rest)
}

// Off the needle, with this slip at the `nth` stitch of this chart row.
pub fn open_off_needle(pattern: Pattern, row: Int, nth: Int, cause: Cause) -> BrowserTab {
  for seed in 0..2000 {
    puzzle = deal(Order { pattern, cause, stage: :off_needle, seed })
    if puzzle.slip_row().number == row and puzzle.planted.first.at == nth - 1 {
      return open_row(pattern, seed, cause, :off_needle)
    }
  }

  panic("that slip is never dealt")
}

// Shows every other slip until it's Wrong lean's turn, which has to be within `rows`.
pub fn go_to_wrong_lean(tab: BrowserTab, rows: Int) {
  for _ in 0..rows {
    tab.click("Next row")
    if front_card(tab) == "wrong_lean" { return }
    show_all(tab)
  }

  panic("it didn't come back in time")
}

fn front_card(tab: BrowserTab) -> Text {
  saved = tab.stored(:local, "lace-drill") else panic("the drill is saved")
  saved.split_text(`"cause":"`).list()[1].cut('"').0
}

// Every list of answers that solves the row.
pub fn solutions(puzzle: Puzzle) -> List<List<Answer>> {
  var all: List<List<Answer>> = [[]]
  for slip in puzzle.planted.slips() {
    all = all.flat_map(found => {
      puzzle.places_after(found).map(place => found + [Answer { place, cause: slip.cause }])
    })
  }

  all
}

// Of this pattern's first few miscounts, the row and the answers that bring the longest strips.
pub fn longest_miscount(pattern: Pattern, stage: Stage) -> (Order, List<Answer>) {
  var plays = List<(Size, Order, List<Answer>)>()
  for seed in 0..16 {
    order = Order { pattern, cause: :miscount, stage, seed }
    puzzle = deal(order)
    for answers in solutions(puzzle) {
      length = puzzle.reading_after(answers).slips().sum(slip => slip.charted.size)
      plays.push((length, order, answers))
    }
  }

  (_, order, answers) = plays.max_by(play => play.0) else panic("there are rows")
  (order, answers)
}

pub fn open_answered(order: Order, answers: [Answer]) -> BrowserTab {
  tab = open_row(order.pattern, order.seed, order.cause, order.stage)
  for given in answers { answer(tab, given.place + 1, given.cause) }
  tab
}

// Half a pixel is allowed for rounding.
pub fn is_inside(box: BoundingBox, outer: BoundingBox) -> Bool {
  outer.x - 0.5 <= box.x
    and box.x + box.width <= outer.x + outer.width + 0.5
    and outer.y - 0.5 <= box.y
    and box.y + box.height <= outer.y + outer.height + 0.5
}

// The symbols that are drawn in the `nth` match, from right to left, as a pattern would write them.
pub fn read_symbols(tab: BrowserTab, selector: Str, nth: Int = 0) -> Text {
  area = tab.bounding_boxes(css(selector))[nth]
  var symbols = List<(Int, Stitch)>()
  for stitch in Stitch.all {
    squares = css("{selector} [data-stitch={stitch.short}]")
    if tab.count(squares) == 0 { continue }
    for box in tab.bounding_boxes(squares) {
      if is_inside(box, area) { symbols.push((box.x.to_int_clamped(-9999, 9999), stitch)) }
    }
  }

  written(symbols.sorted_by(((x, _)) => -x).map(((_, stitch)) => stitch))
}
