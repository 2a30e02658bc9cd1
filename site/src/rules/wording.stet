// What the page says about a row.
import ./attempt { Attempt }
import ./cause { Cause }
import ./drill { Result }
import ./puzzle { Puzzle }
import ./reading { Reading }
import ./stitch { made, used }

pub fn headline(puzzle: Puzzle, is_mended: Bool) -> Text {
  needle = puzzle.whole_needle()
  (count, wanted) = (needle.count, needle.chart_count)
  if is_mended {
    return "Mended: {wanted} stitches, just as the chart has them."
  }

  if puzzle.stage == :off_needle { return off_needle_headline(puzzle) }
  if count > wanted {
    return "One stitch too many: you have {count}, and the chart makes {wanted}."
  }

  if count < wanted {
    return "One stitch short: you have {count}, and the chart makes {wanted}."
  }

  if puzzle.stage == :pair {
    return "All {count} stitches are there, but two slips are hiding."
  }

  "All {count} stitches are there, but something is wrong."
}

fn off_needle_headline(puzzle: Puzzle) -> Text {
  (needle, spoiled) = (puzzle.needle_row().number, puzzle.slip_row().number)
  match puzzle.planted.count_change() {
    1 => "Row {needle} is done, and one stitch is left over. Look in row {spoiled}."
    -1 => "You ran out one stitch before the end of row {needle}. Look in row {spoiled}."
    else => "Row {needle} came out even, but something is wrong in row {spoiled}."
  }
}

pub table count_effect(change: Int) -> Str {
  1    => "Adds a stitch"
  -1   => "Loses a stitch"
  else => "Keeps the count"
}

// What she should do next.
pub fn task(puzzle: Puzzle, attempt: Attempt, has_pin: Bool) -> Text {
  if has_pin { return "What went wrong there?" }
  if not attempt.finds.is_empty() { return "Now tap the second slip" }
  row = if puzzle.stage == :off_needle { "row {puzzle.slip_row().number}" } else { "the row" }
  "Tap the stitch where {row} first leaves the chart"
}

// What a screen reader calls the stitches that she can tap.
pub fn stitches_label(puzzle: Puzzle) -> Text {
  if puzzle.stage != :off_needle { return "The stitches" }
  "Row {puzzle.slip_row().number}’s stitches"
}

// She named a cause with no pin.
pub fn reminder(puzzle: Puzzle) -> Text {
  row = if puzzle.stage == :off_needle {
    "in row {puzzle.slip_row().number}"
  } else {
    "on the needle"
  }

  "First tap a stitch {row}, to show where it happened."
}

// She tapped the needle's row, when the slip is off the needle.
pub fn wrong_row(puzzle: Puzzle) -> Text {
  "Row {puzzle.needle_row().number} follows its chart. Look in row {puzzle.slip_row().number}."
}

// What her last answer tells her, or where to begin if she hasn't given one.
pub fn feedback(puzzle: Puzzle, attempt: Attempt) -> Text {
  if attempt.tried_before {
    return "This slip has already taken a wrong answer or a hint, so it’s still late."
  }

  miss = attempt.misses.last() else return opening(puzzle, attempt)
  match miss {
    :too_early if attempt.finds.is_empty() =>
      "The row still follows the chart there. Read on, to the left."
    :too_early => "The second slip is further on. Read on, to the left."
    :too_far => "There’s a slip before that stitch. Go back, to the right."
    :second_first => "That’s the second slip. The row leaves the chart earlier, to the right."
    :wrong_cause(cause) => "That’s the place. {why_not(puzzle, cause)}"
  }
}

pub fn hint(puzzle: Puzzle, attempt: Attempt) -> Text {
  (from, to) = puzzle.hint_span(attempt.answers())
  "It’s in the lit stitches, {from + 1} to {to} from the right."
}

fn opening(puzzle: Puzzle, attempt: Attempt) -> Text {
  if attempt.finds.first() is some(find) {
    cause = find.answer.cause
    other = count_effect(-cause.count_change).lower_ascii()
    return "The first slip: {cause.title.lower_ascii()}. The total is right, so the second {other}."
  }

  if puzzle.stage == :pair {
    return "Their counts cancel, so the total can’t help. Find the first."
  }

  if puzzle.planted.count_change() == 0 {
    return "Counting won’t find this one. Start at the right, and check each hole and each lean."
  }

  if puzzle.stage is :no_markers | :off_needle {
    return "With no markers, start at the right and check one repeat at a time."
  }

  "Go to the stretch whose count is off, and read it from the right."
}

// In a pair, the total says nothing about either slip by itself.
fn why_not(puzzle: Puzzle, cause: Cause) -> Text {
  change = puzzle.planted.count_change()
  if puzzle.stage == :pair {
    return "But something else happened there. Look at it again."
  }

  if cause.count_change == change { return "That cause fits the count, but not these stitches." }
  "But that would leave you {count_left(cause.count_change)}, and you’re {count_left(change)}."
}

table count_left(change: Int) -> Str {
  1    => "one over"
  -1   => "one short"
  else => "on count"
}

pub fn outcome(attempt: Attempt) -> Str {
  is_pair = attempt.finds.size == 2
  if attempt.finds.any(find => find.was_shown) { return "Here’s what happened" }
  if attempt.finds.any(find => find.is_late) {
    return if is_pair { "Both found" } else { "Found it" }
  }

  if is_pair { "Both found at first try" } else { "Found at first try" }
}

// Accounts for every stitch that the row used and made, and off the needle, the next row too.
pub fn ledger(puzzle: Puzzle, reading: Reading) -> Text {
  changes = reading.slips().map(slip => signed(slip.cause.count_change)).join(" ")
  sum = "{made(puzzle.charted)} {changes} = {made(puzzle.fabric)}"
  account = "used {used(puzzle.fabric)} of the {made(puzzle.below)} stitches below, and made {sum}"
  if puzzle.stage != :off_needle { return "The row {account}." }
  "Row {puzzle.slip_row().number} {account}. {next_row_ledger(puzzle)}"
}

fn next_row_ledger(puzzle: Puzzle) -> Text {
  (row, needle) = (puzzle.needle_row(), puzzle.on_needle())
  holds = "the needle holds {made(needle)}"
  match puzzle.planted.count_change() {
    1 => "Row {row.number} used {used(needle)} of them, {holds}, and one is left over."
    -1 => "Row {row.number} needs {used(row.stitches())}. It used all {used(needle)}, and {holds}."
    else => "Row {row.number} used all {used(needle)}, and {holds}."
  }
}

pub fn unknitting(puzzle: Puzzle, count: Size) -> Text {
  stitches = count.with_noun("stitch", "stitches")
  "Unknit {stitches}, as marked, which leaves {made(puzzle.on_needle()) - count} on the needle."
}

fn signed(change: Int) -> Text {
  if change < 0 { "− {-change}" } else { "+ {change}" }
}

// When a slip will be seen again, and how.
pub fn outlook(result: Result) -> Text {
  (title, phrase) = (result.card.cause.title, result.card.stage.phrase)
  if not result.is_turn {
    return "{title}: here only as a partner, so it isn’t graded. It returns {phrase}."
  }

  if result.is_late { return "{title}: found late, so it returns soon, {phrase}." }
  if result.card.is_mastered() {
    return "{title}: mastered. It will still turn up now and then."
  }

  "{title}: found on time, so it rests, and returns {phrase}."
}

pub fn mastery(mastered: Int) -> Text {
  match mastered {
    0 => "None of the eight is mastered."
    1 => "1 of the eight is mastered."
    else => "{mastered} of the eight are mastered."
  }
}
