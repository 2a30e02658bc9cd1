import ./attempt { Event }
import ./puzzle { Answer, sample }

fn after(puzzle: Puzzle, answers: [(Int, Cause)]) -> Text {
  events = answers.map(((place, cause)) => Event.answer(Answer { place, cause }))
  feedback(puzzle, Attempt(puzzle, events))
}

test "a wrong cause is ruled out by the count where it can be" {
  short = sample(`. .\o... .\... .\o... .`, :no_markers)
  expect after(short, [(10, :wrong_lean)])
    == "That’s the place. But that would leave you on count, and you’re one short."
  expect after(short, [(10, :dropped_stitch)])
    == "That’s the place. That cause fits the count, but not these stitches."
}

test "the first slip of a pair says what the second must do to the count" {
  pair = sample(`. ...o... .\o... .\... .`, :pair)
  expect after(pair, [(4, :missed_yarn_over)])
    == "The first slip: missed yarn over. The total is right, so the second adds a stitch."
  expect after(pair, [(16, :missed_decrease)]).starts_with("That’s the second slip.")
  expect ledger(pair, pair.planted)
    == "The row used 20 of the 20 stitches below, and made 20 − 1 + 1 = 20."
}
