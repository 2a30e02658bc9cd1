import ./deal { Order, deal }
import ./puzzle { sample }

// The only slip is a wrong lean, at position 11.
fn single(events: [Event]) -> Attempt {
  Attempt(sample(`. .\o... ./o... .\o... .`, :no_markers), events)
}

// A yarn over is missed before position 4, and a decrease at 16 and 17.
fn pair(events: [Event]) -> Attempt { Attempt(sample(`. ...o... .\o... .\... .`, :pair), events) }

fn say(place: Int, cause: Cause) -> Event { :answer(Answer { place, cause }) }

fn lateness(attempt: Attempt) -> List<Bool> { attempt.finds.map(find => find.is_late) }

test "a slip is on time only at the first try, with no help" {
  right = say(11, :wrong_lean)
  expect lateness(single([right])) == [false]
  expect lateness(single([say(3, :wrong_lean), right])) == [true]
  expect lateness(single([say(11, :swapped), right])) == [true]
  expect lateness(single([:hint, right])) == [true]
  expect lateness(single([:give_up])) == [true]
}

test "a miss says which way to look, or that only the cause was wrong" {
  attempt = single([say(10, :wrong_lean), say(12, :wrong_lean), say(11, :miscount)])
  expect attempt.misses == [:too_early, :too_far, :wrong_cause(:miscount)]
  expect attempt.finds == []
}

test "nothing changes once the row is solved" {
  right = say(11, :wrong_lean)
  expect single([right, right, :hint, :give_up, say(0, :swapped)]) == single([right])
}

test "each slip of a pair is timed by itself" {
  (first, second) = (say(4, :missed_yarn_over), say(16, :missed_decrease))
  expect pair([second]).misses == [:second_first]
  expect lateness(pair([second, first, second])) == [true, false]
  expect lateness(pair([first, :hint, second])) == [false, true]
  expect pair([first, first]).misses == [:too_early]
}

// A knit left out at the very start would give this same fabric. Only an edited save has such a
// move.
test "an answer that's before the row's first stitch is never accepted" {
  puzzle = deal(Order { pattern: :windows, cause: :swapped, stage: :pair, seed: 4 })
  expect Attempt(puzzle, [say(-1, :miscount)]).finds == []
  expect lateness(Attempt(puzzle, [say(0, :miscount)])) == [false]
}

test "whatever she has tried, being shown ends with accepted answers" (
  order: Order,
  events: List<Event>,
) {
  set_time_limit(120s)
  puzzle = deal(order)
  attempt = Attempt(puzzle, events + [:give_up, :give_up])
  expect attempt.finds.size == puzzle.slip_count() and puzzle.accepts(attempt.answers())
  expect attempt.answers().all(answer => 0 <= answer.place < puzzle.fabric.size)
}
