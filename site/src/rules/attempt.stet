// How the knitter gets on with one puzzle: what she has found, and whether she found it late.
import json { Json }
import ./cause { Cause }
import ./puzzle { Answer, Puzzle }

// `tried_before` stands for the wrong answers and hints that this slip took in another pattern,
// before its row was dealt again.
pub type Move = answer(Answer) | hint | give_up | tried_before
pub Move is Json

// The first hint points out the part of the row, and the second spells out its stitches.
pub const most_hints = 2

// A slip is found late if it took a wrong answer or a hint, or had to be shown.
pub data Find { answer: Answer, is_late: Bool, was_shown: Bool = false }

// Why an answer was wrong. She tapped before the slip or after it, or tapped the second slip of a
// pair before finding the first, or had the place and not the cause. Or else what she missed was in
// another pattern's row.
pub type Miss = too_early | too_far | second_first | wrong_cause(Cause) | in_other_pattern

// The misses and hints are those for the slip that she's looking for now.
pub type Attempt {
  pub readonly finds: List<Find> = [],
  pub readonly misses: List<Miss> = [],
  pub readonly hints: Int = 0,
}
  claim 0 <= @hints <= most_hints

pub fn Attempt.new(puzzle: Puzzle, moves: [Move]) -> Attempt {
  claim result.follows(puzzle, moves)

  // Even what she's shown is a right answer.
  claim puzzle.is_right(result.finds.map(find => find.answer))
  claim result.finds.size <= min(moves.size, puzzle.slip_count())

  var attempt = Attempt {}
  for at, move in moves {
    invariant attempt.follows(puzzle, moves[..at])

    attempt.play(puzzle, move)
  }

  attempt
}

// What her moves come to. Each slip is searched for until she answers rightly or asks to be shown,
// and the search for a second slip starts with the next move.
pub spec fn Attempt.follows(self, puzzle: Puzzle, moves: [Move]) -> Bool {
  opaque
  first = search_end(puzzle, [], moves) else return @finds.size == 0 and @is_searching(moves)
  if @finds.size == 0 or not is_find(@finds[0], moves[first], first) { return false }
  if puzzle.stage != :pair { return @finds.size == 1 }

  rest = moves[first + 1..]
  second = search_end(puzzle, [@finds[0].answer], rest)
    else return @finds.size == 1 and @is_searching(rest)
  @finds.size == 2 and is_find(@finds[1], rest[second], second)
}

pub spec fn search_end(puzzle: Puzzle, found: [Answer], moves: [Move]) -> Size? {
  moves.find_where(move => ends_search(puzzle, found, move))
}

pub spec fn ends_search(puzzle: Puzzle, found: [Answer], move: Move) -> Bool {
  opaque
  move is :give_up or move is :answer(answer) and puzzle.is_right(found + [answer])
}

// The earlier moves of a search can only be wrong answers and hints, and any one makes it late.
pub spec fn is_find(find: Find, last: Move, earlier_moves: Int) -> Bool {
  find.is_late == (earlier_moves > 0 or last is :give_up)
    and find.was_shown == (last is :give_up)
    and if last is :answer(answer) { find.answer == answer }
}

// A search that's still going on remembers whether it has had a wrong answer or a hint.
pub spec fn Attempt.is_searching(self, moves: [Move]) -> Bool {
  (@hints > 0 or @misses.size > 0) == (moves.size > 0)
}

pub fn Attempt.answers(self) -> List<Answer> { @finds.map(find => find.answer) }

pub fn Attempt.is_solved(self, puzzle: Puzzle) -> Bool { @finds.size >= puzzle.slip_count() }

fn Attempt.play(edit self, puzzle: Puzzle, move: Move) {
  claim is_played(old self, self, puzzle, move)
  claim if @finds.size > old @finds.size { puzzle.is_right(@finds.map(find => find.answer)) }
  claim if old @is_solved(puzzle) { identical(self, old self) }
  claim @finds == old @finds or @finds[..@finds.size - 1] == old @finds

  // An answer finds the slip just when the puzzle accepts it.
  claim if not old @is_solved(puzzle) and move is :answer(answer) {
    (@finds.size > old @finds.size) == puzzle.accepts(old @answers() + [answer])
  }

  // It's on time just when it was her first answer, and she had no help.
  claim if @finds.size > old @finds.size {
    @finds[@finds.size - 1].is_late == (move is :give_up or old @hints > 0 or old @misses.size > 0)
  }

  if @is_solved(puzzle) { return }
  match move {
    :hint => @hints = min(@hints + 1, most_hints)
    :tried_before => @misses.push(:in_other_pattern)
    :give_up => @add(Find { answer: puzzle.solution(@answers()), is_late: true, was_shown: true })
    :answer(answer) => {
      if puzzle.accepts(@answers() + [answer]) {
        @add(Find { answer, is_late: @hints > 0 or not @misses.is_empty() })
      } else {
        @misses.push(diagnose(puzzle, @answers(), answer))
      }
    }
  }
}

// What one move does.
spec fn is_played(before: Attempt, after: Attempt, puzzle: Puzzle, move: Move) -> Bool {
  if before.is_solved(puzzle) { return after == before }
  if not ends_search(puzzle, before.finds.map(find => find.answer), move) {
    return after.finds == before.finds and (after.hints > 0 or after.misses.size > 0)
  }

  after.finds.size == before.finds.size + 1
    and after.finds[..before.finds.size] == before.finds
    and is_find(after.finds[before.finds.size], move, before.hints + before.misses.size)
    and after.hints == 0
    and after.misses.size == 0
}

fn Attempt.add(edit self, find: Find) {
  @finds.push(find)
  @misses.clear()
  @hints = 0
}

fn diagnose(puzzle: Puzzle, found: [Answer], answer: Answer) -> Miss {
  places = puzzle.places_after(found)
  if places.has(answer.place) { return :wrong_cause(answer.cause) }
  if answer.place < places[0] { return :too_early }

  is_first_of_two = found.is_empty() and puzzle.slip_count() == 2
  if is_first_of_two and puzzle.planted.places(1).has(answer.place) {
    :second_first
  } else {
    :too_far
  }
}
