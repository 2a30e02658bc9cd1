// How the knitter gets on with one puzzle: what she has found, and whether she found it late.
import json { Json }
import ./cause { Cause }
import ./puzzle { Answer, Puzzle }

pub type Move = answer(Answer) | hint | give_up
pub Move is Json

// The first hint points out the part of the row, and the second spells out its stitches.
pub const most_hints = 2

// A slip is found late if it took a wrong answer or a hint, or had to be shown.
pub data Find { answer: Answer, is_late: Bool, was_shown: Bool = false }

// Why an answer was wrong. She tapped before the slip or after it, or tapped the second slip of a
// pair before finding the first, or had the place and not the cause.
pub type Miss = too_early | too_far | second_first | wrong_cause(Cause)

// The misses and hints are those for the slip that she's looking for now.
pub type Attempt {
  pub readonly finds: List<Find> = [],
  pub readonly misses: List<Miss> = [],
  pub readonly hints: Int = 0,
}

pub fn Attempt.new(puzzle: Puzzle, moves: [Move]) -> Attempt {
  var attempt = Attempt {}
  for move in moves { attempt.play(puzzle, move) }
  attempt
}

pub fn Attempt.answers(self) -> List<Answer> { @finds.map(find => find.answer) }

pub fn Attempt.is_solved(self, puzzle: Puzzle) -> Bool { @finds.size >= puzzle.slip_count() }

fn Attempt.play(edit self, puzzle: Puzzle, move: Move) {
  claim if old @is_solved(puzzle) { identical(self, old self) }
  claim @finds == old @finds or @finds[..@finds.size - 1] == old @finds

  // An answer finds the slip just when the puzzle accepts it.
  claim if not old @is_solved(puzzle) and move is :answer(answer) {
    (@finds.size > old @finds.size) == puzzle.accepts(old @answers() + [answer])
  }

  // It's on time just when it was her first answer, and she had no help.
  claim if @finds.size > old @finds.size {
    @finds[@finds.size - 1].is_late == (move is :give_up or old @hints > 0 or old @misses.size > 0)
  }

  if @is_solved(puzzle) { return }
  match move {
    :hint => @hints = min(@hints + 1, most_hints)
    :give_up => @add(Find { answer: puzzle.solution(@answers()), is_late: true, was_shown: true })
    :answer(answer) => {
      if puzzle.accepts(@answers() + [answer]) {
        @add(Find { answer, is_late: @hints > 0 or not @misses.is_empty() })
      } else {
        @misses.push(diagnose(puzzle, @answers(), answer))
      }
    }
  }
}

fn Attempt.add(edit self, find: Find) {
  @finds.push(find)
  @misses.clear()
  @hints = 0
}

fn diagnose(puzzle: Puzzle, found: [Answer], answer: Answer) -> Miss {
  places = puzzle.places_after(found)
  if places.has(answer.place) { return :wrong_cause(answer.cause) }
  if answer.place < places[0] { return :too_early }

  is_first_of_two = found.is_empty() and puzzle.slip_count() == 2
  if is_first_of_two and puzzle.planted.places(1).has(answer.place) {
    :second_first
  } else {
    :too_far
  }
}
