// Shows that an attempt still follows her moves after one more.
part of attempt

// What one move does.
spec fn is_played(before: Attempt, after: Attempt, puzzle: Puzzle, move: Move) -> Bool {
  if before.is_solved(puzzle) { return after == before }
  if not ends_search(puzzle, before.finds.map(find => find.answer), move) {
    return after.finds == before.finds and (after.hints > 0 or after.misses.size > 0)
  }

  after.finds.size == before.finds.size + 1
    and after.finds[..before.finds.size] == before.finds
    and is_find(after.finds[before.finds.size], move, before.hints + before.misses.size)
    and after.hints == 0
    and after.misses.size == 0
}

proof fn one_more_move(before: Attempt, after: Attempt, puzzle: Puzzle, moves: [Move], move: Move) {
  require before.follows(puzzle, moves) and is_played(before, after, puzzle, move)
  claim after.follows(puzzle, moves + [move])

  search_goes_on(puzzle, [], moves, move)
  if search_end(puzzle, [], moves) is some(first) {
    prove (moves + [move])[first + 1..] == moves[first + 1..] + [move]
    search_goes_on(puzzle, [before.finds[0].answer], moves[first + 1..], move)
    prove if before.finds.size == 1 {
      before.finds.map(find => find.answer) == [before.finds[0].answer]
    }
  } else {
    prove before.finds.map(find => find.answer) == []
  }
}

proof fn search_goes_on(puzzle: Puzzle, found: [Answer], moves: [Move], move: Move) {
  spec now = search_end(puzzle, found, moves + [move])
  claim if search_end(puzzle, found, moves) is some(at) {
    now == some(at)
  } else if ends_search(puzzle, found, move) {
    now == some(moves.size)
  } else {
    now is none
  }
}
