fn finish_row(edit drill: Drill, is_late: Bool, seed: u32) {
  puzzle = deal(drill.order())
  for _ in 0..puzzle.slip_count() {
    if is_late { drill.play(:hint) }
    drill.play(:answer(puzzle.solution(Attempt(puzzle, drill.moves).answers())))
  }

  drill.advance(seed)
}

test "a slip that's always late returns with 4 markers, then 1, then none, then in a pair" {
  var drill = Drill(), met = List<(Int, Int)>()
  for row in 0..16 {
    is_late = drill.order().cause == :extra_yarn_over
    puzzle = deal(drill.order())
    if is_late {
      met.push((puzzle.marked_sections().size - 1, puzzle.slip_count()))
    }

    finish_row(edit drill, is_late, u32(row * 7919))
  }

  expect met[..4] == [(4, 1), (1, 1), (0, 1), (0, 2)]
}

test "a knitter who's never late masters every slip" {
  set_time_limit(120s)
  var drill = Drill()
  for row in 0..70 { finish_row(edit drill, false, u32(row * 7919)) }
  expect drill.schedule.cards.all(card => card.is_mastered())
  expect drill.tally == Tally { rows: 70, on_time: 70 }
}

test "a knitter who's always late still meets every slip" {
  set_time_limit(120s)
  var drill = Drill()
  for row in 0..50 { finish_row(edit drill, true, u32(row * 7919)) }
  expect drill.schedule.cards.all(card => card.stage != :every_repeat)
  expect drill.tally == Tally { rows: 50, on_time: 0 }
}

test "an unsolved row can't be skipped, and a solved one counts once" {
  var drill = Drill()
  drill.play(:hint)
  drill.advance(5)
  expect drill.order() == Drill().order() and drill.moves == [:hint]
  drill.play(:give_up)
  drill.advance(5)
  drill.advance(6)
  expect drill.tally.rows == 1 and drill.seed == 5 and drill.pattern != :chevron
}

test "each slip of a pair goes back into the queue on its own merits" {
  var drill = Drill()
  while drill.order().stage != :pair { finish_row(edit drill, true, 0) }

  puzzle = deal(drill.order())
  drill.play(:answer(puzzle.solution([])))
  drill.play(:give_up)
  standing = drill.standing()
  expect standing.results.map(result => (result.card.cause, result.is_late))
    == [(puzzle.planted.slips()[0].cause, false), (puzzle.planted.slips()[1].cause, true)]
  expect standing.tally.on_time == 0
}
