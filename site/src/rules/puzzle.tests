import ./chart { from_drawing, from_symbols }

// Three repeats of `.\o...` between edges of one stitch, spoiled so that it looks like `fabric`.
pub fn sample(fabric: Str, stage: Stage) -> Puzzle {
  chart = from_drawing([`.|.\o...|.`, `.|......|.`], 3) else panic("the rows fit")
  readings = readings_of(chart.rows[1].stitches(), from_symbols(fabric), stage)
  Puzzle(chart, 1, stage, readings[0])
}

fn counts(puzzle: Puzzle) -> List<(Int, Int)> {
  puzzle.marked_sections().map(section => (section.count, section.chart_count))
}

test "markers narrow down a wrong count, and fewer of them narrow it less" {
  fabric = `. .\o... .\... .\o... .`
  expect counts(sample(fabric, :every_repeat)) == [(1, 1), (6, 6), (5, 6), (6, 6), (1, 1)]
  expect counts(sample(fabric, :one_marker)) == [(12, 13), (7, 7)]
  expect counts(sample(fabric, :no_markers)) == [(19, 20)]
}

test "both the place and the cause have to be right" {
  puzzle = sample(`. .\o... ./o... .\o... .`, :no_markers)
  expect puzzle.accepts([Answer { place: 11, cause: :wrong_lean }])
  expect not puzzle.accepts([Answer { place: 10, cause: :wrong_lean }])
  expect not puzzle.accepts([Answer { place: 12, cause: :wrong_lean }])
  expect not puzzle.accepts([Answer { place: 11, cause: :swapped }])
}

test "an extra plain stitch is accepted anywhere in its run, wherever it was planted" {
  puzzle = sample(`. .\o... \o.... .\o... .`, :no_markers)
  expect puzzle.places_after([]) == [6, 7, 8, 9, 10, 11]
  expect puzzle.accepts([Answer { place: each(6..=11), cause: :miscount }])
}

test "the slips of a pair are answered in the order they were knitted" {
  puzzle = sample(`. ...o... .\o... .\... .`, :pair)
  first = Answer { place: 4, cause: :missed_yarn_over }
  second = Answer { place: 16, cause: :missed_decrease }
  expect puzzle.accepts([first]) and puzzle.accepts([first, second])
  expect not puzzle.accepts([second]) and not puzzle.accepts([first, first])
  expect puzzle.places_after([first]) == [16, 17]
}
