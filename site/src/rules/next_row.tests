import ./chart { from_symbols }

test "only a row that's a loop short loses its last stitch" {
  row = from_symbols(`.o/.\o.`)
  expect worked_into(row, 6) == from_symbols(`o/.\o.`)
  expect worked_into(row, 7) == row and worked_into(row, 8) == row
}

test "the sound start is the same whichever of two yarn overs was missed or added" {
  expect sound_start(from_symbols(`.\oo/.`), from_symbols(`.\o/.`)) == from_symbols(`o/.`)
  expect sound_start(from_symbols(`.\o/.`), from_symbols(`.\oo/.`)) == from_symbols(`o/.`)
  expect sound_start(from_symbols(`..`), from_symbols(`.x`)) == []
}

test "a yarn over uses no loop and may stay, but a decrease goes if any of its loops is unsound" {
  needle = from_symbols(`.o/.\o.`)
  expect List.filled_by(8, sound => to_unknit(needle, sound)) == [7, 5, 5, 4, 3, 3, 1, 0]
}
