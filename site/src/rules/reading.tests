import ./cause { Cause }
import ./chart { from_symbols }

// Each single slip that explains the fabric, as its cause and the places that show it.
fn explanations(row: Str, fabric: Str) -> List<(Cause, List<Int>)> {
  readings = single_readings(from_symbols(row), from_symbols(fabric))
  readings.map(reading => (reading.first.cause, reading.places(0)))
}

test "a wrong lean has one explanation" {
  expect explanations(`.o/.\o.`, `.o\.\o.`) == [(:wrong_lean, [4])]
}

test "a missed yarn over shows on both sides of its gap" {
  expect explanations(`..\o..`, `..\..`) == [(:missed_yarn_over, [1, 2])]
}

test "either half of a double yarn over may be the one that was missed" {
  expect explanations(`.\oo/.`, `.\o/.`)
    == [(:missed_yarn_over, [1, 2]), (:missed_yarn_over, [2, 3])]
}

test "any stitch of a run that's too long may be the extra one" {
  expect explanations(`.\o..`, `\o...`)
    == [(:miscount, [0, 1]), (:miscount, [1, 2]), (:miscount, [2, 3])]
}

test "a row that follows its chart has no slip" { expect explanations(`.o/.\o.`, `.o/.\o.`) == [] }

test "the second slip of a pair is placed in the fabric, which the first has moved along" {
  readings = paired_readings(from_symbols(`.o/...\o.`), from_symbols(`.o.....\.`))
  expect readings.map(reading => reading.slips().map(slip => slip.cause))
    == [[:missed_yarn_over, :missed_decrease]]
  expect readings[0].places(0) == [0, 1]
  expect readings[0].places(1) == [5, 6]
}
