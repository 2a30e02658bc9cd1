import ./chart { from_symbols }
import ./reading { single_readings }

test "each example shows its own slip, and no other" {
  cause = Cause.all[each(0..Cause.all.size)]
  (charted, worked) = example(cause)
  readings = single_readings(from_symbols(charted), from_symbols(worked))
  expect not readings.is_empty() and readings.all(reading => reading.first.cause == cause)
}

test "a miscount's account says which way the motif moved" {
  late = single_readings(from_symbols(`..\o..`), from_symbols(`.\o...`))
  early = single_readings(from_symbols(`..\o..`), from_symbols(`...\o.`))
  expect late.all(reading => account(reading.first).starts_with("One knit too many"))
  expect early.all(reading => account(reading.first).starts_with("One knit too few"))
  expect (late.size, early.size) == (3, 2)
}
