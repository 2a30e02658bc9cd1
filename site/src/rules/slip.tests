import ./chart { from_symbols }

// What each slip with this cause makes of the row, in the order that they'd be knitted.
fn outcomes(symbols: Str, cause: Cause) -> List<List<Stitch>> {
  row = from_symbols(symbols)
  slips = slips_in(row).filter(slip => slip.cause == cause)
  slips.map(slip => row[..slip.at] + slip.worked + row[slip.end()..])
}

fn rows(drawn: [Str]) -> List<List<Stitch>> { drawn.map(from_symbols) }

test "a yarn over can be added before any stitch, and missed only where the chart has one" {
  expect outcomes(`.\o`, :extra_yarn_over) == rows([`.\oo`, `.\oo`, `.o\o`])
  expect outcomes(`o/.\o`, :missed_yarn_over) == rows([`o/.\`, `/.\o`])
}

test "a missed decrease leaves its stitches to be knitted" {
  expect outcomes(`<./.\`, :missed_decrease) == rows([`<./...`, `<....\`, `/../.\`])
}

test "an extra decrease needs two plain stitches, and a drop needs one" {
  expect outcomes(`.o..`, :extra_decrease) == rows([`.o/`])
  expect outcomes(`./.`, :dropped_stitch) == rows([`./x`, `x/.`])
}

test "a decrease can lean the wrong way, or change places with its yarn over" {
  expect outcomes(`^/\`, :wrong_lean) == rows([`^//`, `^\\`, `>/\`])
  expect outcomes(`.o<o.`, :swapped) == rows([`.oo<.`, `.<oo.`])
  expect outcomes(`.oo.`, :swapped) == []
}

test "a miscount moves the next motif by one stitch, either way" {
  expect outcomes(`.\o.`, :miscount) == rows([`\o..`, `..\o`, `\o..`])
  expect outcomes(`....`, :miscount) == []
}
