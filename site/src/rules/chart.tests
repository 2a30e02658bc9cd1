test "a drawing is read from the bottom up, and from right to left" {
  chart = from_drawing([`.|.o^o|..`, `.|\o..|o.`], 2) else panic("the rows fit")
  expect chart.rows.map(row => row.number) == [1, 3]
  expect chart.rows[0].instructions() == "k1, yo, [k2, yo, ssk] 2 times, k1"
  expect chart.rows[1].stitches() == from_symbols(". .o^o .o^o ..")
  expect chart.rows[1].boundaries() == [2, 6, 10]
}

test "a row that doesn't fit the one below is refused" {
  expect from_drawing([`.|./.|.`, `.|...|.`], 2) is none
  expect from_drawing([`.|...|.`, `.|...|o.`], 2) is none
  expect from_drawing([`.|...|.`, `.o|...|.`], 2) is none
}

test "a row is refused if only its total fits, since its markers would have to move" {
  expect from_drawing([`..|...|.`, `.|...|..`], 2) is none
}
