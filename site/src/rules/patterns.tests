import ./stitch { made, used }

test "every row of every pattern uses just the stitches that the row below made" {
  rows = Pattern.all[each(0..Pattern.all.size)].chart().rows
  for at in 1..rows.size {
    expect used(rows[at].stitches()) == made(rows[at - 1].stitches())
  }
}

test "the horseshoe is the one in the stitch dictionaries" {
  rows = Pattern.horseshoe.chart().rows
  expect rows[0].instructions() == "k2, [yo, k3, sk2p, k3, yo, k1] 3 times, k1"
  expect rows[3].instructions() == "k2, [k3, yo, sk2p, yo, k4] 3 times, k1"
}

test "the shawl grows by two stitches in each charted row" {
  expect Pattern.shawl_wing.chart().rows.map(row => made(row.stitches()))
    == [25, 27, 29, 31, 33, 35]
}
