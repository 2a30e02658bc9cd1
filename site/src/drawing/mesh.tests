import ../rules/chart { from_symbols }
import ../rules/deal { fair_slips }
import ../rules/patterns { Pattern }
import ../rules/puzzle { rows_below }
import ../rules/reading { Reading }

test "a plain row lies under each charted row, and each loop is used once" {
  mesh = Mesh([from_symbols(`.o..`), from_symbols(`.\o.`)])
  expect mesh.courses.map(course => course.knots.size) == [3, 4, 4, 4]
  expect mesh.courses.map(course => course.loops.size) == [0, 3, 4, 4]
  expect mesh.courses[2].loops.map(strand => strand.made_by) == from_symbols(`.o..`)
  expect mesh.courses[3].loops.map(strand => strand.used_by) == from_symbols(`.\\.`)
}

// The drill depends on this: the springs must never pull a decrease upright, or the wrong way.
fn expect_readable(mesh: Mesh) {
  knots = mesh.on_needle()
  for at in 1..knots.size { expect knots[at - 1].at.x - knots[at].at.x > 30.0 }

  for course in mesh.courses {
    for strand in course.loops {
      lean = strand.head.x - strand.base.x
      if not strand.is_in_front { continue }
      if strand.used_by is :k2tog | :k3tog { expect lean > 15.0 }
      if strand.used_by is :ssk | :sk2p { expect lean < -15.0 }
      if strand.used_by == :cdd { expect lean.abs() < 12.0 }
    }
  }
}

test "with any slip in any row, the stitches are apart and each decrease leans its own way" {
  set_time_limit(120s)
  rows = Pattern.all[each(0..Pattern.all.size)].chart().rows
  for at in rows_below..rows.size {
    below = rows[at - rows_below..at].map(row => row.stitches())
    for first in fair_slips(rows[at]) {
      expect_readable(Mesh(below + [Reading { first }.knit(rows[at].stitches())]))
    }
  }
}
