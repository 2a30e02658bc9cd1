import ../rules/chart { from_symbols }
import ../rules/deal { fair_slips }
import ../rules/next_row { worked_into }
import ../rules/patterns { Pattern }
import ../rules/puzzle { rows_below }
import ../rules/reading { Reading }
import ../rules/stitch { made }

test "a plain row lies under each charted row, and each loop is used once" {
  mesh = Mesh([from_symbols(`.o..`), from_symbols(`.\o.`)])
  expect mesh.courses.map(course => course.knots.size) == [3, 4, 4, 4]
  expect mesh.courses.map(course => course.loops.size) == [0, 3, 4, 4]
  expect mesh.courses[2].loops.map(strand => strand.made_by) == from_symbols(`.o..`)
  expect mesh.courses[3].loops.map(strand => strand.used_by) == from_symbols(`.\\.`)
}

// The drill depends on this: the springs must never pull a decrease upright, or the wrong way.
fn expect_readable(mesh: Mesh) {
  for knots in [mesh.on_needle(), mesh.being_read()] {
    for at in 1..knots.size { expect knots[at - 1].at.x - knots[at].at.x > 30.0 }
  }

  for course in mesh.courses {
    for strand in course.loops {
      lean = strand.head.x - strand.base.x
      if not strand.is_in_front { continue }
      if strand.used_by is :k2tog | :k3tog { expect lean > 15.0 }
      if strand.used_by is :ssk | :sk2p { expect lean < -15.0 }
      if strand.used_by == :cdd { expect lean.abs() < 12.0 }
    }
  }
}

test "with any slip in any row, the stitches are apart and each decrease leans its own way" {
  set_time_limit(120s)
  rows = Pattern.all[each(0..Pattern.all.size)].chart().rows
  for at in rows_below..rows.size {
    below = rows[at - rows_below..at].map(row => row.stitches())
    for first in fair_slips(rows[at]) {
      expect_readable(Mesh(below + [Reading { first }.knit(rows[at].stitches())]))
    }
  }
}

// Each loop that the spoiled row made is purled once, and each of those is then knitted once, in
// order, or is the one left over.
fn expect_each_loop_used_once(mesh: Mesh) {
  [.., spoiled, purled, last] = mesh.courses else panic("there are three courses")
  left_over = if mesh.left_over is some(knot) { [knot.at] } else { List<Point>() }
  expect purled.loops.map(strand => strand.base) == live_points(spoiled)
  expect last.loops.map(strand => strand.base) + left_over == live_points(purled)
}

fn live_points(course: Course) -> List<Point> {
  course.knots.filter(knot => knot.stitch != :dropped).map(knot => knot.at)
}

// A rung in each of the top three courses, each over the last. The ladder leans with the columns
// beside it, which in the horseshoe is by just over half a stitch.
fn expect_ladder(mesh: Mesh) {
  rungs = mesh.courses.flat_map(course => course.knots.filter(knot => knot.stitch == :dropped))
  expect rungs.size == 3 and rungs[2].at.y == 0.0
  for at in 1..3 {
    expect (rungs[at].at.x - rungs[at - 1].at.x).abs() < stitch_width * 0.6
  }
}

test "with any slip off the needle, both rows can be read, and every loop is accounted for" {
  set_time_limit(120s)
  rows = Pattern.all[each(0..Pattern.all.size)].chart().rows
  for at in rows_below..rows.size {
    below = rows[at - rows_below..at - 1].map(row => row.stitches())
    for first in fair_slips(rows[at - 1]) {
      spoiled = Reading { first }.knit(rows[at - 1].stitches())
      mesh = Mesh(
        below + [spoiled, worked_into(rows[at].stitches(), made(spoiled))],
        is_off_needle: true,
      )
      expect mesh.being_read().map(knot => knot.stitch) == spoiled
      expect (mesh.left_over is not none) == (first.cause.count_change == 1)
      expect_readable(mesh)
      expect_each_loop_used_once(mesh)
      if first.cause == :dropped_stitch { expect_ladder(mesh) }
    }
  }
}
