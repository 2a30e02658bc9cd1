// Works out where each stitch lies. Stitches are joined by springs to their neighbors and to the
// loops that they were knitted through, so holes open and columns lean as they do in real lace.
import ../rules/stitch { Stitch, used }

pub const stitch_width = 40.0
pub const row_height = 28.0

// The needle's row and the one that's being read are stretched a little, as a knitter would tug
// them down to see them.
const stretch = 9.0

// More rounds than this make no difference to the eye.
const settling_rounds = 120

// The needle's row is at y = 0, with the fabric below it, and the middle of each row is near x = 0.
pub data Point { x: F64, y: F64 }

pub fn Point.plus(self, x: F64, y: F64) -> Point { Point { x: @x + x, y: @y + y } }

// The point at which a stitch is drawn through the loops below it.
pub data Knot { stitch: Stitch, at: Point }

// A loop runs from the knot that made it up to the knot that used it. Where a decrease gathers
// several, only one lies in front, and that's what gives it its lean.
pub data Loop { made_by: Stitch, used_by: Stitch, base: Point, head: Point, is_in_front: Bool }

// A row's knots, and the loops of the row below that they use. Both go from right to left.
pub data Course { knots: List<Knot>, loops: List<Loop> }

// The courses go from the bottom up, and the last is on the needle. The one at `read_level` is the
// row that's being read. A stitch that's left over is still on the other needle.
pub data Mesh { courses: List<Course>, read_level: Size, left_over: Knot? }

pub fn Mesh.on_needle(self) -> [Knot] { @courses[@courses.size - 1].knots }

pub fn Mesh.being_read(self) -> [Knot] { @courses[@read_level].knots }

// How far below the needle's row the one that's being read is.
pub fn Mesh.depth(self) -> F64 { @being_read()[0].at.y }

// The x of the gap in the row that's being read, just before this position or at the row's end.
pub fn Mesh.edge(self, position: Int) -> F64 { gap_x(@being_read(), position) }

pub fn Mesh.needle_edge(self, position: Int) -> F64 { gap_x(@on_needle(), position) }

pub fn Mesh.needle_end(self) -> F64 { @needle_edge(@on_needle().size) }

fn gap_x(knots: [Knot], position: Int) -> F64 {
  if position == 0 { return knots[0].at.x + stitch_width / 2.0 }
  if position == knots.size { return knots[position - 1].at.x - stitch_width / 2.0 }
  (knots[position - 1].at.x + knots[position].at.x) / 2.0
}

// The x of an edge down at the feet of the stitches, where they may have leaned aside.
pub fn Mesh.foot_edge(self, position: Int) -> F64 {
  loops = @courses[@read_level].loops
  passed = @being_read()[..position].sum(knot => knot.stitch.uses)
  if passed == 0 { return loops[0].base.x + stitch_width / 2.0 }
  if passed == loops.size { return loops[passed - 1].base.x - stitch_width / 2.0 }
  (loops[passed - 1].base.x + loops[passed].base.x) / 2.0
}

// Each charted row has a plain one under it, which was purled on the way back. The row that's being
// read is the last of them, or the one before if it's off the needle.
pub fn Mesh.new(charted: [List<Stitch>], is_off_needle: Bool = false) -> Mesh {
  var rows: List<List<Stitch>> = [List.filled(used(charted[0]), Stitch.knit), charted[0]]
  for at in 1..charted.size {
    purled = charted[at - 1].map(stitch => if stitch == :dropped { stitch } else { Stitch.knit })
    rows.extend([purled, with_ladder(charted[at], purled)])
  }

  top = rows.size - 1
  read_level = if is_off_needle { top - 2 } else { top }
  var points = List.filled_by(rows.size, level => {
    stretches = Set.of([top, read_level]).count(stretched => level < stretched)
    spread(rows[level].size, F64(top - level) * row_height + F64(stretches) * stretch)
  })

  joins = List.filled_by(rows.size, level => {
    if level == 0 { List<Join>() } else { joins_between(rows[level - 1], rows[level]) }
  })

  is_one_left = joins[top].size < rows[top - 1].size
  for _ in 0..settling_rounds {
    settle(edit points, rows, joins)
    if is_one_left { part_needles(edit points) }
  }

  courses = List.filled_by(rows.size, level => course(level, rows, joins[level], points))
  left_over = if is_one_left { courses[top - 1].knots.last() } else { none }
  Mesh { courses, read_level, left_over }
}

// Above a dropped stitch, each row has a bare rung, which is drawn as a dropped stitch too. It goes
// before the first stitch that stands beyond the ladder.
fn with_ladder(row: [Stitch], below: [Stitch]) -> List<Stitch> {
  ladder = below.find(:dropped) else return row
  for at, stitch in row {
    // A yarn over stands in the room that its decrease has left.
    last_shaped = row[..at].last_where(other => other != :knit) else Stitch.knit
    stands_back = if stitch == :yarn_over and last_shaped.is_decrease() { 1 } else { 0 }
    if used(row[..at]) + home_loop(stitch) - stands_back >= ladder {
      return row[..at] + [Stitch.dropped] + row[at..]
    }
  }

  row + [Stitch.dropped]
}

// Which of its loops a stitch stands over, counting from the right.
table home_loop(stitch: Stitch) -> Int {
  :ssk or :k3tog or :sk2p or :cdd => 1
  else                            => 0
}

// An evenly spaced row, which is where the springs start from.
fn spread(count: Size, y: F64) -> List<Point> {
  List.filled_by(count, at => Point { x: (F64(count - 1) / 2.0 - F64(at)) * stitch_width, y })
}

// Stitch `upper` uses the loop of stitch `lower` in the row below, as the `nth` that it gathers. A
// rung is joined to the one below it in the same way, though there's no loop between them.
data Join { lower: Size, upper: Size, nth: Int }

fn joins_between(below: [Stitch], row: [Stitch]) -> List<Join> {
  require 0 <= below.size - used(row) <= 1

  ladder = below.find(:dropped)
  loops = List.filled_by(below.size, at => at).filter(at => some(at) != ladder)
  var joins = List<Join>(), taken = 0
  for upper, stitch in row {
    if stitch == :dropped and ladder is some(lower) {
      joins.push(Join { lower, upper, nth: 0 })
      continue
    }

    for nth in 0..stitch.uses { joins.push(Join { lower: loops[taken + nth], upper, nth }) }
    taken += stitch.uses
  }

  joins
}

// Which of its loops a stitch has in front, counting from the right.
table front_loop(stitch: Stitch) -> Int {
  :k2tog or :cdd => 1
  :k3tog         => 2
  else           => 0
}

// How far to the right of its base a loop's head is at rest, in stitches.
table slant(stitch: Stitch, nth: Int) -> F64 {
  :k2tog                  | 0 => -0.25
  :k2tog                  | _ => 0.7
  :ssk                    | 0 => -0.7
  :ssk                    | _ => 0.25
  :k3tog or :sk2p or :cdd | 0 => -0.8
  :k3tog or :sk2p or :cdd | 2 => 0.8
  _                       | _ => 0.0
}

fn settle(edit points: List<List<Point>>, rows: [List<Stitch>], joins: [List<Join>]) {
  for level, row in rows {
    for at in 1..row.size {
      gap = points[level][at - 1].x - points[level][at].x
      pull = (gap - spacing(row[at - 1], row[at])) * 0.4
      points[level][at - 1].x -= pull
      points[level][at].x += pull
    }

    for join in joins[level] {
      stitch = row[join.upper]
      gap = points[level][join.upper].x - points[level - 1][join.lower].x
      strain = gap - slant(stitch, join.nth) * stitch_width

      // The needle's grip keeps its own stitches more evenly spaced.
      points[level][join.upper].x -= strain * (if level == rows.size - 1 { 0.06 } else { 0.12 })

      // A lean has to be plain to see, so the plain row below gives way to it.
      shows_lean = stitch.is_decrease() and join.nth == front_loop(stitch)
      points[level - 1][join.lower].x += strain * (if shows_lean { 0.6 } else { 0.12 })
    }
  }
}

// The two needles are held apart, so that the last stitch on one is clear of the first on the
// other.
fn part_needles(edit points: List<List<Point>>) {
  top = points.size - 1
  (last, left_over) = (points[top].size - 1, points[top - 1].size - 1)
  pull = (points[top][last].x - points[top - 1][left_over].x - 1.4 * stitch_width) * 0.3
  points[top][last].x -= pull * 0.3
  points[top - 1][left_over].x += pull
}

fn spacing(right: Stitch, left: Stitch) -> F64 { stitch_width * (width(right) + width(left)) / 2.0 }

// A hole and a bulky decrease both take more room than a plain stitch.
table width(stitch: Stitch) -> F64 {
  :knit or :dropped            => 1.0
  :yarn_over or :k2tog or :ssk => 1.15
  else                         => 1.35
}

fn course(level: Size, rows: [List<Stitch>], joins: [Join], points: [List<Point>]) -> Course {
  row = rows[level]
  knots = List.filled_by(row.size, at => Knot { stitch: row[at], at: points[level][at] })
  loops = joins.filter(join => rows[level - 1][join.lower] != :dropped).map(join => Loop {
    made_by: rows[level - 1][join.lower],
    used_by: row[join.upper],
    base: points[level - 1][join.lower],
    head: points[level][join.upper],
    is_in_front: join.nth == front_loop(row[join.upper]),
  })

  Course { knots, loops }
}
