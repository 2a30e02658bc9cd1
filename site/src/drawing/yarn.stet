// The shapes that yarn makes in knitting, as SVG paths.
import ./mesh { Course, Knot, Loop, Point, stitch_width }

// The middle of the needle.
pub const needle_y = -30.0

fn xy(point: Point) -> Text { "{point.x.to_fixed(1)} {point.y.to_fixed(1)}" }

fn curve(from: Point, first: Point, second: Point, to: Point) -> Text {
  "M{xy(from)}C{xy(first)} {xy(second)} {xy(to)}"
}

// A point that's `along` of the way from one point to another, and `aside` to the right of that.
fn between(from: Point, to: Point, along: F64, aside: F64) -> Point {
  (x, y) = (to.x - from.x, to.y - from.y)
  length = (x * x + y * y).sqrt()
  from.plus(x * along - y / length * aside, y * along + x / length * aside)
}

// The ends of a loop's two legs, which make the V of a knit stitch.
fn legs(strand: Loop) -> List<(Point, Point)> {
  lean = (strand.head.x - strand.base.x) / stitch_width
  [-1.0, 1.0].map(side => {
    (strand.base.plus(side * 3.0, 6.0), strand.head.plus(side * 15.0, side * lean * 7.0 - 7.0))
  })
}

// Each leg is a leaf, since the yarn dips behind its neighbors at both ends.
pub fn knit_outline(strand: Loop) -> Text {
  legs(strand).map(((foot, tip)) => leaf(foot, tip)).join("")
}

fn leaf(foot: Point, tip: Point) -> Text {
  up = curve(foot, between(foot, tip, 0.04, 11.0), between(foot, tip, 0.96, 11.0), tip)
  "{up}C{xy(between(foot, tip, 0.96, -11.0))} {xy(between(foot, tip, 0.04, -11.0))} {xy(foot)}Z"
}

// The twist of the yarn's plies, as short strokes across each leg.
pub fn knit_plies(strand: Loop) -> Text {
  legs(strand)
    .flat_map(((foot, tip)) => {
      [0.16, 0.36, 0.56].map(along => {
        "M{xy(between(foot, tip, along, -4.5))}L{xy(between(foot, tip, along + 0.26, 4.5))}"
      })
    })
    .join("")
}

// A yarn over has nothing under it, so it arches over a hole. Two in a row share one wide arch.
pub fn arches(course: Course) -> Text {
  var path = "", start = 0
  for at, last in course.loops {
    if last.made_by != :yarn_over {
      start = at + 1
    } else if course.loops.get(at + 1)?.made_by != some(:yarn_over) {
      first = course.loops[start]
      (right, left) = (first.base.plus(27.0, 8.0), last.base.plus(-27.0, 8.0))
      path.add(curve(right, first.head.plus(28.0, -9.0), last.head.plus(-28.0, -9.0), left))
    }
  }

  path
}

// Nothing holds a dropped stitch open, so its loop stands up by itself.
pub fn loose_loop(strand: Loop) -> Text {
  foot = strand.base
  curve(foot.plus(3.0, 3.0), foot.plus(34.0, -38.0), foot.plus(-34.0, -38.0), foot.plus(-3.0, 3.0))
}

// The yarn that runs behind the fabric from one stitch to the next. It shows only where they've
// been pulled apart, as at the bottom of a hole.
pub fn running_thread(course: Course) -> Text {
  var path = ""
  for at in 1..course.knots.size {
    (right, left) = (course.knots[at - 1], course.knots[at])
    if is_anchored(right) and is_anchored(left) {
      path.add(curve(right.at, right.at.plus(-8.0, 10.0), left.at.plus(8.0, 10.0), left.at))
    }
  }

  path
}

fn is_anchored(knot: Knot) -> Bool { knot.stitch is not :yarn_over | :dropped }

// The half of a live loop that crosses the front of the needle.
pub fn over_needle(knot: Knot) -> Text {
  (at, top) = (knot.at, knot.at.plus(0.0, needle_y - 15.0))
  match knot.stitch {
    :yarn_over =>
      curve(at.plus(26.0, -3.0), at.plus(8.0, -10.0), top.plus(4.0, 2.0), top.plus(-7.0, 0.0))
    :dropped => ""
    else => curve(at.plus(1.0, 0.0), at.plus(9.0, -18.0), top.plus(9.0, 0.0), top.plus(-1.0, 0.0))
  }
}

// The half that comes down behind it. A dropped stitch leaves a bare rung of yarn there instead.
pub fn behind_needle(knot: Knot) -> Text {
  (at, top) = (knot.at, knot.at.plus(0.0, needle_y - 15.0))
  match knot.stitch {
    :yarn_over =>
      curve(top.plus(-7.0, 0.0), top.plus(-17.0, 0.0), at.plus(-8.0, -12.0), at.plus(-26.0, -3.0))
    :dropped => rung(knot)
    else =>
      curve(top.plus(-1.0, 0.0), top.plus(-10.0, 0.0), at.plus(-11.0, -18.0), at.plus(-2.0, 0.0))
  }
}

// The bare yarn that crosses where a dropped stitch should be.
pub fn rung(knot: Knot) -> Text {
  "M{xy(knot.at.plus(stitch_width, -9.0))}L{xy(knot.at.plus(-stitch_width, -9.0))}"
}

// A needle from `right` to its point at `left`.
pub fn needle(left: F64, right: F64) -> Text {
  (top, bottom) = (needle_y - 10.0, needle_y + 10.0)
  "M{right} {top}H{left + 46.0}Q{left + 20.0} {top} {left} {needle_y - 2.0}v4"
    + "Q{left + 20.0} {bottom} {left + 46.0} {bottom}H{right}Z"
}
