// Draws a piece of knitting on its needle, inside an <svg>. What's furthest back is drawn first.
import ../drawing/mesh { Course, Knot, Loop, Mesh, Point }
import ../drawing/yarn

pub view Knitting(mesh: Mesh) {
  <g class="knitting" class.lit-needle={is_lit(mesh, mesh.courses.size)} aria-hidden="true">
    for level, course in mesh.courses key level {
      <Strand path={yarn.running_thread(course)} is_behind={true}/>
      <g class.lit={level == mesh.read_level + 1}><Strand path={yarn.arches(course)}/></g>
      // The needle draws the rung that's under it.
      if level < mesh.courses.size - 1 and course.knots.first_where(is_dropped) is some(knot) {
        <g class="rung"><Strand path={yarn.rung(knot)} is_behind={true}/></g>
      }
    }
    <Needle knots={mesh.on_needle()}/>
    if mesh.left_over is some(knot) { <OtherNeedle knot={knot}/> }
    for level, course in mesh.courses key level {
      <Loops course={course} is_last={level == mesh.courses.size - 1} is_lit={is_lit(mesh, level)}/>
    }
    for at, knot in mesh.on_needle() key at {
      if knot.stitch != :yarn_over { <LiveLoop knot={knot}/> }
    }
  </g>
}

// The row that's being read shows in the loops that it uses, and in those that it makes.
fn is_lit(mesh: Mesh, level: Int) -> Bool { 0 <= level - mesh.read_level <= 1 }

fn is_dropped(knot: Knot) -> Bool { knot.stitch == :dropped }

view Needle(knots: [Knot]) {
  // It runs well past the right of any picture.
  live right = knots[0].at.x + 900.0
  live point = knots[knots.size - 1].at.x - 74.0

  for at, knot in knots key at {
    <Strand path={yarn.behind_needle(knot)} is_behind={true}/>
  }
  <path class="needle" d={yarn.needle(@point, @right)}/>
  <path class="needle-shine" d="M{@point + 40.0} {yarn.needle_y - 4.0}H{@right}"/>
  for at, knot in knots key at {
    if knot.stitch == :yarn_over { <LiveLoop knot={knot}/> }
  }
}

// The needle that she was knitting from points the other way, and slopes down out of the picture.
view OtherNeedle(knot: Knot) {
  live origin = Knot { ..knot, at: Point { x: 0.0, y: 0.0 } }

  <g transform="translate({knot.at.x} {knot.at.y}) rotate(-32)">
    <Strand path={yarn.behind_needle(@origin)} is_behind={true}/>
    <g transform="scale(-1 1)">
      <path class="needle" d={yarn.needle(-36.0, 900.0)}/>
      <path class="needle-shine" d="M4 {yarn.needle_y - 4.0}H900"/>
    </g>
    <g class="left-over"><Strand path={yarn.over_needle(@origin)}/></g>
  </g>
}

view LiveLoop(knot: Knot) {
  if knot.stitch != :dropped {
    <g class="live"><Strand path={yarn.over_needle(knot)}/></g>
  }
}

view Loops(course: Course, is_last: Bool, is_lit: Bool) {
  live loops = course.loops
    .filter(strand => strand.made_by != :yarn_over)
    .sorted_by(strand => Int(layer(strand)))

  <g class="course" class.last={is_last} class.lit={is_lit}>
    for at, strand in @loops key at {
      <g class="{layer(strand).name}-loop">
        if strand.used_by == :dropped {
          <Strand path={yarn.loose_loop(strand)}/>
        } else {
          <path class="legs" d={yarn.knit_outline(strand)}/>
          <path class="plies" d={yarn.knit_plies(strand)}/>
        }
      </g>
    }
  </g>
}

// A decrease hides some of its loops behind the plain ones, and leans one over the top of them.
type Layer = hidden | plain | leaning

fn layer(strand: Loop) -> Layer {
  if not strand.is_in_front {
    :hidden
  } else if strand.used_by.is_decrease() {
    :leaning
  } else {
    :plain
  }
}

// A length of yarn, with a darker edge.
view Strand(path: Str, is_behind: Bool = false) {
  <path class="strand-edge" d={path}/>
  <path class="strand" class.behind={is_behind} d={path}/>
}
