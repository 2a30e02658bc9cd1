// The stitch markers on the needle, and the count between each and the next.
import ../drawing/mesh { Mesh }
import ../drawing/yarn { needle_y, over_needle }
import ../rules/puzzle { Section }

const bracket_y = -68.0

pub view Markers(mesh: Mesh, sections: [Section]) {
  for at, section in sections key at {
    right = mesh.needle_edge(section.from)

    // The last runs to the needle's end, since a ladder's rung takes up room but isn't a stitch.
    left = if at == sections.size - 1 { mesh.needle_end() } else { mesh.needle_edge(section.to) }
    <g class="section" class.off={section.count != section.chart_count}>
      <path d={bracket(left, right)}/>
      <text class="count" x={(left + right) / 2.0} y={bracket_y - 10.0}>
        {count_label(section)}
      </text>
    </g>
    if at > 0 { <Marker x={right}/> }
  }
}

fn bracket(left: F64, right: F64) -> Text { "M{left + 6.0} {bracket_y + 7.0}v-7H{right - 6.0}v7" }

// The last `count` stitches on the needle. The label is at the end that's nearest the slip.
pub view Unknit(mesh: Mesh, count: Size) {
  live knots = mesh.on_needle()
  live loops = List.filled_by(@knots.size, at => at).filter(at => @knots[at].stitch != :dropped)
  live marked = @loops[@loops.size - count..]
  live right = mesh.needle_edge(@marked[0])

  <g class="section off">
    <path d={bracket(mesh.needle_end(), @right)}/>
    <text class="count unknit-count" x={@right - 6.0} y={bracket_y - 10.0}>"Unknit {count}"</text>
  </g>
  for at in @marked { <path class="to-unknit" d={over_needle(@knots[at])}/> }
}

fn count_label(section: Section) -> Text {
  if section.count == section.chart_count { return "{section.count}" }
  "{section.count}, not {section.chart_count}"
}

// A ring round the needle, with a bead on top.
view Marker(x: F64) {
  <g class="marker" transform="translate({x} {needle_y})">
    <path d="M-2 -17C6 -17 6 17 -2 17"/>
    <circle cx="-1" cy="-23" r="6.5"/>
  </g>
}
