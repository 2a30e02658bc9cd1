// The stitch markers on the needle, and the count between each and the next.
import ../drawing/mesh { Mesh }
import ../drawing/yarn { needle_y }
import ../rules/puzzle { Section }

const bracket_y = -68.0

pub view Markers(mesh: Mesh, sections: [Section]) {
  for at, section in sections key at {
    (right, left) = (mesh.needle_edge(section.from), mesh.needle_edge(section.to))
    <g class="section" class.off={section.count != section.chart_count}>
      <path d="M{left + 6.0} {bracket_y + 7.0}v-7H{right - 6.0}v7"/>
      <text class="count" x={(left + right) / 2.0} y={bracket_y - 10.0}>
        {count_label(section)}
      </text>
    </g>
    if at > 0 { <Marker x={right}/> }
  }
}

fn count_label(section: Section) -> Text {
  if section.count == section.chart_count { return "{section.count}" }
  "{section.count}, not {section.chart_count}"
}

// A ring round the needle, with a bead on top.
view Marker(x: F64) {
  <g class="marker" transform="translate({x} {needle_y})">
    <path d="M-2 -17C6 -17 6 17 -2 17"/>
    <circle cx="-1" cy="-23" r="6.5"/>
  </g>
}
