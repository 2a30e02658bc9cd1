// The hints, which light up a few stitches around the slip and then spell them out.
import ../drawing/mesh { Mesh }
import ./places { bottom, first_tag_bottom }
import ./scrolling { Landmark }
import ./symbol { Square }

// Any larger, and the symbols of the closest stitches would overlap.
const scale = 1.2

// The room above the symbols, which was chosen by eye.
const gap_under_stitches = 13.0
const gap_under_tag = 6.0

// Once a slip has been found, the symbols go below its tag, which may hang under the lit stitches.
pub view Spotlight(mesh: Mesh, from: Size, to: Size, spells_out: Bool, has_tag: Bool) {
  live left = mesh.edge(to)
  live right = mesh.edge(from)
  live symbols_top = if has_tag {
    first_tag_bottom(mesh) + gap_under_tag
  } else {
    bottom(mesh) + gap_under_stitches
  }

  // The shade is far wider than any picture, with a hole in it from `left` to `right`.
  <path class="shade" d="M-3000 -58H{@left}V300H-3000ZM{@right} -58H3000V300H{@right}Z"/>
  if spells_out {
    <g id={Landmark.symbols.id} class="spelled" aria-hidden="true" transform="scale({scale})">
      for place in from..to {
        knot = mesh.being_read()[place]
        <Square stitch={knot.stitch} x={knot.at.x / scale - 12.0} y={@symbols_top / scale}/>
      }
    </g>
  }
}
