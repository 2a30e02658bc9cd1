// The hints, which light up a few stitches around the slip and then spell them out.
import ../drawing/mesh { Mesh }
import ./symbol { Square }

pub view Spotlight(mesh: Mesh, from: Size, to: Size, spells_out: Bool) {
  live left = mesh.edge(to)
  live right = mesh.edge(from)

  // The shade is far wider than any picture, with a hole in it from `left` to `right`.
  <path class="shade" d="M-3000 -58H{@left}V300H-3000ZM{@right} -58H3000V300H{@right}Z"/>
  if spells_out {
    <g class="spelled" aria-hidden="true" transform="scale(1.4)">
      for place in from..to {
        knot = mesh.being_read()[place]
        <Square stitch={knot.stitch} x={knot.at.x / 1.4 - 12.0} y={42.0 + mesh.depth() / 1.4}/>
      }
    </g>
  }
}
