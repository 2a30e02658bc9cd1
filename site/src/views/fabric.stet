// The knitting that's being read, on a dark cloth that shows its holes.
import ../drawing/mesh { Mesh }
import ../rules/puzzle { Puzzle }
import ./knitting { Knitting }
import ./markers { Markers }

// The picture's top and height, in the units of the mesh.
const top = -112.0
const height = 330.0

// Any smaller than this, and a stitch is too narrow for a finger, so the fabric scrolls instead.
const least_scale = 0.66

pub view Fabric(puzzle: Puzzle) {
  live rows = puzzle.shown_rows().map(row => row.stitches())
  live mesh = Mesh(@rows[..@rows.size - 1] + [puzzle.fabric])
  live left = @mesh.edge(puzzle.fabric.size) - 76.0
  live width = @mesh.edge(0) + 50.0 - @left

  <div class="fabric">
    <svg
      viewBox="{@left} {top} {@width} {height}"
      style.min-width="{@width * least_scale}px"
      role="group"
      aria-label="Your knitting"
    >
      <Knitting mesh={@mesh}/>
      <Markers mesh={@mesh} sections={puzzle.marked_sections()}/>
    </svg>
  </div>
}
