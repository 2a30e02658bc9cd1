// The knitting that's being read, on a dark cloth that shows its holes.
import ../drawing/mesh { Mesh }
import ../rules/attempt { Attempt }
import ../rules/puzzle { Puzzle }
import ./knitting { Knitting }
import ./markers { Markers }
import ./places { Frame, Places }

// The picture's top and height, in the units of the mesh.
const top = -112.0
const height = 330.0

// Any smaller than this, and a stitch is too narrow for a finger, so the fabric scrolls instead.
const least_scale = 0.66

pub view Fabric(puzzle: Puzzle, attempt: Attempt, pin: Size?, on.pin: Size) {
  live rows = puzzle.shown_rows().map(row => row.stitches())
  live mesh = Mesh(@rows[..@rows.size - 1] + [puzzle.fabric])
  live left = @mesh.edge(puzzle.fabric.size) - 76.0
  live width = @mesh.edge(0) + 50.0 - @left

  <div class="fabric">
    <svg
      viewBox="{@left} {top} {@width} {height}"
      style.min-width="{@width * least_scale}px"
      role="group"
      aria-label="Your knitting"
    >
      <Knitting mesh={@mesh}/>
      <Markers mesh={@mesh} sections={puzzle.marked_sections()}/>
      for nth, find in attempt.finds key nth {
        places = puzzle.places_after(attempt.answers()[..nth])
        <Frame
          mesh={@mesh}
          from={places[0]}
          to={places[places.size - 1] + 1}
          caption={find.answer.cause.title}
        />
      }
      if not attempt.is_solved(puzzle) {
        <Places mesh={@mesh} pin={pin} on.pin={on.pin(value)}/>
      }
    </svg>
  </div>
}
