// The knitting that's being read, on a dark cloth that shows its holes.
import ../drawing/mesh { Mesh }
import ../rules/attempt { Attempt, most_hints }
import ../rules/puzzle { Puzzle }
import ../rules/wording
import ./knitting { Knitting }
import ./markers { Markers, Unknit }
import ./places { Frame, NeedleRow, Places, tag_middle, tag_width }
import ./scrolling { Landmark }
import ./spotlight { Spotlight }

// The picture's top and height, in the units of the mesh.
const top = -108.0
const height = 312.0

// Any smaller than this, and a stitch is too narrow for a finger, so the fabric scrolls instead.
const least_scale = 0.66

// Its children go just under the picture, above the cue to swipe.
pub view Fabric(
  puzzle: Puzzle,
  attempt: Attempt,
  is_mended: Bool,
  pin: Size?,
  on.pin: Size,
  on.tap_needle,
  children: view(),
) {
  live is_off_needle = puzzle.stage == :off_needle
  live mended = puzzle.shown_rows().map(row => row.stitches())
  live spoiled = Mesh(puzzle.knitted_rows(), is_off_needle: @is_off_needle)
  live can_tap = not is_mended and not attempt.is_solved(puzzle)

  // The picture keeps its size when the row is mended, so that only the stitches move.
  live left = min(@spoiled.edge(puzzle.fabric.size), @spoiled.needle_end()) - 84.0
  live right = max(@spoiled.edge(0), @spoiled.needle_edge(0))
  live width = @right + 50.0 - @left
  live least_width = @width * least_scale

  <div class="fabric">
    <svg
      viewBox="{@left} {top} {@width} {height}"
      style.min-width="{@least_width}px"
      role="group"
      aria-label="Your knitting"
    >
      if is_mended {
        <Knitting mesh={Mesh(@mended, is_off_needle: @is_off_needle)}/>
      } else {
        <Knitting mesh={@spoiled}/>
        if attempt.is_solved(puzzle) and puzzle.to_unknit() is some(count) {
          <Unknit mesh={@spoiled} count={count}/>
        } else {
          <Markers mesh={@spoiled} sections={puzzle.needle_sections()}/>
        }
        <Findings mesh={@spoiled} puzzle={puzzle} attempt={attempt}/>
      }
      if @is_off_needle {
        <text class="row-number" x={@right + 28.0} y={@spoiled.depth() + 14.0} aria-hidden="true">
          "{puzzle.slip_row().number}"
        </text>
        if @can_tap {
          <NeedleRow mesh={@spoiled} left={@left} width={@width} on.tap={on.tap_needle()}/>
        }
      }
      if @can_tap {
        label = wording.stitches_label(puzzle)
        <Places mesh={@spoiled} label={label} pin={pin} on.pin={on.pin(value)}/>
      }
    </svg>
  </div>
  children()
  <div class="room" style.font-size="{@least_width}px">
    <p class="swipe">
      if attempt.is_solved(puzzle) {
        "← Swipe along the row"
      } else {
        "← Swipe along the row, and tap the slip"
      }
    </p>
  </div>
}

// The slips that she has found, and any hint about the next. The newest can be scrolled to.
view Findings(mesh: Mesh, puzzle: Puzzle, attempt: Attempt) {
  live answers = attempt.answers()

  if attempt.hints > 0 {
    (from, to) = puzzle.hint_span(@answers)
    <Spotlight
      mesh={mesh}
      from={from}
      to={to}
      spells_out={attempt.hints == most_hints}
      has_tag={not @answers.is_empty()}
    />
    <ScrollTarget mesh={mesh} from={from} to={to}/>
  }
  for nth, answer in @answers key nth {
    places = puzzle.places_after(@answers[..nth])
    (from, to) = (places[0], places[places.size - 1] + 1)
    <Frame mesh={mesh} from={from} to={to} caption={answer.cause.title} nth={nth}/>
    if attempt.hints == 0 and nth == @answers.size - 1 {
      <ScrollTarget mesh={mesh} from={from} to={to}/>
    }
  }
}

// It takes in these stitches, their neighbors and their tag, with a little to spare.
view ScrollTarget(mesh: Mesh, from: Int, to: Int) {
  live tag = tag_middle(mesh, from, to)
  live left = min(mesh.edge(to) - 70.0, @tag - tag_width / 2.0 - 12.0)
  live right = max(mesh.edge(from) + 70.0, @tag + tag_width / 2.0 + 12.0)

  <rect
    id={Landmark.latest_mark.id}
    x={@left}
    y={top}
    width={@right - @left}
    height={height}
    fill="none"
  />
}
