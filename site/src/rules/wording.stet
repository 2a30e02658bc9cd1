// What the page says about a row.
import ./puzzle { Puzzle }
import ./stitch { made }

pub fn headline(puzzle: Puzzle) -> Text {
  (count, wanted) = (made(puzzle.fabric), made(puzzle.charted))
  if count > wanted {
    return "One stitch too many: you have {count}, and the chart makes {wanted}."
  }

  if count < wanted {
    return "One stitch short: you have {count}, and the chart makes {wanted}."
  }

  if puzzle.stage == :pair {
    return "All {count} stitches are there, but two slips are hiding."
  }

  "All {count} stitches are there, but something is wrong."
}
