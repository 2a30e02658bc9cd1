// What becomes of a slip that isn't noticed. She purls back, which keeps the count, and works the
// next chart row into whichever loops come next.
import ./stitch { Stitch, made, used }

// The row as it's worked, in order, until it ends or the loops run out.
pub fn worked_into(row: [Stitch], loops: Int) -> List<Stitch> {
  require row.last() == some(:knit) and loops >= used(row) - 1
  claim result.size >= row.size - 1 and result == row[..result.size]
  claim used(result) == min(loops, used(row))

  if loops < used(row) { row[..row.size - 1] } else { row }
}

// The stitches before the first that differs from the chart.
pub fn sound_start(charted: [Stitch], fabric: [Stitch]) -> List<Stitch> {
  claim result.size <= min(charted.size, fabric.size)
  claim result == fabric[..result.size] and result == charted[..result.size]
  claim if result.size < min(charted.size, fabric.size) {
    fabric[result.size] != charted[result.size]
  }

  for at, stitch in fabric {
    if charted.get(at) != some(stitch) { return fabric[..at] }
  }

  fabric
}

// How many stitches to take off the end of the needle, if only so many loops below it are sound.
pub fn to_unknit(needle: [Stitch], sound_loops: Int) -> Size {
  require sound_loops >= 0
  claim is_just_enough(result, needle, sound_loops)

  for at in 0..needle.size {
    if used(needle[..at + 1]) > sound_loops { return needle.size - at }
  }

  0
}

// Loops are used in order. So unknitting this many leaves no stitch that uses a loop beyond the
// sound ones, and unknitting any fewer would leave one.
pub spec fn is_just_enough(count: Int, needle: [Stitch], sound_loops: Int) -> Bool {
  0 <= count <= needle.size
    and used(needle[..needle.size - count]) <= sound_loops
    and every fewer in 0..count { used(needle[..needle.size - fewer]) > sound_loops }
}
