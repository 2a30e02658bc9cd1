// A slip is a stretch of a row that was worked differently from its chart.
import ./cause { Cause }
import ./stitch { Stitch, made, used }

// From position `at`, the chart has `charted`, and the knitter made `worked` in its place.
pub type Slip {
  pub readonly cause: Cause,
  pub readonly at: Size,
  pub readonly charted: List<Stitch>,
  pub readonly worked: List<Stitch>,
}
  // A slip takes the same loops from the row below as the chart does, so the rest of the row fits.
  claim used(@worked) == used(@charted)
  claim made(@worked) == made(@charted) + @cause.count_change

// The position in the chart's row just after the slip.
pub fn Slip.end(self) -> Int { @at + @charted.size }

pub fn Slip.fits(self, row: [Stitch]) -> Bool {
  @end() <= row.size and row[@at..@end()] == @charted
}

// Every slip that could be made in this row.
pub fn slips_in(row: [Stitch]) -> List<Slip> {
  claim every slip in result { slip.fits(row) }

  var slips = List<Slip>()
  for at in 0..row.size {
    for cause in Cause.all {
      if misworked(cause, row, at) is some(slip) { slips.push(slip) }
    }

    if knit_too_many(row, at) is some(slip) { slips.push(slip) }
    if knit_too_few(row, at) is some(slip) { slips.push(slip) }
  }

  slips
}

// The slip that this cause makes of the stitch or two at `at`, if it can happen there.
fn misworked(cause: Cause, row: [Stitch], at: Size) -> Slip? {
  require at < row.size
  claim if result is some(slip) { slip.fits(row) }

  (size, worked) = try rewrite(cause, row[at], row.get(at + 1))
  Slip { cause, at, charted: row[at..at + size], worked }
}

// How many of the chart's stitches a cause replaces, and with what.
fn rewrite(cause: Cause, stitch: Stitch, next: Stitch?) -> (Size, List<Stitch>)? {
  match (cause, stitch, next) {
    (:extra_yarn_over, _, _) => (0, [:yarn_over])
    (:missed_decrease, :k2tog | :ssk, _) => (1, [:knit, :knit])
    // The slipped stitch was never passed over.
    (:missed_decrease, :sk2p, _) => (1, [:knit, :k2tog])
    (:missed_yarn_over, :yarn_over, _) => (1, [])
    (:extra_decrease, :knit, some(:knit)) => (2, [:k2tog])
    (:dropped_stitch, :knit, _) => (1, [:dropped])
    (:wrong_lean, :k2tog, _) => (1, [:ssk])
    (:wrong_lean, :ssk, _) => (1, [:k2tog])
    (:wrong_lean, :sk2p | :cdd, _) => (1, [:k3tog])
    (:swapped, :yarn_over, some(other)) if other.is_decrease() => (2, [other, :yarn_over])
    (:swapped, _, some(:yarn_over)) if stitch.is_decrease() => (2, [:yarn_over, stitch])
    else => none
  }
}

// One plain stitch too many is knitted at `at`. The next motif comes a stitch late, and takes up
// the plain stitch that should have followed it.
fn knit_too_many(row: [Stitch], at: Size) -> Slip? {
  require at < row.size
  claim if result is some(slip) { slip.fits(row) }

  if row[at] != :knit and (at == 0 or row[at - 1] != :knit) { return none }
  end = try motif_end(row, at)
  if row.get(end) != some(:knit) { return none }
  Slip { cause: :miscount, at, charted: row[at..end + 1], worked: [:knit] + row[at..end] }
}

// The plain stitch at `at` is skipped. The next motif comes a stitch early, and leaves one over.
fn knit_too_few(row: [Stitch], at: Size) -> Slip? {
  require at < row.size
  claim if result is some(slip) { slip.fits(row) }

  if row[at] != :knit { return none }
  end = try motif_end(row, at)
  Slip { cause: :miscount, at, charted: row[at..end], worked: row[at + 1..end] + [:knit] }
}

// A motif is an unbroken run of yarn overs and decreases. This finds the end of the next one.
fn motif_end(row: [Stitch], from: Size) -> Size? {
  require from <= row.size
  claim if result is some(end) { from < end <= row.size }

  start = from + try row[from..].find_where(stitch => stitch != :knit)
  start + (row[start..].find(:knit) else row.size - start)
}

// The first and last stitches that show the slip, counted from its first worked stitch. Something
// that was left out has no stitch of its own, so it shows in those on both sides of the gap.
pub fn Slip.marks(self) -> (Int, Int) {
  match @cause {
    :missed_yarn_over => (-1, 0)
    :miscount => if @is_motif_late() { (0, 1) } else { (-1, 0) }
    else => (0, @worked.size - 1)
  }
}

// For a miscount, whether there was a plain stitch too many, and not one too few.
pub fn Slip.is_motif_late(self) -> Bool { @charted.last() == some(:knit) }
