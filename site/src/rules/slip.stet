// A slip is a stretch of a row that was worked differently from its chart.
import ./cause { Cause }
import ./stitch { Stitch, made, used }

// From position `at`, the chart has `charted`, and the knitter made `worked` in its place.
pub type Slip {
  pub readonly cause: Cause,
  pub readonly at: Size,
  pub readonly charted: List<Stitch>,
  pub readonly worked: List<Stitch>,
}
  // A slip takes the same loops from the row below as the chart does, so the rest of the row fits.
  claim used(@worked) == used(@charted)
  claim made(@worked) == made(@charted) + @cause.count_change

// The position in the chart's row just after the slip.
pub fn Slip.end(self) -> Int { @at + @charted.size }

pub fn Slip.fits(self, row: [Stitch]) -> Bool {
  @end() <= row.size and row[@at..@end()] == @charted
}

// What the eight kinds are. Each happens at a stitch of the row, or just before one.
pub spec fn can_happen(slip: Slip, row: [Stitch]) -> Bool {
  (at, charted, worked) = (slip.at, slip.charted, slip.worked)
  at < row.size
    and at + charted.size <= row.size
    and row[at..at + charted.size] == charted
    and match slip.cause {
      :extra_yarn_over => charted == [] and worked == [:yarn_over]
      :missed_yarn_over => charted == [:yarn_over] and worked == []
      :missed_decrease =>
        (charted, worked) is ([:k2tog | :ssk], [:knit, :knit]) | ([:sk2p], [:knit, :k2tog])
      :extra_decrease => charted == [:knit, :knit] and worked == [:k2tog]
      :dropped_stitch => charted == [:knit] and worked == [:dropped]
      :wrong_lean =>
        (charted, worked) is ([:k2tog], [:ssk]) | ([:ssk], [:k2tog]) | ([:sk2p | :cdd], [:k3tog])
      :swapped => charted is [one, other]
        and worked == [other, one]
        and (one == :yarn_over and other.uses > 1 or one.uses > 1 and other == :yarn_over)
      :miscount => is_knit_too_many(slip, row) or is_knit_too_few(slip, row)
    }
}

// A knit is added to a plain run, and the one after the next motif is left out.
pub spec fn is_knit_too_many(slip: Slip, row: [Stitch]) -> Bool {
  if slip.cause != :miscount or slip.charted.last() != some(:knit) { return false }
  moved = slip.charted[..slip.charted.size - 1]
  is_run_and_motif(moved)
    and slip.worked == [:knit] + moved
    and (moved[0] == :knit or row.get(slip.at - 1) == some(:knit))
}

// A knit is left out of a plain run, and one is added after the whole of the next motif.
pub spec fn is_knit_too_few(slip: Slip, row: [Stitch]) -> Bool {
  if slip.cause != :miscount or slip.charted.first() != some(:knit) { return false }
  moved = slip.charted[1..]
  is_run_and_motif(moved)
    and slip.worked == moved + [:knit]
    and (row.get(slip.at + slip.charted.size) else :knit) == :knit
}

// Any number of plain stitches, and then one or more others.
spec fn is_run_and_motif(stitches: [Stitch]) -> Bool {
  stitches.size > 0
    and stitches[stitches.size - 1] != :knit
    and every at in 1..stitches.size { stitches[at] != :knit or stitches[at - 1] == :knit }
}

// Every slip that could be made in this row.
pub fn slips_in(row: [Stitch]) -> List<Slip> {
  claim every slip in result { slip.fits(row) and can_happen(slip, row) }
  claim has_slips_before(result, row, row.size)

  var slips = List<Slip>()
  for at in 0..row.size {
    invariant has_slips_before(slips, row, at)

    for nth, cause in Cause.all {
      invariant has_slips_before(slips, row, at)
      invariant every slip: Slip {
        is_done = slip.at == at and Int(slip.cause) < nth and slip.cause != :miscount
        if is_done and can_happen(slip, row) { slips.has(slip) }
      }

      if misworked(cause, row, at) is some(slip) { slips.push(slip) }
    }

    if knit_too_many(row, at) is some(slip) { slips.push(slip) }
    if knit_too_few(row, at) is some(slip) { slips.push(slip) }
  }

  slips
}

pub spec fn has_slips_before(slips: [Slip], row: [Stitch], end: Int) -> Bool {
  every slip: Slip {
    if can_happen(slip, row) and slip.at < end { slips.has(slip) }
  }
}

// The slip that this cause makes of the stitch or two at `at`, if it can happen there.
fn misworked(cause: Cause, row: [Stitch], at: Size) -> Slip? {
  require at < row.size
  claim if result is some(slip) { slip.fits(row) and can_happen(slip, row) }
  claim every slip: Slip {
    if slip.at == at and slip.cause == cause and cause != :miscount and can_happen(slip, row) {
      result == slip
    }
  }

  (size, worked) = try rewrite(cause, row[at], row.get(at + 1))
  Slip { cause, at, charted: row[at..at + size], worked }
}

// How many of the chart's stitches a cause replaces, and with what.
fn rewrite(cause: Cause, stitch: Stitch, next: Stitch?) -> (Size, List<Stitch>)? {
  match (cause, stitch, next) {
    (:extra_yarn_over, _, _) => (0, [:yarn_over])
    (:missed_decrease, :k2tog | :ssk, _) => (1, [:knit, :knit])
    // The slipped stitch was never passed over.
    (:missed_decrease, :sk2p, _) => (1, [:knit, :k2tog])
    (:missed_yarn_over, :yarn_over, _) => (1, [])
    (:extra_decrease, :knit, some(:knit)) => (2, [:k2tog])
    (:dropped_stitch, :knit, _) => (1, [:dropped])
    (:wrong_lean, :k2tog, _) => (1, [:ssk])
    (:wrong_lean, :ssk, _) => (1, [:k2tog])
    (:wrong_lean, :sk2p | :cdd, _) => (1, [:k3tog])
    (:swapped, :yarn_over, some(other)) if other.is_decrease() => (2, [other, :yarn_over])
    (:swapped, _, some(:yarn_over)) if stitch.is_decrease() => (2, [:yarn_over, stitch])
    else => none
  }
}

// One plain stitch too many is knitted at `at`. The next motif comes a stitch late, and takes up
// the plain stitch that should have followed it.
fn knit_too_many(row: [Stitch], at: Size) -> Slip? {
  require at < row.size
  claim if result is some(slip) { slip.fits(row) and can_happen(slip, row) }
  claim every slip: Slip {
    if slip.at == at and can_happen(slip, row) and is_knit_too_many(slip, row) { result == slip }
  }

  if row[at] != :knit and (at == 0 or row[at - 1] != :knit) { return none }
  end = try motif_end(row, at)
  if row.get(end) != some(:knit) { return none }
  Slip { cause: :miscount, at, charted: row[at..end + 1], worked: [:knit] + row[at..end] }
}

// The plain stitch at `at` is skipped. The next motif comes a stitch early, and leaves one over.
fn knit_too_few(row: [Stitch], at: Size) -> Slip? {
  require at < row.size
  claim if result is some(slip) { slip.fits(row) and can_happen(slip, row) }
  claim every slip: Slip {
    if slip.at == at and can_happen(slip, row) and is_knit_too_few(slip, row) { result == slip }
  }

  if row[at] != :knit { return none }
  end = try motif_end(row, at)
  Slip { cause: :miscount, at, charted: row[at..end], worked: row[at + 1..end] + [:knit] }
}

// A motif is an unbroken run of yarn overs and decreases. This finds the end of the next one.
fn motif_end(row: [Stitch], from: Size) -> Size? {
  require from <= row.size
  claim if result is some(end) { from < end <= row.size }
  claim every end in from..=row.size {
    (result == some(end))
      == (is_run_and_motif(row[from..end]) and (row.get(end) else :knit) == :knit)
  }

  start = from + try row[from..].find_where(stitch => stitch != :knit)
  start + (row[start..].find(:knit) else row.size - start)
}

// The first and last stitches that show the slip, counted from its first worked stitch. Something
// that was left out has no stitch of its own, so it shows in those on both sides of the gap.
pub fn Slip.marks(self) -> (Int, Int) {
  match @cause {
    :missed_yarn_over => (-1, 0)
    :miscount => if @is_motif_late() { (0, 1) } else { (-1, 0) }
    else => (0, @worked.size - 1)
  }
}

// For a miscount, whether there was a plain stitch too many, and not one too few.
pub fn Slip.is_motif_late(self) -> Bool { @charted.last() == some(:knit) }
