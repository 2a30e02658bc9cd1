// A reading is one account of how a row came to differ from its chart, by one slip or by two.
import ./cause { Cause }
import ./slip { Slip, can_happen, is_knit_too_few, is_knit_too_many, slips_in }
import ./stitch { Stitch, made, used }

pub data Reading { first: Slip, second: Slip? = none }

pub fn Reading.slips(self) -> List<Slip> {
  if @second is some(second) { [@first, second] } else { [@first] }
}

pub fn Reading.causes(self) -> (Cause, Cause?) { (@first.cause, @second?.cause) }

pub fn Reading.count_change(self) -> Int {
  @first.cause.count_change + (@second?.cause.count_change else 0)
}

// Whether each slip can be made in this row, with the second after the first.
pub fn Reading.fits(self, row: [Stitch]) -> Bool {
  second = @second else return @first.fits(row)
  @first.fits(row) and second.fits(row) and @first.end() <= second.at
}

// The row as it comes out with these slips in it.
pub fn Reading.knit(self, row: [Stitch]) -> List<Stitch> {
  require @fits(row)
  claim used(result) == used(row)
  claim made(result) == made(row) + @count_change()
  claim @gives(row, result)

  // The later slip goes in first, so that it doesn't move the earlier one's position.
  second = @second else return with_slip(row, @first)
  with_slip(with_slip(row, second), @first)
}

fn with_slip(row: [Stitch], slip: Slip) -> List<Stitch> {
  require slip.fits(row)
  claim used(result) == used(row)
  claim made(result) == made(row) + slip.cause.count_change
  claim result == row[..slip.at] + slip.worked + row[slip.end()..]

  row[..slip.at] + slip.worked + row[slip.end()..]
}

pub fn Reading.explains(self, row: [Stitch], fabric: [Stitch]) -> Bool {
  claim result == @gives(row, fabric)

  @fits(row) and @knit(row) == fabric
}

// The fabric is the chart's row, stitch for stitch, apart from what these slips worked instead.
pub spec fn Reading.gives(self, row: [Stitch], fabric: [Stitch]) -> Bool {
  opaque
  if not @fits(row) { return false }
  start = row[..@first.at] + @first.worked
  second = @second else return fabric == start + row[@first.end()..]
  fabric == start + row[@first.end()..second.at] + second.worked + row[second.end()..]
}

// These are slips of the eight kinds, and each could be made in this row.
pub spec fn Reading.can_happen(self, row: [Stitch]) -> Bool {
  can_happen(@first, row) and if @second is some(second) { can_happen(second, row) }
}

pub spec fn Reading.is_possible(self, row: [Stitch], fabric: [Stitch]) -> Bool {
  @can_happen(row) and @gives(row, fabric)
}

// No other causes would knit this fabric, in as many slips.
pub spec fn Reading.is_unmistakable(self, row: [Stitch], fabric: [Stitch]) -> Bool {
  every other: Reading {
    if (other.second is none) == (@second is none) and other.is_possible(row, fabric) {
      other.causes() == @causes()
    }
  }
}

// One slip alone can always be told from a slip of another kind, which isn't so for a pair.
pub proof fn single_is_unmistakable(single: Reading, row: [Stitch], fabric: [Stitch]) {
  require single.second is none and single.is_possible(row, fabric)
  claim single.is_unmistakable(row, fabric)

  prove every other: Reading {
    if other.second is none and other.is_possible(row, fabric) { other.causes() == single.causes() }
  } by {
    if other.second is none and other.is_possible(row, fabric) {
      leaves_its_sign(single, row, fabric)
      leaves_its_sign(other, row, fabric)
    }
  }
}

proof fn leaves_its_sign(single: Reading, row: [Stitch], fabric: [Stitch]) {
  require single.second is none and single.is_possible(row, fabric)
  claim single.first.cause == evident_cause(row, fabric)

  slip = single.first
  prove row == row[..slip.at] + slip.charted + row[slip.end()..]
  prove fabric == row[..slip.at] + slip.worked + row[slip.end()..]

  // A miscount has the chart's own stitches, but ends on a knit just where the chart doesn't.
  if slip.cause == :miscount {
    if is_knit_too_many(slip, row) {
      prove slip.charted == slip.charted[..slip.charted.size - 1] + [:knit]
    } else {
      prove slip.charted == [:knit] + slip.charted[1..]
    }

    prove every stitch: Stitch { gained(slip.charted, slip.worked, stitch) == 0 }
    prove fabric.size == row.size
    prove (row[slip.end() - 1] == :knit) != (fabric[slip.end() - 1] == :knit)
  }
}

// The cause of a single slip, going only by the row and the fabric.
spec fn evident_cause(row: [Stitch], fabric: [Stitch]) -> Cause {
  opaque
  if gained(row, fabric, :dropped) > 0 { return :dropped_stitch }
  if gained(row, fabric, :yarn_over) > 0 { return :extra_yarn_over }
  if gained(row, fabric, :yarn_over) < 0 { return :missed_yarn_over }
  if fabric.size > row.size { return :missed_decrease }
  if fabric.size < row.size { return :extra_decrease }
  if gained(row, fabric, :k2tog) != 0 or gained(row, fabric, :k3tog) != 0 { return :wrong_lean }
  if every at, stitch in row { (stitch == :knit) == (fabric[at] == :knit) } { return :swapped }
  :miscount
}

spec fn gained(row: [Stitch], fabric: [Stitch], stitch: Stitch) -> Int {
  fabric.count(it => it == stitch) - row.count(it => it == stitch)
}

pub spec fn has_every_single(readings: [Reading], row: [Stitch], fabric: [Stitch]) -> Bool {
  every first: Slip {
    if Reading { first }.is_possible(row, fabric) { readings.has(Reading { first }) }
  }
}

pub spec fn has_every_pair(readings: [Reading], row: [Stitch], fabric: [Stitch]) -> Bool {
  every first: Slip {
    every second: Slip {
      if Reading { first, second }.is_possible(row, fabric) {
        readings.has(Reading { first, second })
      }
    }
  }
}

// Every single slip that turns `row` into `fabric`.
pub fn single_readings(row: [Stitch], fabric: [Stitch]) -> List<Reading> {
  claim every reading in result { reading.second is none and reading.is_possible(row, fabric) }
  claim has_every_single(result, row, fabric)

  slips_in(row).map(first => Reading { first }).filter(reading => reading.explains(row, fabric))
}

// Every pair of slips that turns `row` into `fabric`.
pub fn paired_readings(row: [Stitch], fabric: [Stitch]) -> List<Reading> {
  claim every reading in result {
    reading.second is not none and reading.is_possible(row, fabric)
  }

  claim has_every_pair(result, row, fabric)

  slips = slips_in(row)
  var readings = List<Reading>()
  for at, first in slips {
    invariant every one in slips[..at] { has_pairs_from(readings, one, slips, row, fabric) }

    for nth, second in slips {
      invariant has_pairs_from(readings, first, slips[..nth], row, fabric)

      reading = Reading { first, second }
      if reading.explains(row, fabric) { readings.push(reading) }
    }
  }

  readings
}

spec fn has_pairs_from(
  readings: [Reading],
  first: Slip,
  seconds: [Slip],
  row: [Stitch],
  fabric: [Stitch],
) -> Bool {
  every second in seconds {
    if Reading { first, second }.gives(row, fabric) { readings.has(Reading { first, second }) }
  }
}

// How far along the fabric a slip has been moved by the one before it.
pub fn Reading.shift(self, nth: Int) -> Int {
  if nth == 0 { 0 } else { @first.worked.size - @first.charted.size }
}

// The positions in the fabric that show one of the slips, where 0 is the first slip.
pub fn Reading.places(self, nth: Int) -> List<Int> {
  require 0 <= nth < @slips().size
  claim never panics

  slip = @slips()[nth]
  shift = @shift(nth)
  (from, to) = slip.marks()
  List.filled_by(to - from + 1, step => slip.at + shift + from + step).filter(place => place >= 0)
}

// Where one of the slips begins in the fabric, where 0 is the first slip.
pub spec fn Reading.start(self, nth: Int) -> Int {
  if nth == 1 and @second is some(second) {
    @first.at + @first.worked.size + (second.at - @first.end())
  } else {
    @first.at
  }
}

// Whether tapping this place in the fabric points out one of the slips.
pub spec fn Reading.shows_at(self, row: [Stitch], nth: Int, place: Int) -> Bool {
  slip = if nth == 0 { @first } else { @second else @first }
  start = @start(nth)

  // Something that was left out shows on both sides of its gap, unless that starts the row.
  if slip.worked.is_empty() or is_knit_too_few(slip, row) {
    return place == start - 1 and place >= 0 or place == start
  }

  // A knit too many shows in itself, and in the stitch that it pushed along.
  if is_knit_too_many(slip, row) { return place == start or place == start + 1 }
  start <= place < start + slip.worked.size
}

pub proof fn places_show_the_slip(reading: Reading, row: [Stitch], fabric: [Stitch], nth: Int) {
  require reading.is_possible(row, fabric) and 0 <= nth < reading.slips().size
  claim every place: Int {
    reading.places(nth).has(place) == reading.shows_at(row, nth, place)
  }
}

// What a slip worked really is in the fabric where it's said to begin.
pub proof fn slip_is_at_its_start(reading: Reading, row: [Stitch], fabric: [Stitch], nth: Int) {
  require reading.gives(row, fabric) and 0 <= nth < reading.slips().size

  spec (start, worked) = (reading.start(nth), reading.slips()[nth].worked)
  claim 0 <= start <= fabric.size - worked.size and fabric[start..start + worked.size] == worked
}
