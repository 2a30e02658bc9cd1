// A reading is one account of how a row came to differ from its chart, by one slip or by two.
import ./slip { Slip, slips_in }
import ./stitch { Stitch, made, used }

pub data Reading { first: Slip, second: Slip? = none }

pub fn Reading.slips(self) -> List<Slip> {
  if @second is some(second) { [@first, second] } else { [@first] }
}

pub fn Reading.count_change(self) -> Int {
  @first.cause.count_change + (@second?.cause.count_change else 0)
}

// Whether each slip can be made in this row, with the second after the first.
pub fn Reading.fits(self, row: [Stitch]) -> Bool {
  second = @second else return @first.fits(row)
  @first.fits(row) and second.fits(row) and @first.end() <= second.at
}

// The row as it comes out with these slips in it.
pub fn Reading.knit(self, row: [Stitch]) -> List<Stitch> {
  require @fits(row)
  claim used(result) == used(row)
  claim made(result) == made(row) + @count_change()

  // The later slip goes in first, so that it doesn't move the earlier one's position.
  second = @second else return with_slip(row, @first)
  with_slip(with_slip(row, second), @first)
}

fn with_slip(row: [Stitch], slip: Slip) -> List<Stitch> {
  require slip.fits(row)
  claim used(result) == used(row)
  claim made(result) == made(row) + slip.cause.count_change

  row[..slip.at] + slip.worked + row[slip.end()..]
}

pub fn Reading.explains(self, row: [Stitch], fabric: [Stitch]) -> Bool {
  @fits(row) and @knit(row) == fabric
}

pub spec fn has_every_single(readings: [Reading], row: [Stitch], fabric: [Stitch]) -> Bool {
  every first in slips_in(row) {
    if Reading { first }.explains(row, fabric) { readings.has(Reading { first }) }
  }
}

pub spec fn has_every_pair(readings: [Reading], row: [Stitch], fabric: [Stitch]) -> Bool {
  every first in slips_in(row) {
    every second in slips_in(row) {
      if Reading { first, second }.explains(row, fabric) { readings.has(Reading { first, second }) }
    }
  }
}

// Every single slip that turns `row` into `fabric`.
pub fn single_readings(row: [Stitch], fabric: [Stitch]) -> List<Reading> {
  claim every reading in result { reading.second is none and reading.explains(row, fabric) }
  claim has_every_single(result, row, fabric)

  slips_in(row).map(first => Reading { first }).filter(reading => reading.explains(row, fabric))
}

// Every pair of slips that turns `row` into `fabric`.
pub fn paired_readings(row: [Stitch], fabric: [Stitch]) -> List<Reading> {
  claim every reading in result { reading.second is not none and reading.explains(row, fabric) }
  claim has_every_pair(result, row, fabric)

  slips = slips_in(row)
  var readings = List<Reading>()
  for first in slips {
    for second in slips {
      reading = Reading { first, second }
      if reading.explains(row, fabric) { readings.push(reading) }
    }
  }

  readings
}

// The positions in the fabric that show one of the slips, where 0 is the first slip. At the edge of
// the row, one of them may be just outside it.
pub fn Reading.places(self, nth: Int) -> List<Int> {
  slip = @slips()[nth]
  shift = if nth == 0 { 0 } else { @first.worked.size - @first.charted.size }
  (from, to) = slip.marks()
  List.filled_by(to - from + 1, step => slip.at + shift + from + step)
}
