// The two strips of symbols by which she compares a slip with the chart.
import ./reading { Reading, slip_is_at_its_start }
import ./stitch { Stitch }

// The stitches in a slip's place, with a neighbor on each side to find them by.
pub data Strip { before: Stitch?, changed: List<Stitch>, after: Stitch? }

// The strip is a run of this row, with its changed stitches at `at`. It lacks a neighbor only where
// the row ends.
pub spec fn Strip.is_run_of(self, row: [Stitch], at: Int) -> Bool {
  end = at + @changed.size
  0 <= at <= end <= row.size
    and @changed == row[at..end]
    and (if @before is some(stitch) { at > 0 and stitch == row[at - 1] } else { at == 0 })
    and (if @after is some(stitch) {
      end < row.size and stitch == row[end]
    } else {
      end == row.size
    })
}

// Chart and Yours for one of the slips, where 0 is the first.
pub fn strips(reading: Reading, nth: Int, row: [Stitch], fabric: [Stitch]) -> (Strip, Strip) {
  require reading.explains(row, fabric) and 0 <= nth < reading.slips().size

  // Chart shows only what's charted, and Yours only what she knitted, even beside another slip.
  claim result.0.is_run_of(row, reading.slips()[nth].at)
  claim result.1.is_run_of(fabric, reading.start(nth))
  claim result.0.changed == reading.slips()[nth].charted
  claim result.1.changed == reading.slips()[nth].worked

  proof slip_is_at_its_start(reading, row, fabric, nth)
  slip = reading.slips()[nth]
  at = slip.at + reading.shift(nth)
  (around(row, slip.at, slip.charted.size), around(fabric, at, slip.worked.size))
}

fn around(row: [Stitch], at: Int, size: Size) -> Strip {
  Strip { before: row.get(at - 1), changed: row[at..at + size], after: row.get(at + size) }
}
