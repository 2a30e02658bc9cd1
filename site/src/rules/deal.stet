// Chooses a row and plants a slip in it. The same order always gives the same puzzle.
import random { Rng }
import ./cause { Cause }
import ./chart { Chart, ChartRow }
import ./patterns { Pattern }
import ./puzzle { Puzzle, rows_below }
import ./reading { Reading, paired_readings, single_readings }
import ./slip { Slip, can_happen, slips_in }
import ./stage { Stage }
import ./stitch { Stitch }

part openings

// The slips of a pair have at least this many sound stitches between them.
const pair_gap = 3

pub data Order { pattern: Pattern, cause: Cause, stage: Stage, seed: Int }

pub fn deal(order: Order) -> Puzzle {
  claim never panics
  claim result.chart == order.pattern.chart() and order.stage.needle_at(result.at) >= rows_below
  claim result.stage == order.stage and has_ordered_slip(result.planted, order)
  claim is_plantable(result.chart.rows[result.at], result.planted)

  // If no other row has a place for the slip, this one has.
  spec sure = sure_row(order)
  var rng = random.new(order.seed)
  chart = order.pattern.chart()
  lowest = if order.stage == :off_needle { rows_below - 1 } else { rows_below }
  var rows = List.filled_by(chart.rows.size - rows_below, step => lowest + step)
  prove rows[sure - lowest] == sure
  rng.shuffle(edit rows)

  for nth, at in rows {
    invariant not rows[..nth].has(sure)

    if plant(chart.rows[at], order, edit rng) is some(planted) {
      return Puzzle(chart, at, order.stage, planted)
    }
  }

  panic("every pattern has a place for every slip")
}

// One of the slips has the cause that was ordered, and any partner has another that cancels it.
pub spec fn has_ordered_slip(planted: Reading, order: Order) -> Bool {
  second = planted.second else return order.stage != :pair and planted.first.cause == order.cause
  order.stage == :pair
    and planted.first.cause != second.cause
    and planted.count_change() == 0
    and (planted.first.cause == order.cause or second.cause == order.cause)
}

// The tests try every slip and every pair that this allows.
spec fn is_plantable(row: ChartRow, planted: Reading) -> Bool {
  fair_slips(row).has(planted.first)
    and if planted.second is some(second) {
      fair_slips(row).has(second) and pair_up(row.stitches(), planted.first, second) == planted
    }
}

// Every place is tried, so whether this succeeds doesn't depend on the seed.
fn plant(row: ChartRow, order: Order, edit rng: Rng) -> Reading? {
  claim if has_pair(row.stitches(), fair_slips(row), order.cause) { result is not none }
  claim if result is some(planted) {
    has_ordered_slip(planted, order) and planted.fits(row.stitches()) and is_plantable(row, planted)
  }

  var slips = fair_slips(row)
  rng.shuffle(edit slips)
  for nth, slip in slips {
    invariant every tried in slips[..nth] {
      tried.cause != order.cause
        or every other in slips { not can_pair(row.stitches(), tried, other) }
    }

    if slip.cause != order.cause { continue }
    if order.stage != :pair { return Reading { first: slip } }
    if find_partner(row.stitches(), slip, slips, edit rng) is some(pair) { return pair }
  }

  none
}

// The partner's cause is drawn first, or those with many places would crowd out the rest. It's
// never the slip's own cause, which would be graded twice for one row.
fn find_partner(row: [Stitch], slip: Slip, others: [Slip], edit rng: Rng) -> Reading? {
  proved require slip.fits(row) and every other in others { other.fits(row) }
  claim if others.any(other => can_pair(row, slip, other)) { result is not none }
  claim if result is some(pair) {
    any other in others {
      can_pair(row, slip, other) and pair_up(row, slip, other) == pair
    }
  }

  var causes = Cause.all.filter(cause => cause != slip.cause and cause.cancels(slip.cause))
  rng.shuffle(edit causes)
  for nth, cause in causes {
    // This keeps the proof quick.
    invariant every other in others {
      not causes[..nth].has(other.cause) or pair_up(row, slip, other) is none
    }

    for partner in others {
      if partner.cause == cause and pair_up(row, slip, partner) is some(pair) { return pair }
    }
  }

  none
}

// Two slips only make a pair if they're apart, and one slip alone couldn't have done the same.
fn pair_up(row: [Stitch], one: Slip, other: Slip) -> Reading? {
  proved require one.fits(row) and other.fits(row)
  claim if result is some(pair) { pair.is_unmistakable(row, pair.knit(row)) }

  (first, second) = if one.at < other.at { (one, other) } else { (other, one) }
  if second.at < first.end() + pair_gap { return none }

  pair = Reading { first, second }
  fabric = pair.knit(row)
  if fabric == row or not single_readings(row, fabric).is_empty() { return none }

  // If other causes would knit the same fabric, she could rightly name slips that aren't graded.
  if paired_readings(row, fabric).any(it => it.causes() != pair.causes()) { return none }
  pair
}

// The slips that are worth planting in this row.
pub fn fair_slips(row: ChartRow) -> List<Slip> {
  claim every slip in result {
    slip.fits(row.stitches()) and can_happen(slip, row.stitches())
  }

  claim every slip in result {
    every at in row.boundaries() { at <= slip.at or slip.end() <= at }
  }

  stitches = row.stitches()
  boundaries = row.boundaries()
  slips_in(stitches).filter(slip => {
    // Nobody works a slip across a marker, and the outermost stitches curl too much to be read.
    crosses_marker = boundaries.any(boundary => slip.at < boundary < slip.end())
    if crosses_marker or slip.at == 0 or slip.end() == stitches.size { return false }

    // A ladder beside a yarn over is just one large hole, with no telling which came first.
    slip.cause != :dropped_stitch or not stitches[slip.at - 1..slip.end() + 1].has(:yarn_over)
  })
}
