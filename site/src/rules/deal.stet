// Chooses a row and plants a slip in it. The same order always gives the same puzzle.
import random { Rng }
import ./cause { Cause }
import ./chart { ChartRow }
import ./patterns { Pattern }
import ./puzzle { Puzzle, rows_below }
import ./reading { Reading, single_readings }
import ./slip { Slip, slips_in }
import ./stage { Stage }
import ./stitch { Stitch }

// The slips of a pair have at least this many sound stitches between them.
const pair_gap = 3

pub data Order { pattern: Pattern, cause: Cause, stage: Stage, seed: Int }

pub fn deal(order: Order) -> Puzzle {
  var rng = random.new(order.seed)
  chart = order.pattern.chart()
  var rows = List.filled_by(chart.rows.size - rows_below, step => rows_below + step)
  rng.shuffle(edit rows)

  for at in rows {
    if plant(chart.rows[at], order, edit rng) is some(planted) {
      return Puzzle(chart, at, order.stage, planted)
    }
  }

  panic("every pattern has a place for every slip")
}

// Every place is tried, so whether this succeeds doesn't depend on the seed.
fn plant(row: ChartRow, order: Order, edit rng: Rng) -> Reading? {
  var slips = fair_slips(row)
  rng.shuffle(edit slips)
  for slip in slips {
    if slip.cause != order.cause { continue }
    if order.stage != :pair { return Reading { first: slip } }
    if find_partner(row.stitches(), slip, slips, edit rng) is some(pair) { return pair }
  }

  none
}

// The partner's cause is drawn first, or those with many places would crowd out the rest. It's
// never the slip's own cause, which would be graded twice for one row.
fn find_partner(row: [Stitch], slip: Slip, others: [Slip], edit rng: Rng) -> Reading? {
  var causes = Cause.all.filter(cause => cause != slip.cause and cause.cancels(slip.cause))
  rng.shuffle(edit causes)
  for cause in causes {
    for partner in others {
      if partner.cause == cause and pair_up(row, slip, partner) is some(pair) { return pair }
    }
  }

  none
}

// Two slips only make a pair if they're apart, and one slip alone couldn't have done the same.
fn pair_up(row: [Stitch], one: Slip, other: Slip) -> Reading? {
  (first, second) = if one.at < other.at { (one, other) } else { (other, one) }
  if second.at < first.end() + pair_gap { return none }

  pair = Reading { first, second }
  fabric = pair.knit(row)
  if fabric == row or not single_readings(row, fabric).is_empty() { return none }
  pair
}

// The slips that are worth planting in this row.
pub fn fair_slips(row: ChartRow) -> List<Slip> {
  stitches = row.stitches()
  boundaries = row.boundaries()
  slips_in(stitches).filter(slip => {
    // Nobody works a slip across a marker, and the outermost stitches curl too much to be read.
    crosses_marker = boundaries.any(boundary => slip.at < boundary < slip.end())
    if crosses_marker or slip.at == 0 or slip.end() == stitches.size { return false }

    // A ladder beside a yarn over is just one large hole, with no telling which came first.
    slip.cause != :dropped_stitch or not stitches[slip.at - 1..slip.end() + 1].has(:yarn_over)
  })
}
