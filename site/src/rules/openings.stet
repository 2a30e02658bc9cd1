// Shows that every order can be dealt, by finding a row for each when the page is built.
part of deal

// A row of the pattern in which a slip with this cause can be planted, even in a pair. It isn't the
// top row, so it can be off the needle too.
type Opening { pattern: Pattern, cause: Cause, at: Size }
  claim is_opening(@pattern.chart(), @cause, @at)

type Openings { all: List<Opening> }
  claim every pattern in Pattern.all {
    every cause in Cause.all { @all.any(it => it.pattern == pattern and it.cause == cause) }
  }

// This is worked out at build time, so a pattern with no place for some slip stops the build. Only
// the proof that dealing never panics uses it.
const openings: Openings = find_openings()

spec fn sure_row(order: Order) -> Size {
  claim is_opening(order.pattern.chart(), order.cause, result)

  opening = openings.all.first_where(it => it.pattern == order.pattern and it.cause == order.cause)
  opening?.at else 0
}

fn find_openings() -> Openings {
  Openings {
    all: Pattern.all.flat_map(pattern => Cause.all.map(cause => find_opening(pattern, cause))),
  }
}

fn find_opening(pattern: Pattern, cause: Cause) -> Opening {
  claim result.pattern == pattern and result.cause == cause

  chart = pattern.chart()
  for at in rows_below..chart.rows.size - 1 {
    (stitches, slips) = (chart.rows[at].stitches(), fair_slips(chart.rows[at]))
    if slips.any(
      slip => slip.cause == cause and slips.any(other => can_pair(stitches, slip, other))
    ) {
      return Opening { pattern, cause, at }
    }
  }

  panic("a pattern has no place for one of the slips")
}

spec fn is_opening(chart: Chart, cause: Cause, at: Size) -> Bool {
  rows_below <= at < chart.rows.size - 1
    and has_pair(chart.rows[at].stitches(), fair_slips(chart.rows[at]), cause)
}

spec fn has_pair(row: [Stitch], slips: [Slip], cause: Cause) -> Bool {
  opaque
  any slip in slips {
    slip.cause == cause and any other in slips { can_pair(row, slip, other) }
  }
}

fn can_pair(row: [Stitch], slip: Slip, other: Slip) -> Bool {
  proved require slip.fits(row) and other.fits(row)

  other.cause != slip.cause
    and other.cause.cancels(slip.cause)
    and pair_up(row, slip, other) is not none
}
