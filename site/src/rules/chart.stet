// A lace chart, in which every row fits the row below it.
import ./stitch { Stitch, made, used, written }

// A right-side row. The rows between these are purled, and aren't charted.
pub data ChartRow {
  number: Int,
  right_edge: List<Stitch>,
  repeat: List<Stitch>,
  times: Size,
  left_edge: List<Stitch>,
}

// The whole row, with its repeat written out.
pub fn ChartRow.stitches(self) -> List<Stitch> {
  claim used(result) == used(@right_edge) + @times * used(@repeat) + used(@left_edge)
  claim made(result) == made(@right_edge) + @times * made(@repeat) + made(@left_edge)
  claim result.size == @right_edge.size + @times * @repeat.size + @left_edge.size

  var stitches = @right_edge
  for done in 0..@times {
    invariant used(stitches) == used(@right_edge) + done * used(@repeat)
    invariant made(stitches) == made(@right_edge) + done * made(@repeat)
    invariant stitches.size == @right_edge.size + done * @repeat.size

    stitches.extend(@repeat)
  }

  stitches + @left_edge
}

// The positions in `stitches()` at which each repeat starts, and then where the last one ends.
pub inline fn ChartRow.boundaries(self) -> List<Int> {
  claim result.size == @times + 1
  claim every done, at in result { at == @right_edge.size + done * @repeat.size }

  List.filled_by(@times + 1, done => @right_edge.size + done * @repeat.size)
}

pub fn ChartRow.instructions(self) -> Text {
  "{written(@right_edge)}, [{written(@repeat)}] {@times} times, {written(@left_edge)}"
}

// Each part has to fit by itself, so that a marker between two repeats never has to be moved.
pub fn ChartRow.fits_on(self, below: ChartRow) -> Bool {
  @times == below.times
    and used(@right_edge) == made(below.right_edge)
    and used(@repeat) == made(below.repeat)
    and used(@left_edge) == made(below.left_edge)
}

// The rows go from the bottom up.
pub type Chart { pub readonly rows: List<ChartRow> }
  claim every at in 1..@rows.size { @rows[at].fits_on(@rows[at - 1]) }

// Returns none if any row doesn't fit the one below it.
pub fn Chart.of(rows: [ChartRow]) -> Chart? {
  claim (result is not none) == (every at in 1..rows.size { rows[at].fits_on(rows[at - 1]) })
  claim if result is some(chart) { chart.rows == rows }

  for at in 1..rows.size {
    if not rows[at].fits_on(rows[at - 1]) { return none }
  }

  Chart { rows }
}

// A knitter who follows a chart never runs out of stitches, and never has any left over.
pub proof fn every_row_fits(chart: Chart, at: Int) {
  require 1 <= at < chart.rows.size
  claim used(chart.rows[at].stitches()) == made(chart.rows[at - 1].stitches())
}

// Each row ends with a knit, so one that's a loop short leaves just that stitch unmade.
pub fn has_plain_edge(chart: Chart) -> Bool {
  chart.rows.all(row => row.stitches().last() == some(:knit))
}

// Reads stitches that are drawn as on a chart, and so go from right to left.
pub fn from_symbols(symbols: Str) -> List<Stitch> {
  symbols.bytes.reversed().filter(symbol => symbol != ' ').map(stitch_for)
}

fn stitch_for(symbol: u8) -> Stitch {
  match symbol {
    '.' => :knit
    'o' => :yarn_over
    '/' => :k2tog
    '\\' => :ssk
    '>' => :k3tog
    '<' => :sk2p
    '^' => :cdd
    'x' => :dropped
    else => panic("a chart has an unknown symbol")
  }
}

// Reads a chart that's drawn with its top row first, and with the repeat between two bars.
pub fn from_drawing(lines: [Str], times: Size) -> Chart? {
  var rows = List<ChartRow>()
  for line in reverse lines {
    [left, repeat, right] = line.split('|').list() else return none
    rows.push(ChartRow {
      number: 2 * rows.size + 1,
      right_edge: from_symbols(right),
      repeat: from_symbols(repeat),
      times,
      left_edge: from_symbols(left),
    })
  }

  Chart.of(rows)
}
