// The chart as it would be printed, with its repeat in a box, and the same row in words.
import ../rules/chart { ChartRow }
import ../rules/stitch { Stitch, written }
import ./scrolling { Landmark }
import ./symbol { Square, Symbol }

const square = 24.0

// The rows go from the bottom up, and `current` is the one that she's checking. The key has their
// stitches, and any others that are `explained` beside the chart.
pub view ChartCard(title: Str, rows: [ChartRow], current: ChartRow, explained: [Stitch]) {
  live in_key = Stitch.all.filter(stitch => {
    explained.has(stitch) or rows.any(row => row.stitches().has(stitch))
  })

  <section id={Landmark.chart.id} class="chart card" aria-label="The chart">
    <h3>{title} <small>"Read from right to left. The rows between are purled."</small></h3>
    <Grid rows={rows} current={current.number}/>
    <p class="instructions"><b>"Row {current.number}: "</b> {current.instructions()}</p>
    if written(current.repeat).contains("yo, yo") {
      <p class="instructions muted">"On the way back, work p1, k1 into each double yarn over."</p>
    }
    <ul class="key">
      for stitch in @in_key {
        <li>
          <Symbol stitch={stitch}/>
          <span>
            // No pattern has an abbreviation for a dropped stitch.
            if stitch != :dropped { <b>{stitch.short}</b> " " }
            {stitch.label}
          </span>
        </li>
      }
    </ul>
  </section>
}

// The repeat's right side is at x = 0, so that edges which grow stay lined up with it. Only the
// squares have a viewBox, so the labels keep their size when the chart shrinks.
view Grid(rows: [ChartRow], current: Int) {
  live top = rows[rows.size - 1]
  live repeat_width = F64(@top.repeat.size) * square
  live right = F64(@top.right_edge.size) * square
  live left = -@repeat_width - F64(@top.left_edge.size) * square
  live height = F64(rows.size) * square
  live width = @right - @left
  live box = "{@left} 0 {@width} {@height}"

  <div class="grid" style.max-width="{@width * 1.25}px">
    // However narrow it gets, each row stays high enough for its number.
    <svg
      style.aspect-ratio="{@width / @height}"
      style.min-height="{F64(rows.size) * 1.25}em"
      role="img"
      aria-label="Rows {rows[0].number} to {@top.number} of the chart"
    >
      for level, row in rows key row.number {
        y = @height - F64(level + 1) * square
        <g class="chart-row" class.current={row.number == current}>
          <svg viewBox={@box} preserveAspectRatio="none">
            for at, stitch in row.right_edge + row.repeat + row.left_edge key at {
              <Square stitch={stitch} x={F64(row.right_edge.size - at - 1) * square} y={y}/>
            }
          </svg>
          <text x="100%" dx="1em" y="{(y + square / 2.0) / @height * 100.0}%">"{row.number}"</text>
        </g>
      }
      <svg viewBox={@box} preserveAspectRatio="none">
        <rect class="repeat" x={-@repeat_width} y="0" width={@repeat_width} height={@height}/>
      </svg>
      <text class="times" x="{(-@repeat_width / 2.0 - @left) / @width * 100.0}%" y="100%" dy="1em">
        "{@top.times} times"
      </text>
    </svg>
  </div>
}
