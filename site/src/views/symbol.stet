// The symbols of a lace chart.
import ../rules/stitch { Stitch }

// Each is drawn in a square of 24, and a plain knit is left blank.
table outline(stitch: Stitch) -> Str {
  :knit      => ""
  :yarn_over => "M6.5 12a5.5 5.5 0 1 0 11 0a5.5 5.5 0 1 0-11 0"
  :k2tog     => "M6 18L18 6"
  :ssk       => "M18 18L6 6"
  :k3tog     => "M5 19L19 5M12 12L19 19"
  :sk2p      => "M19 19L5 5M12 12L5 19"
  :cdd       => "M5 19L12 8L19 19M12 5V19"
  :dropped   => "M12 5V18M7 13L12 19L17 13"
}

// One square of a chart, for use inside an <svg>.
pub view Square(stitch: Stitch, x: F64, y: F64) {
  <g class="square" transform="translate({x} {y})" data-stitch={stitch.short}>
    <rect width="24" height="24"/>
    <path d={outline(stitch)}/>
  </g>
}

// One square by itself, to go in a line of text.
pub view Symbol(stitch: Stitch) {
  <svg class="symbol" viewBox="-1 -1 26 26" aria-hidden="true">
    <Square stitch={stitch} x={0.0} y={0.0}/>
  </svg>
}
