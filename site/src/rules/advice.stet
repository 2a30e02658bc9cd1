// What a knitting teacher would say about each slip.
import ./cause { Cause }
import ./slip { Slip }
import ./stitch { written }

// What happened, in the words of the pattern.
pub fn account(slip: Slip) -> Text {
  (charted, worked) = (written(slip.charted), written(slip.worked))
  match slip.cause {
    :extra_yarn_over => "The yarn went over the needle where the chart doesn’t ask for it."
    :missed_yarn_over => "A yarn over was never made."
    :dropped_stitch => "A stitch slid off the needle without being knitted."
    :miscount if slip.is_motif_late() => "One knit too many pushed the next motif a stitch late."
    :miscount => "One knit too few brought the next motif a stitch early."
    else => "The chart’s “{charted}” was worked as “{worked}”."
  }
}

pub table remedy(cause: Cause) -> Str {
  :extra_yarn_over  => "Let it slide off when you reach it in the next row. The slack blocks out."
  :missed_decrease  => "Slip back to it, undo those stitches, and work the decrease with their yarn."
  :missed_yarn_over => "In the next row, lift the strand at the gap and purl it without a twist."
  :extra_decrease   => "Slip back to it, undo it, and knit each of its two loops with the freed yarn."
  :dropped_stitch   => "Catch the loop with a crochet hook, and pull the rung above through it."
  :wrong_lean       => "Undo just that stitch, restack its loops, and pull the yarn through again."
  :swapped          => "Slip back to the two, undo them, and work them again in the chart’s order."
  :miscount         => "Unknit to the start of the plain run, and count it again."
}
