// What a knitting teacher would say about each slip.
import ./cause { Cause }
import ./slip { Slip }
import ./stitch { Stitch, written }

// What happened, in the words of the pattern.
pub fn account(slip: Slip) -> Text {
  (charted, worked) = (written(slip.charted), written(slip.worked))
  match slip.cause {
    :extra_yarn_over => "The yarn went over the needle where the chart doesn’t ask for it."
    :missed_yarn_over => "A yarn over was never made."
    :dropped_stitch => "A stitch slid off the needle without being knitted."
    :miscount if slip.is_motif_late() => "One knit too many pushed the next motif a stitch late."
    :miscount => "One knit too few brought the next motif a stitch early."
    else => "The chart’s “{charted}” was worked as “{worked}”."
  }
}

pub table remedy(cause: Cause) -> Str {
  :extra_yarn_over  => "Let it slide off when you reach it in the next row. The slack blocks out."
  :missed_decrease  => "Slip back to it, undo those stitches, and work the decrease with their yarn."
  :missed_yarn_over => "In the next row, lift the strand at the gap and purl it without a twist."
  :extra_decrease   => "Slip back to it, undo it, and knit each of its two loops with the freed yarn."
  :dropped_stitch   => "Catch the loop with a crochet hook, and pull the rung above through it."
  :wrong_lean       => "Undo just that stitch, restack its loops, and pull the yarn through again."
  :swapped          => "Slip back to the two, undo them, and work them again in the chart’s order."
  :miscount         => "Unknit to the start of the plain run, and count it again."
}

// Where to stop unknitting. Both give the place that `Puzzle.to_unknit` counts back to, which isn't
// always just above the slip. The guide has no marks, and so says it in words.
pub table Stop | advice: Str {
  as_marked    | "Unknit the marked stitches."
  in_words     | "Find where the earlier row first leaves the chart, and unknit just until no stitch on the needle uses a loop from there on."
}

// Off the needle, the slip has the purled row and the needle's row above it. Where it changed the
// count, the needle's row is one loop off from there on, and has to come back first.
pub fn remedy_off_needle(cause: Cause, stop: Stop) -> Text {
  match cause {
    :extra_yarn_over => "{stop.advice} Drop the stitch above the hole, and let it run down two rows to free the yarn over. Ease the slack sideways, and knit on."
    :missed_decrease => "{stop.advice} Ladder the two unjoined stitches down two rows, work the decrease, and hook one stitch back up. Then knit on."
    :missed_yarn_over => "{stop.advice} Lift the strand two rows down at the gap, and hook the strand above through it to make the missing stitch. Then knit on."
    :extra_decrease => "{stop.advice} Ladder the stitch above the decrease down two rows to free both loops, and hook each back up by itself. Then knit on."
    :dropped_stitch => "Pin the loose loop. {stop.advice} Hook the loose loop up through each rung in turn, and knit on."
    :wrong_lean => "Ladder down to it from the needle, two rows, and undo it. Restack its loops, and hook both rows back up as charted."
    :swapped => "Ladder the two stitches down two rows, and rework them in the chart’s order. Then rework both rows above with their own strands."
    :miscount => "Ladder the motif and the knit beside it down two rows, and rework them in the right place. Then rework both rows above with their own strands."
  }
}

// How to know a slip when you see it.
pub table sign(cause: Cause) -> Str {
  :extra_yarn_over  => "A slanting strand with nothing under it, where the chart has no hole."
  :missed_decrease  => "The hole is there, but the loops beside it stand side by side, unjoined."
  :missed_yarn_over => "A decrease has lost its hole, and sits tight against its neighbor."
  :extra_decrease   => "Two loops are stacked under one stitch, in what should be a plain run."
  :dropped_stitch   => "A free loop stands under a bare rung, with nothing above it on the needle."
  :wrong_lean       => "The decrease is in its place, but the loop in front points the other way."
  :swapped          => "The hole is on the wrong side of its decrease."
  :miscount         => "The motif is whole, but it comes one stitch early or late."
}

pub table sign_off_needle(cause: Cause) -> Str {
  :extra_yarn_over  => "A hole that the chart doesn’t have, with a new column growing out of it."
  :missed_decrease  => "Beside the hole, two columns carry on up where they should have joined."
  :missed_yarn_over => "Two columns join, with no hole beside them to make up for it."
  :extra_decrease   => "Two columns join into one, in what should be a plain run."
  :dropped_stitch   => "A free loop stands at the foot of a ladder that runs up to the needle."
  :wrong_lean       => "Two columns join in the right place, but the wrong one lies in front."
  :swapped          => "The finished hole is on the wrong side of its decrease."
  :miscount         => "The hole and its decrease are both one column to the side."
}

// A few stitches as charted, and then with the slip in them, in the symbols of patterns.stet.
pub table example(cause: Cause) -> (Str, Str) {
  :extra_yarn_over  => (`......`, `...o...`)
  :missed_decrease  => (`..\o..`, `....o..`)
  :missed_yarn_over => (`..\o..`, `..\..`)
  :extra_decrease   => (`......`, `../..`)
  :dropped_stitch   => (`......`, `...x..`)
  :wrong_lean       => (`..\o..`, `../o..`)
  :swapped          => (`..\o..`, `..o\..`)
  :miscount         => (`..\o..`, `.\o...`)
}

// How to know a stitch on the needle. The guide has a dropped stitch among the slips instead.
pub table appearance(stitch: Stitch) -> Str? {
  :knit      => "A single V, with no other loop behind it."
  :yarn_over => "A slanting strand, with a gap under it."
  :k2tog     => "Two loops, and the front one points right."
  :ssk       => "Two loops, and the front one points left."
  :k3tog     => "Three loops, and the front one points right."
  :sk2p      => "Three loops, and the front one points left."
  :cdd       => "Three loops, with the middle one in front."
  :dropped   => none
}
