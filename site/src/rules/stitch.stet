// The stitches of a lace row, and what each does to the count.
//
// Throughout the program, a row is a list in the order that it's knitted. So its first stitch is
// the one at the right of the chart and of the fabric.

// A stitch uses loops from the row below, and makes loops on the needle. No chart asks for
// `dropped`, which only comes from a slip.
pub table Stitch | uses: Int | makes: Int | short: Str | label: Str {
  knit           | 1         | 1          | "k"        | "plain knit"
  yarn_over      | 0         | 1          | "yo"       | "yarn over"
  k2tog          | 2         | 1          | "k2tog"    | "right-leaning decrease"
  ssk            | 2         | 1          | "ssk"      | "left-leaning decrease"
  k3tog          | 3         | 1          | "k3tog"    | "right-leaning double decrease"
  sk2p           | 3         | 1          | "sk2p"     | "left-leaning double decrease"
  cdd            | 3         | 1          | "cdd"      | "centered double decrease"
  dropped        | 1         | 0          | "dropped"  | "dropped stitch"
}

pub fn Stitch.is_decrease(self) -> Bool { @uses > 1 }

// How many loops these stitches take from the row below.
pub fn used(stitches: [Stitch]) -> Int { stitches.sum(stitch => stitch.uses) }

// How many loops these stitches leave on the needle.
pub fn made(stitches: [Stitch]) -> Int { stitches.sum(stitch => stitch.makes) }

// Writes stitches as a pattern would, as in "k2, yo, ssk".
pub fn written(stitches: [Stitch]) -> Text {
  var words = List<Text>(), knits = 0
  for at, stitch in stitches {
    if stitch != :knit {
      words.push(stitch.short)
      continue
    }

    knits += 1
    if stitches.get(at + 1) != some(:knit) {
      words.push("k{knits}")
      knits = 0
    }
  }

  words.join(", ")
}

expect used([:knit, :yarn_over, :cdd, :ssk, :dropped]) == 7
expect made([:knit, :yarn_over, :cdd, :ssk, :dropped]) == 4
expect written([:knit, :knit, :yarn_over, :ssk, :knit]) == "k2, yo, ssk, k1"
expect written([]) == ""
