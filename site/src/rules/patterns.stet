// The lace patterns that the drill uses. Each is drawn as a knitter would see it on paper:
//
//     .  knit        /  k2tog      ^  centered double decrease
//     o  yarn over   \  ssk        <  sk2p
import json { Json }
import ./chart { Chart, from_drawing, has_plain_edge }

pub table Pattern | title: Str        | times: Size {
  chevron         | "Chevron"         | 3
  cats_paw        | "Cat’s Paw"       | 3
  horseshoe       | "Horseshoe"       | 3
  diamonds        | "Diamonds"        | 3
  zigzag          | "Zigzag Trellis"  | 3
  windows         | "Double Eyelets"  | 3
  shawl_wing      | "Arrowhead Shawl" | 3
}

pub Pattern is Json

pub fn Pattern.chart(self) -> read Chart {
  claim has_plain_edge(result)

  charts[Int(self)].chart
}

// The prover doesn't work out what's in `charts`, but it does know the claims of its type. So this
// is how the check that's made at build time reaches `Pattern.chart`.
type CheckedChart { chart: Chart }
  claim has_plain_edge(@chart)

// This is worked out at build time, so a chart with a row that doesn't fit stops the build.
const charts: List<CheckedChart> = Pattern.all.map(chart_of)

fn chart_of(pattern: Pattern) -> CheckedChart {
  chart =
    from_drawing(drawing(pattern), pattern.times) else panic("a row doesn't fit the row below it")
  if not has_plain_edge(chart) { panic("a row doesn't end with a knit") }
  CheckedChart { chart }
}

fn drawing(pattern: Pattern) -> List<Str> {
  match pattern {
    :chevron => [
      `..|...o^o..|...`,
      `..|..o/.\o.|...`,
      `..|.o/...\o|...`,
      `..|...o^o..|...`,
      `..|..o/.\o.|...`,
      `..|.o/...\o|...`,
    ]
    :cats_paw => [
      `..|...o<o..|...`,
      `..|.\o...o/|...`,
      `..|..\o.o/.|...`,
      `..|...o<o..|...`,
      `..|.\o...o/|...`,
      `..|..\o.o/.|...`,
    ]
    :horseshoe => [
      `.|...o.<.o..|..`,
      `.|..o..<..o.|..`,
      `.|.o...<...o|..`,
      `.|....o<o...|..`,
      `.|...o.<.o..|..`,
      `.|..o..<..o.|..`,
      `.|.o...<...o|..`,
    ]
    :diamonds => [
      `..|..o/.\o.|...`,
      `..|.\o...o/|...`,
      `..|..\o.o/.|...`,
      `..|...o^o..|...`,
      `..|..o/.\o.|...`,
      `..|.\o...o/|...`,
      `..|..\o.o/.|...`,
    ]
    :zigzag => [
      `..|....o/o/|..`,
      `..|...o/o/.|..`,
      `..|..o/o/..|..`,
      `..|.\o\o...|..`,
      `..|..\o\o..|..`,
      `..|...\o\o.|..`,
    ]
    :windows => [
      `..|\oo/....|..`,
      `..|....\oo/|..`,
      `..|\oo/....|..`,
      `..|....\oo/|..`,
      `..|\oo/....|..`,
      `..|....\oo/|..`,
    ]
    :shawl_wing => [
      `..o.....|..o<o.|......o..`,
      ` ..o....|.o/.\o|.....o.. `,
      `  ..o...|..o<o.|....o..  `,
      `   ..o..|.o/.\o|...o..   `,
      `    ..o.|..o<o.|..o..    `,
      `     ..o|.o/.\o|.o..     `,
    ]
  }
}
