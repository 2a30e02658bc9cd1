// The five stages that a slip goes through, each with less help than the one before.
import json { Json }
import ./chart { ChartRow }

pub table Stage | title: Str       | phrase: Str {
  every_repeat  | "All markers"    | "with every repeat marked"
  one_marker    | "One marker"     | "with only one marker"
  no_markers    | "No markers"     | "with no markers"
  off_needle    | "Off the needle" | "off the needle"
  pair          | "Canceling pair" | "in a pair whose counts cancel"
}

pub Stage is Json

pub table Stage.next(self) -> Stage {
  :every_repeat => :one_marker
  :one_marker   => :no_markers
  :no_markers   => :off_needle
  else          => :pair
}

// No stage is skipped.
pub proof fn stages_come_in_order(stage: Stage) {
  claim Int(stage.next()) == min(Int(stage) + 1, Int(Stage.pair))
}

// Which of a chart's rows is on the needle, if the slip is in row `at`.
pub fn Stage.needle_at(self, at: Size) -> Int {
  if self == :off_needle { at + 1 } else { at }
}

// The positions in the chart's row that have a stitch marker just before them.
pub fn Stage.markers(self, row: ChartRow) -> List<Int> {
  // They're in order, and each is between two repeats, or between a repeat and an edge.
  claim every at in result { row.boundaries().has(at) }
  claim every at in result { 0 <= at <= row.right_edge.size + row.times * row.repeat.size }
  claim every nth in 1..result.size { result[nth - 1] <= result[nth] }
  claim result.size == match self {
    :every_repeat => row.times + 1
    :one_marker => 1
    else => 0
  }

  match self {
    :every_repeat => row.boundaries()
    :one_marker => [row.boundaries()[(row.times + 1) / 2]]
    :no_markers | :off_needle | :pair => []
  }
}

// Each stage has fewer markers than the last, even on another chart, until there are none to take
// away. Only then does the slip go off the needle, and only after that do the pairs come.
pub proof fn next_has_fewer_markers(stage: Stage, row: ChartRow, later_row: ChartRow) {
  require row.times >= 1

  spec markers = stage.markers(row).size
  claim if markers > 0 { stage.next().markers(later_row).size < markers }
  claim (stage.next() is :off_needle | :pair) == (markers == 0)
  claim (stage.next() == :pair) == (stage is :off_needle | :pair)
}
