// A row with a slip or two planted in it, and the answers that it accepts.
import json { Json }
import ./cause { Cause }
import ./chart { Chart, ChartRow, every_row_fits, has_plain_edge }
import ./next_row { is_just_enough, sound_start, to_unknit, worked_into }
import ./reading {
  Reading, has_every_pair, has_every_single, paired_readings, places_show_the_slip,
  single_is_unmistakable, single_readings,
}
import ./stage { Stage }
import ./stitch { Stitch, made, used }

// The row on the needle is drawn with this many charted rows under it.
pub const rows_below = 3

// `charted` is what row `at` of the chart asks for, and `fabric` is what was knitted onto `below`.
// That's the row with the slip in it. Off the needle, the chart's next row is on top of it.
pub type Puzzle {
  pub readonly chart: Chart,
  pub readonly at: Size,
  pub readonly stage: Stage,
  pub readonly planted: Reading,
  pub readonly below: List<Stitch>,
  pub readonly charted: List<Stitch>,
  pub readonly fabric: List<Stitch>,
  readings: List<Reading>,
}
  claim 1 <= @at < @chart.rows.size and @charted == @chart.rows[@at].stitches()
  claim @stage.needle_at(@at) < @chart.rows.size and has_plain_edge(@chart)
  claim @below == @chart.rows[@at - 1].stitches()
  claim @planted.explains(@charted, @fabric) and @planted.is_possible(@charted, @fabric)

  // The spoiled row uses every stitch below it, and its count is off by just what was planted.
  claim used(@fabric) == made(@below)
  claim made(@fabric) == made(@charted) + @planted.count_change()

  // Two slips come only at the last stage, and then their counts cancel.
  claim (@planted.second is not none) == (@stage == :pair)
  claim if @stage == :pair { made(@fabric) == made(@charted) }

  // No slip is worked across a marker. A pair has no markers.
  claim is_between_markers(@planted, @stage.markers(@chart.rows[@at]))

  // The readings are just those that would have made this same fabric.
  claim every reading in @readings {
    reading.is_possible(@charted, @fabric) and (reading.second is not none) == (@stage == :pair)
  }
  claim if @stage == :pair {
    has_every_pair(@readings, @charted, @fabric)
  } else {
    has_every_single(@readings, @charted, @fabric)
  }

  // A slip may have several places, but it has only one cause.
  claim every reading in @readings { reading.causes() == @planted.causes() }

pub spec fn is_between_markers(planted: Reading, markers: [Int]) -> Bool {
  every marker in markers { marker <= planted.first.at or planted.first.end() <= marker }
}

pub fn Puzzle.new(chart: Chart, at: Size, stage: Stage, planted: Reading) -> Puzzle {
  require 1 <= at < chart.rows.size and planted.fits(chart.rows[at].stitches())
  require stage.needle_at(at) < chart.rows.size and has_plain_edge(chart)
  require (planted.second is not none) == (stage == :pair)
  require if stage == :pair { planted.count_change() == 0 }
  proved require planted.can_happen(chart.rows[at].stitches())
  proved require is_between_markers(planted, stage.markers(chart.rows[at]))
  proved require if stage == :pair {
    planted.is_unmistakable(chart.rows[at].stitches(), planted.knit(chart.rows[at].stitches()))
  }

  // The spoiled row uses what the chart's row would, and that's what the row below made.
  proof every_row_fits(chart, at)
  below = chart.rows[at - 1].stitches()
  charted = chart.rows[at].stitches()
  fabric = planted.knit(charted)
  proof if stage != :pair { single_is_unmistakable(planted, charted, fabric) }
  readings = readings_of(charted, fabric, stage)
  Puzzle { chart, at, stage, planted, below, charted, fabric, readings }
}

fn readings_of(charted: [Stitch], fabric: [Stitch], stage: Stage) -> List<Reading> {
  if stage == :pair { paired_readings(charted, fabric) } else { single_readings(charted, fabric) }
}

// The row that has the slip, and that she reads. It's the needle's row too, unless the slip is off
// the needle.
pub fn Puzzle.slip_row(self) -> read ChartRow { @chart.rows[@at] }

pub fn Puzzle.needle_row(self) -> read ChartRow { @chart.rows[@stage.needle_at(@at)] }

// The rows that are drawn, from the bottom up to the one on the needle.
pub fn Puzzle.shown_rows(self) -> [ChartRow] {
  top = @stage.needle_at(@at)
  @chart.rows[max(top - rows_below, 0)..top + 1]
}

// Those same rows as they were knitted.
pub fn Puzzle.knitted_rows(self) -> List<List<Stitch>> {
  var rows = @shown_rows().map(row => row.stitches())
  if @stage == :off_needle { rows[rows.size - 2] = @fabric }
  rows[rows.size - 1] = @on_needle()
  rows
}

pub fn Puzzle.on_needle(self) -> List<Stitch> {
  claim if @stage != :off_needle { result == @fabric }

  // Off the needle, it's the chart's next row in order. Only a lost stitch leaves any of it unmade,
  // and then just the last.
  claim if @stage == :off_needle {
    next = @chart.rows[@at + 1].stitches()
    result == if @planted.count_change() < 0 { next[..next.size - 1] } else { next }
  }

  // It uses every loop that the spoiled row made, but for one that's left over if the slip added
  // it.
  claim if @stage == :off_needle {
    used(result) + (if @planted.count_change() > 0 { 1 } else { 0 }) == made(@fabric)
  }

  if @stage != :off_needle { return @fabric }
  proof every_row_fits(@chart, @at + 1)
  worked_into(@needle_row().stitches(), made(@fabric))
}

// How many stitches have to come off the needle, if the slip put them a loop out.
pub fn Puzzle.to_unknit(self) -> Size? {
  claim (result is not none) == (@stage == :off_needle and made(@fabric) != made(@charted))
  claim if result is some(count) {
    is_just_enough(count, @on_needle(), made(sound_start(@charted, @fabric)))
  }

  if @stage != :off_needle or @planted.count_change() == 0 { return none }
  to_unknit(@on_needle(), made(sound_start(@charted, @fabric)))
}

pub fn Puzzle.slip_count(self) -> Int {
  if @stage == :pair { 2 } else { 1 }
}

// A position in the fabric that the knitter taps, and the cause that she names.
pub data Answer { place: Int, cause: Cause }
pub Answer is Json

// Whether these answers point at the reading's slips and name them, in the order they were knitted.
pub spec fn points_out(reading: Reading, row: [Stitch], answers: [Answer]) -> Bool {
  answers.size <= (if reading.second is none { 1 } else { 2 })
    and (if answers.get(0) is some(answer) {
      answer.cause == reading.first.cause and reading.shows_at(row, 0, answer.place)
    })
    and (if answers.get(1) is some(answer) {
      answer.cause == reading.second?.cause and reading.shows_at(row, 1, answer.place)
    })
}

// The answers point out some slip, or at the last stage some pair, that would have made this same
// fabric. What was planted plays no part, since the knitter can only go by the fabric.
pub spec fn Puzzle.is_right(self, answers: [Answer]) -> Bool {
  any reading: Reading {
    (reading.second is not none) == (@stage == :pair)
      and reading.is_possible(@charted, @fabric)
      and points_out(reading, @charted, answers)
  }
}

fn agrees(reading: Reading, answers: [Answer]) -> Bool {
  claim never panics

  answers.size <= reading.slips().size and every nth in 0..answers.size {
    reading.slips()[nth].cause == answers[nth].cause and reading.places(nth).has(answers[nth].place)
  }
}

// The readings that are still possible after these answers.
fn Puzzle.readings_after(self, answers: [Answer]) -> List<Reading> {
  @readings.filter(reading => agrees(reading, answers))
}

pub fn Puzzle.accepts(self, answers: [Answer]) -> Bool {
  claim result == @is_right(answers)

  proof readings_decide(self, answers)
  @readings.any(reading => agrees(reading, answers))
}

proof fn agreeing_points_out(puzzle: Puzzle, reading: Reading, answers: [Answer]) {
  require reading.is_possible(puzzle.charted, puzzle.fabric)
  claim agrees(reading, answers) == points_out(reading, puzzle.charted, answers)

  places_show_the_slip(reading, puzzle.charted, puzzle.fabric, 0)
  if reading.second is not none {
    places_show_the_slip(reading, puzzle.charted, puzzle.fabric, 1)
  }
}

proof fn readings_decide(puzzle: Puzzle, answers: [Answer]) {
  claim every reading in puzzle.readings {
    agrees(reading, answers) == points_out(reading, puzzle.charted, answers)
  }

  claim puzzle.is_right(answers)
    == any reading in puzzle.readings { points_out(reading, puzzle.charted, answers) }

  prove every reading in puzzle.readings {
    agrees(reading, answers) == points_out(reading, puzzle.charted, answers)
  } by {
    agreeing_points_out(puzzle, reading, answers)
  }
}

// Wherever she taps, a right answer names the cause that was planted.
pub proof fn right_answers_name_the_planted(puzzle: Puzzle, answers: [Answer]) {
  require puzzle.is_right(answers)
  claim every nth, answer in answers { answer.cause == puzzle.planted.slips()[nth].cause }

  readings_decide(puzzle, answers)
}

// The positions in the fabric at which the next slip can be tapped, from right to left.
pub fn Puzzle.places_after(self, answers: [Answer]) -> List<Int> {
  require answers.size < @slip_count()

  places = @readings_after(answers).flat_map(reading => reading.places(answers.size))
  List.filled_by(@fabric.size, place => place).filter(place => places.has(place))
}

// One reading that's still possible after these accepted answers. It's the planted one if it can
// be.
pub fn Puzzle.reading_after(self, answers: [Answer]) -> Reading {
  claim result.is_possible(@charted, @fabric) and (result.second is not none) == (@stage == :pair)
  claim points_out(result, @charted, answers)

  proof agreeing_points_out(self, @planted, answers)
  if agrees(@planted, answers) { @planted } else { @readings_after(answers)[0] }
}

// An answer for the next slip.
pub fn Puzzle.solution(self, answers: [Answer]) -> Answer {
  require answers.size < @slip_count()
  claim @is_right(answers + [result])

  reading = @reading_after(answers)
  place = reading.places(answers.size)[0]
  prove reading.shows_at(@charted, answers.size, place)
  Answer { place, cause: reading.slips()[answers.size].cause }
}

pub fn Puzzle.is_ambiguous(self) -> Bool { @readings.size > 1 }

// The start and end of a few stitches around the next slip. They start at a multiple of four, so
// that the slip isn't always the one in the middle.
pub fn Puzzle.hint_span(self, answers: [Answer]) -> (Size, Size) {
  places = @places_after(answers)
  from = places[0] - places[0] % 4
  (from, min(max(from + 6, places[places.size - 1] + 1), @fabric.size))
}

// A stretch of the fabric, from position `from` up to `to`, and how many stitches it has.
pub data Section { from: Int, to: Int, count: Int, chart_count: Int }

// All that's on the needle, against what the chart has for that row.
pub fn Puzzle.whole_needle(self) -> Section {
  needle = @on_needle()
  chart_count = made(@needle_row().stitches())
  Section { from: 0, to: needle.size, count: made(needle), chart_count }
}

// The counts that she's shown. They're always of the needle's row, even if the slip is in another.
pub fn Puzzle.needle_sections(self) -> List<Section> {
  if @stage == :off_needle { [@whole_needle()] } else { @marked_sections() }
}

// The stretches between the markers, in the row that has the slip.
pub fn Puzzle.marked_sections(self) -> List<Section> {
  spec ends = [0] + @stage.markers(@slip_row()) + [@charted.size]

  // They cover the row, and no stitch is in two.
  claim result.size == ends.size - 1
  claim result[0].from == 0 and result[result.size - 1].to == @fabric.size
  claim every nth in 1..result.size { result[nth].from == result[nth - 1].to }
  claim every nth, section in result { @is_counted(section, ends[nth], ends[nth + 1]) }

  cuts = [0] + @stage.markers(@slip_row()) + [@charted.size]
  List.filled_by(cuts.size - 1, nth => @section(cuts[nth], cuts[nth + 1]))
}

// Whether this is a true count of what was knitted for the chart's stitches from `start` to `end`.
pub spec fn Puzzle.is_counted(self, section: Section, start: Int, end: Int) -> Bool {
  if not (0 <= start <= end <= @charted.size and 0 <= section.from <= section.to <= @fabric.size) {
    return false
  }

  (knitted, charted) = (@fabric[section.from..section.to], @charted[start..end])
  section.count == made(knitted)
    and section.chart_count == made(charted)
    // The markers are still over the loops that they were put between.
    and used(knitted) == used(charted)
    // The stretch with the slip is off by just what that adds or loses, and any other is sound.
    and if start <= @planted.first.at < end {
      section.count == section.chart_count + @planted.count_change()
    } else {
      knitted == charted
    }
}

fn Puzzle.section(self, start: Int, end: Int) -> Section {
  proved require 0 <= start <= end <= @charted.size
  proved require is_between_markers(@planted, [start, end])
  proved require @stage != :pair or start == 0 and end == @charted.size
  claim @is_counted(result, start, end)
  claim result.from == @in_fabric(start) and result.to == @in_fabric(end)

  (from, to) = (@in_fabric(start), @in_fabric(end))
  prove if @stage == :pair {
    @fabric[from..to] == @fabric and @charted[start..end] == @charted
  }

  spec slip = @planted.first
  prove if @stage != :pair {
    @fabric == @charted[..slip.at] + slip.worked + @charted[slip.end()..]
  }

  prove if @stage != :pair and start <= slip.at < end {
    (before, after) = (@charted[start..slip.at], @charted[slip.end()..end])
    @fabric[from..to] == before + slip.worked + after
      and @charted[start..end] == before + slip.charted + after
  }

  prove if not (start <= slip.at < end) { @fabric[from..to] == @charted[start..end] }

  // These two steps keep the proof quick.
  prove used(@fabric[from..to]) == used(@charted[start..end])
  prove if start <= slip.at < end {
    made(@fabric[from..to]) == made(@charted[start..end]) + @planted.count_change()
  }

  Section { from, to, count: made(@fabric[from..to]), chart_count: made(@charted[start..end]) }
}

// Where a position in the chart's row ends up, once the slips before it have moved it along.
fn Puzzle.in_fabric(self, position: Int) -> Int {
  claim if position == 0 { result == 0 }
  claim if position == @charted.size { result == @fabric.size }
  claim if @stage != :pair {
    slip = @planted.first
    result == position + if slip.at < position { slip.worked.size - slip.charted.size } else { 0 }
  }

  earlier = @planted.slips().filter(slip => slip.at < position)
  position + earlier.sum(slip => slip.worked.size - slip.charted.size)
}
