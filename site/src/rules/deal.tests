import ./puzzle { Answer }
import ./stitch { made, used }

fn first_difference(fabric: [Stitch], row: [Stitch]) -> Int {
  for at, stitch in fabric {
    if row.get(at) != some(stitch) { return at }
  }

  panic("the row has no slip in it")
}

// These hold whatever the rules say about each kind of slip.
pub fn expect_fair(puzzle: Puzzle) {
  departs = first_difference(puzzle.fabric, puzzle.charted)
  places = puzzle.places_after([])
  expect places.has(departs)

  // The page frames the places as one stretch, and says that anything before them is sound.
  expect places[places.size - 1] - places[0] == places.size - 1

  // Only a slip that touches two stitches can be tapped after the first, and only at its second.
  expect places.all(place => place <= departs + 1)

  // A stitch before the departure is accepted only beside it, or in a run of like stitches.
  for place in places {
    expect every at in place + 1..departs { puzzle.fabric[at] == puzzle.fabric[departs - 1] }
  }

  // Whatever the slip, the markers stay over the loops that they were put between.
  for nth, marker in puzzle.stage.markers(puzzle.slip_row()) {
    section = puzzle.marked_sections()[nth]
    expect used(puzzle.fabric[..section.to]) == used(puzzle.charted[..marker])
  }

  (from, to) = puzzle.hint_span([])
  expect places.all(place => from <= place < to) and to - from <= 12

  expect puzzle.marked_sections().sum(section => section.count) == made(puzzle.fabric)
}

// The second slip departs from the row as it would be with only the first in it.
pub fn expect_fair_pair(puzzle: Puzzle) {
  expect_fair(puzzle)
  [first, second] = puzzle.planted.slips() else panic("a pair has two slips")
  found = Answer { place: first_difference(puzzle.fabric, puzzle.charted), cause: first.cause }
  departs = first_difference(puzzle.fabric, Reading { first }.knit(puzzle.charted))
  expect puzzle.accepts([found, Answer { place: departs, cause: second.cause }])

  places = puzzle.places_after([found])
  expect places[places.size - 1] - places[0] == places.size - 1
  (from, to) = puzzle.hint_span([found])
  expect places.all(place => from <= place < to and place <= departs + 1) and to - from <= 12
}

test "every single slip that can be planted is accepted where the row first departs" {
  set_time_limit(120s)
  chart = Pattern.all[each(0..Pattern.all.size)].chart()
  for at in rows_below..chart.rows.size {
    for slip in fair_slips(chart.rows[at]) {
      puzzle = Puzzle(chart, at, :every_repeat, Reading { first: slip })
      expect_fair(puzzle)
      expect puzzle.accepts([
        Answer { place: first_difference(puzzle.fabric, puzzle.charted), cause: slip.cause },
      ])
    }
  }
}

test "every pattern has a place for every slip, at every stage" {
  set_time_limit(120s)
  pattern = Pattern.all[each(0..Pattern.all.size)]
  for cause in Cause.all {
    for stage in Stage.all {
      puzzle = deal(Order { pattern, cause, stage, seed: 1 })
      expect puzzle.stage == stage and puzzle.planted.slips().any(slip => slip.cause == cause)
    }
  }
}

test "any order gives a fair puzzle" (order: Order) {
  set_time_limit(120s)
  expect_fair(deal(order))
}

test "a pair's counts cancel, and its planted slips are accepted" (order: Order) {
  set_time_limit(120s)
  puzzle = deal(Order { ..order, stage: :pair })
  expect made(puzzle.fabric) == made(puzzle.charted)

  planted = puzzle.planted
  expect planted.slips()[0].cause != planted.slips()[1].cause
  answers =
    [0, 1].map(nth => Answer { place: planted.places(nth)[0], cause: planted.slips()[nth].cause })
  expect puzzle.accepts(answers)
}

// One pair for each fabric that can be dealt in this row.
pub fn plantable_pairs(row: ChartRow) -> List<Reading> {
  (stitches, slips) = (row.stitches(), fair_slips(row))
  var by_fabric = Map<List<Stitch>, Reading>()
  for one in slips {
    for other in slips {
      if one.at > other.at or one.cause == other.cause or not one.cause.cancels(other.cause) {
        continue
      }

      if pair_up(stitches, one, other) is some(pair) { by_fabric[pair.knit(stitches)] = pair }
    }
  }

  by_fabric.values()
}

// A saved drill keeps only its row's seed, so dealing in another way would change her row. These
// sums were taken when there were four stages.
test "rows at the four first stages are dealt as they always were" {
  set_time_limit(120s)
  stage = each(Stage.every_repeat, Stage.one_marker, Stage.no_markers, Stage.pair)
  var numbers = List<Int>()
  for pattern in Pattern.all {
    for cause in Cause.all {
      for nth in 0..3 {
        puzzle = deal(Order { pattern, cause, stage, seed: nth * 7919 + Int(cause) })
        for slip in puzzle.planted.slips() {
          numbers.push(puzzle.at * 1000 + slip.at * 10 + Int(slip.cause))
        }

        numbers.extend(puzzle.fabric.map(stitch => Int(stitch)))
      }
    }
  }

  var sum = 0
  for number in numbers { sum = (sum * 31 + number) % 1_000_000_007 }
  expect sum == if stage == :pair { 684_524_187 } else { 219_536_092 }
}
