// Compares what's accepted with a plain model, for every row that can be dealt. The model is
// written from the field guide, and uses none of the rules in slip.stet or reading.stet.
//
// It's more generous than the program: it lets any decrease be missed, added or leaned in any way.
// So these tests also show that a wider idea of the eight kinds would accept no other answer.
import ./cause { Cause }
import ./deal { expect_fair, expect_fair_pair, fair_slips, plantable_pairs }
import ./patterns { Pattern }
import ./puzzle { Answer, Puzzle, rows_below }
import ./reading { Reading }
import ./stitch { Stitch }

// The chart's stitches from `from` up to `to` were worked as `worked`. `shows` counts from `from`.
data Mistake { cause: Cause, from: Int, to: Int, worked: List<Stitch>, shows: List<Int> }

const singles: List<Stitch> = [:k2tog, :ssk]
const doubles: List<Stitch> = [:k3tog, :sk2p, :cdd]

// The other ways to work a stitch or two.
fn misworkings(charted: [Stitch]) -> List<(Cause, List<Stitch>)> {
  var ways = List<(Cause, List<Stitch>)>()
  match charted {
    [] => ways.push((:extra_yarn_over, [:yarn_over]))
    [:yarn_over] => ways.push((:missed_yarn_over, []))
    [:knit] => ways.push((:dropped_stitch, [:dropped]))
    [:k2tog | :ssk] => {
      ways.push((:missed_decrease, [:knit, :knit]))
      for other in singles { ways.push((:wrong_lean, [other])) }
    }
    [:k3tog | :sk2p | :cdd] => {
      for single in singles {
        ways.push((:missed_decrease, [:knit, single]))
        ways.push((:missed_decrease, [single, :knit]))
      }

      for other in doubles { ways.push((:wrong_lean, [other])) }
    }
    [:knit, :knit] => for single in singles { ways.push((:extra_decrease, [single])) }
    [:knit, :k2tog | :ssk] | [:k2tog | :ssk, :knit] => for double in doubles {
      ways.push((:extra_decrease, [double]))
    }
    [one, other] if charted.has(:yarn_over) and not charted.has(:knit) =>
      ways.push((:swapped, [other, one]))
    else => {}
  }

  ways.filter(((_, worked)) => worked != charted)
}

fn mistakes_in(row: [Stitch]) -> List<Mistake> {
  var mistakes = List<Mistake>()
  for from in 0..=row.size {
    for to in from..=min(from + 2, row.size) {
      for (cause, worked) in misworkings(row[from..to]) {
        shows: List<Int> = if worked.is_empty() {
          [-1, 0]
        } else {
          List.filled_by(worked.size, at => at)
        }

        mistakes.push(Mistake { cause, from, to, worked, shows })
      }
    }
  }

  mistakes + miscounts_in(row)
}

// Each run of plain stitches that leads to a motif can be one too long, or one too short.
fn miscounts_in(row: [Stitch]) -> List<Mistake> {
  var mistakes = List<Mistake>(), at = 0
  while at < row.size {
    run = at
    while at < row.size and row[at] == :knit { at += 1 }
    motif = at
    while at < row.size and row[at] != :knit { at += 1 }
    if run == motif or motif == at { continue }

    for from in run..=motif {
      if at < row.size {
        worked = [Stitch.knit] + row[from..at]
        mistakes.push(Mistake { cause: :miscount, from, to: at + 1, worked, shows: [0, 1] })
      }

      if from < motif {
        worked = row[from + 1..at] + [Stitch.knit]
        mistakes.push(Mistake { cause: :miscount, from, to: at, worked, shows: [-1, 0] })
      }
    }
  }

  mistakes
}

// Knits along the row, and gives the fabric and every list of answers that finds these mistakes.
fn work(row: [Stitch], mistakes: [Mistake]) -> (List<Stitch>, List<List<Answer>>) {
  var fabric = List<Stitch>(), solutions: List<List<Answer>> = [[]], at = 0
  for mistake in mistakes {
    fabric.extend(row[at..mistake.from])
    answers = mistake.shows.map(step => Answer { place: fabric.size + step, cause: mistake.cause })
    solutions = solutions.flat_map(found => answers.map(answer => found + [answer]))
    fabric.extend(mistake.worked)
    at = mistake.to
  }

  fabric.extend(row[at..])
  (fabric, solutions.filter(answers => answers.all(answer => 0 <= answer.place < fabric.size)))
}

// The right answers for each fabric that this many mistakes can make of the row.
fn model(row: [Stitch], count: Int) -> Map<List<Stitch>, List<List<Answer>>> {
  mistakes = mistakes_in(row)
  accounts: List<List<Mistake>> = if count == 1 {
    mistakes.map(only => [only])
  } else {
    mistakes.flat_map(first => mistakes.filter(it => it.from >= first.to).map(it => [first, it]))
  }

  var by_fabric = Map<List<Stitch>, List<List<Answer>>>()
  for account in accounts {
    (fabric, solutions) = work(row, account)
    by_fabric.get_or_insert(fabric, []).append(solutions)
  }

  by_fabric
}

// Every way to go on from these answers and solve the puzzle.
fn accepted(puzzle: Puzzle, found: [Answer]) -> List<List<Answer>> {
  if found.size == puzzle.slip_count() { return [found] }

  var all = List<List<Answer>>()
  for place in puzzle.places_after(found) {
    causes = Cause.all.filter(cause => puzzle.accepts(found + [Answer { place, cause }]))

    // The page frames each of these places, and says "That's the place" of it.
    expect not causes.is_empty()
    for cause in causes {
      all.append(accepted(puzzle, found + [Answer { place, cause }]))
    }
  }

  all
}

fn expect_same(solutions: [List<Answer>], right: [List<Answer>]) {
  expect solutions.filter(answers => not right.has(answers)) == []
  expect right.filter(answers => not solutions.has(answers)) == []
}

// The drill grades the planted causes, so no right answer may name another.
fn expect_planted_causes(puzzle: Puzzle, right: [List<Answer>]) {
  planted = puzzle.planted.slips().map(slip => slip.cause)
  for answers in right { expect answers.map(answer => answer.cause) == planted }
}

test "every single slip that can be planted accepts just the model's answers" {
  set_time_limit(120s)
  chart = Pattern.all[each(0..Pattern.all.size)].chart()
  for at in rows_below..chart.rows.size {
    right = model(chart.rows[at].stitches(), 1)
    for first in fair_slips(chart.rows[at]) {
      puzzle = Puzzle(chart, at, :no_markers, Reading { first })
      expect_same(accepted(puzzle, []), right[puzzle.fabric])
      expect_planted_causes(puzzle, right[puzzle.fabric])
    }
  }
}

// Knits the next row a stitch at a time, for as long as there are loops. This gives each stitch
// with the loops that it took, and then those that are left. A loop is the place of the stitch that
// made it.
fn knit_on(spoiled: [Stitch], next: [Stitch]) -> (List<(Stitch, List<Int>)>, List<Int>) {
  var loops = List.filled_by(spoiled.size, at => at).filter(at => spoiled[at] != :dropped)
  var needle = List<(Stitch, List<Int>)>()
  for stitch in next {
    if loops.size < stitch.uses { break }
    needle.push((stitch, List.filled_by(stitch.uses, _ => loops.remove(0))))
  }

  (needle, loops)
}

// Takes stitches back one at a time, until none is through a loop beyond the sound start.
fn expect_same_needle(puzzle: Puzzle) {
  (needle, left_over) = knit_on(puzzle.fabric, puzzle.chart.rows[puzzle.at + 1].stitches())
  change = puzzle.planted.first.cause.count_change
  expect puzzle.on_needle() == needle.map(((stitch, _)) => stitch)
  expect left_over.size == max(change, 0)

  var sound = 0, kept = needle.size
  while puzzle.fabric[sound] == puzzle.charted[sound] { sound += 1 }
  while needle[..kept].any(((_, loops)) => loops.any(it => it >= sound)) { kept -= 1 }
  expect kept < needle.size
  expect puzzle.to_unknit() == if change == 0 { none } else { some(needle.size - kept) }
}

test "off the needle, every slip has the model's answers, needle and number to unknit" {
  set_time_limit(120s)
  chart = Pattern.all[each(0..Pattern.all.size)].chart()
  for at in rows_below - 1..chart.rows.size - 1 {
    right = model(chart.rows[at].stitches(), 1)
    for first in fair_slips(chart.rows[at]) {
      puzzle = Puzzle(chart, at, :off_needle, Reading { first })
      expect_fair(puzzle)
      expect_same_needle(puzzle)
      expect_same(accepted(puzzle, []), right[puzzle.fabric])
      expect_planted_causes(puzzle, right[puzzle.fabric])
    }
  }
}

test "every pair that can be planted is fair, and accepts just the model's answers" {
  set_time_limit(240s)
  chart = Pattern.all[each(0..Pattern.all.size)].chart()
  for at in rows_below..chart.rows.size {
    right = model(chart.rows[at].stitches(), 2)
    for pair in plantable_pairs(chart.rows[at]) {
      puzzle = Puzzle(chart, at, :pair, pair)
      expect_fair_pair(puzzle)
      expect_same(accepted(puzzle, []), right[puzzle.fabric])
      expect_planted_causes(puzzle, right[puzzle.fabric])
    }
  }
}
