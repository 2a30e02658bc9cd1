import json
import random
import ./cause { Cause }
import ./saved_text { SavedCard, saved_text }
import ./stage { Stage }

fn read_saved(cards: [SavedCard], seed: u32) -> Drill {
  json.decode<Drill>(saved_text(cards, rest: `"seed":` + "{seed}"))
}

fn finish_row(edit drill: Drill, is_late: Bool, seed: u32) {
  puzzle = deal(drill.order())
  for _ in Attempt(puzzle, drill.events).finds.size..puzzle.slip_count() {
    if is_late { drill.play(:hint) }
    drill.play(:answer(puzzle.solution(Attempt(puzzle, drill.events).answers())))
  }

  drill.advance(seed)
}

test "a slip that's always late returns with 4 markers, 1, none, off the needle, then in a pair" {
  var drill = Drill(), met = List<(Int, Int, Int)>()
  for row in 0..20 {
    is_late = drill.order().cause == :extra_yarn_over
    puzzle = deal(drill.order())
    if is_late {
      rows_down = puzzle.needle_row().number - puzzle.slip_row().number
      met.push((puzzle.marked_sections().size - 1, rows_down, puzzle.slip_count()))
    }

    finish_row(edit drill, is_late, u32(row * 7919))
  }

  expect met[..5] == [(4, 0, 1), (1, 0, 1), (0, 0, 1), (0, 2, 1), (0, 0, 2)]
}

test "a knitter who's never late masters every slip" {
  set_time_limit(120s)
  var drill = Drill()
  for row in 0..86 { finish_row(edit drill, false, u32(row * 7919)) }
  expect drill.schedule.cards.all(card => card.is_mastered())
  expect drill.tally == Tally { rows: 86, on_time: 86 }
}

test "a knitter who's always late still meets every slip" {
  set_time_limit(120s)
  var drill = Drill()
  for row in 0..50 { finish_row(edit drill, true, u32(row * 7919)) }
  expect drill.schedule.cards.all(card => card.stage != :every_repeat)
  expect drill.tally == Tally { rows: 50, on_time: 0 }
}

test "an unsolved row can't be skipped, and a solved one counts once" {
  var drill = Drill()
  drill.play(:hint)
  drill.advance(5)
  expect drill.order() == Drill().order() and drill.events == [:hint]
  drill.play(:give_up)
  drill.advance(5)
  drill.advance(6)
  expect drill.tally.rows == 1 and drill.seed == 5 and drill.pattern != :chevron
}

test "each slip of a pair goes back into the queue on its own merits" {
  var drill = Drill()
  while drill.order().stage != :pair { finish_row(edit drill, true, 0) }

  puzzle = deal(drill.order())
  drill.play(:answer(puzzle.solution([])))
  drill.play(:give_up)
  standing = drill.standing()
  expect standing.results.map(result => (result.card.cause, result.is_late))
    == [(puzzle.planted.slips()[0].cause, false), (puzzle.planted.slips()[1].cause, true)]
  expect standing.tally.on_time == 0
}

test "a chosen pattern lasts through saves, and changes neither the queue nor the tally" {
  pattern = Pattern.all[each(0..Pattern.all.size)]
  var drill = Drill(), mixed = Drill()
  drill.choose(pattern)
  for row in 0..5 {
    expect drill.order() == Order { ..mixed.order(), pattern }
    finish_row(edit drill, row % 2 == 0, u32(row * 7919))
    finish_row(edit mixed, row % 2 == 0, u32(row * 7919))
    drill = json.decode<Drill>(json.encode(drill))
    expect drill.schedule == mixed.schedule and drill.tally == mixed.tally
  }
}

test "a solved row stays when she chooses a pattern, and counts once" {
  var drill = Drill()
  drill.play(:give_up)
  solved = drill.standing()
  drill.choose(:horseshoe)
  expect drill.order() == Drill().order() and drill.standing() == solved
  drill.advance(5)
  expect drill.order().pattern == :horseshoe and drill.tally == Tally { rows: 1, on_time: 0 }
}

test "whatever she has done, choosing patterns changes no grade, and forgives no late slip" (
  stage: Stage,
  events: List<Event>,
  choices: [Pattern?; 3],
  seed: u32,
) {
  set_time_limit(120s)
  cards = Cause.all.map(cause => SavedCard { cause, stage })
  var drill = read_saved(cards, seed)
  for event in events[..min(events.size, 2)] {
    if Move.of(event) is some(move) { drill.play(move) } else { drill.events.push(event) }
  }

  var unchosen = copy drill
  for choice in choices {
    drill.choose(choice)
    expect drill.standing() == unchosen.standing()
  }

  finish_row(edit drill, false, 0)
  finish_row(edit unchosen, false, 0)
  expect drill.tally == unchosen.tally
  expect drill.schedule.card(Cause.all[0]) == unchosen.schedule.card(Cause.all[0])
}

// A slip that was dealt at the stage which the page had last promised for it.
data Turn { row: Int, cause: Cause, stage: Stage, is_late: Bool }

// Plays rows, which count from 1, and takes a hint wherever `is_late` says so. The drill is saved
// and read back after each one.
fn play_rows(start: Drill, rows: Int, is_late: fn(Int, Cause) -> Bool) -> (Drill, List<Turn>) {
  var drill = start, rng = random.new(start.seed), turns = List<Turn>()
  var promised = Cause.all.map(cause => start.schedule.card(cause).stage)
  for row in 1..=rows {
    puzzle = deal(drill.order())
    for slip in puzzle.planted.slips() {
      turn = Turn { row, cause: slip.cause, stage: puzzle.stage, is_late: is_late(row, slip.cause) }
      if turn.is_late { drill.play(:hint) }
      drill.play(:answer(puzzle.solution(Attempt(puzzle, drill.events).answers())))
      if turn.stage == promised[Int(turn.cause)] { turns.push(turn) }
    }

    // No slip comes alone at a stage that wasn't promised, and every row is some slip's turn.
    expect turns.last()?.row == row
    for result in drill.standing().results { promised[Int(result.card.cause)] = result.card.stage }
    drill.advance(u32(rng.below(1 << 32)))
    drill = json.decode<Drill>(json.encode(drill))
  }

  (drill, turns)
}

// How often she's late on a slip.
table Habit  | late_in_four: Int {
  always     | 4
  mostly     | 3
  seldom     | 1
  not_at_all | 0
}

test "whatever she answers, each slip has a turn at every stage, in order" (
  habits: [Habit; 8],
  seed: u32,
) {
  set_time_limit(120s)
  var rng = random.new(Int(seed) + 1)
  (drill, turns) =
    play_rows(Drill(seed: seed), 40, (_, cause) => rng.below(4) < habits[Int(cause)].late_in_four)
  for card in drill.schedule.cards {
    stages = turns.filter(turn => turn.cause == card.cause).map(turn => turn.stage) + [card.stage]
    expect stages[0] == :every_repeat
    expect every nth in 1..stages.size { 0 <= Int(stages[nth]) - Int(stages[nth - 1]) <= 1 }
  }
}

// For each turn of this slip, the rows until its next. After its last, that's the least that it
// could be, if the drill went on.
fn waits(turns: [Turn], cause: Cause) -> List<(Turn, Int)> {
  own = turns.filter(turn => turn.cause == cause)
  end = turns[turns.size - 1].row + 1
  List.filled_by(own.size, nth => (own[nth], (own.get(nth + 1)?.row else end) - own[nth].row))
}

test "when she's always late, every slip comes by row 16, and then within every 10" {
  set_time_limit(120s)
  (_, turns) = play_rows(Drill(seed: u32(each(1..=5))), 60, (_, _) => true)
  for cause in Cause.all {
    expect turns.any(turn => turn.cause == cause and turn.row <= 16)
    expect waits(turns, cause).all(((_, rows)) => rows <= 10)
    stages = turns.filter(turn => turn.cause == cause).map(turn => turn.stage)
    expect stages[..5] == [:every_repeat, :one_marker, :no_markers, :off_needle, :pair]
    expect stages[5..].all(stage => stage == :pair)
  }
}

test "five slips that are always late don't crowd out the other three" {
  set_time_limit(120s)
  (drill, turns) =
    play_rows(Drill(seed: u32(each(1..=3))), 120, (_, cause) => cause.count_change != 0)
  for cause in [Cause.wrong_lean, :swapped, :miscount] {
    expect every from in 1..=105 {
      turns.any(turn => turn.cause == cause and from <= turn.row < from + 16)
    }

    expect drill.schedule.card(cause).is_mastered()
  }
}

test "a slip that's the only late one is back by row 6, with one marker" {
  (_, turns) = play_rows(Drill(seed: u32(each(0..12))), 6, (row, _) => row == 1)
  expect turns[1..].any(turn => turn.cause == :extra_yarn_over and turn.stage == :one_marker)
}

test "from any saved drill, and whatever she answers, no slip is away for too long" (
  saved: [(Stage, Bool); 8],
  habits: [Habit; 8],
  seed: u32,
) {
  set_time_limit(120s)
  var rng = random.new(Int(seed) + 1)
  var cards = Cause.all.map(cause => {
    (stage, was_on_time) = saved[Int(cause)]
    SavedCard { cause, stage, was_on_time }
  })

  rng.shuffle(edit cards)
  start = read_saved(cards, seed)

  (_, turns) = play_rows(start, 36, (_, cause) => rng.below(4) < habits[Int(cause)].late_in_four)
  for cause in Cause.all {
    expect turns.any(turn => turn.cause == cause and turn.row <= 16)
    expect waits(turns, cause).all(((turn, rows)) => rows <= if turn.is_late { 10 } else { 16 })
  }
}

// Keeping to the limits mustn't turn the drill into a rota.
test "a late slip comes back sooner than one that's on time, as a rule" {
  set_time_limit(120s)
  habit = each(Habit.mostly, Habit.seldom)
  var rng = random.new(2), all_waits = List<(Turn, Int)>()
  for seed in 1..=5 {
    (_, turns) = play_rows(Drill(seed: u32(seed)), 60, (_, _) => rng.below(4) < habit.late_in_four)
    for cause in Cause.all {
      all_waits.extend(waits(turns, cause))
      _ = all_waits.pop()  // The last wait isn't over.
    }
  }

  [late, on_time] = [true, false].map(is_late => {
    rows = all_waits.filter(((turn, _)) => turn.is_late == is_late).map(((_, rows)) => rows)
    F64(rows.sum()) / F64(rows.size)
  }) else panic("there are two")

  expect late + 1.0 < on_time
}

test "after the opening rows, a row's number doesn't give its slip away" {
  set_time_limit(120s)
  is_late = each(true, false)
  drills = List.filled_by(30, seed => play_rows(Drill(seed: u32(seed)), 24, (_, _) => is_late).1)
  for row in 8..=24 {
    for cause in Cause.all {
      expect drills.count(turns => turns.any(turn => turn.row == row and turn.cause == cause)) <= 22
    }
  }
}
