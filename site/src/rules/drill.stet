// All that's kept between visits. The row on the needle is dealt again from its seed, and its
// events are played again, so that a reload neither changes the row nor forgets a wrong answer.
import json { Json }
import ./attempt { Attempt, Event, Find, Move }
import ./cause { Cause }
import ./deal { Order, deal }
import ./patterns { Pattern }
import ./puzzle { Puzzle, right_answers_name_the_planted }
import ./schedule { Card, Outcome, Schedule, cards_are_found, is_graded }
import ./stage { Stage }

pub data Tally { rows: Size = 0, on_time: Size = 0 }

pub type Drill {
  schedule: Schedule = Schedule(),
  tally: Tally = Tally {},
  pattern: Pattern = :chevron,
  // The pattern that she wants her rows in. The row on the needle may still be in another.
  pub readonly chosen: Pattern? = none,
  seed: u32 = 1,
  pub readonly events: List<Event> = [],
  // Only `next_stage` reads this. The default is for a save that's too old to have the field.
  predates_off_needle: Bool = true,
}
  // Nothing changes the queue or the row on the needle, except going on from a solved row, or
  // dealing an unsolved row's slip again in the pattern that she has chosen.
  claim every method {
    @schedule == old @schedule and @order() == old @order()
      or is_next_row(old self, self)
      or not old @must_stay() and is_dealt_again(old self, self)
  }

Tally is Json

pub Drill is Json {
  events as "moves"
  predates_off_needle as "is_old"
}

pub fn Drill.new(seed: u32 = 1, chosen: Pattern? = none) -> Drill {
  claim result.chosen == chosen and if chosen is some(pattern) { result.order().pattern == pattern }

  Drill { pattern: chosen else :chevron, chosen, seed, predates_off_needle: false }
}

pub fn Drill.order(self) -> Order {
  claim result.cause == @schedule.cards[0].cause and result.stage == @schedule.cards[0].stage

  card = @schedule.cards[0]
  Order { pattern: @pattern, cause: card.cause, stage: card.stage, seed: @seed }
}

// Where a slip goes if it moves on from this row.
//
// This has the one exception for old saves. No markers once led straight to the pairs, and a solved
// row is graded again whenever it's opened, so one from then has to come out as she was told. Any
// move that she makes now ends the exception.
fn Drill.next_stage(self) -> Stage {
  spec stage = @order().stage
  claim if result != stage.next() { @predates_off_needle and stage == :no_markers }
  claim if @predates_off_needle and stage == :no_markers { result == :pair }

  if @predates_off_needle and @order().stage == :no_markers { return :pair }
  @order().stage.next()
}

pub fn Drill.play(edit self, move: Move) {
  claim identical(self, Drill { ..old self, events: @events, predates_off_needle: false })
  claim @events == old @events + [move]

  @events.push(move)
  @predates_off_needle = false
}

// Deals the row again in the pattern that she chose, unless it has to stay.
pub fn Drill.choose(edit self, chosen: Pattern?) {
  claim @chosen == chosen
  claim if chosen is some(pattern) and pattern != old @pattern and not old @must_stay() {
    is_dealt_again(old self, self)
  } else {
    identical(self, Drill { ..old self, chosen })
  }

  // Choosing never counts as a row read, and never takes back a row or a grade.
  claim if @standing() returns now { now == old @standing() }

  if chosen is some(pattern) and pattern != @pattern and not @must_stay() {
    @pattern = pattern
    if not @events.is_empty() { @events = [:tried_before] }
  }

  @chosen = chosen
}

// A solved row has been graded and counted. In a pair that she has begun, the slip that she was
// slow on may be the partner, which another pattern's pair might not have.
fn Drill.must_stay(self) -> Bool {
  claim result == (not @standing().results.is_empty() or @order().stage == :pair and @events != [])

  if @order().stage == :pair { not @events.is_empty() } else { not @standing().results.is_empty() }
}

// The row is now in her pattern, from the same seed, and for the same slip at the same stage. Any
// wrong answer or hint that the slip took is remembered.
spec fn is_dealt_again(before: Drill, after: Drill) -> Bool {
  after.chosen == after.pattern
    and after.order() == Order { ..before.order(), pattern: after.pattern }
    and after.schedule == before.schedule
    and after.tally == before.tally
    and if before.events.is_empty() { after.events == [] } else { after.events == [:tried_before] }
}

// If a row had taken a wrong answer or a hint when it was dealt again, she can't find its slip on
// time, whatever moves she goes on to make.
pub proof fn choosing_forgives_nothing(before: Drill, after: Drill, events: [Event]) {
  require is_dealt_again(before, after) and not before.events.is_empty()
  require events.size >= after.events.size and events[..after.events.size] == after.events

  claim if Attempt(deal(after.order()), events) returns attempt and attempt.finds.size > 0 {
    attempt.finds[0].is_late
  }
}

// How one slip of a solved row went, and its card as it now stands.
pub data Result { card: Card, is_late: Bool, is_turn: Bool }

// Where she stands. `results` is empty until the row on the needle is solved, and then it counts.
pub data Standing { schedule: Schedule, tally: Tally, results: List<Result> = [] }

pub fn Drill.standing(self) -> Standing {
  spec dealt = deal(@order())
  spec finds = Attempt(dealt, @events).finds

  // The row counts just when it's solved.
  claim result.results.is_empty() == (@events.is_empty() or finds.size < dealt.slip_count())
  claim if result.results.is_empty() {
    result.schedule == @schedule and result.tally == @tally
  } else {
    is_row_graded(self, dealt, finds, result.schedule)
      and is_row_told(@schedule, dealt, finds, result)
      and is_row_tallied(@tally, finds, result.tally)
  }

  // She's never graded on a slip other than the one that she named, or was shown.
  claim every nth, it in result.results { it.card.cause == finds[nth].answer.cause }

  if not @events.is_empty() {
    puzzle = deal(@order())
    attempt = Attempt(puzzle, @events)
    proof right_answers_name_the_planted(puzzle, attempt.finds.map(find => find.answer))
    if attempt.is_solved(puzzle) { return @grade(puzzle, attempt.finds) }
  }

  Standing { schedule: @schedule, tally: @tally }
}

// Where a solved row leaves her.
fn Drill.grade(self, puzzle: Puzzle, finds: [Find]) -> Standing {
  slips = puzzle.planted.slips()
  outcomes = List.filled_by(slips.size, nth => Outcome {
    cause: slips[nth].cause,
    is_late: finds[nth].is_late,
  })

  ordered = @order().cause
  own = outcomes.first_where(it => it.cause == ordered)
    else panic("a row has the slip that was ordered")
  partner = outcomes.first_where(it => it.cause != ordered)

  proof cards_are_found(@schedule)
  var standing = Standing { schedule: @schedule, tally: @tally }
  standing.schedule.record(own.is_late, partner, @next_stage(), @seed)
  standing.results = outcomes.map(it => Result {
    card: standing.schedule.card(it.cause),
    is_late: it.is_late,
    is_turn: @schedule.is_turn(it.cause),
  })

  standing.tally.rows += 1
  if finds.all(find => not find.is_late) { standing.tally.on_time += 1 }
  standing
}

// Whether this row has the card's slip in it, at the card's own stage.
pub spec fn has_turn(card: Card, puzzle: Puzzle) -> Bool {
  card.stage == puzzle.stage
    and (puzzle.planted.first.cause == card.cause or puzzle.planted.second?.cause == card.cause)
}

// The first find grades the slip that was knitted first, and the second grades the other. Every
// slip whose turn it isn't is one row nearer to being due.
pub spec fn is_row_graded(before: Drill, puzzle: Puzzle, finds: [Find], after: Schedule) -> Bool {
  finds.size == puzzle.slip_count() and every card in before.schedule.cards {
    now = after.card(card.cause)
    if has_turn(card, puzzle) {
      find = if puzzle.planted.first.cause == card.cause { finds[0] } else { finds[finds.size - 1] }
      is_graded(card, find.is_late, before.next_stage(), now)
    } else {
      now == Card { ..card, due_in: card.due_in - 1 }
    }
  }
}

// She's told how each slip went, in the order that they were knitted.
spec fn is_row_told(before: Schedule, puzzle: Puzzle, finds: [Find], after: Standing) -> Bool {
  after.results.size == finds.size and every nth, it in after.results {
    cause = puzzle.planted.slips()[nth].cause
    it.card == after.schedule.card(cause)
      and it.is_late == finds[nth].is_late
      and it.is_turn == (before.card(cause).stage == puzzle.stage)
  }
}

// The row counts as first try only if none of its slips was late.
spec fn is_row_tallied(before: Tally, finds: [Find], after: Tally) -> Bool {
  is_first_try = every find in finds { not find.is_late }
  after.rows == before.rows + 1
    and after.on_time == before.on_time + if is_first_try { 1 } else { 0 }
}

// Moves on to a row of the chosen pattern, or else of another than this one's. Nothing happens
// unless this row is solved, so a second press of the button can't skip a row.
pub fn Drill.advance(edit self, seed: u32) {
  spec was = old @standing()
  claim if was.results.is_empty() {
    identical(self, old self)
  } else {
    is_next_row(old self, self) and @events.is_empty() and @tally == was.tally
  }

  claim @chosen == old @chosen
  claim if not was.results.is_empty() {
    now = @order().pattern
    if @chosen is some(chosen) { now == chosen } else { now != old @order().pattern }
  }

  standing = @standing()
  if standing.results.is_empty() { return }

  // The schedule uses the seed's remainders by 2 and 3, so the pattern uses the rest of it.
  others = Pattern.all.filter(pattern => pattern != @pattern)
  self = Drill {
    ..Drill(seed: seed, chosen: @chosen),
    schedule: standing.schedule,
    tally: standing.tally,
    pattern: @chosen else others[Int(seed / 6) % others.size],
  }
}

// The row that was dealt has been solved, and the queue is as that left it.
pub spec fn is_next_row(before: Drill, after: Drill) -> Bool {
  opaque
  if not (deal(before.order()) returns _) { return false }
  puzzle = deal(before.order())
  Attempt(puzzle, before.events) returns _
    and is_row_graded(before, puzzle, Attempt(puzzle, before.events).finds, after.schedule)
}

pub spec fn is_dealt(card: Card, drill: Drill) -> Bool {
  deal(drill.order()) returns _ and has_turn(card, deal(drill.order()))
}

// `rows` has the drill as it stood at the end of each row, in a run of rows. Whatever she answers,
// a slip is dealt by the row that it's due, and at the stage that it was waiting at.
pub proof fn comes_when_due(rows: [Drill], cause: Cause) {
  require rows.size > 0 and every at in 1..rows.size { is_next_row(rows[at - 1], rows[at]) }

  spec card = rows[0].schedule.card(cause)

  require rows.size > card.due_in

  claim any at in 0..card.due_in { is_dealt(card, rows[at]) }

  prove is_next_row(rows[0], rows[1])
  if not is_dealt(card, rows[0]) {
    prove rows[1].schedule.card(cause) == Card { ..card, due_in: card.due_in - 1 }
    comes_when_due(rows[1..], cause)
  }
}
