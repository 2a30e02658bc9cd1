// How the knitter gets on with one puzzle: what she has found, and whether she found it late.
import json { Json }
import ./cause { Cause }
import ./puzzle { Answer, Puzzle }

// What has happened in a row, as it's saved. A row that was dealt again opens with `tried_before`,
// if its slip had taken a wrong answer or a hint in the other pattern.
pub type Event = answer(Answer) | hint | give_up | tried_before
pub Event is Json

// What she can do herself.
pub type Move = Event where it != :tried_before

// The first hint points out the part of the row, and the second spells out its stitches.
pub const most_hints = 2

// A slip is found late if it took a wrong answer or a hint, or had to be shown.
pub data Find { answer: Answer, is_late: Bool, was_shown: Bool = false }

// Why an answer was wrong. She tapped before the slip or after it, or tapped the second slip of a
// pair before finding the first, or had the place and not the cause.
pub type Miss = too_early | too_far | second_first | wrong_cause(Cause)

// All but the finds are about the slip that she's looking for now. `tried_before` lasts until her
// next answer, which either finds the slip late or is a miss itself.
pub type Attempt {
  pub readonly finds: List<Find> = [],
  pub readonly misses: List<Miss> = [],
  pub readonly hints: Int = 0,
  pub readonly tried_before: Bool = false,
}
  claim 0 <= @hints <= most_hints

pub fn Attempt.new(puzzle: Puzzle, events: [Event]) -> Attempt {
  claim result.follows(puzzle, events)

  // Even what she's shown is a right answer.
  claim puzzle.is_right(result.finds.map(find => find.answer))
  claim result.finds.size <= min(events.size, puzzle.slip_count())

  var attempt = Attempt {}
  for at, event in events {
    invariant attempt.follows(puzzle, events[..at])

    attempt.play(puzzle, event)
  }

  attempt
}

// What the events come to. Each slip is searched for until she answers rightly or asks to be shown,
// and the search for a second slip starts with the next event.
pub spec fn Attempt.follows(self, puzzle: Puzzle, events: [Event]) -> Bool {
  opaque
  first = search_end(puzzle, [], events) else return @finds.size == 0 and @is_searching(events)
  if @finds.size == 0 or not is_find(@finds[0], events[first], first) { return false }
  if puzzle.stage != :pair { return @finds.size == 1 }

  rest = events[first + 1..]
  second = search_end(puzzle, [@finds[0].answer], rest)
    else return @finds.size == 1 and @is_searching(rest)
  @finds.size == 2 and is_find(@finds[1], rest[second], second)
}

pub spec fn search_end(puzzle: Puzzle, found: [Answer], events: [Event]) -> Size? {
  events.find_where(event => ends_search(puzzle, found, event))
}

pub spec fn ends_search(puzzle: Puzzle, found: [Answer], event: Event) -> Bool {
  opaque
  event is :give_up or event is :answer(answer) and puzzle.is_right(found + [answer])
}

// Each earlier event of a search is a wrong answer, a hint or `tried_before`, and makes it late.
pub spec fn is_find(find: Find, last: Event, earlier_events: Int) -> Bool {
  find.is_late == (earlier_events > 0 or last is :give_up)
    and find.was_shown == (last is :give_up)
    and if last is :answer(answer) { find.answer == answer }
}

// A search that's still going on remembers whether anything has happened in it.
pub spec fn Attempt.is_searching(self, events: [Event]) -> Bool {
  (@hints > 0 or @misses.size > 0 or @tried_before) == (events.size > 0)
}

pub fn Attempt.answers(self) -> List<Answer> { @finds.map(find => find.answer) }

pub fn Attempt.is_solved(self, puzzle: Puzzle) -> Bool { @finds.size >= puzzle.slip_count() }

fn Attempt.play(edit self, puzzle: Puzzle, event: Event) {
  claim is_played(old self, self, puzzle, event)
  claim if @finds.size > old @finds.size { puzzle.is_right(@finds.map(find => find.answer)) }
  claim if old @is_solved(puzzle) { identical(self, old self) }
  claim @finds == old @finds or @finds[..@finds.size - 1] == old @finds

  // An answer finds the slip just when the puzzle accepts it.
  claim if not old @is_solved(puzzle) and event is :answer(answer) {
    (@finds.size > old @finds.size) == puzzle.accepts(old @answers() + [answer])
  }

  // It's on time just when it was her first answer, and she had no help.
  claim if @finds.size > old @finds.size {
    @finds[@finds.size - 1].is_late
      == (event is :give_up or old @hints > 0 or old @misses.size > 0 or old @tried_before)
  }

  if @is_solved(puzzle) { return }
  match event {
    :hint => @hints = min(@hints + 1, most_hints)
    :tried_before => @tried_before = true
    :give_up => @add(Find { answer: puzzle.solution(@answers()), is_late: true, was_shown: true })
    :answer(answer) => {
      if puzzle.accepts(@answers() + [answer]) {
        @add(Find { answer, is_late: @hints > 0 or not @misses.is_empty() or @tried_before })
      } else {
        @misses.push(diagnose(puzzle, @answers(), answer))
        @tried_before = false
      }
    }
  }
}

// What one event does.
spec fn is_played(before: Attempt, after: Attempt, puzzle: Puzzle, event: Event) -> Bool {
  if before.is_solved(puzzle) { return after == before }
  if not ends_search(puzzle, before.finds.map(find => find.answer), event) {
    return after.finds == before.finds
      and (after.hints > 0 or after.misses.size > 0 or after.tried_before)
  }

  earlier = before.hints + before.misses.size + if before.tried_before { 1 } else { 0 }
  after.finds.size == before.finds.size + 1
    and after.finds[..before.finds.size] == before.finds
    and is_find(after.finds[before.finds.size], event, earlier)
    and after.hints == 0
    and after.misses.size == 0
    and not after.tried_before
}

fn Attempt.add(edit self, find: Find) {
  @finds.push(find)
  @misses.clear()
  @hints = 0
  @tried_before = false
}

fn diagnose(puzzle: Puzzle, found: [Answer], answer: Answer) -> Miss {
  places = puzzle.places_after(found)
  if places.has(answer.place) { return :wrong_cause(answer.cause) }
  if answer.place < places[0] { return :too_early }

  is_first_of_two = found.is_empty() and puzzle.slip_count() == 2
  if is_first_of_two and puzzle.planted.places(1).has(answer.place) {
    :second_first
  } else {
    :too_far
  }
}
