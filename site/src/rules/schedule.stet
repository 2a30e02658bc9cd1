// Decides which slip comes next, and with how much help.
import json { Json }
import ./cause { Cause }
import ./stage { Stage }

// The most rows from one of a slip's turns to its next.
const longest_wait = 16
const longest_wait_if_late = 10

// `was_on_time` is about the slip's last turn at this stage. Its next turn comes within `due_in`
// rows, of which the first is the one on the needle.
pub data Card {
  cause: Cause,
  stage: Stage = :every_repeat,
  was_on_time: Bool = false,
  due_in: Int = longest_wait,
}

Card is Json

pub fn Card.is_mastered(self) -> Bool { @stage == :pair and @was_on_time }

// A slip that's never found late still moves on, once it's been on time twice running.
fn Card.after(self, is_late: Bool, next: Stage) -> Card {
  due_in = if is_late { longest_wait_if_late } else { longest_wait }
  if is_late or (@was_on_time and @stage != :pair) {
    Card { cause: @cause, stage: next, due_in }
  } else {
    Card { ..self, was_on_time: true, due_in }
  }
}

// The cards wait in a queue, and the one at the front is the slip that's on the needle.
pub type Schedule { pub readonly cards: List<Card> }
  // No slip is ever lost from the drill, or in it twice.
  claim @cards.size == 8
  claim every cause in Cause.all { @cards.count(card => card.cause == cause) == 1 }

  // Every slip will reach the front by the row that it's due, which is at most 16 rows off.
  claim every at in 0..@cards.size { at < @cards[at].due_in <= 16 }

pub Schedule is Json

// It opens with a stitch too many, and mixes the three kinds of count.
pub fn Schedule.new() -> Schedule {
  claim every card in result.cards { card.stage == :every_repeat and not card.was_on_time }

  Schedule {
    cards: [
      Card { cause: :extra_yarn_over },
      Card { cause: :missed_yarn_over },
      Card { cause: :wrong_lean },
      Card { cause: :missed_decrease },
      Card { cause: :dropped_stitch },
      Card { cause: :swapped },
      Card { cause: :extra_decrease },
      Card { cause: :miscount },
    ],
  }
}

fn Schedule.position(self, cause: Cause) -> Size {
  claim result < @cards.size and @cards[result].cause == cause

  @cards.find_where(card => card.cause == cause) else panic("every cause has a card")
}

pub fn Schedule.card(self, cause: Cause) -> Card { @cards[@position(cause)] }

// Each card is the one that's found for its cause, since no cause has two.
pub proof fn cards_are_found(schedule: Schedule) {
  claim every card in schedule.cards { schedule.card(card.cause) == card }

  cards = schedule.cards
  prove every card in cards { schedule.card(card.cause) == card } by {
    at = schedule.position(card.cause)
    prove cards == cards[..at] + [cards[at]] + cards[at + 1..]
    prove cards[..at].count(it => it.cause == card.cause) == 0
    prove cards[at + 1..].count(it => it.cause == card.cause) == 0
  }
}

// A row is a slip's turn if it's at the slip's own stage, which isn't so for a partner that hasn't
// reached the pairs.
pub fn Schedule.is_turn(self, cause: Cause) -> Bool { @card(cause).stage == @cards[0].stage }

// How she found one slip of a row.
pub data Outcome { cause: Cause, is_late: Bool }

// Ends a row, which held the slip at the front and perhaps a partner. A slip that moves on goes to
// the stage `next`. `luck` varies the waits a little, so that she can't tell the cause from its
// turn.
pub fn Schedule.record(edit self, is_late: Bool, partner: Outcome?, next: Stage, luck: Size) {
  require partner?.cause != @cards[0].cause

  // A slip that had its turn is graded, and any other is just one row nearer to being due.
  claim every card in old @cards {
    now = @card(card.cause)
    if card.cause == old @cards[0].cause {
      is_graded(card, is_late, next, now)
    } else if partner is some(other) and other.cause == card.cause and old @is_turn(card.cause) {
      is_graded(card, other.is_late, next, now)
    } else {
      now == Card { ..card, due_in: card.due_in - 1 }
    }
  }

  proof cards_are_found(self)
  is_partners_turn = partner is some(other) and @is_turn(other.cause)
  @grade_front(is_late, next, luck)
  proof cards_are_found(self)
  if partner is some(other) and is_partners_turn { @grade_partner(other, next, luck) }
  proof cards_are_found(self)
}

// The row passes for all the others too.
fn Schedule.grade_front(edit self, is_late: Bool, next: Stage, luck: Size) {
  claim @cards.has((old @cards[0]).after(is_late, next))
  claim every card in old @cards[1..] { @cards.has(Card { ..card, due_in: card.due_in - 1 }) }

  card = @cards.remove(0)
  for edit waiting in @cards {
    invariant @cards.size == 7

    waiting.due_in -= 1
  }

  put_back(edit @cards, card, is_late, next, luck)
}

fn Schedule.grade_partner(edit self, partner: Outcome, next: Stage, luck: Size) {
  claim @cards.has((old @card(partner.cause)).after(partner.is_late, next))
  claim every card in old @cards { card.cause == partner.cause or @cards.has(card) }

  card = @cards.remove(@position(partner.cause))
  put_back(edit @cards, card, partner.is_late, next, luck)
}

// A late slip is at the next stage, and due within 10 rows. One that's on time is due within 16,
// and moves on only if it was on time at this stage before. At the pairs, being on time masters it.
pub spec fn is_graded(before: Card, is_late: Bool, next: Stage, after: Card) -> Bool {
  moves_on = is_late or before.was_on_time and before.stage != :pair
  after.cause == before.cause
    and after.stage == (if moves_on { next } else { before.stage })
    and after.was_on_time == not moves_on
    and after.due_in == if is_late { 10 } else { 16 }
}

// A card never goes ahead of one that has no rows to spare, and the back is always soon enough,
// since there are only eight. The margin varies, or a slip that's often passed would always come on
// its last possible row.
fn put_back(edit queue: List<Card>, card: Card, is_late: Bool, next: Stage, luck: Size) {
  require queue.size == 7
  claim queue.has(card.after(is_late, next)) and every other in old queue { queue.has(other) }

  // Unless another is nearly due, a late slip goes in sooner than one on time ever does.
  claim if is_late and every at in 0..7 { old queue[at].due_in > at + 4 } {
    any at in 2..=4 { queue[at].cause == card.cause }
  }

  claim if not is_late {
    any at in 5..8 { queue[at].cause == card.cause }
  }

  margin = luck % 2 + luck % 3
  var at = queue.size
  while at > wait(card, is_late, luck) and queue[at - 1].due_in > at + margin { at -= 1 }
  queue.insert(at, card.after(is_late, next))
}

// How many other slips come first, unless more are nearly due. One that's late even in a pair waits
// a little longer, so that a few hard ones can't take over the drill.
fn wait(card: Card, is_late: Bool, luck: Size) -> Size {
  if not is_late { return 5 + luck % 3 }
  if card.stage == :pair { 4 } else { 2 + luck % 2 }
}
