// Decides which slip comes next, and with how much help.
import json { Json }
import ./cause { Cause }
import ./stage { Stage }

// `was_on_time` is about the last time that she met this slip at this stage.
pub data Card { cause: Cause, stage: Stage = :every_repeat, was_on_time: Bool = false }
Card is Json

pub fn Card.is_mastered(self) -> Bool { @stage == :pair and @was_on_time }

// A slip that's never found late still moves on, once it's been on time twice running.
fn Card.after(self, is_late: Bool) -> Card {
  if is_late or (@was_on_time and @stage != :pair) {
    Card { cause: @cause, stage: @stage.next() }
  } else {
    Card { ..self, was_on_time: true }
  }
}

// The cards wait in a queue, and the one at the front is the slip that's on the needle.
pub type Schedule { pub readonly cards: List<Card> }
  // No slip is ever lost from the drill, or in it twice.
  claim @cards.size == 8
  claim every cause in Cause.all { @cards.count(card => card.cause == cause) == 1 }

pub Schedule is Json

// It opens with a stitch too many, and mixes the three kinds of count.
pub fn Schedule.new() -> Schedule {
  Schedule {
    cards: [
      Card { cause: :extra_yarn_over },
      Card { cause: :missed_yarn_over },
      Card { cause: :wrong_lean },
      Card { cause: :missed_decrease },
      Card { cause: :dropped_stitch },
      Card { cause: :swapped },
      Card { cause: :extra_decrease },
      Card { cause: :miscount },
    ],
  }
}

fn Schedule.position(self, cause: Cause) -> Size {
  claim result < @cards.size and @cards[result].cause == cause

  @cards.find_where(card => card.cause == cause) else panic("every cause has a card")
}

pub fn Schedule.card(self, cause: Cause) -> Card { @cards[@position(cause)] }

// `luck` varies the wait a little, so that she can't tell the cause from its turn.
pub fn Schedule.record(edit self, cause: Cause, is_late: Bool, luck: Size) {
  spec before = old @card(cause)

  // A slip that was found late is at its next stage, and has at most four others ahead of it.
  claim if is_late {
    any at in 2..=4 { @cards[at] == Card { cause, stage: before.stage.next() } }
  }

  // One that was on time waits longer, and no slip ever gets its markers back.
  claim if not is_late {
    any at in 5..8 {
      @cards[at].cause == cause and Int(@cards[at].stage) >= Int(before.stage)
    }
  }

  claim every card in old @cards { card.cause == cause or @cards.has(card) }

  card = @cards.remove(@position(cause))
  @cards.insert(wait(card, is_late, luck), card.after(is_late))
}

// How many other slips come first. One that's late even in a pair waits a little longer, so that a
// few hard ones can't take over the drill.
fn wait(card: Card, is_late: Bool, luck: Size) -> Size {
  if not is_late { return 5 + luck % 3 }
  if card.stage == :pair { 4 } else { 2 + luck % 2 }
}
