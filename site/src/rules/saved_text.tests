// Writes out a saved drill, for the tests of the rules and of the page. It doesn't use the
// program's own types, so it can leave a field out, or break one of their claims.
import json { Json }
import ./cause { Cause }
import ./stage { Stage }

// A field that's none is left out.
pub data SavedCard {
  cause: Cause,
  stage: Stage? = none,
  was_on_time: Bool? = none,
  due_in: Int? = none,
}

SavedCard is Json

pub fn card(
  cause: Cause,
  stage: Stage,
  was_on_time: Bool = false,
  due_in: Int? = none,
) -> SavedCard {
  SavedCard { cause, stage, was_on_time, due_in }
}

// A whole queue. The slips that aren't named go in between, at the stage `others`.
pub fn queue(
  front: [SavedCard] = [],
  others: Stage = :every_repeat,
  back: [SavedCard] = [],
) -> List<SavedCard> {
  unnamed = Cause.all.filter(cause => not (front + back).any(named => named.cause == cause))
  front + unnamed.map(cause => card(cause, others)) + back
}

// `rest` has any of the drill's other fields.
pub fn saved_text(cards: [SavedCard], rest: Str = "") -> Text {
  schedule = `"schedule":{"cards":` + json.encode(cards) + "}"
  if rest.is_empty() { "\{{schedule}}" } else { "\{{schedule},{rest}}" }
}

expect saved_text([card(:swapped, :pair), SavedCard { cause: :miscount }], rest: `"seed":8`)
  == `{"schedule":{"cards":[{"cause":"swapped","stage":"pair","was_on_time":false},`
    + `{"cause":"miscount"}]},"seed":8}`
