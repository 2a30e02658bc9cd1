// Asks for the cause, and says how the last answer fared.
import icons { Icon }
import ../rules/attempt { Attempt, Miss, Move, most_hints }
import ../rules/cause { Cause }
import ../rules/puzzle { Puzzle }
import ../rules/wording

pub view Question(puzzle: Puzzle, attempt: Attempt, has_pin: Bool, on.name: Cause, on.move: Move) {
  // The slip that she was looking for when she named a cause with no pin.
  var reminded_at: Size? = none

  fn name(cause: Cause) {
    if has_pin { on.name(cause) } else { @reminded_at = attempt.finds.size }
  }

  <section class="question card" aria-label="Your answer">
    <h3>{wording.task(attempt, has_pin)}</h3>
    <div class="causes" class.waiting={not has_pin}>
      for change in [1, -1, 0] {
        <div role="group" aria-label={wording.count_effect(change)}>
          <h4>{wording.count_effect(change)}</h4>
          for cause in Cause.all {
            if cause.count_change != change { continue }
            <button
              class.tried={attempt.misses.has(Miss.wrong_cause(cause))}
              on.click={name(cause)}
            >
              {cause.title}
            </button>
          }
        </div>
      }
    </div>
    <p role="status" class.missed={not attempt.misses.is_empty()}>
      if @reminded_at == some(attempt.finds.size) and not has_pin {
        "First tap a stitch on the needle, to show where it happened."
      } else {
        // The key plays the nudge again, even when two wrong answers get the same words.
        <span key={attempt.misses.size}>{wording.feedback(puzzle, attempt)}</span>
      }
    </p>
    <footer>
      <p class="hint" aria-live="polite">
        if attempt.hints > 0 { {wording.hint(puzzle, attempt)} }
      </p>
      <button class="ghost small" disabled={attempt.hints == most_hints} on.click={on.move(:hint)}>
        <Icon name={icons.lightbulb}/>
        if attempt.hints == 0 { "Narrow it down" } else { "Spell it out" }
      </button>
      <button class="ghost small" on.click={on.move(:give_up)}>
        <Icon name={icons.eye}/>"Show me"
      </button>
    </footer>
  </section>
}
