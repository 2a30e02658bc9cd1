// Asks for the cause, and says how the last answer fared.
import icons { Icon }
import ../rules/attempt { Attempt, Miss, Move, most_hints }
import ../rules/cause { Cause }
import ../rules/puzzle { Puzzle }
import ../rules/wording

pub view Question(puzzle: Puzzle, attempt: Attempt, has_pin: Bool, on.name: Cause, on.move: Move) {
  // The slip that she was looking for when she named a cause with no pin.
  var reminded_at: Size? = none

  fn name(cause: Cause) {
    if has_pin { on.name(cause) } else { @reminded_at = attempt.finds.size }
  }

  <section class="question card" aria-label="Your answer">
    <h3>{wording.task(puzzle, attempt, has_pin)}</h3>
    <div class="causes" class.waiting={not has_pin}>
      for change in [1, -1, 0] {
        <div role="group" aria-label={wording.count_effect(change)}>
          <h4>{wording.count_effect(change)}</h4>
          for cause in Cause.all {
            if cause.count_change != change { continue }
            <Button
              class.tried={attempt.misses.has(Miss.wrong_cause(cause))}
              on.press={name(cause)}
            >
              {cause.title}
            </Button>
          }
        </div>
      }
    </div>
    <p role="status" class.missed={attempt.tried_before or not attempt.misses.is_empty()}>
      if @reminded_at == some(attempt.finds.size) and not has_pin {
        {wording.reminder(puzzle)}
      } else {
        // The key plays the nudge again, even when two wrong answers get the same words.
        <span key={attempt.misses.size}>{wording.feedback(puzzle, attempt)}</span>
      }
    </p>
    <footer>
      <p class="hint" aria-live="polite">
        if attempt.hints > 0 { {wording.hint(puzzle, attempt)} }
      </p>
      <Button class="ghost small" disabled={attempt.hints == most_hints} on.press={on.move(:hint)}>
        <Icon name={icons.lightbulb}/>
        if attempt.hints == 0 { "Narrow it down" } else { "Spell it out" }
      </Button>
      <Button class="ghost small" on.press={on.move(:give_up)}>
        <Icon name={icons.eye}/>"Show me"
      </Button>
    </footer>
  </section>
}

// A double click or a double tap on this is one press. If the first half puts another control in
// its place, Stet drops the second.
view Button(on.press, children: view(), ...button) {
  // Not every browser's click says whether it came from a finger.
  var is_by_mouse = true
  var last_click_ms: F64? = none

  fn click(clicked: PointerEvent) {
    // The browser counts a mouse's clicks. It gives a key 0, and may give every tap 1.
    double_within_ms = match clicked.click_count {
      0 => 0.0
      1 => if @is_by_mouse { 0.0 } else { 500.0 }
      else => 1000.0
    }

    is_second_half = @last_click_ms is some(last) and clicked.time_stamp - last < double_within_ms
    @last_click_ms = clicked.time_stamp
    if not is_second_half { on.press() }
  }

  <button
    ...
    on.pointerdown={@is_by_mouse = not event.touch and not event.pen}
    on.click={click(event)}
  >
    children()
  </button>
}
