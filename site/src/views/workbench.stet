// One row to read back: the knitting, the chart that it should have followed, and the question.
import ../rules/attempt { Attempt, Event, Move }
import ../rules/cause { Cause }
import ../rules/deal { Order, deal }
import ../rules/drill { Result }
import ../rules/puzzle { Answer }
import ../rules/wording
import ./chart_card { ChartCard }
import ./fabric { Fabric }
import ./question { Question }
import ./reveal { Reveal }
import ./scrolling { Landmark }

// A pin belongs to the slip that she was looking for, so it goes once that one has been found.
data Pin { nth_slip: Size, place: Size }

// `results` has how each slip was graded, once a row of the drill is solved. Its children go at the
// foot of the cloth, where they stay in sight with the knitting as the page scrolls.
pub view Workbench(
  order: Order,
  events: [Event],
  results: [Result] = [],
  on.move: Move,
  on.next,
  children: view() = view() {},
) {
  var pin: Pin? = none
  var shows_mended = false
  var has_tapped_needle = false

  live puzzle = deal(order)
  live attempt = Attempt(@puzzle, events)
  live is_solved = @attempt.is_solved(@puzzle)
  live place = if @pin?.nth_slip == some(@attempt.finds.size) { @pin?.place } else { none }

  fn play(move: Move) {
    (before, after) = (@attempt, Attempt(@puzzle, events + [move]))
    @has_tapped_needle = false
    on.move(move)
    scrolling.after_move(move, before, after, after.is_solved(@puzzle))
  }

  fn move_pin(place: Size) {
    @pin = Pin { nth_slip: @attempt.finds.size, place }
    @has_tapped_needle = false
  }

  fn name(cause: Cause) {
    if @place is some(place) { play(:answer(Answer { place, cause })) }
  }

  fn next() {
    scrolling.after_next_row()
    on.next()
  }

  <div class="workbench">
    <section class="cloth yarn-{order.pattern.name}">
      <header>
        <h2 id={Landmark.headline.id} tabindex="-1">{wording.headline(@puzzle, @shows_mended)}</h2>
        if @is_solved {
          <label class="setting">
            <input type="checkbox" role="switch" checked={edit @shows_mended}/>
            "Show it mended"
          </label>
        } else {
          <p class="setting">"Row {@puzzle.needle_row().number} · {order.stage.title}"</p>
        }
      </header>
      <Fabric
        puzzle={@puzzle}
        attempt={@attempt}
        is_mended={@shows_mended}
        pin={@place}
        on.pin={move_pin(value)}
        on.tap_needle={@has_tapped_needle = true}
      >
        // It's here and not with the question, which on a phone may be off the screen as she taps.
        <div class="wrong-row" role="status">
          if @has_tapped_needle and not @is_solved { <p>{wording.wrong_row(@puzzle)}</p> }
        </div>
      </Fabric>
      <p class="row-in-words">
        <b>"Row {@puzzle.slip_row().number}: "</b> {@puzzle.slip_row().instructions()}
      </p>
      children()
    </section>
    <ChartCard
      title={order.pattern.title}
      rows={@puzzle.shown_rows()}
      current={@puzzle.slip_row()}
      explained={if @is_solved { @puzzle.fabric } else { [] }}
    />
    if @is_solved {
      <Reveal puzzle={@puzzle} attempt={@attempt} results={results} on.next={next()}/>
    } else {
      <Question
        puzzle={@puzzle}
        attempt={@attempt}
        has_pin={@place is not none}
        on.name={name(value)}
        on.move={play(value)}
      />
    }
  </div>
}
