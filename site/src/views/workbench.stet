// One row to read back: the knitting, and the chart that it should have followed.
import ../rules/attempt { Attempt, Move }
import ../rules/cause { Cause }
import ../rules/deal { Order, deal }
import ../rules/puzzle { Answer }
import ../rules/wording
import ./chart_card { ChartCard }
import ./fabric { Fabric }
import ./question { Question }

pub view Workbench(order: Order, moves: [Move], on.move: Move) {
  live puzzle = deal(order)
  live attempt = Attempt(@puzzle, moves)

  // A pin belongs to the slip that she was looking for, so it goes once that one has been found.
  var pinned: (Size, Size)? = none
  live pin: Size? = if @pinned is some((nth, place)) and nth == @attempt.finds.size {
    place
  } else {
    none
  }

  fn name(cause: Cause) {
    place = @pin else return
    on.move(:answer(Answer { place, cause }))
  }

  <div class="workbench">
    <section class="cloth yarn-{order.pattern.name}">
      <header>
        <h2>{wording.headline(@puzzle)}</h2>
        <p class="setting">"Row {@puzzle.row().number} · {order.stage.title}"</p>
      </header>
      <Fabric
        puzzle={@puzzle}
        attempt={@attempt}
        pin={@pin}
        on.pin={@pinned = (@attempt.finds.size, value)}
      />
    </section>
    <ChartCard title={order.pattern.title} rows={@puzzle.shown_rows()}/>
    if not @attempt.is_solved(@puzzle) {
      <Question
        puzzle={@puzzle}
        attempt={@attempt}
        has_pin={@pin is not none}
        on.name={name(value)}
        key={@attempt.finds.size}
      />
    }
  </div>
}
