// The drill itself, which is saved in the browser after every move.
import storage
import ../rules/attempt { Move }
import ../rules/drill { Drill }
import ../rules/wording
import ./workbench { Workbench }

live saved = storage.slot("lace-drill", Drill())

fn play(move: Move) { @saved.change(drill => drill.play(move)) }

fn advance() {
  seed = u32(Random.below(1 << 32))
  @saved.change(drill => drill.advance(seed))
}

pub view DrillScreen() {
  live order = @saved.value.order()
  live standing = @saved.value.standing()

  <Workbench
    key={@order}
    order={@order}
    moves={@saved.value.moves}
    on.move={play(value)}
    on.next={advance()}
  >
    for result in @standing.results key result.card.cause {
      <p class="outlook">{wording.outlook(result)}</p>
    }
  </Workbench>
}
