import ./rules/attempt { Move }
import ./rules/deal { Order }
import ./views/workbench { Workbench }

var moves: List<Move> = []

view Page() {
  <main class="page">
    <h1>"Reading Back a Lace Row"</h1>
    <Workbench
      order={Order { pattern: :chevron, cause: :extra_yarn_over, stage: :every_repeat, seed: 1 }}
      moves={@moves}
      on.move={@moves.push(value)}
      on.next={@moves = []}
    />
  </main>
}
