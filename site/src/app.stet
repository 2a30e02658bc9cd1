import ./rules/deal { Order, deal }
import ./views/fabric { Fabric }

view Page() {
  live puzzle =
    deal(Order { pattern: :chevron, cause: :extra_yarn_over, stage: :every_repeat, seed: 1 })

  <main class="flow">
    <h1>"Reading Back a Lace Row"</h1>
    <div class="cloth"><Fabric puzzle={@puzzle}/></div>
  </main>
}
