import ./rules/deal { Order }
import ./views/workbench { Workbench }

view Page() {
  <main class="page">
    <h1>"Reading Back a Lace Row"</h1>
    <Workbench
      order={Order { pattern: :chevron, cause: :extra_yarn_over, stage: :every_repeat, seed: 1 }}
    />
  </main>
}
