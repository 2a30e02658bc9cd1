// One row to read back: the knitting, and the chart that it should have followed.
import ../rules/deal { Order, deal }
import ../rules/wording
import ./chart_card { ChartCard }
import ./fabric { Fabric }

pub view Workbench(order: Order) {
  live puzzle = deal(order)

  <div class="workbench">
    <section class="cloth yarn-{order.pattern.name}">
      <header>
        <h2>{wording.headline(@puzzle)}</h2>
        <p class="setting">"Row {@puzzle.row().number} · {order.stage.title}"</p>
      </header>
      <Fabric puzzle={@puzzle}/>
    </section>
    <ChartCard title={order.pattern.title} rows={@puzzle.shown_rows()}/>
  </div>
}
