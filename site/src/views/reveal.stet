// Once the row is solved, this traces its count to the slips and says how to mend them.
import icons { Icon }
import ../rules/advice
import ../rules/attempt { Attempt }
import ../rules/drill { Result }
import ../rules/puzzle { Puzzle }
import ../rules/reading { Reading }
import ../rules/stitch { made, used }
import ../rules/strip { Strip, strips }
import ../rules/wording
import ./scrolling { Landmark }
import ./symbol { Symbol }

pub view Reveal(puzzle: Puzzle, attempt: Attempt, results: [Result], on.next) {
  live reading = puzzle.reading_after(attempt.answers())

  <section class="reveal card" aria-label="What happened">
    <header>
      <h3 id={Landmark.outcome.id} tabindex="-1">{wording.outcome(attempt)}</h3>
      <button class="primary" on.click={on.next()}>
        "Next row" <Icon name={icons.arrow_right}/>
      </button>
    </header>
    <div class="slips">
      for nth, slip in @reading.slips() key slip.at {
        graded = results.first_where(it => it.card.cause == slip.cause)
        <Comparison puzzle={puzzle} reading={@reading} nth={nth} graded={graded}/>
      }
    </div>
    <p class="ledger">{wording.ledger(puzzle, @reading)}</p>
    if puzzle.is_ambiguous() {
      <p class="muted">"More than one place would give this same fabric, so any of them counts."</p>
    }
  </section>
}

view Comparison(puzzle: Puzzle, reading: Reading, nth: Int, graded: Result?) {
  live slip = reading.slips()[nth]
  live remedy = if puzzle.stage == :off_needle {
    advice.remedy_off_needle(@slip.cause, :as_marked)
  } else {
    advice.remedy(@slip.cause)
  }

  <article class="slip">
    <h4>{@slip.cause.title}</h4>
    (chart, yours) = strips(reading, nth, puzzle.charted, puzzle.fabric)
    <dl style.--squares="{max(chart.changed.size, yours.changed.size) + 2}">
      <StripRow label="Chart" shown={chart}/>
      <StripRow label="Yours" shown={yours}/>
    </dl>
    <p id={if nth == 0 { some(Landmark.account.id) } else { none }} class="account">
      {advice.account(@slip)}
    </p>
    if puzzle.to_unknit() is some(count) {
      <p class="unknit">{wording.unknitting(puzzle, count)}</p>
    }
    <p class="muted"><b>"To mend it: "</b> {@remedy}</p>
    if graded is some(result) { <p class="outlook">{wording.outlook(result)}</p> }
  </article>
}

view StripRow(label: Str, shown: Strip) {
  <div>
    <dt>{label}</dt>
    <dd class="strip">
      if shown.before is some(stitch) { <Symbol stitch={stitch}/> }
      <span class="changed">
        for at, stitch in shown.changed key at { <Symbol stitch={stitch}/> }
      </span>
      if shown.after is some(stitch) { <Symbol stitch={stitch}/> }
    </dd>
    <dd class="sums">"uses {used(shown.changed)}, makes {made(shown.changed)}"</dd>
  </div>
}
