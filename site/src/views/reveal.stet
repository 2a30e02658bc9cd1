// Once the row is solved, this traces its count to the slips and says how to mend them.
import icons { Icon }
import ../rules/advice
import ../rules/attempt { Attempt }
import ../rules/drill { Result }
import ../rules/puzzle { Puzzle }
import ../rules/slip { Slip }
import ../rules/stitch { Stitch, made, used }
import ../rules/wording
import ./symbol { Symbol }

pub view Reveal(puzzle: Puzzle, attempt: Attempt, results: [Result], on.next) {
  live reading = puzzle.reading_after(attempt.answers())

  <section class="reveal card" aria-label="What happened">
    <header>
      <h3 id="outcome" tabindex="-1">{wording.outcome(attempt)}</h3>
      <button class="primary" on.click={on.next()}>
        "Next row" <Icon name={icons.arrow_right}/>
      </button>
    </header>
    <div class="slips">
      for nth, slip in @reading.slips() key slip.at {
        graded = results.first_where(it => it.card.cause == slip.cause)
        <Comparison puzzle={puzzle} nth={nth} slip={slip} graded={graded}/>
      }
    </div>
    <p class="ledger">{wording.ledger(puzzle, @reading)}</p>
    if puzzle.is_ambiguous() {
      <p class="muted">"More than one place would give this same fabric, so any of them counts."</p>
    }
  </section>
}

view Comparison(puzzle: Puzzle, nth: Int, slip: Slip, graded: Result?) {
  live remedy = if puzzle.stage == :off_needle {
    advice.remedy_off_needle(slip.cause)
  } else {
    advice.remedy(slip.cause)
  }

  <article class="slip">
    <h4>{slip.cause.title}</h4>
    <dl style.--squares="{max(slip.charted.size, slip.worked.size) + 2}">
      <Strip label="Chart" row={puzzle.charted} slip={slip} stitches={slip.charted}/>
      <Strip label="Yours" row={puzzle.charted} slip={slip} stitches={slip.worked}/>
    </dl>
    <p id="account-{nth}" class="account">{advice.account(slip)}</p>
    if puzzle.to_unknit() is some(count) {
      <p class="unknit">{wording.unknitting(puzzle, count)}</p>
    }
    <p class="muted"><b>"To mend it: "</b> {@remedy}</p>
    if graded is some(result) { <p class="outlook">{wording.outlook(result)}</p> }
  </article>
}

// The stitches in the slip's place, with a neighbor on each side to find them by.
view Strip(label: Str, row: [Stitch], slip: Slip, stitches: [Stitch]) {
  <div>
    <dt>{label}</dt>
    <dd class="strip">
      if slip.at > 0 { <Symbol stitch={row[slip.at - 1]}/> }
      <span class="changed">
        for at, stitch in stitches key at { <Symbol stitch={stitch}/> }
      </span>
      if row.get(slip.end()) is some(after) { <Symbol stitch={after}/> }
    </dd>
    <dd class="sums">"uses {used(stitches)}, makes {made(stitches)}"</dd>
  </div>
}
