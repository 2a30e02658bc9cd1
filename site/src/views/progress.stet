// How far each slip has come. They're in a fixed order, so as not to give away which is next.
import ../rules/cause { Cause }
import ../rules/drill { Standing }
import ../rules/schedule { Card }
import ../rules/stage { Stage }

pub view Progress(standing: Standing, on.reset) {
  live tally = standing.tally
  live is_all_mastered = standing.schedule.cards.all(card => card.is_mastered())

  <section class="progress" aria-label="Your progress">
    <header>
      <h3>"Your slips"</h3>
      if @tally.rows > 0 {
        <p class="tally">
          "{@tally.rows.with_noun("row", "rows")} read, {@tally.on_time} at first try"
        </p>
        <button class="ghost small" on.click={on.reset()}>"Start over"</button>
      }
    </header>
    if @is_all_mastered {
      <p class="alert success">
        "You’ve caught all eight in pairs, with no markers. Go and cast on."
      </p>
    }
    <ul>
      for cause in Cause.all { <Ladder card={standing.schedule.card(cause)}/> }
    </ul>
    <p class="muted">
      "A slip is found late if it takes a wrong answer or a hint. It then returns soon with fewer "
      "markers, and at last in a pair whose counts cancel. Find it on time twice running, and it "
      "moves on too."
    </p>
  </section>
}

view Ladder(card: Card) {
  <li class.mastered={card.is_mastered()}>
    <b>{card.cause.title}</b>
    <span class="rungs" aria-hidden="true">
      for stage in Stage.all { <i class.reached={Int(stage) <= Int(card.stage)}></i> }
    </span>
    <small class="stage">
      if card.is_mastered() { "Mastered" } else { {card.stage.title} }
    </small>
  </li>
}
