// How far each slip has come. They're in a fixed order, so as not to give away which is next, and
// aren't listed until the row is solved, since there may be only one at the row's stage.
import ../rules/cause { Cause }
import ../rules/drill { Standing }
import ../rules/schedule { Card }
import ../rules/stage { Stage }
import ../rules/wording

pub view Progress(standing: Standing, on.reset) {
  live tally = standing.tally
  live mastered = standing.schedule.cards.count(card => card.is_mastered())

  <section class="progress" aria-label="Your progress">
    <header>
      <h3>"Your slips"</h3>
      if @tally.rows > 0 {
        <p class="tally">
          "{@tally.rows.with_noun("row", "rows")} read, {@tally.on_time} at first try"
        </p>
        <button class="ghost small" on.click={on.reset()}>"Start over"</button>
      }
    </header>
    if @mastered == Cause.all.size {
      <p class="alert success">
        "You’ve caught all eight in pairs, with no markers. Go and cast on."
      </p>
    }
    if standing.results.is_empty() {
      <p>{wording.mastery(@mastered)}</p>
      <p>"Each slip’s stage shows here once the row is solved."</p>
    } else {
      <ul>
        for cause in Cause.all { <Ladder card={standing.schedule.card(cause)}/> }
      </ul>
    }
    <p class="muted">
      "A slip is found late if it takes a wrong answer or a hint. It then returns soon with fewer "
      "markers, then off the needle, and at last in a pair whose counts cancel. Find it on time "
      "twice running, and it moves on too."
    </p>
  </section>
}

view Ladder(card: Card) {
  <li class.mastered={card.is_mastered()}>
    <b>{card.cause.title}</b>
    <span class="rungs" aria-hidden="true">
      for stage in Stage.all { <i class.reached={Int(stage) <= Int(card.stage)}></i> }
    </span>
    <small class="stage">
      if card.is_mastered() { "Mastered" } else { {card.stage.title} }
    </small>
  </li>
}
