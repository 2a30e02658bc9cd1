// Rows of her own choosing, which don't count toward the drill.
import ../rules/attempt { Event }
import ../rules/cause { Cause }
import ../rules/deal { Order }
import ../rules/patterns { Pattern }
import ../rules/stage { Stage }
import ./pattern_menu { PatternMenu }
import ./workbench { Workbench }

// Where she has chosen no pattern or no cause, each row has one at random.
var pattern: Pattern? = none
var cause: Cause? = none
var stage = Stage.every_repeat

var order = new_order(none, none, :every_repeat)
var events: List<Event> = []

fn new_order(chosen_pattern: Pattern?, chosen_cause: Cause?, chosen_stage: Stage) -> Order {
  Order {
    pattern: chosen_pattern else Pattern.all[Random.below(Pattern.all.size)],
    cause: chosen_cause else Cause.all[Random.below(Cause.all.size)],
    stage: chosen_stage,
    seed: Random.below(1 << 32),
  }
}

fn deal_again() {
  @order = new_order(@pattern, @cause, @stage)
  @events = []
}

fn choose_pattern(chosen: Pattern?) {
  @pattern = chosen
  deal_again()
}

pub fn choose(chosen: Cause) {
  @cause = chosen
  deal_again()
}

pub view PracticeScreen() {
  <div class="choices">
    <PatternMenu chosen={@pattern} on.choose={choose_pattern(value)}/>
    <label>
      "Slip"
      <select value={edit @cause} on.change={deal_again()}>
        <option value="">"Surprise me"</option>
        for choice in Cause.all { <option value={choice.name}>{choice.title}</option> }
      </select>
    </label>
    <label>
      "Stage"
      <select value={edit @stage} on.change={deal_again()}>
        for choice in Stage.all { <option value={choice.name}>{choice.title}</option> }
      </select>
    </label>
    <p class="muted">"These rows don’t count toward your drill."</p>
  </div>
  <Workbench
    key={@order}
    order={@order}
    events={@events}
    on.move={@events.push(value)}
    on.next={deal_again()}
  />
}
