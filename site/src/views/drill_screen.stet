// The drill itself, which is saved in the browser after every move.
import storage
import widgets/dialog
import ../rules/attempt { Move }
import ../rules/drill { Drill }
import ../rules/patterns { Pattern }
import ./pattern_menu { PatternMenu }
import ./progress { Progress }
import ./scrolling
import ./workbench { Workbench }

live saved = storage.slot("lace-drill", Drill())

fn new_seed() -> u32 { u32(Random.below(1 << 32)) }

fn play(move: Move) { @saved.change(drill => drill.play(move)) }

fn choose(pattern: Pattern?) { @saved.change(drill => drill.choose(pattern)) }

fn advance() {
  seed = new_seed()
  @saved.change(drill => drill.advance(seed))
}

action start_over() {
  skip if running

  detail = "Every slip gets its markers back, and your tally goes to zero."
  if await dialog.confirm(
    "Start over?",
    detail: detail,
    accept: "Forget my progress",
    is_destructive: true,
  ) {
    @saved.set(Drill(seed: new_seed(), chosen: @saved.value.chosen))
    scrolling.focus_headline()
  }
}

pub view DrillScreen() {
  live order = @saved.value.order()
  live standing = @saved.value.standing()

  <div class="choices">
    <PatternMenu chosen={@saved.value.chosen} on.choose={choose(value)}/>
    <p class="muted" role="status">
      if @saved.value.chosen is some(chosen) and chosen != @order.pattern {
        "This row stays. {chosen.title} starts with the next one."
      }
    </p>
  </div>
  <Workbench
    key={@order}
    order={@order}
    events={@saved.value.events}
    results={@standing.results}
    on.move={play(value)}
    on.next={advance()}
  >
    // If nothing can be saved, the old text stays unreadable even after she has made a move.
    if @saved.is_unreadable and @saved.found is none {
      <p class="alert" role="alert">"Your saved drill couldn't be read, so this is a new one."</p>
    }
  </Workbench>
  <Progress standing={@standing} on.reset={start_over()}/>
}
