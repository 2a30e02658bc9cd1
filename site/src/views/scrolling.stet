// Where the page scrolls to, and where the focus goes. The button that she pressed may be gone, and
// on a narrow screen what changed may be out of sight.
import ../rules/attempt { Attempt, Move, most_hints }

// The view that draws each of these takes its id from here.
pub table Landmark | id: Literal {
  headline         | "headline"
  latest_mark      | "latest-mark"  // The newest hint or found slip, on the knitting.
  symbols          | "spelled"      // What Spell it out gives.
  chart            | "chart"
  outcome          | "outcome"  // The heading beside Next row.
  account          | "account"  // The top explanation's sentence on what happened.
}

// Each stop scrolls only as far as it must. So the move ends on the last, and the earlier ones stay
// in sight if there's room.
fn stops(move: Move, before: Attempt, after: Attempt, is_solved: Bool) -> List<Landmark> {
  match move {
    :answer(_) if is_solved => [:latest_mark, :outcome, :account]
    :answer(_) if after.finds.size > before.finds.size => [:latest_mark]
    :answer(_) => []
    :give_up if is_solved => [:outcome, :account, :latest_mark]
    // A long hint's symbols may fit on the screen only without their neighbors.
    :hint if after.hints == most_hints => [:latest_mark, :symbols]
    // That leaves the first hint, and Show me for the first slip of a pair.
    else => [:latest_mark]
  }
}

pub fn after_move(move: Move, before: Attempt, after: Attempt, is_solved: Bool) {
  for stop in stops(move, before, after, is_solved) {
    if stop == :outcome { Window.focus(stop.id) }
    Window.scroll_into_view(stop.id)
  }
}

// Next row ends on the new knitting, with as much of its chart as there's room for.
pub fn after_next_row() {
  Window.scroll_into_view(Landmark.chart.id)
  focus_headline()
}

pub fn focus_headline() { Window.focus(Landmark.headline.id) }
