// Plays up to the next turn of Swapped order, and then that turn.
fn play_swapped(edit schedule: Schedule, is_late: Bool) {
  loop {
    front = schedule.cards[0]
    schedule.record(is_late and front.cause == :swapped, none, front.stage.next(), 0)
    if front.cause == :swapped { return }
  }
}

fn stages_after(lateness: [Bool]) -> List<Stage> {
  var schedule = Schedule()
  lateness.map(is_late => {
    play_swapped(edit schedule, is_late)
    schedule.card(:swapped).stage
  })
}

test "each late find takes markers away, then the slip goes off the needle, and then come the pairs" {
  expect stages_after([true, true, true, true, true])
    == [:one_marker, :no_markers, :off_needle, :pair, :pair]
}

test "a slip that's on time keeps its markers, until it's on time twice running" {
  expect stages_after([false, false, false, true, false, false, false, false]) == [
    :every_repeat, :one_marker, :one_marker, :no_markers, :no_markers, :off_needle, :off_needle,
    :pair,
  ]
}

test "a slip is mastered once it's on time in a pair, and until it's late again" {
  var schedule = Schedule()
  for _ in 0..4 { play_swapped(edit schedule, true) }
  expect not schedule.card(:swapped).is_mastered()
  play_swapped(edit schedule, false)
  expect schedule.card(:swapped).is_mastered()
  play_swapped(edit schedule, true)
  expect not schedule.card(:swapped).is_mastered()
}

test "every slip comes back in time, whatever happens meanwhile" (
  rows: List<(Bool, Outcome?, u8)>,
) {
  var schedule = Schedule(), due_on = Cause.all.map(_ => 16)
  for at, (is_late, drawn, luck) in rows {
    (row, front) = (at + 1, schedule.cards[0])
    partner = if front.stage == :pair and drawn?.cause != front.cause { drawn } else { none }
    due_on[Int(front.cause)] = row + if is_late { 10 } else { 16 }
    if partner is some(other) and schedule.card(other.cause).stage == :pair {
      due_on[Int(other.cause)] = row + if other.is_late { 10 } else { 16 }
    }

    expect due_on.all(due => due > row)
    schedule.record(is_late, partner, front.stage.next(), luck)
  }
}
