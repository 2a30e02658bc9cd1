fn stages_after(lateness: [Bool]) -> List<Stage> {
  var schedule = Schedule()
  lateness.map(is_late => {
    schedule.record(:swapped, is_late, 0)
    schedule.card(:swapped).stage
  })
}

test "each late find takes markers away, and then come the pairs" {
  expect stages_after([true, true, true, true]) == [:one_marker, :no_markers, :pair, :pair]
}

test "a slip that's on time keeps its markers, until it's on time twice running" {
  expect stages_after([false, false, false, true, false, false])
    == [:every_repeat, :one_marker, :one_marker, :no_markers, :no_markers, :pair]
}

test "a slip is mastered once it's on time in a pair, and until it's late again" {
  var schedule = Schedule()
  for _ in 0..3 { schedule.record(:swapped, true, 0) }
  expect not schedule.card(:swapped).is_mastered()
  schedule.record(:swapped, false, 0)
  expect schedule.card(:swapped).is_mastered()
  schedule.record(:swapped, true, 0)
  expect not schedule.card(:swapped).is_mastered()
}

test "a late slip does come back, whatever happens meanwhile" (turns: List<(Bool, u8)>) {
  var schedule = Schedule(), late_on = Map<Cause, Int>()
  for turn, (is_late, luck) in turns {
    cause = schedule.cards[0].cause
    _ = late_on.swap_remove(cause)
    expect every _, since in late_on { turn - since <= 20 }
    if is_late { late_on[cause] = turn }
    schedule.record(cause, is_late, luck)
  }
}
