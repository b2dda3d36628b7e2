test "the next unsolved garden skips those with a solve, and wraps after 999" {
  var states = List.filled(999, State.new)
  expect next_unsolved(states, 12) == 13 and next_unsolved(states, 999) == 1
  (states[12], states[13], states[14], states[998]) = (:solved, :starred, :begun(0), :solved)
  expect next_unsolved(states, 12) == 15 and next_unsolved(states, 998) == 1
  states.fill(:solved)
  expect next_unsolved(states, 12) is none
}
