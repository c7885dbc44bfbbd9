fn any_time(priority: Int) -> Transition { Transition { from: none, to: 1, priority, fade: 0s } }

test "the highest priority wins, and the first listed wins a tie" {
  expect choose([any_time(1), any_time(7), any_time(-2), any_time(7)], 0, 1.0) == 1
  expect choose([any_time(Int.min_value())], 0, 1.0) == 0
  expect choose([], 0, 1.0) is none
}

test "a transition from another clip doesn't win, whatever its priority" {
  transitions = [Transition { ..any_time(9), from: 2 }, any_time(1)]
  expect choose(transitions, 0, 1.0) == 1 and choose(transitions, 2, 1.0) == 0
}

test "a range of speeds includes its lower end, and not its upper" {
  transitions = [Transition { ..any_time(0), min_speed: 1.0, max_speed: 2.0 }]
  speeds: List<F32> = [0.99, 1.0, 1.99, 2.0]
  expect speeds.map(speed => choose(transitions, 0, speed)) == [none, 0, 0, none]
}

test "a transition that could never work is refused" {
  good = any_time(0)
  expect good.check(2) succeeds
  expect Transition { ..good, to: each(-1, 2) }.check(2) fails :unknown_clip
  expect Transition { ..good, from: each(-1, 2) }.check(2) fails :unknown_clip
  expect Transition { ..good, max_speed: each(0.0, F32.nan()) }.check(2) fails :no_speeds
  expect Transition { ..good, fade: -1us }.check(2) fails :bad_fade
}
