import ./samples { left, right }

fn starts(gait: Gait) -> List<Int> { gait.steps.map(step => step.start.ms()) }

test "steps begin with the left foot, and the last one runs past the end of the loop" {
  gait = Gait.new([left(900), right(200), left(400), right(700)], 1s, 10.0)
  expect starts(gait) == [400, 700, 900, 200]
  expect gait.steps.map(step => step.duration.ms()) == [300, 200, 300, 200]
  expect gait.steps.map(step => step.length) == [3.0, 2.0, 3.0, 2.0]
  expect gait.step(6).start == 900ms
}

test "a footfall that's marked at both ends of the loop counts once" {
  expect starts(Gait.new([left(0), right(500), left(1000)], 1s, 1.0)) == [0, 500]
  expect starts(Gait.new([left(500), right(1000)], 1s, 1.0)) == [500, 0]
}

test "feet that don't land in turn are refused" {
  expect Gait.new([left(0)], 1s, 1.0) fails :feet_out_of_turn
  expect Gait.new([right(0), right(500)], 1s, 1.0) fails :feet_out_of_turn
  expect Gait.new([left(0), right(300), left(600)], 1s, 1.0) fails :feet_out_of_turn
  expect Gait.new([left(0), left(1), right(2), right(3)], 1s, 1.0) fails :feet_out_of_turn
  expect Gait.new([left(0), right(1000)], 1s, 1.0) fails :feet_out_of_turn
}

test "a gait has to cover ground, and keep its markers inside the clip" {
  expect Gait.new(
    [left(0), right(500)],
    1s,
    each(0.0, -1.0, F32.nan(), F32.infinity()),
  ) fails :bad_distance
  expect Gait.new([left(0), right(each(-1, 1001))], 1s, 1.0) fails :outside_clip
}

test "a step plays evenly, and stops short of the next footfall" {
  step = Step { foot: :left, start: 0s, duration: 400ms, length: 1.0 }
  expect step.played(whole_step / 4) == 100ms
  expect step.played(whole_step - 1) == 400ms - 1us
}
