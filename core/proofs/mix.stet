// Lemmas about a mix's weights.

part of mix

// Fading for two stretches of time is the same as fading for both at once, apart from rounding.
pub proof fn fades_add_up(start: Mix, first: Duration, middle: Mix, second: Duration, end: Mix) {
  require first >= 0s, second >= 0s, first.micros() + second.micros() == (first + second).micros()
  require middle.target == end.target
  require middle.has_faded(start.layers, start.fade_left, first, 0)
  require end.has_faded(middle.layers, middle.fade_left, second, 0)

  claim end.has_faded(start.layers, start.fade_left, first + second, 1)

  prove every state: Int {
    exact = kept(weight_in(start.layers, state), start.fade_left, end.fade_left)
    state == end.target or exact - 1 <= weight_in(end.layers, state) <= exact
  } by {
    if end.fade_left > 0s {
      (a, b, c) = (start.fade_left.micros(), middle.fade_left.micros(), end.fade_left.micros())
      rounding_twice(weight_in(start.layers, state), a, b, c)
    }
  }
}

// Rounding down twice loses at most one more part than rounding down once.
proof fn rounding_twice(weight: Int, a: Int, b: Int, c: Int) {
  require weight >= 0, 0 < c <= b <= a

  claim weight * c / a - 1 <= weight * b / a * c / b <= weight * c / a

  once = weight * b / a
  twice = once * c / b
  prove twice * b * a <= once * c * a
  prove weight * b * c < (once + 1) * a * c
}
