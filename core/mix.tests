fn Mix.sixteenths(self) -> List<Int> {
  List.filled_by(3, state => @weight_of(state) * 16 / whole_weight)
}

test "a fade goes at an even rate, and then drops the old state" {
  var mix = Mix.of(0)
  mix.head_for(1, 400ms)
  expect mix.sixteenths() == [16, 0, 0]
  mix.fade(100ms)
  expect mix.sixteenths() == [12, 4, 0]
  mix.fade(200ms)
  expect mix.sixteenths() == [4, 12, 0]
  mix.fade(1h)
  expect mix == Mix.of(1)
}

test "a new fade starts from the weights that the last one had reached" {
  var mix = Mix.of(0)
  mix.head_for(1, 400ms)
  mix.fade(100ms)
  mix.head_for(2, 1s)
  expect mix.sixteenths() == [12, 4, 0]
  mix.fade(500ms)
  expect mix.sixteenths() == [6, 2, 8]
  mix.head_for(0, 200ms)
  mix.fade(100ms)
  expect mix.sixteenths() == [11, 1, 4]
}

test "heading for the same state again doesn't hold its fade up" {
  var mix = Mix.of(0)
  for _ in 0..4 {
    mix.head_for(1, 400ms)
    mix.fade(100ms)
  }

  expect mix == Mix.of(1)
}

type State = Int where 0 <= it <= 2

test "each state has one layer, and the weights add up to the whole" (
  fades: List<(State, u16, u8)>,
) {
  var mix = Mix.of(0)
  for (state, fade, elapsed) in fades {
    mix.head_for(state, Int(fade) * 1us)
    mix.fade(Int(elapsed) * 1us)
    expect mix.layers.sum(layer => layer.weight) == whole_weight
    expect Set.of(mix.layers.map(layer => layer.state)).size == mix.layers.size
  }
}
