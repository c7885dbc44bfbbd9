// How much of each state is showing. A *state* is a clip or a blend, which is what a character can
// be in. The caller's `clip` parameters and `Frame.clip` are states' numbers.
//
// A fade only remembers where it's going and how long it has left. It always proceeds from the
// present weights, so interrupting one needs no snapshot of the pose, and the states that are
// fading out keep playing in step.

part proofs/mix

pub const whole_weight = 1 << 32

// A share of the pose, in parts of `whole_weight`.
pub type Weight = Int where 0 <= it <= whole_weight

// No unrounded share gets smaller than this, so that a product with one is never rounded to 0.
const faintest = 1e-100

// A state that's showing, however faintly. Its share of the pose is kept twice, since no one number
// can both add up exactly and stay above 0.
pub data Layer {
  state: Int,
  // The pose and the reported weights go by this. It's rounded, even to 0, so that the layers' add
  // up to just the whole.
  weight: Weight,
  // The clips play by this, since even the faintest gaits set the stride if no others show.
  unrounded_share: F64,
} where faintest <= unrounded_share <= 1.0

pub data Mix {
  layers: List<Layer>,
  // The state that the character is in, or is fading to.
  target: Int,
  fade_left: Duration = 0s,
} where fade_left >= 0s

// Whether each state that's showing has just one layer, and their weights add up to the whole.
pub spec fn are_whole(layers: [Layer]) -> Bool {
  layers.sum(layer => layer.weight) == whole_weight and are_distinct(layers)
}

spec fn are_distinct(layers: [Layer]) -> Bool {
  every j in 0..layers.size {
    every i in 0..j { layers[i].state != layers[j].state }
  }
}

// Whether this is what `elapsed` makes of the layers, in a fade to the target that had `fade` left.
// Each other state keeps the share of its weight that the fade has of its time, less at most
// `slack` parts for rounding.
pub spec fn Mix.has_faded(
  self,
  before: [Layer],
  fade: Duration,
  elapsed: Duration,
  slack: Int,
) -> Bool {
  @fade_left == max(fade - elapsed, 0s) and every state: Int {
    exact = kept(weight_in(before, state), fade, @fade_left)
    state == @target or exact - slack <= weight_in(@layers, state) <= exact
  }
}

pub spec fn weight_in(layers: [Layer], state: Int) -> Int {
  if layers.find_where(layer => layer.state == state) is some(i) { layers[i].weight } else { 0 }
}

spec fn kept(weight: Int, before: Duration, after: Duration) -> Int {
  if after <= 0s or before <= 0s { 0 } else { weight * after.micros() / before.micros() }
}

// Whether the only state that may have begun to show since `before` is the target.
pub spec fn Mix.adds_just_target(self, before: [Layer]) -> Bool {
  every layer in @layers {
    layer.state == @target or any was in before { was.state == layer.state }
  }
}

pub spec fn Mix.shows_all(self, before: [Layer]) -> Bool {
  @layers.size >= before.size and every i, was in before { @layers[i].state == was.state }
}

pub spec fn Mix.shows_target(self) -> Bool {
  any layer in @layers { layer.state == @target }
}

pub fn Mix.of(state: Int) -> Mix {
  Mix {
    layers: [Layer { state: state, weight: whole_weight, unrounded_share: 1.0 }],
    target: state,
  }
}

pub fn Mix.shows(self, state: Int) -> Bool { @layers.any(layer => layer.state == state) }

pub fn Mix.weight_of(self, state: Int) -> Int {
  claim result == weight_in(@layers, state)

  @layers.first_where(layer => layer.state == state)?.weight else 0
}

pub fn Layer.rounded_share(self) -> F64 { F64(@weight) / F64(whole_weight) }

// Returns the unrounded share this many microseconds later, or earlier, in a fade to `target`.
pub fn Layer.unrounded_share_after(self, target: Int, fade_left: Duration, micros: F64) -> F64 {
  proved require fade_left >= 0s, micros.abs() <= 1e20

  claim faintest <= result <= 1.0

  if fade_left == 0s { return @unrounded_share }
  goal = if @state == target { 1.0 } else { 0.0 }
  change = (goal - @unrounded_share) * micros / F64(fade_left.micros())
  (@unrounded_share + change).clamp(faintest, 1.0)
}

// Returns the position of the target's layer.
pub fn Mix.target_layer(self) -> Int {
  proved require @shows_target()

  claim 0 <= result < @layers.size and @layers[result].state == @target

  @layers.find_where(layer => layer.state == @target) else never
}

// Begins a fade to `state`. A fade that's already going there isn't restarted.
pub fn Mix.head_for(edit self, state: Int, fade: Duration) {
  require fade >= 0s

  claim @layers == old @layers, @target == state
  claim @fade_left == if state == old @target { old @fade_left } else { fade }

  if state != @target { (@target, @fade_left) = (state, fade) }
}

// Returns what remains of an outgoing state's weight, when a fade that had `before` left to run now
// has `after`.
pub fn faded(weight: Weight, before: Duration, after: Duration) -> Weight {
  require 0s <= after, after == 0s or after <= before

  claim result == kept(weight, before, after)

  if after == 0s { return 0 }
  weight.mul_div(after.micros(), before.micros(), :floor) else never
}

// Moves the fade on at an even rate. The other states shrink in proportion, and the target takes up
// what they lose.
pub fn Mix.fade(edit self, elapsed: Duration) {
  require elapsed >= 0s
  proved require are_whole(@layers)

  claim @target == old @target, are_whole(@layers), @adds_just_target(old @layers)
  claim @has_faded(old @layers, old @fade_left, elapsed, 0)
  claim @shows_target(), if @fade_left > 0s { @shows_all(old @layers) }
  claim if @fade_left == 0s { @layers is [only] and only.state == @target }

  if elapsed >= @fade_left {
    self = Mix.of(@target)
    return
  }

  if not @shows(@target) {
    @layers.push(Layer { state: @target, weight: 0, unrounded_share: faintest })
  }

  left = @fade_left - elapsed
  for edit layer in @layers {
    layer.unrounded_share = layer.unrounded_share_after(@target, @fade_left, F64(elapsed.micros()))
    if layer.state != @target { layer.weight = faded(layer.weight, @fade_left, left) }
  }

  spec showing = @layers
  prove showing.sum(layer => layer.weight) <= whole_weight
  lost = whole_weight - @layers.sum(layer => layer.weight)
  @layers[@target_layer()].weight += lost
  @fade_left = left
}
