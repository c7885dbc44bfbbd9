// How much of each clip is showing. A blend fades as a clip does, so here it counts as one.
//
// A fade only remembers where it's going and how long it has left. It always proceeds from the
// present weights, so interrupting one needs no snapshot of the pose, and the clips that are fading
// out keep playing in step.

part proofs/mix

pub const whole_weight = 1 << 32

// A share of the pose, in parts of `whole_weight`.
pub type Weight = Int where 0 <= it <= whole_weight

// A clip that's showing.
pub data Layer { clip: Int, weight: Weight }

// `target` is the clip that the character is in, or is fading to.
pub data Mix { layers: List<Layer>, target: Int, fade_left: Duration = 0s } where fade_left >= 0s

// Whether each clip that's showing has just one layer, and their weights add up to the whole.
pub spec fn are_whole(layers: [Layer]) -> Bool {
  layers.sum(layer => layer.weight) == whole_weight
    and every layer in layers { layer.weight > 0 }
    and are_distinct(layers)
}

spec fn are_distinct(layers: [Layer]) -> Bool {
  every j in 0..layers.size {
    every i in 0..j { layers[i].clip != layers[j].clip }
  }
}

// Whether this is what `elapsed` makes of the layers, in a fade to the target that had `fade` left.
// Each other clip keeps the share of its weight that the fade has of its time, less at most `slack`
// parts for rounding.
pub spec fn Mix.has_faded(
  self,
  before: [Layer],
  fade: Duration,
  elapsed: Duration,
  slack: Int,
) -> Bool {
  @fade_left == max(fade - elapsed, 0s) and every clip: Int {
    exact = kept(weight_in(before, clip), fade, @fade_left)
    clip == @target or exact - slack <= weight_in(@layers, clip) <= exact
  }
}

pub spec fn weight_in(layers: [Layer], clip: Int) -> Int {
  if layers.find_where(layer => layer.clip == clip) is some(i) { layers[i].weight } else { 0 }
}

spec fn kept(weight: Int, before: Duration, after: Duration) -> Int {
  if after <= 0s or before <= 0s { 0 } else { weight * after.micros() / before.micros() }
}

// Whether the only clip that may have begun to show since `before` is the target.
pub spec fn Mix.adds_just_target(self, before: [Layer]) -> Bool {
  every layer in @layers {
    layer.clip == @target or any was in before { was.clip == layer.clip }
  }
}

pub spec fn Mix.shows_all(self, before: [Layer]) -> Bool {
  @layers.size >= before.size and every i, was in before { @layers[i].clip == was.clip }
}

pub spec fn Mix.shows_target(self) -> Bool {
  any layer in @layers { layer.clip == @target }
}

pub fn Mix.of(clip: Int) -> Mix {
  Mix { layers: [Layer { clip, weight: whole_weight }], target: clip }
}

pub fn Mix.weight_of(self, clip: Int) -> Int {
  claim result == weight_in(@layers, clip)

  @layers.first_where(layer => layer.clip == clip)?.weight else 0
}

pub fn Layer.share(self) -> F64 { F64(@weight) / F64(whole_weight) }

// Returns the share that the fade gives a layer this many microseconds later, or earlier.
pub fn Mix.share_after(self, layer: Layer, micros: F64) -> F64 {
  proved require micros.abs() <= 1e20

  claim 0.0 <= result <= 1.0

  if @fade_left == 0s { return layer.share() }
  goal = if layer.clip == @target { 1.0 } else { 0.0 }
  (layer.share() + (goal - layer.share()) * micros / F64(@fade_left.micros())).clamp(0.0, 1.0)
}

// Returns the position of the target's layer.
pub fn Mix.target_layer(self) -> Int {
  proved require @shows_target()

  claim 0 <= result < @layers.size and @layers[result].clip == @target

  @layers.find_where(layer => layer.clip == @target) else never
}

// Begins a fade to `clip`. A fade that's already going there isn't restarted.
pub fn Mix.head_for(edit self, clip: Int, fade: Duration) {
  require fade >= 0s

  claim @layers == old @layers, @target == clip
  claim @fade_left == if clip == old @target { old @fade_left } else { fade }

  if clip != @target { (@target, @fade_left) = (clip, fade) }
}

// Returns what remains of an outgoing clip's weight, when a fade that had `before` left to run now
// has `after`.
pub fn faded(weight: Weight, before: Duration, after: Duration) -> Weight {
  require 0s <= after, after == 0s or after <= before

  claim result <= weight, if after == 0s { result == 0 }
  claim if after < before and weight > 0 { result < weight }
  claim if after > 0s { result == weight * after.micros() / before.micros() }

  if after == 0s { return 0 }
  weight.mul_div(after.micros(), before.micros(), :floor) else never
}

// Moves the fade on at an even rate. The other clips shrink in proportion, and the target takes up
// what they lose.
pub fn Mix.fade(edit self, elapsed: Duration) {
  require elapsed >= 0s
  proved require are_whole(@layers)

  claim are_whole(@layers), @adds_just_target(old @layers)
  claim @has_faded(old @layers, old @fade_left, elapsed, 0)
  claim if elapsed > 0s or (old self).shows_target() { @shows_target() }
  claim if @fade_left == 0s { @layers is [only] and only.clip == @target }

  // The clips that are fading out lose just the share that the time calls for.
  claim @fade_left == max(old @fade_left - elapsed, 0s), @target == old @target
  claim every before in old @layers {
    weight = faded(before.weight, old @fade_left, @fade_left)
    before.clip == @target or weight == 0 or @layers.has(Layer { ..before, weight })
  }

  left = max(@fade_left - elapsed, 0s)
  spec before = @layers
  for at, edit layer in @layers {
    invariant if elapsed > 0s and at > 0 and before[0].clip != @target {
      @layers[..at].sum(one => one.weight) < before[..at].sum(one => one.weight)
    }

    if layer.clip != @target { layer.weight = faded(layer.weight, @fade_left, left) }
  }

  @layers.retain(layer => layer.weight > 0)
  spec showing = @layers
  prove are_distinct(showing)
  prove showing.sum(layer => layer.weight) <= whole_weight
  prove if left == 0s {
    every layer in showing { layer.clip == @target }
  }

  prove every n in 0..=showing.size { 0 <= showing[..n].sum(layer => layer.weight) <= whole_weight }
  lost = whole_weight - @layers.sum(layer => layer.weight)
  if @layers.find_where(layer => layer.clip == @target) is some(index) {
    @layers[index].weight += lost
  } else if lost != 0 {
    @layers.push(Layer { clip: @target, weight: lost })
  }

  @fade_left = left
}
