// How much of each clip is showing.
//
// A fade only remembers where it's going and how long it has left. It always proceeds from the
// present weights, so interrupting one needs no snapshot of the pose, and the clips that are fading
// out keep playing in step.

pub const whole_weight = 1 << 32

// A share of the pose, in parts of `whole_weight`.
pub type Weight = Int where 0 <= it <= whole_weight

// A clip that's showing, and the time in it that's shown.
pub data Layer { clip: Int, weight: Weight, time: Duration = 0s }

// `target` is the clip that the character is in, or is fading to.
pub data Mix { layers: List<Layer>, target: Int, fade_left: Duration = 0s } where fade_left >= 0s

pub fn Mix.of(clip: Int) -> Mix {
  Mix { layers: [Layer { clip, weight: whole_weight }], target: clip }
}

pub fn Mix.weight_of(self, clip: Int) -> Int {
  @layers.first_where(layer => layer.clip == clip)?.weight else 0
}

// Begins a fade to `clip`. A fade that's already going there isn't restarted.
pub fn Mix.head_for(edit self, clip: Int, fade: Duration) {
  claim @layers == old @layers, @target == clip
  claim @fade_left == if clip == old @target { old @fade_left } else { fade }

  if clip != @target { (@target, @fade_left) = (clip, fade) }
}

// Returns what remains of an outgoing clip's weight, when a fade that had `before` left to run now
// has `after`.
pub fn faded(weight: Weight, before: Duration, after: Duration) -> Weight {
  require 0s <= after, after == 0s or after <= before

  claim result <= weight, if after == 0s { result == 0 }
  claim if after > 0s { result == weight * after.micros() / before.micros() }

  if after == 0s { return 0 }
  weight.mul_div(after.micros(), before.micros(), :floor) else never
}

// Moves the fade on at an even rate. The other clips shrink in proportion, and the target takes up
// what they lose.
pub fn Mix.fade(edit self, elapsed: Duration) {
  require elapsed >= 0s

  claim @layers.sum(layer => layer.weight) == whole_weight

  // The clips that are fading out lose just the share that the time calls for, and keep their
  // times.
  claim @fade_left == max(old @fade_left - elapsed, 0s), @target == old @target
  claim every before in old @layers {
    kept = faded(before.weight, old @fade_left, @fade_left)
    before.clip == @target or kept == 0 or @layers.has(Layer { ..before, weight: kept })
  }

  left = max(@fade_left - elapsed, 0s)
  for edit layer in @layers {
    if layer.clip != @target { layer.weight = faded(layer.weight, @fade_left, left) }
  }

  @layers.retain(layer => layer.weight > 0)
  lost = whole_weight - @layers.sum(layer => layer.weight)
  if @layers.find_where(layer => layer.clip == @target) is some(index) {
    @layers[index].weight += lost
  } else if lost != 0 {
    @layers.push(Layer { clip: @target, weight: lost })
  }

  @fade_left = left
}
