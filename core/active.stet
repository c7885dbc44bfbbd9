// Breaks the layers of a mix down into the clips that they play.

import ./events { Span }
import ./library { Library }
import ./mix { Mix, weight_in, whole_weight }
import ./tempo { Tempo, are_tempos_of }

// One way in which a clip is showing, alone or through a blend.
pub data ActiveClip {
  clip: Int,
  // Its mean share of the pose.
  weight: F64,
  // The speed at which it covers its share of the ground, if it's a gait.
  speed: F32,
  // The position of the blend that it's showing through.
  blend: Int? = none,
}

// Returns the gait whose cues are reported for this one, or none if it isn't a gait. That's its
// blend's leader, and a gait that's showing by itself is its own.
pub fn ActiveClip.leader(self, tempos: [Tempo], library: Library) -> Int? {
  proved require @fits(library), are_tempos_of(tempos, library)

  claim if result is some(clip) { 0 <= clip < library.clips.size }

  if library.clips[@clip].gait is none { return none }
  if @blend is some(blend) { tempos[blend].leader } else { @clip }
}

spec fn ActiveClip.fits(self, library: Library) -> Bool {
  0 <= @clip < library.clips.size
    and 0.0 <= @weight <= 2.0  // This leaves room for rounding.
    and if @blend is some(blend) { 0 <= blend < library.blends.size }
}

pub spec fn all_fit(actives: [ActiveClip], library: Library) -> Bool {
  every active in actives { active.fits(library) }
}

// Returns a blend's share of the pose, or all that a clip has, alone and through blends.
pub fn share_of(state: Int, mix: Mix, tempos: [Tempo], library: Library) -> F64 {
  proved require library.can_play(mix.layers, tempos)

  claim if state >= library.clips.size
      or mix.layers.all(layer => layer.state < library.clips.size) {
    result == F64(weight_in(mix.layers, state)) / F64(whole_weight)
  }

  var total = F64(mix.weight_of(state)) / F64(whole_weight)
  for layer in mix.layers {
    blend = library.blend_at(layer.state) else continue
    total += layer.rounded_share() * library.blends[blend].share_of(state, tempos[blend].pace)
  }

  total
}

// Whether a clip is showing, alone or through a blend, even if its share has been rounded to 0.
pub fn is_showing(clip: Int, mix: Mix, tempos: [Tempo], library: Library) -> Bool {
  proved require library.can_play(mix.layers, tempos)

  mix.layers.any(layer => match library.blend_at(layer.state) {
    some(blend) => library.blends[blend].share_of(clip, tempos[blend].pace) > 0.0
    none => layer.state == clip
  })
}

// Returns the clips that show during a stretch of a span, in which the paces change evenly. The mix
// is as it is in the middle of the span. `tempos` has each blend's at the start of the stretch.
pub fn active_clips_in(
  mix: Mix,
  tempos: [Tempo],
  library: Library,
  span: Span,
  stretch: Span,
  speed: F32,
) -> List<ActiveClip> {
  proved require library.can_play(mix.layers, tempos), speed >= 0.0, stretch.from <= stretch.to

  claim all_fit(result, library)

  half = F64(span.duration().micros()) / 2.0
  from = F64((stretch.from - span.from).micros()) - half
  to = half - F64((span.to - stretch.to).micros())

  var actives = List<ActiveClip>()
  for layer in mix.layers {
    invariant all_fit(actives, library)

    blend = library.blend_at(layer.state) else {
      actives.push(ActiveClip {
        clip: layer.state,
        weight: layer.unrounded_share_after(mix.target, mix.fade_left, (from + to) / 2.0),
        speed,
      })

      continue
    }

    ladder = library.blends[blend]
    first = tempos[blend].pace
    last = ladder.pace_after(first, speed, stretch.duration())
    lower = ladder.lower_point((first + last) / 2.0)
    fade = Ramp {
      from: layer.unrounded_share_after(mix.target, mix.fade_left, from),
      to: layer.unrounded_share_after(mix.target, mix.fade_left, to),
    }

    upper = Ramp { from: ladder.upper_share(lower, first), to: ladder.upper_share(lower, last) }
    for i, share in [upper.rest(), upper] {
      invariant all_fit(actives, library)

      weight = fade.mean_product(share)
      clip = ladder.points[lower + i].clip
      if weight > 0.0 {
        actives.push(ActiveClip { clip, weight, speed: ladder.gait_speed(speed), blend })
      }
    }
  }

  actives
}

// A share that changes evenly.
data Ramp { from: F64, to: F64 }

spec fn Ramp.is_share(self) -> Bool { 0.0 <= @from <= 1.0 and 0.0 <= @to <= 1.0 }

fn Ramp.rest(self) -> Ramp { Ramp { from: 1.0 - @from, to: 1.0 - @to } }

// The product is a parabola, so its value in the middle would make a long tick's distance wrong.
fn Ramp.mean_product(self, other: Ramp) -> F64 {
  claim if @is_share() and other.is_share() { result <= 2.0 }

  (@from * (2.0 * other.from + other.to) + @to * (other.from + 2.0 * other.to)) / 6.0
}
