// Breaks the layers of a mix down into the clips that they play.

import ./events { Span }
import ./ladder { Tempo }
import ./library { Library }
import ./mix { Mix, whole_weight }

// One way in which a clip is showing, alone or through a blend.
pub data Part {
  clip: Int,
  // Its mean share of the pose.
  weight: F64,
  // The speed at which it covers its share of the ground, if it's a gait.
  speed: F32,
  // The position of the blend that it's showing through.
  blend: Int? = none,
}

// Returns the gait whose cues are reported for this part, or none if it isn't a gait. That's its
// own clip, or its blend's leader.
pub fn Part.voice(self, tempos: [Tempo], library: Library) -> Int? {
  if library.clips[@clip].gait is none { return none }
  blend = @blend else return @clip
  library.blends[blend].nearest_gait(tempos[blend].step_pace)
}

pub spec fn are_clips(parts: [Part], library: Library) -> Bool {
  every part in parts { 0 <= part.clip < library.clips.size }
}

// Returns a blend's share of the pose, or all that a clip has, alone and through blends.
pub fn share_of(number: Int, mix: Mix, tempos: [Tempo], library: Library) -> F64 {
  var total = F64(mix.weight_of(number)) / F64(whole_weight)
  for layer in mix.layers {
    blend = library.blend_at(layer.clip) else continue
    total += layer.share() * library.blends[blend].share_of(number, tempos[blend].pace)
  }

  total
}

// Returns the clips that show during a stretch of a span, in which the paces change evenly. The mix
// is as it is in the middle of the span. `tempos` has each blend's at the start of the stretch.
pub fn parts_of(
  mix: Mix,
  tempos: [Tempo],
  library: Library,
  span: Span,
  stretch: Span,
  speed: F32,
) -> List<Part> {
  half = F64(span.duration().micros()) / 2.0
  from = F64((stretch.from - span.from).micros()) - half
  to = half - F64((span.to - stretch.to).micros())

  var parts = List<Part>()
  for layer in mix.layers {
    blend = library.blend_at(layer.clip) else {
      parts.push(Part {
        clip: layer.clip,
        weight: mix.share_after(layer, (from + to) / 2.0),
        speed,
      })

      continue
    }

    ladder = library.blends[blend]
    first = tempos[blend].pace
    last = ladder.pace_after(first, speed, stretch.duration())
    lower = ladder.lower_point((first + last) / 2.0)
    fade = Ramp { from: mix.share_after(layer, from), to: mix.share_after(layer, to) }
    upper = Ramp { from: ladder.upper_share(lower, first), to: ladder.upper_share(lower, last) }
    for i, share in [upper.rest(), upper] {
      weight = fade.mean_product(share)
      clip = ladder.points[lower + i].clip
      if weight > 0.0 {
        parts.push(Part { clip, weight, speed: max(speed, ladder.least_speed), blend })
      }
    }
  }

  parts
}

// A share that changes evenly.
data Ramp { from: F64, to: F64 }

fn Ramp.rest(self) -> Ramp { Ramp { from: 1.0 - @from, to: 1.0 - @to } }

// The product is a parabola, so its value in the middle would make a long tick's distance wrong.
fn Ramp.mean_product(self, other: Ramp) -> F64 {
  (@from * (2.0 * other.from + other.to) + @to * (other.from + 2.0 * other.to)) / 6.0
}
