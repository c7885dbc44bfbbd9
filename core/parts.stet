// Breaks the layers of a mix down into the clips that they play.

import ./ladder { Pace }
import ./library { Library }
import ./mix { Mix }

// One way in which a clip is showing, alone or through a blend. `weight` is its share of the pose.
pub data Part { clip: Int, weight: F64 }

pub spec fn are_clips(parts: [Part], library: Library) -> Bool {
  every part in parts { 0 <= part.clip < library.clips.size }
}

// `paces` has one for each of the library's blends.
pub fn parts_of(mix: Mix, paces: [Pace], library: Library) -> List<Part> {
  var parts = List<Part>()
  for layer in mix.layers {
    blend = library.blend_at(layer.clip) else {
      parts.push(Part { clip: layer.clip, weight: layer.share() })
      continue
    }

    ladder = library.blends[blend]
    lower = ladder.lower_point(paces[blend])
    for point in ladder.points[lower..lower + 2] {
      share = ladder.share_of(point.clip, paces[blend])
      if share > 0.0 {
        parts.push(Part { clip: point.clip, weight: layer.share() * share })
      }
    }
  }

  parts
}
