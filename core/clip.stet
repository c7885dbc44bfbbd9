// Clips that loop, and move the whole body.

import ./fault { Fault }
import ./skeleton { Skeleton }
import ./track { Curve, Track, curves_by_bone }

// A loop, such as standing, walking or running.
pub data Clip { duration: Duration, tracks: List<Track> }

// A clip that has been checked, with a curve for every bone.
pub type Loop { pub readonly duration: Duration, pub readonly curves: List<Curve> }
  where duration > 0s

pub fn Loop.new(clip: Clip, skeleton: Skeleton) -> Loop fails Fault {
  if clip.duration <= 0s { fail :no_duration }
  tracked = curves_by_bone(clip.tracks, skeleton.bones.size, clip.duration)
  curves = List.filled_by(tracked.size, bone => match tracked[bone] {
    some(curve) => curve.looped(clip.duration)
    none => Curve.constant(skeleton.bones[bone].rest)
  })

  Loop { duration: clip.duration, curves }
}
