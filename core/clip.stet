// Clips that loop, and move the whole body.

import ./fault { Fault }
import ./gait { FootfallMarker, Gait, Stride }
import ./skeleton { Skeleton }
import ./track { Curve, Track, curves_by_bone }

// A loop, such as standing, walking or running. One that has footfalls is a gait.
pub data Clip {
  duration: Duration,
  tracks: List<Track>,
  // The feet have to land in turn, all the way around the loop.
  footfalls: List<FootfallMarker> = [],
  // The ground that a gait covers in one loop. It's 0 for any other clip.
  distance: F32 = 0.0,
}

// A clip that has been checked, with a curve for every bone.
pub type Loop {
  pub readonly duration: Duration,
  pub readonly curves: List<Curve>,
  pub readonly gait: Gait?,
} where duration > 0s

pub fn Loop.new(clip: Clip, skeleton: Skeleton) -> Loop fails Fault {
  if clip.duration <= 0s { fail :no_duration }
  tracked = curves_by_bone(clip.tracks, skeleton.bones.size, clip.duration)
  curves = List.filled_by(tracked.size, bone => match tracked[bone] {
    some(curve) => curve.looped(clip.duration)
    none => Curve.constant(skeleton.bones[bone].rest)
  })

  if clip.footfalls.is_empty() {
    if clip.distance != 0.0 { fail :bad_distance }
    return Loop { duration: clip.duration, curves, gait: none }
  }

  gait = Gait.new(clip.footfalls, clip.duration, clip.distance)
  Loop { duration: clip.duration, curves, gait }
}

// Returns the time in the clip that's in step with the stride, or none if the clip isn't a gait.
pub fn Loop.time_in_step(self, stride: Stride) -> Duration? {
  step = (try @gait).step(stride.step)
  (step.start + step.played(stride.progress)) % @duration
}
