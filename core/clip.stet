// Clips that loop, and move the whole body.

import ./events { Cue, CueMarker, Span, are_from_clips }
import ./fault { Fault }
import ./gait { FootfallMarker, Gait, Stride, foot_of, whole_step }
import ./skeleton { Skeleton }
import ./track { Curve, Track, curves_by_bone }

// A loop, such as standing, walking or running. One that has footfalls is a gait.
pub data Clip {
  duration: Duration,
  tracks: List<Track>,
  // The feet have to land in turn, all the way around the loop.
  footfalls: List<FootfallMarker> = [],
  // The ground that a gait covers in one loop. It's 0 for any other clip.
  distance: F32 = 0.0,
  cues: List<CueMarker> = [],
}

// A clip that has been checked, with a curve for every bone.
pub type Loop {
  pub readonly duration: Duration,
  pub readonly curves: List<Curve>,
  pub readonly gait: Gait?,
  pub readonly cues: List<CueMarker>,
} where duration > 0s

// Whether this has the clip's duration, and a gait of the clip's own footfalls if there are any.
pub spec fn Loop.is_from(self, clip: Clip) -> Bool {
  @duration == clip.duration
    and (@gait is none) == clip.footfalls.is_empty()
    and if @gait is some(gait) { gait.is_from(clip.footfalls, clip.duration) }
}

pub fn Loop.new(clip: Clip, skeleton: Skeleton) -> Loop fails Fault {
  claim if succeeds {
    result.is_from(clip) and result.curves.size == skeleton.bones.size
  }

  if clip.duration <= 0s { fail :no_duration }
  tracked = curves_by_bone(clip.tracks, skeleton.bones.size, clip.duration)
  curves = List.filled_by(tracked.size, bone => match tracked[bone] {
    some(curve) => curve.looped(clip.duration)
    none => Curve.constant(skeleton.bones[bone].rest)
  })

  if clip.footfalls.is_empty() and clip.distance != 0.0 { fail :bad_distance }
  var gait: Gait? = none
  if not clip.footfalls.is_empty() {
    gait = Gait.new(clip.footfalls, clip.duration, clip.distance)
  }

  // As with a footfall, a cue that's marked at both ends of the loop is just one.
  if clip.cues.any(cue => not 0s <= cue.at <= clip.duration) { fail :outside_clip }
  var cues = clip.cues.map(cue => CueMarker { ..cue, at: cue.at % clip.duration })
  cues.sort_by(cue => (cue.at, cue.id))
  cues.dedup()

  Loop { duration: clip.duration, curves, gait, cues }
}

// Returns the time in the clip after `played` more of it. The sum is of Ints, since one of
// Durations would be clamped.
pub fn Loop.time_after(self, time: Duration, played: Duration) -> Duration {
  ((time.micros() + played.micros()) % @duration.micros()) * 1us
}

// Whether this time in a gait is the stride's share of the way through a step that the stride's
// foot began. It's true of any time in another clip.
pub spec fn Loop.is_in_step(self, time: Duration, stride: Stride) -> Bool {
  gait = @gait else return true
  step = gait.steps[stride.step % gait.steps.size]
  played = step.duration.micros() * stride.progress / whole_step
  step.foot == foot_of(stride.step)
    and time.micros() == (step.start.micros() + played) % @duration.micros()
}

// Returns the time in the clip that's in step with the stride, or none if the clip isn't a gait.
pub fn Loop.time_in_step(self, stride: Stride) -> Duration? {
  claim (result is none) == (@gait is none)
  claim if result is some(time) { @is_in_step(time, stride) }

  step = (try @gait).step(stride.step)
  @time_after(step.start, step.played(stride.progress))
}

// Reports the cues that are crossed as `played` of the clip goes by during the span, in order. One
// that's exactly at `from` belongs to the stretch before. `clip` is this clip's number.
pub fn Loop.cross_cues(
  self,
  clip: Int,
  from: Duration,
  played: Duration,
  span: Span,
  edit cues: List<Cue>,
) {
  proved require 0s <= span.from <= span.to

  claim if are_from_clips(old cues) { are_from_clips(cues) }

  // A loop without cues may have any number of laps in a tick.
  if @cues.is_empty() { return }
  var lap_start = -from.micros()
  while lap_start <= played.micros() {
    for marker in @cues {
      ahead = lap_start + marker.at.micros()
      if not 0 < ahead <= played.micros() { continue }
      after = span.at(F64(ahead) / F64(played.micros()))
      cues.push(Cue { id: marker.id, source: :clip(clip), after })
    }

    lap_start += @duration.micros()
  }
}
