// Blends, which hold a character between clips according to its speed.

import ./clip { Loop }
import ./fault { Fault }

// The speed at which a blend shows just this clip.
pub data BlendPoint { clip: Int, speed: F32 }

// A blend has a pace, which follows the ticks' speed. The points on either side of it share the
// pose.
pub data Blend {
  // The most that the pace changes in a second.
  acceleration: F32,
  // There are two or more, with different clips and rising speeds. The clips are gaits, except that
  // the first may be a standing clip, without footfalls, at speed 0.
  points: List<BlendPoint>,
}

// A blend that has been checked.
pub type Ladder { pub readonly acceleration: F32, pub readonly points: List<BlendPoint> }
  where points.size >= 2

pub fn Ladder.new(blend: Blend, clips: [Loop]) -> Ladder fails Fault {
  Blend { acceleration, points } = blend
  if not (acceleration > 0.0 and acceleration.is_finite()) { fail :bad_acceleration }
  if points.size < 2 { fail :too_few_points }

  var seen = Set<Int>()
  for i, BlendPoint { clip, speed } in points {
    if not (speed >= 0.0 and speed.is_finite()) { fail :bad_speed }
    if i > 0 and speed <= points[i - 1].speed { fail :speeds_out_of_order }
    if not 0 <= clip < clips.size { fail :unknown_clip }
    if seen.has(clip) { fail :repeated_clip }
    if clips[clip].gait is none and (i > 0 or speed != 0.0) { fail :misplaced_stand }
    seen.add(clip)
  }

  Ladder { acceleration, points }
}
