// Chooses the way around that a bone takes between each of a blend's points and the next.
//
// A fade chooses as it first shows, but a blend's pose mustn't depend on how it got there. So a
// blend chooses once, from its clips alone. As in a route, the choice is a sign for each rotation.

import ./clip { Loop }
import ./gait { Stride, whole_step }
import ./passing { pass_between_jumps }
import ./transform { Link, Quat }

// How one of a blend's points joins the others.
pub data Side {
  // Both of its neighbors see it with this sign, so the blend's own runs on as the pace passes it.
  sign: F32 = 1.0,
  // If it takes the shorter way from the point before, it's negated while their dot product is
  // below this.
  flip_below: F32? = none,
}

// One bone's way through a blend. `link` is between any two of the blend's poses.
pub data Sides { points: List<Side>, link: Link }

// `numbers` has the clip of each of the blend's points.
pub fn Sides.new(clips: [Loop], numbers: [Int], bone: Int) -> Sides {
  proved require every number in numbers {
    0 <= number < clips.size and 0 <= bone < clips[number].curves.size
  }

  claim result.points.size == numbers.size

  var points = List<Side>(), side = Side {}
  for i, number in numbers {
    if i > 0 {
      slower = clips[numbers[i - 1]]
      faster = clips[number]
      side.flip_below = flip_level(slower, faster, bone)
      if side.flip_below is none and are_opposed(slower, faster, bone) { side.sign = -side.sign }
    }

    points.push(side)
  }

  is_smooth = numbers.all(number => clips[number].curves[bone].link == :kept)
  Sides { points, link: if is_smooth { :kept } else { :unknown } }
}

// This is well over the rounding error in a dot product, and is about a thousandth of a degree.
const hair: F32 = 1e-5

// Returns the dot product at which the bone changes sides, or none if it has to keep to one.
fn flip_level(slower: Loop, faster: Loop, bone: Int) -> F32? {
  proved require 0 <= bone < slower.curves.size, bone < faster.curves.size

  // A wheel is on the other side after each lap, and the times don't say which lap it is.
  if slower.curves[bone].is_wheel or faster.curves[bone].is_wheel { return 0.0 }
  if slower.curves[bone].link == :kept and faster.curves[bone].link == :kept { return none }

  // Rotations may get just half a turn apart and go back. At 0, rounding could flip the bone there.
  for level in [-hair, hair] {
    if not pass_between_jumps(slower, faster, bone, level) { return level }
  }

  none
}

// Whether negating one clip's rotations leaves the two closer when they're farthest apart. If they
// never pass half a turn apart, that's just whether it gives the shorter way.
fn are_opposed(slower: Loop, faster: Loop, bone: Int) -> Bool {
  proved require 0 <= bone < slower.curves.size, bone < faster.curves.size

  (ours, theirs) = (rotations_in(slower, bone), rotations_in(faster, bone))
  var least: F32 = 1.0, most: F32 = -1.0
  for i, rotation in ours {
    // Gaits are lined up, but any moment of a standing clip may meet any of a gait.
    met = if slower.gait is none { theirs[..] } else { theirs[i..i + 1] }
    for other in met {
      nearness = rotation.dot(other)
      (least, most) = (min(least, nearness), max(most, nearness))
    }
  }

  least < -most
}

const moment_count = 64

// Returns the bone's rotation at moments that are spread through the clip. A gait's are each a
// little further into the next step, so that they cover gaits with any numbers of steps.
fn rotations_in(clip: Loop, bone: Int) -> List<Quat> {
  proved require 0 <= bone < clip.curves.size

  claim result.size == moment_count

  List.filled_by(moment_count, i => {
    stride = Stride { step: i, progress: whole_step / moment_count * i }
    time = clip.time_in_step(stride) else (clip.duration / moment_count * i)
    clip.curves[bone].sample(time).rotation
  })
}
