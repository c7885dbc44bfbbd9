// Chooses the way around that a bone takes between each of a blend's points and the next.
//
// A fade chooses as it first shows, but a blend's pose mustn't depend on how it got there. So a
// blend chooses once, from its clips alone. As in a route, the choice is a sign for each rotation.

import ./clip { Loop }
import ./gait { Stride, whole_step }
import ./passing { pass_between_jumps }
import ./transform { Link, Quat }

// The rule by which a bone gets from one of a blend's points to the next.
pub type Way =
  // It keeps to the side that the points' signs give.
  | one_side
  // It takes the shorter way at each moment, since a wheel has no side to keep.
  | shorter_for_wheel
  // It takes the shorter way, since that changes only at large jumps. This has the dot product at
  // which it changes, which is a hair to one side of 0.
  | shorter_between_jumps(F32)

// Whether the faster point's rotation has to be negated at this moment.
pub fn Way.flips(self, slower: Quat, faster: Quat) -> Bool {
  match self {
    :one_side => false
    :shorter_for_wheel => slower.dot(faster) < 0.0
    :shorter_between_jumps(level) => slower.dot(faster) < level
  }
}

// How one of a blend's points joins the others.
pub data Side {
  // Both of its neighbors see it with this sign, so the blend's own runs on as the pace passes it.
  sign: F32 = 1.0,
  // The way to it from the point before.
  way: Way = :one_side,
}

// One bone's way through a blend. `link` is between any two of the blend's poses.
pub data Sides { points: List<Side>, link: Link }

// `numbers` has the clip of each of the blend's points.
pub fn Sides.new(clips: [Loop], numbers: [Int], bone: Int) -> Sides {
  proved require every number in numbers {
    0 <= number < clips.size and 0 <= bone < clips[number].curves.size
  }

  claim result.points.size == numbers.size

  var points = List<Side>(), side = Side {}
  for i, number in numbers {
    if i > 0 {
      slower = clips[numbers[i - 1]]
      faster = clips[number]
      side.way = way_between(slower, faster, bone)
      if side.way is :one_side and are_opposed(slower, faster, bone) { side.sign = -side.sign }
    }

    points.push(side)
  }

  is_smooth = numbers.all(number => clips[number].curves[bone].link == :kept)
  Sides { points, link: if is_smooth { :kept } else { :unknown } }
}

// This is well over the rounding error in a dot product, and is about a thousandth of a degree.
const hair: F32 = 1e-5

fn way_between(slower: Loop, faster: Loop, bone: Int) -> Way {
  proved require 0 <= bone < slower.curves.size, bone < faster.curves.size

  // A wheel is on the other side after each lap, and the times don't say which lap it is.
  if slower.curves[bone].is_wheel or faster.curves[bone].is_wheel { return :shorter_for_wheel }
  if slower.curves[bone].link == :kept and faster.curves[bone].link == :kept { return :one_side }

  // Rotations may get just half a turn apart and go back. At 0, rounding could flip the bone there.
  for level in [-hair, hair] {
    if not pass_between_jumps(slower, faster, bone, level) { return :shorter_between_jumps(level) }
  }

  :one_side
}

// Whether negating one clip's rotations leaves the two closer when they're farthest apart. If they
// never pass half a turn apart, that's just whether it gives the shorter way.
fn are_opposed(slower: Loop, faster: Loop, bone: Int) -> Bool {
  proved require 0 <= bone < slower.curves.size, bone < faster.curves.size

  (ours, theirs) = (rotations_in(slower, bone), rotations_in(faster, bone))
  var least: F32 = 1.0, most: F32 = -1.0
  for i, rotation in ours {
    // Gaits are lined up, but any moment of a standing clip may meet any of a gait.
    met = if slower.gait is none { theirs[..] } else { theirs[i..i + 1] }
    for other in met {
      nearness = rotation.dot(other)
      (least, most) = (min(least, nearness), max(most, nearness))
    }
  }

  least < -most
}

const moment_count = 64

// Returns the bone's rotation at moments that are spread through the clip. A gait's are each a
// little further into the next step, so that they cover gaits with any numbers of steps.
fn rotations_in(clip: Loop, bone: Int) -> List<Quat> {
  proved require 0 <= bone < clip.curves.size

  claim result.size == moment_count

  List.filled_by(moment_count, i => {
    stride = Stride { step: i, progress: whole_step / moment_count * i }
    time = clip.time_in_step(stride) else (clip.duration / moment_count * i)
    clip.curves[bone].sample(time).rotation
  })
}
