// Chooses the way around that a bone takes between each of a blend's points and the next.
//
// A fade chooses as it first shows, but a blend's pose mustn't depend on how it got there. So a
// blend chooses once, from its clips alone. As in a route, the choice is a sign for each rotation.

import ./clip { Loop }
import ./gait { Stride, whole_step }
import ./transform { Link, Quat }

// One bone's way through a blend. Both of a point's neighbors see it with the same sign, so the
// blend's own sign runs on as the pace passes it. `link` is between any two of the blend's poses.
pub data Sides { signs: List<F32>, link: Link }

// `numbers` has the clip of each of the blend's points.
pub fn Sides.new(clips: [Loop], numbers: [Int], bone: Int) -> Sides {
  proved require every number in numbers {
    0 <= number < clips.size and 0 <= bone < clips[number].curves.size
  }

  claim result.signs.size == numbers.size

  var signs = List<F32>(), sign: F32 = 1.0
  for i, number in numbers {
    if i > 0 and are_opposed(clips[numbers[i - 1]], clips[number], bone) { sign = -sign }
    signs.push(sign)
  }

  is_smooth = numbers.all(number => clips[number].curves[bone].link == :kept)
  Sides { signs, link: if is_smooth { :kept } else { :unknown } }
}

// Whether negating one clip's rotations leaves the two closer when they're farthest apart. If they
// never pass half a turn apart, that's just whether it gives the shorter way.
fn are_opposed(slower: Loop, faster: Loop, bone: Int) -> Bool {
  proved require 0 <= bone < slower.curves.size, bone < faster.curves.size

  (ours, theirs) = (rotations_in(slower, bone), rotations_in(faster, bone))
  var least: F32 = 1.0, most: F32 = -1.0
  for i, rotation in ours {
    // Gaits are lined up, but any moment of a standing clip may meet any of a gait.
    met = if slower.gait is none { theirs[..] } else { theirs[i..i + 1] }
    for other in met {
      nearness = rotation.dot(other)
      (least, most) = (min(least, nearness), max(most, nearness))
    }
  }

  least < -most
}

const moment_count = 64

// Returns the bone's rotation at moments that are spread through the clip. A gait's are each a
// little further into the next step, so that they cover gaits with any numbers of steps.
fn rotations_in(clip: Loop, bone: Int) -> List<Quat> {
  proved require 0 <= bone < clip.curves.size

  claim result.size == moment_count

  List.filled_by(moment_count, i => {
    stride = Stride { step: i, progress: whole_step / moment_count * i }
    time = clip.time_in_step(stride) else (clip.duration / moment_count * i)
    clip.curves[bone].sample(time).rotation
  })
}
