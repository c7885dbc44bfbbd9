// All of a character's assets, checked and ready to play.

import ./clip { Clip, Loop }
import ./fault { BadRig }
import ./skeleton { Bone, Skeleton }

// Everything refers to a bone or a clip by its position in these lists.
pub data Assets { bones: List<Bone>, clips: List<Clip> }

pub type Library { pub readonly skeleton: Skeleton, pub readonly clips: List<Loop> }

pub fn Library.new(assets: Assets) -> Library fails BadRig {
  skeleton = Skeleton.new(assets.bones)

  var clips = List<Loop>()
  for index, clip in assets.clips {
    clips.push(Loop.new(clip, skeleton) catch fault { fail BadRig { part: :clip, index, fault } })
  }

  Library { skeleton, clips }
}
