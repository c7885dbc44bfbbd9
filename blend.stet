// Blends a character's walking, running and one-off gestures, with the footfalls kept in step.

import ./core/fault { BadRig }
import ./core/library { Assets, Library }
import ./core/transform { Matrix, Transform }

// Checked assets, which any number of characters can share.
pub type Rig { library: Frozen<Library> }

// Checks and copies the assets, so the caller may free them afterward.
export fn Rig.new(assets: Assets) -> Rig fails BadRig {
  Rig { library: Frozen.of(Library.new(assets)) }
}

// Says what's wrong, as in "clip 2 has two tracks for one bone".
export fn explain_bad_rig(problem: BadRig) -> Text { "{problem}" }

// Why a call on a character was refused. A call that's refused changes nothing.
pub table Refusal | reason: Str {
  unknown_clip    | "there's no such clip"
  negative_time   | "the elapsed time is negative"
  wrong_size      | "there has to be one matrix for each bone"
}

export fn explain_refusal(refusal: Refusal) -> Str { refusal.reason }

// What a tick yields.
pub data Frame {
  // Each bone's transform, relative to its parent.
  pose: [Transform],
}

// One animated character. It keeps its rig's assets alive.
pub type Character { library: Frozen<Library>, clip: Int, time: Duration, pose: List<Transform> }

// Creates a character at the start of a clip.
export fn Character.new(rig: Rig, clip: Int) -> Character fails Refusal {
  first = rig.library.clips.get(clip) else fail :unknown_clip
  pose = first.curves.map(curve => curve.sample(0s))
  Character { library: rig.library, clip, time: 0s, pose }
}

// Plays `elapsed` more of the animation. `frame` then has the result.
export fn Character.tick(edit self, elapsed: Duration) fails Refusal {
  if elapsed < 0s { fail :negative_time }

  clip = @library.clips[@clip]
  @time = (@time + elapsed) % clip.duration
  for bone, curve in clip.curves { @pose[bone] = curve.sample(@time) }
}

// Returns what the latest tick yielded. It's valid until the character is next changed.
export fn Character.frame(self) -> Frame { Frame { pose: @pose } }

// Writes the pose that's shown now, as a matrix from each bone's space to the model's.
export fn Character.model_pose(self, edit matrices: [Matrix]) fails Refusal {
  if matrices.size != @pose.size { fail :wrong_size }
  @library.skeleton.write_matrices(@pose, edit matrices)
}
